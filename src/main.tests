// Runs the real main on a simulated machine. The tests of each subject are in command/, and share
// the helpers here.
import server/scenarios { CommandResult, run_command, start_command, write_file }
import ./features { collection, garden, plot }

pub const territory: Str = embed "../example/territory.geojson"
pub const clearing: Str = embed "../example/clearing.geojson"
pub const regrowth: Str = embed "../example/regrowth.geojson"
pub const gardens: Str = embed "../example/gardens.geojson"
pub const areas: Str = embed "../example/areas.geojson"
pub const example_ledger: Str = embed "../example/ledger.txt"

pub const every_layer = "--territory t --clearing c --regrowth r --gardens g --areas a"
pub const layers: List<Text> = ["--territory", "--clearing", "--regrowth", "--gardens", "--areas"]

// The options for each kind of output.
pub const outputs: List<Text> = [
  "", "--exact", "--csv", "--trapezoids", "--rotation", "--by-area 2020",
]

// Runs a test's commands on a machine that starts with the example's files.
pub fn with_tool(scene: fn()) {
  files = [("t", territory), ("c", clearing), ("r", regrowth), ("g", gardens), ("a", areas)]
  scenarios.run(main, autostart: false, files: files.map(x => (x.0, x.1.bytes)), scene)
}

pub fn failure(exit_code: u8, message: Str) -> CommandResult {
  CommandResult { exit_code, stderr: "forest-ledger: {message}\n" }
}

// The lines of a ledger, without their padding.
pub fn unpadded(ledger: Str) -> List<Text> {
  ledger.lines().map(line => line.words().list().join(" "))
}

test "the example's ledger is the same however often its files are given" with scenarios {
  with_tool(() => {
    expect run_command(every_layer) == CommandResult { stdout: example_ledger }
    expect run_command("{every_layer} {every_layer}") == CommandResult { stdout: example_ledger }
  })
}

test "a territory with no reports has no years" with scenarios {
  with_tool(() => {
    expect run_command("--territory t").stdout == """
      == Whole territory (200.0000 ha) ==

      Outside gardens: 200.0000 ha
      No clearing or regrowth was reported.

      Community gardens: none

      """
  })
}

test "--exact prints fractions of a square meter" with scenarios {
  with_tool(() => {
    lines =
      run_command("{every_layer} --exact").stdout.lines().map(line => line.words().list().join(" "))
    expect lines[2] == "Outside gardens: 1960000 m2"
    expect lines[7] == "2023 10833 1/3 19166 2/3 0 100000 20833 1/3 1809166 2/3"
  })
}

test "--csv prints a row for each section, account and year" with scenarios {
  with_tool(() => {
    output = run_command("{every_layer} --csv").stdout
    expect output.starts_with("\u{feff}")
    lines = output.lines()
    expect lines.size == 1 + 3 * 2 * 4
    expect lines[0]
      == "scope,name,account,year,first_clearing_ha,repeat_clearing_ha,"
        + "regrowth_ha,still_cleared_ha,still_regrowing_ha,never_cleared_ha,total_ha"
    expect lines[14]
      == "named_area,Upper River,gardens,2021,2.0000,0.0000,0.0000,0.0000,0.0000,2.0000,4.0000"
  })
}

test "outlines that miss the territory get a warning" with scenarios {
  with_tool(() => {
    outcome = run_command("--territory g --clearing c")
    expect outcome.exit_code == 0
    expect outcome.stderr
      == "forest-ledger: warning: c: no ground in the territory is covered by "
        + "3 of its 4 outlines, starting with features[0]\n"
  })
}

test "that warning names the first such feature, counted within its own file" with scenarios {
  with_tool(() => {
    warning = "forest-ledger: warning: c: no ground in the territory is covered by"
    expect run_command("--territory r --clearing c --clearing r --clearing c").stderr
      == "{warning} 2 of its 4 outlines, starting with features[1]\n".repeat(2)
  })
}

test "regrowth that's set aside gets a warning" with scenarios {
  with_tool(() => {
    start = "forest-ledger: warning: 2022: 4.0000 ha of regrowth isn't counted, since it"
    expect run_command("--territory t --regrowth r").stderr
      == "{start} has no earlier clearing on record\n"
    expect run_command("--territory t --clearing c --clearing r --regrowth r").stderr
      == "{start} is also reported as cleared that year\n"
  })
}

test "regrowth beside a first or a repeat clearing gets a warning too" with scenarios {
  with_tool(() => {
    end = "4.0000 ha of regrowth isn't counted, since it is also reported as cleared that year\n"
    expect run_command("--territory t --clearing r --regrowth r").stderr
      == "forest-ledger: warning: 2022: {end}"

    write_file("before", regrowth.replace("2022", "2021"))
    write_file("after", regrowth.replace("2022", "2023"))
    reports = "--clearing before --regrowth r --clearing after --regrowth after"
    expect run_command("--territory t {reports}").stderr == "forest-ledger: warning: 2023: {end}"
  })
}

test "two spellings of a name are one area" with scenarios {
  with_tool(() => {
    write_file("a", areas.replace("Upper River", "Igarapé"))
    write_file("b", areas.replace("Upper River", "IGARAPE\u{301}").replace("[0, ", "[1500, "))
    lines = run_command("--territory t --areas a --areas b").stdout.lines().map(line => "{line}")
    expect lines.filter(line => line.contains("Area:")) == ["== Area: Igarapé (150.0000 ha) =="]
  })
}

test "a name that was pasted with an unseen character is still the same area" with scenarios {
  with_tool(() => {
    for pasted in ["Upper\u{a0}River", "Upper River\u{200b}", "\u{feff}Upper River"] {
      write_file("b", areas.replace("Upper River", pasted).replace("[0, ", "[1500, "))
      lines = run_command("--territory t --areas a --areas b").stdout.lines().map(line => "{line}")
      expect lines.filter(line => line.contains("Area:"))
        == ["== Area: Upper River (150.0000 ha) =="]
    }
  })
}

test "--trapezoids prints each one's corners and history" with scenarios {
  with_tool(() => {
    expect run_command("{every_layer} --trapezoids").stdout
      .lines()
      .has(
        "800,850,500,500,566 2/3,600,outside_gardens,Upper River,"
          + `"2020 first_clearing; 2022 regrowth; 2023 repeat_clearing"`
      )
  })
}

test "--trapezoids tells gardens apart, and names each of a trapezoid's areas" with scenarios {
  with_tool(() => {
    write_file("b", gardens.replace(`"properties": {}`, `"properties": {"name": "Village"}`))
    lines = run_command("{every_layer} --areas b --trapezoids").stdout.lines().map(line => "{line}")
    expect lines.filter(line => line.contains(",gardens,") or line.contains("Village")) == [
      `100,200,100,100,300,300,gardens,"Upper River; Village","2021 first_clearing"`,
      `200,300,100,100,300,300,gardens,"Upper River; Village",""`,
    ]
  })
}

test "--trapezoids tells a name with a semicolon from two names" with scenarios {
  with_tool(() => {
    write_file("one", areas.replace("Upper River", "Lake; Village"))
    write_file("lake", areas.replace("Upper River", "Lake"))
    write_file("village", areas.replace("Upper River", "Village"))
    expect run_command("--territory t --areas one --trapezoids").stdout
      != run_command("--territory t --areas lake --areas village --trapezoids").stdout
  })
}

test "both kinds of CSV keep a spreadsheet from changing an area's name" with scenarios {
  with_tool(() => {
    for name in ["007", "3-4", "1/2", "1E5", "true"] {
      write_file("a", areas.replace("Upper River", name))
      expect run_command("{every_layer} --csv").stdout.contains("'{name}")
      expect run_command("{every_layer} --trapezoids").stdout.contains("'{name}")
    }
  })
}

test "bad input prints no ledger, and says where the fault is" with scenarios {
  with_tool(() => {
    write_file("empty", `{"type":"FeatureCollection","features":[]}`)
    expect run_command("--territory empty")
      == failure(1, "the territory's boundary encloses no ground")
    expect run_command("--territory t --clearing g")
      == failure(1, `g: "features[0].properties.year": must be a year of four digits`)
    expect run_command("--territory x") == failure(2, `"x": no such file or folder`)
  })
}

test "the command line needs a territory, and an option before each file" with scenarios {
  with_tool(() => {
    expect run_command("--clearing c").exit_code == 2
    expect run_command("--territory t --clearing c r").exit_code == 2
    expect run_command("--help").stdout.contains("usage")
  })
}

test "a reader that goes away ends the tool with 141" with scenarios {
  with_tool(() => {
    process = start_command(every_layer)
    process.close_output()
    expect process.wait_for_exit(1m) == 141
  })
}

test "names that differ in their kind of apostrophe are one area" with scenarios {
  with_tool(() => {
    var strips = List<Text>()
    for at, name in ["Ka’apor", "Ka'apor", "Kaapor", "KA‘APOR", "Kaʼapor"] {
      strips.push(plot(100 * at, 0, 100 * at + 100, 1000, name: name))
    }

    write_file("a", collection(strips))
    write_file("c", collection([plot(0, 0, 500, 100)]))
    lines = unpadded(run_command("--territory t --clearing c --areas a").stdout)
    expect lines.filter(line => line.starts_with("==") or line.starts_with("2020")) == [
      "== Whole territory (200.0000 ha) ==",
      "2020 5.0000 0.0000 0.0000 0.0000 0.0000 195.0000",
      "== Area: Ka’apor (40.0000 ha) ==",
      "2020 4.0000 0.0000 0.0000 0.0000 0.0000 36.0000",
      "== Area: Kaapor (10.0000 ha) ==",
      "2020 1.0000 0.0000 0.0000 0.0000 0.0000 9.0000",
      "== Outside the named areas (150.0000 ha) ==",
      "2020 0.0000 0.0000 0.0000 0.0000 0.0000 150.0000",
    ]
  })
}

test "--trapezoids lists the years of ground that's only sometimes a garden" with scenarios {
  with_tool(() => {
    write_file("c", collection([plot(0, 0, 100, 1000, 2016)]))
    write_file("g", collection([
      garden(0, 0, 100, 1000, `"first_year":2022`),
      garden(0, 0, 100, 1000, `"first_year":2015,"last_year":2016`),
      garden(0, 0, 100, 1000, `"first_year":2020,"last_year":2020`),
      garden(0, 0, 100, 1000, `"first_year":2017,"last_year":2017`),
      garden(0, 0, 100, 1000, `"last_year":2012`),
      garden(0, 0, 100, 1000, `"first_year":2023,"last_year":2024`),
      garden(100, 0, 200, 1000, `"last_year":2019`),
      garden(100, 0, 200, 1000, `"first_year":2020`),
    ]))
    stdout = """
      \u{feff}west,east,southwest,southeast,northwest,northeast,account,named_areas,history
      0,100,0,0,1000,1000,gardens ..2012 2015..2017 2020 2022..,,2016 first_clearing
      100,200,0,0,1000,1000,gardens,,
      200,2000,0,0,1000,1000,outside_gardens,,

      """
    expect run_command("--territory t --clearing c --gardens g --trapezoids")
      == CommandResult { stdout }
  })
}
