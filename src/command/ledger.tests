// The ledger's tables and CSV, and the warnings about its reports.
import server/scenarios { CommandResult, run_command, write_file }
import ../features { collection, garden, plot, plot_of }
import ../main { every_layer, example_ledger, regrowth, with_tool }

test "the example's ledger is the same however often its files are given" with scenarios {
  with_tool(() => {
    expect run_command(every_layer) == CommandResult { stdout: example_ledger }
    expect run_command("{every_layer} {every_layer}") == CommandResult { stdout: example_ledger }
  })
}

test "a territory with no reports has no years" with scenarios {
  with_tool(() => {
    expect run_command("--territory t").stdout == """
      == Whole territory (200.0000 ha) ==

      Outside gardens: 200.0000 ha
      No clearing or regrowth was reported.

      Community gardens: none

      """
  })
}

test "--exact prints fractions of a square meter" with scenarios {
  with_tool(() => {
    lines =
      run_command("{every_layer} --exact").stdout.lines().map(line => line.words().list().join(" "))
    expect lines[2] == "Outside gardens: 1960000 m2"
    expect lines[7] == "2023 10833 1/3 19166 2/3 0 100000 20833 1/3 1809166 2/3"
  })
}

test "--csv prints a row for each section, account and year" with scenarios {
  with_tool(() => {
    output = run_command("{every_layer} --csv").stdout
    expect output.starts_with("\u{feff}")
    lines = output.lines()
    expect lines.size == 1 + 3 * 2 * 4
    expect lines[0]
      == "scope,name,account,year,first_clearing_ha,repeat_clearing_ha,"
        + "regrowth_ha,still_cleared_ha,still_regrowing_ha,never_cleared_ha,total_ha"
    expect lines[14]
      == "named_area,Upper River,gardens,2021,2.0000,0.0000,0.0000,0.0000,0.0000,2.0000,4.0000"
  })
}

test "outlines that miss the territory get a warning" with scenarios {
  with_tool(() => {
    outcome = run_command("--territory g --clearing c")
    expect outcome.exit_code == 0
    expect outcome.stderr
      == "forest-ledger: warning: c: no ground in the territory is covered by "
        + "3 of its 4 outlines, starting with features[0]\n"
  })
}

test "that warning names the first such feature, counted within its own file" with scenarios {
  with_tool(() => {
    warning = "forest-ledger: warning: c: no ground in the territory is covered by"
    expect run_command("--territory r --clearing c --clearing r --clearing c").stderr
      == "{warning} 2 of its 4 outlines, starting with features[1]\n".repeat(2)
  })
}

test "regrowth that's set aside gets a warning" with scenarios {
  with_tool(() => {
    start = "forest-ledger: warning: 2022: 4.0000 ha of regrowth isn't counted, since it"
    expect run_command("--territory t --regrowth r").stderr
      == "{start} has no earlier clearing on record\n"
    expect run_command("--territory t --clearing c --clearing r --regrowth r").stderr
      == "{start} is also reported as cleared that year\n"
  })
}

test "regrowth beside a first or a repeat clearing gets a warning too" with scenarios {
  with_tool(() => {
    end = "4.0000 ha of regrowth isn't counted, since it is also reported as cleared that year\n"
    expect run_command("--territory t --clearing r --regrowth r").stderr
      == "forest-ledger: warning: 2022: {end}"

    write_file("before", regrowth.replace("2022", "2021"))
    write_file("after", regrowth.replace("2022", "2023"))
    reports = "--clearing before --regrowth r --clearing after --regrowth after"
    expect run_command("--territory t {reports}").stderr == "forest-ledger: warning: 2023: {end}"
  })
}

test "repeated reports change no figure, and hide no regrowth that's set aside" with scenarios {
  with_tool(() => {
    write_file("c", collection([
      plot(0, 0, 400, 100, 2019),
      plot(0, 0, 400, 100, 2020),
      plot(300, 0, 400, 100, 2021),
      plot(0, 0, 100, 100, 2023),
      plot(1000, 0, 1100, 100, 2023),
    ]))
    write_file("r", collection([
      plot(0, 0, 400, 100, 2021),
      plot(1000, 0, 1200, 100, 2021),
      plot(0, 0, 200, 100, 2022),
    ]))
    stdout = """
      == Whole territory (200.0000 ha) ==

      Outside gardens: 200.0000 ha
      Year   First clearing  Repeat clearing  Regrowth  Still cleared  Still regrowing  Never cleared
      2019           4.0000           0.0000    0.0000         0.0000           0.0000       196.0000
      2020           0.0000           0.0000    0.0000         4.0000           0.0000       196.0000
      2021           0.0000           0.0000    3.0000         1.0000           0.0000       196.0000
      2022           0.0000           0.0000    0.0000         1.0000           3.0000       196.0000
      2023           1.0000           1.0000    0.0000         1.0000           2.0000       195.0000
      Total          5.0000           1.0000    3.0000

      Community gardens: none

      """
    stderr = """
      forest-ledger: warning: 2021: 1.0000 ha of regrowth isn't counted, since it is also reported as cleared that year
      forest-ledger: warning: 2021: 2.0000 ha of regrowth isn't counted, since it has no earlier clearing on record

      """
    expect run_command("--territory t --clearing c --regrowth r")
      == CommandResult { stdout, stderr }
  })
}

test "--exact splits a slanted clearing between the two accounts" with scenarios {
  with_tool(() => {
    write_file("c", collection([
      plot_of("[[[0,0],[300,0],[0,100],[0,0]]]"),
      plot(0, 0, 200, 100, 2022),
    ]))
    write_file("g", collection([garden(0, 0, 100, 100)]))
    stdout = """
      == Whole territory (2000000 m2) ==

      Outside gardens: 1990000 m2
      Year   First clearing  Repeat clearing  Regrowth  Still cleared  Still regrowing  Never cleared
      2020         6666 2/3                0         0              0                0    1983333 1/3
      2022             5000                0         0       6666 2/3                0    1978333 1/3
      Total       11666 2/3                0         0

      Community gardens: 10000 m2
      Year   First clearing  Repeat clearing  Regrowth  Still cleared  Still regrowing  Never cleared
      2020         8333 1/3                0         0              0                0       1666 2/3
      2022         1666 2/3                0         0       8333 1/3                0              0
      Total           10000                0         0

      """
    expect run_command("--territory t --clearing c --gardens g --exact") == CommandResult { stdout }
  })
}

test "--csv lists shared ground in each of its named areas" with scenarios {
  with_tool(() => {
    write_file("c", collection([plot(400, 0, 1100, 100)]))
    write_file("g", collection([garden(900, 0, 1000, 200)]))
    write_file("a", collection([
      plot(0, 0, 1000, 1000, name: "Serra, alta"),
      plot(800, 0, 1500, 1000, name: "007"),
    ]))
    stdout = """
      \u{feff}scope,name,account,year,first_clearing_ha,repeat_clearing_ha,regrowth_ha,still_cleared_ha,still_regrowing_ha,never_cleared_ha,total_ha
      territory,,outside_gardens,2020,6.0000,0.0000,0.0000,0.0000,0.0000,192.0000,198.0000
      territory,,gardens,2020,1.0000,0.0000,0.0000,0.0000,0.0000,1.0000,2.0000
      named_area,"Serra, alta",outside_gardens,2020,5.0000,0.0000,0.0000,0.0000,0.0000,93.0000,98.0000
      named_area,"Serra, alta",gardens,2020,1.0000,0.0000,0.0000,0.0000,0.0000,1.0000,2.0000
      "named_area","'007","outside_gardens","2020","2.0000","0.0000","0.0000","0.0000","0.0000","66.0000","68.0000"
      "named_area","'007","gardens","2020","1.0000","0.0000","0.0000","0.0000","0.0000","1.0000","2.0000"
      outside_named_areas,,outside_gardens,2020,0.0000,0.0000,0.0000,0.0000,0.0000,50.0000,50.0000
      outside_named_areas,,gardens,2020,0.0000,0.0000,0.0000,0.0000,0.0000,0.0000,0.0000

      """
    expect run_command("--territory t --clearing c --gardens g --areas a --csv")
      == CommandResult { stdout }
  })
}
