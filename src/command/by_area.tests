// One year's named areas side by side, with --by-area.
import server/scenarios { CommandResult, run_command, write_file }
import ../features { collection, garden, plot, plot_of }
import ../main { every_layer, failure, unpadded, with_tool }

fn serra_and_lago() -> Text {
  collection([plot(0, 0, 800, 1000, name: "Serra"), plot(800, 0, 1500, 1000, name: "Lago")])
}

test "--by-area puts the named areas side by side for one year" with scenarios {
  with_tool(() => {
    write_file("c", collection([
      plot(0, 0, 400, 200, 2019),
      plot(0, 0, 100, 200, 2023),
      plot(700, 500, 1100, 700, 2023),
      plot(1000, 500, 1600, 600, 2023),
      plot(1800, 0, 2000, 100, 2024),
    ]))
    write_file("r", collection([plot(0, 0, 200, 200, 2021), plot(200, 0, 300, 100, 2023)]))
    write_file("g", collection([garden(0, 0, 100, 100), garden(900, 600, 1100, 800)]))
    write_file("a", serra_and_lago())
    stdout = """
      == 2023 by area ==

      Outside gardens
      Where                    First clearing  Repeat clearing  Regrowth  Still cleared  Still regrowing  Never cleared
      Area: Serra                      2.0000           1.0000    1.0000         3.0000           2.0000        70.0000
      Area: Lago                       8.0000           0.0000    0.0000         0.0000           0.0000        58.0000
      Outside the named areas          1.0000           0.0000    0.0000         0.0000           0.0000        49.0000
      Total                           11.0000           1.0000    1.0000         3.0000           2.0000       177.0000

      Community gardens
      Where                    First clearing  Repeat clearing  Regrowth  Still cleared  Still regrowing  Never cleared
      Area: Serra                      0.0000           1.0000    0.0000         0.0000           0.0000         0.0000
      Area: Lago                       2.0000           0.0000    0.0000         0.0000           0.0000         2.0000
      Outside the named areas          0.0000           0.0000    0.0000         0.0000           0.0000         0.0000
      Total                            2.0000           1.0000    0.0000         0.0000           0.0000         2.0000

      """
    expect run_command("{every_layer} --by-area 2023") == CommandResult { stdout }
  })
}

test "--by-area follows the gardens' years, though those aren't reports" with scenarios {
  with_tool(() => {
    write_file("c", collection([plot(600, 0, 1000, 200, 2020), plot(600, 200, 1000, 300, 2022)]))
    write_file("g", collection([
      garden(600, 0, 700, 300, `"first_year":2020,"last_year":2021`),
      garden(800, 100, 1000, 300, `"first_year":2022`),
    ]))
    write_file("a", serra_and_lago())
    command = "--territory t --clearing c --gardens g --areas a --by-area"
    stdout = """
      == 2022 by area ==

      Outside gardens
      Where                    First clearing  Repeat clearing  Regrowth  Still cleared  Still regrowing  Never cleared
      Area: Serra                      2.0000           0.0000    0.0000         4.0000           0.0000        74.0000
      Area: Lago                       0.0000           0.0000    0.0000         2.0000           0.0000        64.0000
      Outside the named areas          0.0000           0.0000    0.0000         0.0000           0.0000        50.0000
      Total                            2.0000           0.0000    0.0000         6.0000           0.0000       188.0000

      Community gardens
      Where                    First clearing  Repeat clearing  Regrowth  Still cleared  Still regrowing  Never cleared
      Area: Serra                      0.0000           0.0000    0.0000         0.0000           0.0000         0.0000
      Area: Lago                       2.0000           0.0000    0.0000         2.0000           0.0000         0.0000
      Outside the named areas          0.0000           0.0000    0.0000         0.0000           0.0000         0.0000
      Total                            2.0000           0.0000    0.0000         2.0000           0.0000         0.0000

      """
    expect run_command("{command} 2022") == CommandResult { stdout }
    expect run_command("{command} 2021")
      == failure(1, "--by-area 2021: no clearing or regrowth was reported for that year")
  })
}

test "a total by area is worked out exactly, and only then rounded" with scenarios {
  with_tool(() => {
    write_file("t", plot(0, 0, 200, 100))
    write_file("c", collection([
      plot_of("[[[0,0],[11,0],[0,11],[0,0]]]", 2023),
      plot_of("[[[100,0],[121,0],[100,21],[100,0]]]", 2023),
    ]))
    write_file("a", collection([
      plot(0, 0, 100, 100, name: "Serra"),
      plot(100, 0, 200, 100, name: "Lago"),
    ]))
    command = "--territory t --clearing c --areas a --by-area 2023"
    rounded = """
      == 2023 by area ==

      Outside gardens
      Where                    First clearing  Repeat clearing  Regrowth  Still cleared  Still regrowing  Never cleared
      Area: Serra                      0.0061           0.0000    0.0000         0.0000           0.0000         0.9940
      Area: Lago                       0.0221           0.0000    0.0000         0.0000           0.0000         0.9780
      Outside the named areas          0.0000           0.0000    0.0000         0.0000           0.0000         0.0000
      Total                            0.0281           0.0000    0.0000         0.0000           0.0000         1.9719

      Community gardens
      Where                    First clearing  Repeat clearing  Regrowth  Still cleared  Still regrowing  Never cleared
      Area: Serra                      0.0000           0.0000    0.0000         0.0000           0.0000         0.0000
      Area: Lago                       0.0000           0.0000    0.0000         0.0000           0.0000         0.0000
      Outside the named areas          0.0000           0.0000    0.0000         0.0000           0.0000         0.0000
      Total                            0.0000           0.0000    0.0000         0.0000           0.0000         0.0000

      """
    expect run_command(command) == CommandResult { stdout: rounded }

    exact = """
      == 2023 by area ==

      Outside gardens
      Where                    First clearing  Repeat clearing  Regrowth  Still cleared  Still regrowing  Never cleared
      Area: Serra                      60 1/2                0         0              0                0       9939 1/2
      Area: Lago                      220 1/2                0         0              0                0       9779 1/2
      Outside the named areas               0                0         0              0                0              0
      Total                               281                0         0              0                0          19719

      Community gardens
      Where                    First clearing  Repeat clearing  Regrowth  Still cleared  Still regrowing  Never cleared
      Area: Serra                           0                0         0              0                0              0
      Area: Lago                            0                0         0              0                0              0
      Outside the named areas               0                0         0              0                0              0
      Total                                 0                0         0              0                0              0

      """
    expect run_command("{command} --exact") == CommandResult { stdout: exact }
  })
}

test "a clearing in two named areas is counted once in the total" with scenarios {
  with_tool(() => {
    write_file("c", plot(800, 0, 1000, 100, 2023))
    write_file("lago", plot(800, 0, 1500, 1000, name: "Lago"))
    outcome = run_command("--territory t --clearing c --areas a --areas lago --by-area 2023")
    expect outcome.stderr == ""
    expect unpadded(outcome.stdout)[4..8] == [
      "Area: Upper River 2.0000 0.0000 0.0000 0.0000 0.0000 98.0000",
      "Area: Lago 2.0000 0.0000 0.0000 0.0000 0.0000 68.0000",
      "Outside the named areas 0.0000 0.0000 0.0000 0.0000 0.0000 50.0000",
      "Total 2.0000 0.0000 0.0000 0.0000 0.0000 198.0000",
    ]
  })
}

test "--by-area counts a report and an area that miss the territory" with scenarios {
  with_tool(() => {
    write_file("c", collection([plot(400, 0, 700, 100, 2020)]))
    write_file("r", collection([plot(3000, 0, 3100, 100, 2021)]))
    write_file("a", collection([
      plot(0, 0, 500, 1000, name: "Lago"),
      plot(3000, 0, 3100, 100, name: "Ilha"),
      plot(1500, 0, 2500, 1000, name: "LAGO"),
    ]))
    files = "--territory t --clearing c --regrowth r --areas a"
    stdout = """
      == 2021 by area ==

      Outside gardens
      Where                    First clearing  Repeat clearing  Regrowth  Still cleared  Still regrowing  Never cleared
      Area: Lago                       0.0000           0.0000    0.0000         1.0000           0.0000        99.0000
      Area: Ilha                       0.0000           0.0000    0.0000         0.0000           0.0000         0.0000
      Outside the named areas          0.0000           0.0000    0.0000         2.0000           0.0000        98.0000
      Total                            0.0000           0.0000    0.0000         3.0000           0.0000       197.0000

      Community gardens
      Where                    First clearing  Repeat clearing  Regrowth  Still cleared  Still regrowing  Never cleared
      Area: Lago                       0.0000           0.0000    0.0000         0.0000           0.0000         0.0000
      Area: Ilha                       0.0000           0.0000    0.0000         0.0000           0.0000         0.0000
      Outside the named areas          0.0000           0.0000    0.0000         0.0000           0.0000         0.0000
      Total                            0.0000           0.0000    0.0000         0.0000           0.0000         0.0000

      """
    stderr = run_command(files).stderr
    expect stderr.contains("warning: r: ")
    expect run_command("{files} --by-area 2021") == CommandResult { stdout, stderr }

    // A run that's refused has no warnings.
    expect run_command("{files} --by-area 2022")
      == failure(1, "--by-area 2022: no clearing or regrowth was reported for that year")
  })
}

test "--by-area needs a named area" with scenarios {
  with_tool(() => {
    write_file("empty", collection([]))
    for files in ["--clearing c", "--clearing c --areas empty", ""] {
      expect run_command("--by-area 2023 --territory t {files}")
        == failure(1, "--by-area 2023: there's no named area, so give some with --areas")
    }
  })
}

test "--by-area needs a year of four digits, and no other kind of output" with scenarios {
  with_tool(() => {
    wrong_years: List<Text> = ["999", "10000", "-2023", "2023.5", "last", ""]
    for rest in wrong_years + ["2023 --csv", "2023 --rotation", "2023 --trapezoids"] {
      outcome = run_command("{every_layer} --by-area {rest}")
      expect outcome.exit_code == 2 and outcome.stdout == ""
      expect outcome.stderr.lines()[0].contains("--by-area")
    }

    for year in [1000, 9999] {
      write_file("c", plot(0, 0, 100, 100, year))
      expect run_command("{every_layer} --by-area {year}").stdout.starts_with("== {year} by area")
    }

    expect run_command("--help").stdout.contains("--by-area YEAR")
  })
}

test "a garden in two named areas is counted once in its own total" with scenarios {
  with_tool(() => {
    write_file("c", collection([plot(400, 0, 1100, 100, 2020), plot(700, 0, 1600, 200, 2023)]))
    write_file("r", collection([plot(800, 0, 900, 100, 2021)]))
    write_file("g", collection([garden(900, 0, 1000, 200)]))
    write_file("a", collection([
      plot(0, 0, 1000, 1000, name: "Serra, alta"),
      plot(800, 0, 1500, 1000, name: "007"),
    ]))
    stdout = """
      == 2023 by area ==

      Outside gardens
      Where                    First clearing  Repeat clearing  Regrowth  Still cleared  Still regrowing  Never cleared
      Area: Serra, alta                2.0000           1.0000    0.0000         4.0000           0.0000        91.0000
      Area: 007                       10.0000           1.0000    0.0000         1.0000           0.0000        56.0000
      Outside the named areas          2.0000           0.0000    0.0000         0.0000           0.0000        48.0000
      Total                           13.0000           1.0000    0.0000         5.0000           0.0000       179.0000

      Community gardens
      Where                    First clearing  Repeat clearing  Regrowth  Still cleared  Still regrowing  Never cleared
      Area: Serra, alta                1.0000           0.0000    0.0000         1.0000           0.0000         0.0000
      Area: 007                        1.0000           0.0000    0.0000         1.0000           0.0000         0.0000
      Outside the named areas          0.0000           0.0000    0.0000         0.0000           0.0000         0.0000
      Total                            1.0000           0.0000    0.0000         1.0000           0.0000         0.0000

      """
    expect run_command("{every_layer} --by-area 2023") == CommandResult { stdout }
  })
}
