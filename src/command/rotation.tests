// The gardens' rotation, with --rotation.
import server/scenarios { CommandResult, run_command, write_file }
import ../features { collection, garden, plot, plot_of }
import ../main { areas, every_layer, with_tool }
import ./gardens { ignored_year }

test "--rotation prints a table for each section" with scenarios {
  with_tool(() => {
    write_file("c", collection([
      plot(0, 0, 200, 100, 2010),
      plot(1000, 0, 1500, 500, 2015),
      plot(0, 0, 300, 100, 2020),
    ]))
    write_file("r", collection([plot(0, 0, 200, 100, 2016), plot(1000, 0, 1200, 200, 2020)]))
    write_file("g", collection([
      garden(0, 0, 200, 100, `"first_year":2010,"last_year":2012`),
      garden(100, 0, 200, 100, `"first_year":2013,"last_year":2013`),
      garden(0, 0, 300, 100, `"first_year":2020`),
      garden(1000, 0, 1200, 200, `"first_year":2020,"last_year":2022`),
    ]))
    stdout = """
      == Whole territory (200.0000 ha) ==

      Year  Carried over  From never cleared  From regrowing  From cleared  In use  Left fallow
      2010        0.0000              2.0000          0.0000        0.0000  2.0000       0.0000
      2012        2.0000              0.0000          0.0000        0.0000  2.0000       1.0000
      2013        1.0000              0.0000          0.0000        0.0000  1.0000       1.0000
      2020        0.0000              1.0000          2.0000        4.0000  7.0000       0.0000
      2022        7.0000              0.0000          0.0000        0.0000  7.0000       4.0000

      == Area: Upper River (100.0000 ha) ==

      Year  Carried over  From never cleared  From regrowing  From cleared  In use  Left fallow
      2010        0.0000              2.0000          0.0000        0.0000  2.0000       0.0000
      2012        2.0000              0.0000          0.0000        0.0000  2.0000       1.0000
      2013        1.0000              0.0000          0.0000        0.0000  1.0000       1.0000
      2020        0.0000              1.0000          2.0000        0.0000  3.0000       0.0000
      2022        3.0000              0.0000          0.0000        0.0000  3.0000       0.0000

      == Outside the named areas (100.0000 ha) ==

      Year  Carried over  From never cleared  From regrowing  From cleared  In use  Left fallow
      2010        0.0000              0.0000          0.0000        0.0000  0.0000       0.0000
      2012        0.0000              0.0000          0.0000        0.0000  0.0000       0.0000
      2013        0.0000              0.0000          0.0000        0.0000  0.0000       0.0000
      2020        0.0000              0.0000          0.0000        4.0000  4.0000       0.0000
      2022        4.0000              0.0000          0.0000        0.0000  4.0000       4.0000

      """
    expect run_command("{every_layer} --rotation") == CommandResult { stdout }
  })
}

test "a replanted fallow is from regrowing, unless an earlier report says otherwise"
    with scenarios {
  with_tool(() => {
    write_file("c", collection([plot(0, 0, 100, 100, 2000), plot(0, 100, 300, 200, 2015)]))
    write_file("g", collection([
      garden(0, 0, 200, 200, `"first_year":2000,"last_year":2003`),
      garden(0, 0, 300, 200, `"first_year":2015`),
      garden(1000, 0, 1100, 50, `"last_year":2003`),
      garden(1000, 0, 1100, 50, `"first_year":2015,"last_year":2015`),
    ]))
    rotation = """
      == Whole territory (200.0000 ha) ==

      Year  Carried over  From never cleared  From regrowing  From cleared  In use  Left fallow
      2000        0.5000              4.0000          0.0000        0.0000  4.5000       0.0000
      2003        4.5000              0.0000          0.0000        0.0000  4.5000       4.5000
      2015        0.0000              2.0000          3.5000        1.0000  6.5000       0.5000

      """
    command = "--territory t --clearing c --gardens g"
    expect run_command("{command} --rotation") == CommandResult { stdout: rotation }

    // Elsewhere, a garden is still no report.
    ledger = """
      == Whole territory (200.0000 ha) ==

      Outside gardens: area by year
      Year   First clearing  Repeat clearing  Regrowth  Still cleared  Still regrowing  Never cleared      Area
      2000           0.0000           0.0000    0.0000         0.0000           0.0000       195.5000  195.5000
      2015           0.0000           0.0000    0.0000         0.0000           0.0000       193.5000  193.5000
      Total          0.0000           0.0000    0.0000

      Community gardens: area by year
      Year   First clearing  Repeat clearing  Regrowth  Still cleared  Still regrowing  Never cleared    Area
      2000           1.0000           0.0000    0.0000         0.0000           0.0000         3.5000  4.5000
      2015           3.0000           0.0000    0.0000         1.0000           0.0000         2.5000  6.5000
      Total          4.0000           0.0000    0.0000

      """
    expect run_command(command) == CommandResult { stdout: ledger }
    expect run_command("{command} --trapezoids").stdout
      .lines()
      .has("1000,1100,0,0,50,50,gardens ..2003 2015,,")
  })
}

test "--rotation writes exact CSV, with rows for a garden that misses the territory"
    with scenarios {
  with_tool(() => {
    write_file("c", collection([plot_of("[[[0,0],[300,0],[0,100],[0,0]]]", 2018)]))
    write_file("g", collection([
      garden(0, 0, 100, 100, `"first_year":2020,"last_year":2021`),
      garden(0, 0, 100, 100, `"first_year":2020,"last_year":2020`),
      garden(500, 0, 550, 100),
      garden(3000, 0, 3100, 100, `"first_year":2025`),
    ]))
    stdout = """
      \u{feff}scope,name,year,carried_over_m2,from_never_cleared_m2,from_regrowing_m2,from_cleared_m2,in_use_m2,left_fallow_m2
      territory,,2020,5000,1666 2/3,0,8333 1/3,15000,0
      territory,,2021,15000,0,0,0,15000,10000
      territory,,2025,5000,0,0,0,5000,0

      """
    stderr = "forest-ledger: warning: g: no ground in the territory is covered by "
      + "1 of its 4 outlines, starting with features[3]\n"
    expect run_command("--territory t --clearing c --gardens g --rotation --csv --exact")
      == CommandResult { stdout, stderr }
  })
}

test "--rotation has no rows if no garden has years" with scenarios {
  with_tool(() => {
    write_file("c", collection([plot(0, 0, 500, 500, 2015)]))
    write_file("g", collection([garden(0, 0, 200, 200, `"year":2022`)]))
    command = "--territory t --clearing c --gardens g --rotation"
    stdout = "== Whole territory (200.0000 ha) ==\n\nNo garden has years.\n"
    expect run_command(command) == CommandResult { stdout, stderr: ignored_year("g") }
    expect run_command("{command} --csv").stdout
      == "\u{feff}scope,name,year,carried_over_ha,from_never_cleared_ha,from_regrowing_ha,"
        + "from_cleared_ha,in_use_ha,left_fallow_ha\n"
  })
}

test "the rotation's CSV keeps a spreadsheet from changing an area's name" with scenarios {
  with_tool(() => {
    write_file("a", areas.replace("Upper River", "007"))
    write_file("g", garden(0, 0, 100, 100, `"first_year":2020`))
    expect run_command("{every_layer} --rotation --csv").stdout.contains("'007")
  })
}

test "--rotation with --trapezoids is a wrong option" with scenarios {
  with_tool(() => {
    write_file("dated", collection([garden(0, 0, 100, 100, `"first_year":2020,"last_year":2021`)]))
    for files in [every_layer, "--territory t --gardens dated"] {
      outcome = run_command("{files} --rotation --trapezoids")
      expect outcome.exit_code == 2 and outcome.stdout == ""
      expect outcome.stderr.contains("--rotation can't be used with --trapezoids")
    }
  })
}
