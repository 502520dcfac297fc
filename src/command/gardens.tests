// Gardens' years: how they move ground between the accounts, and which are refused or warned of.
import server/scenarios { CommandResult, run_command, write_file }
import ../features { collection, garden, plot }
import ../main { every_layer, example_ledger, failure, outputs, with_tool }

pub fn ignored_year(file: Str) -> Text {
  "forest-ledger: warning: {file}: a garden's year is ignored, so one with no first_year or "
    + "last_year holds for every year\n"
}

test "ground takes its history along as it enters and leaves the gardens" with scenarios {
  with_tool(() => {
    write_file("c", collection([
      plot(0, 0, 500, 500, 2015),
      plot(1000, 0, 1100, 100, 2015),
      plot(0, 0, 200, 200, 2022),
      plot(1000, 0, 1300, 100, 2022),
    ]))
    write_file("r", collection([plot(1000, 0, 1100, 100, 2019)]))
    write_file("g", collection([
      garden(0, 0, 200, 200, `"first_year":"2022","last_year":null`),
      garden(1000, 0, 1100, 100, `"first_year":2015,"last_year":2017`),
    ]))
    stdout = """
      == Whole territory (200.0000 ha) ==

      Outside gardens: area by year
      Year   First clearing  Repeat clearing  Regrowth  Still cleared  Still regrowing  Never cleared      Area
      2015          25.0000           0.0000    0.0000         0.0000           0.0000       174.0000  199.0000
      2019           0.0000           0.0000    1.0000        25.0000           0.0000       174.0000  200.0000
      2022           2.0000           1.0000    0.0000        21.0000           0.0000       172.0000  196.0000
      Total         27.0000           1.0000    1.0000

      Community gardens: area by year
      Year   First clearing  Repeat clearing  Regrowth  Still cleared  Still regrowing  Never cleared    Area
      2015           1.0000           0.0000    0.0000         0.0000           0.0000         0.0000  1.0000
      2019           0.0000           0.0000    0.0000         0.0000           0.0000         0.0000  0.0000
      2022           0.0000           0.0000    0.0000         4.0000           0.0000         0.0000  4.0000
      Total          1.0000           0.0000    0.0000

      """
    expect run_command("--territory t --clearing c --regrowth r --gardens g")
      == CommandResult { stdout }
  })
}

test "in --csv, a row's total is its account's area that year" with scenarios {
  with_tool(() => {
    write_file("c", collection([
      plot(0, 0, 100, 100, 2019),
      plot(0, 0, 200, 100, 2020),
      plot(0, 0, 400, 100, 2021),
    ]))
    write_file("g", collection([
      garden(0, 0, 200, 100, `"last_year":2020`),
      garden(100, 0, 300, 100, `"first_year":2020,"last_year":2021`),
      garden(900, 0, 1000, 100),
    ]))
    stdout = """
      \u{feff}scope,name,account,year,first_clearing_ha,repeat_clearing_ha,regrowth_ha,still_cleared_ha,still_regrowing_ha,never_cleared_ha,total_ha
      territory,,outside_gardens,2019,0.0000,0.0000,0.0000,0.0000,0.0000,197.0000,197.0000
      territory,,outside_gardens,2020,0.0000,0.0000,0.0000,0.0000,0.0000,196.0000,196.0000
      territory,,outside_gardens,2021,1.0000,0.0000,0.0000,1.0000,0.0000,195.0000,197.0000
      territory,,gardens,2019,1.0000,0.0000,0.0000,0.0000,0.0000,2.0000,3.0000
      territory,,gardens,2020,1.0000,0.0000,0.0000,1.0000,0.0000,2.0000,4.0000
      territory,,gardens,2021,1.0000,0.0000,0.0000,1.0000,0.0000,1.0000,3.0000

      """
    expect run_command("--territory t --clearing c --gardens g --csv") == CommandResult { stdout }
  })
}

test "an account is none only if it has no ground in any year, reported or not" with scenarios {
  with_tool(() => {
    write_file("c", collection([plot(0, 0, 500, 500, 2015)]))
    write_file("g", collection([garden(0, 0, 200, 200, `"first_year":2022,"last_year":2024`)]))
    stdout = """
      == Whole territory (200.0000 ha) ==

      Outside gardens: area by year
      Year   First clearing  Repeat clearing  Regrowth  Still cleared  Still regrowing  Never cleared      Area
      2015          25.0000           0.0000    0.0000         0.0000           0.0000       175.0000  200.0000
      Total         25.0000           0.0000    0.0000

      Community gardens: area by year
      Year   First clearing  Repeat clearing  Regrowth  Still cleared  Still regrowing  Never cleared    Area
      2015           0.0000           0.0000    0.0000         0.0000           0.0000         0.0000  0.0000
      Total          0.0000           0.0000    0.0000

      == Area: Upper River (100.0000 ha) ==

      Outside gardens: area by year
      Year   First clearing  Repeat clearing  Regrowth  Still cleared  Still regrowing  Never cleared      Area
      2015          25.0000           0.0000    0.0000         0.0000           0.0000        75.0000  100.0000
      Total         25.0000           0.0000    0.0000

      Community gardens: area by year
      Year   First clearing  Repeat clearing  Regrowth  Still cleared  Still regrowing  Never cleared    Area
      2015           0.0000           0.0000    0.0000         0.0000           0.0000         0.0000  0.0000
      Total          0.0000           0.0000    0.0000

      == Outside the named areas (100.0000 ha) ==

      Outside gardens: area by year
      Year   First clearing  Repeat clearing  Regrowth  Still cleared  Still regrowing  Never cleared      Area
      2015           0.0000           0.0000    0.0000         0.0000           0.0000       100.0000  100.0000
      Total          0.0000           0.0000    0.0000

      Community gardens: none

      """
    expect run_command("--territory t --clearing c --gardens g --areas a")
      == CommandResult { stdout }
  })
}

test "areas are by year if any garden has years, even if no ground ever moves" with scenarios {
  with_tool(() => {
    by_year = "area by year\nNo clearing or regrowth was reported.\n"
    write_file("far", garden(3000, 0, 3100, 100, `"first_year":2020`))
    expect run_command("--territory t --gardens far").stdout
      .ends_with("Outside gardens: {by_year}\nCommunity gardens: none\n")

    write_file("old", garden(0, 0, 2000, 1000, `"last_year":2019`))
    write_file("new", garden(0, 0, 2000, 1000, `"first_year":2020`))
    expect run_command("--territory t --gardens old --gardens new").stdout
      .ends_with("Outside gardens: none\n\nCommunity gardens: {by_year}")
  })
}

test "a garden that ends before it begins is refused" with scenarios {
  with_tool(() => {
    write_file("g", collection([garden(0, 0, 200, 200, `"first_year":2022,"last_year":2021`)]))
    for output in outputs {
      expect run_command("--territory t --gardens g {output}")
        == failure(1, `g: "features[0].properties.last_year": can't be before first_year`)
    }
  })
}

test "a garden's first year in capitals is refused" with scenarios {
  with_tool(() => {
    write_file("c", collection([plot(0, 0, 200, 200)]))
    write_file("g", collection([garden(0, 0, 200, 200, `"FIRST_YEAR":2022`)]))
    for output in outputs {
      expect run_command("{every_layer} {output}") == failure(
        1,
        `g: "features[0].properties.FIRST_YEAR": has capitals: write it in small letters`,
      )
    }
  })
}

test "each file with gardens that have only a year gets one warning" with scenarios {
  with_tool(() => {
    dated = garden(100, 100, 300, 300, `"year":2022`)
    write_file("twice", collection([garden(100, 100, 300, 300), dated, dated]))
    write_file(
      "nulls",
      garden(100, 100, 300, 300, `"year":"old","first_year":null,"last_year":null`),
    )
    stderr = ignored_year("twice") + ignored_year("nulls")
    expect run_command("{every_layer} --gardens twice --gardens nulls")
      == CommandResult { stdout: example_ledger, stderr }
  })
}

test "that warning goes by each garden's own properties" with scenarios {
  with_tool(() => {
    quiet: List<Text> = [
      garden(0, 0, 100, 100, `"year":null`),
      garden(0, 0, 100, 100, `"year":2022,"first_year":2020`),
      garden(0, 0, 100, 100, `"last_year":2020`),
    ]
    write_file("g", collection(quiet))
    expect run_command("--territory t --gardens g").stderr == ""
    write_file("g", collection(quiet + [garden(0, 0, 100, 100, `"year":2022`)]))
    expect run_command("--territory t --gardens g").stderr == ignored_year("g")
  })
}

test "a garden with a year and only a last year gets the warning" with scenarios {
  with_tool(() => {
    stdout = """
      == Whole territory (200.0000 ha) ==

      Outside gardens: area by year
      Year   First clearing  Repeat clearing  Regrowth  Still cleared  Still regrowing  Never cleared      Area
      2020           0.0000           0.0000    0.0000         0.0000           0.0000       196.0000  196.0000
      Total          0.0000           0.0000    0.0000

      Community gardens: area by year
      Year   First clearing  Repeat clearing  Regrowth  Still cleared  Still regrowing  Never cleared    Area
      2020           4.0000           0.0000    0.0000         0.0000           0.0000         0.0000  4.0000
      Total          4.0000           0.0000    0.0000

      """
    write_file("c", collection([plot(0, 0, 200, 200)]))
    for year in [`"year":2022`, `"YEAR":2022,"LAST_YEAR":null`] {
      write_file("g", collection([garden(0, 0, 200, 200, year + `,"last_year":2024`)]))
      expect run_command("--territory t --clearing c --gardens g")
        == CommandResult { stdout, stderr: ignored_year("g") }
    }
  })
}
