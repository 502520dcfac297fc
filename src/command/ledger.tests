// The ledger's tables and CSV, and the warnings about its reports.
import server/scenarios { CommandResult, run_command, write_file }
import ../main { every_layer, example_ledger, regrowth, with_tool }

test "the example's ledger is the same however often its files are given" with scenarios {
  with_tool(() => {
    expect run_command(every_layer) == CommandResult { stdout: example_ledger }
    expect run_command("{every_layer} {every_layer}") == CommandResult { stdout: example_ledger }
  })
}

test "a territory with no reports has no years" with scenarios {
  with_tool(() => {
    expect run_command("--territory t").stdout == """
      == Whole territory (200.0000 ha) ==

      Outside gardens: 200.0000 ha
      No clearing or regrowth was reported.

      Community gardens: none

      """
  })
}

test "--exact prints fractions of a square meter" with scenarios {
  with_tool(() => {
    lines =
      run_command("{every_layer} --exact").stdout.lines().map(line => line.words().list().join(" "))
    expect lines[2] == "Outside gardens: 1960000 m2"
    expect lines[7] == "2023 10833 1/3 19166 2/3 0 100000 20833 1/3 1809166 2/3"
  })
}

test "--csv prints a row for each section, account and year" with scenarios {
  with_tool(() => {
    output = run_command("{every_layer} --csv").stdout
    expect output.starts_with("\u{feff}")
    lines = output.lines()
    expect lines.size == 1 + 3 * 2 * 4
    expect lines[0]
      == "scope,name,account,year,first_clearing_ha,repeat_clearing_ha,"
        + "regrowth_ha,still_cleared_ha,still_regrowing_ha,never_cleared_ha,total_ha"
    expect lines[14]
      == "named_area,Upper River,gardens,2021,2.0000,0.0000,0.0000,0.0000,0.0000,2.0000,4.0000"
  })
}

test "outlines that miss the territory get a warning" with scenarios {
  with_tool(() => {
    outcome = run_command("--territory g --clearing c")
    expect outcome.exit_code == 0
    expect outcome.stderr
      == "forest-ledger: warning: c: no ground in the territory is covered by "
        + "3 of its 4 outlines, starting with features[0]\n"
  })
}

test "that warning names the first such feature, counted within its own file" with scenarios {
  with_tool(() => {
    warning = "forest-ledger: warning: c: no ground in the territory is covered by"
    expect run_command("--territory r --clearing c --clearing r --clearing c").stderr
      == "{warning} 2 of its 4 outlines, starting with features[1]\n".repeat(2)
  })
}

test "regrowth that's set aside gets a warning" with scenarios {
  with_tool(() => {
    start = "forest-ledger: warning: 2022: 4.0000 ha of regrowth isn't counted, since it"
    expect run_command("--territory t --regrowth r").stderr
      == "{start} has no earlier clearing on record\n"
    expect run_command("--territory t --clearing c --clearing r --regrowth r").stderr
      == "{start} is also reported as cleared that year\n"
  })
}

test "regrowth beside a first or a repeat clearing gets a warning too" with scenarios {
  with_tool(() => {
    end = "4.0000 ha of regrowth isn't counted, since it is also reported as cleared that year\n"
    expect run_command("--territory t --clearing r --regrowth r").stderr
      == "forest-ledger: warning: 2022: {end}"

    write_file("before", regrowth.replace("2022", "2021"))
    write_file("after", regrowth.replace("2022", "2023"))
    reports = "--clearing before --regrowth r --clearing after --regrowth after"
    expect run_command("--territory t {reports}").stderr == "forest-ledger: warning: 2023: {end}"
  })
}
