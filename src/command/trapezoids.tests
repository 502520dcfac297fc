// The list of trapezoids, with --trapezoids.
import server/scenarios { CommandResult, run_command, write_file }
import ../features { collection, garden, plot, plot_of }
import ../main { areas, every_layer, gardens, with_tool }

test "--trapezoids prints each one's corners and history" with scenarios {
  with_tool(() => {
    expect run_command("{every_layer} --trapezoids").stdout
      .lines()
      .has(
        "800,850,500,500,566 2/3,600,outside_gardens,Upper River,"
          + `"2020 first_clearing; 2022 regrowth; 2023 repeat_clearing"`
      )
  })
}

test "--trapezoids tells gardens apart, and names each of a trapezoid's areas" with scenarios {
  with_tool(() => {
    write_file("b", gardens.replace(`"properties": {}`, `"properties": {"name": "Village"}`))
    lines = run_command("{every_layer} --areas b --trapezoids").stdout.lines().map(line => "{line}")
    expect lines.filter(line => line.contains(",gardens,") or line.contains("Village")) == [
      `100,200,100,100,300,300,gardens,"Upper River; Village","2021 first_clearing"`,
      `200,300,100,100,300,300,gardens,"Upper River; Village",""`,
    ]
  })
}

test "--trapezoids lists the years of ground that's only sometimes a garden" with scenarios {
  with_tool(() => {
    write_file("c", collection([plot(0, 0, 100, 1000, 2016)]))
    write_file("g", collection([
      garden(0, 0, 100, 1000, `"first_year":2022`),
      garden(0, 0, 100, 1000, `"first_year":2015,"last_year":2016`),
      garden(0, 0, 100, 1000, `"first_year":2020,"last_year":2020`),
      garden(0, 0, 100, 1000, `"first_year":2017,"last_year":2017`),
      garden(0, 0, 100, 1000, `"last_year":2012`),
      garden(0, 0, 100, 1000, `"first_year":2023,"last_year":2024`),
      garden(100, 0, 200, 1000, `"last_year":2019`),
      garden(100, 0, 200, 1000, `"first_year":2020`),
    ]))
    stdout = """
      \u{feff}west,east,southwest,southeast,northwest,northeast,account,named_areas,history
      0,100,0,0,1000,1000,gardens ..2012 2015..2017 2020 2022..,,2016 first_clearing
      100,200,0,0,1000,1000,gardens,,
      200,2000,0,0,1000,1000,outside_gardens,,

      """
    expect run_command("--territory t --clearing c --gardens g --trapezoids")
      == CommandResult { stdout }
  })
}

test "--trapezoids tells a name with a semicolon from two names" with scenarios {
  with_tool(() => {
    write_file("one", areas.replace("Upper River", "Lake; Village"))
    write_file("lake", areas.replace("Upper River", "Lake"))
    write_file("village", areas.replace("Upper River", "Village"))
    expect run_command("--territory t --areas one --trapezoids").stdout
      != run_command("--territory t --areas lake --areas village --trapezoids").stdout
  })
}

test "a trapezoid's history leaves out the reports that only repeat" with scenarios {
  with_tool(() => {
    triangle = "[[[0,0],[300,0],[0,100],[0,0]]]"
    write_file("t", collection([plot_of(triangle)]))
    write_file("c", collection([
      plot_of(triangle, 2020),
      plot_of(triangle, 2021),
      plot(0, 0, 100, 100, 2024),
    ]))
    write_file("r", collection([plot_of(triangle, 2022), plot_of(triangle, 2023)]))
    write_file("a", collection([plot_of(triangle, name: "Serra"), plot_of(triangle, name: "Lago")]))
    stdout = """
      \u{feff}west,east,southwest,southeast,northwest,northeast,account,named_areas,history
      0,100,0,0,100,66 2/3,outside_gardens,"Lago; Serra","2020 first_clearing; 2022 regrowth; 2024 repeat_clearing"
      100,300,0,0,66 2/3,0,outside_gardens,"Lago; Serra","2020 first_clearing; 2022 regrowth"

      """
    expect run_command("--territory t --clearing c --regrowth r --areas a --trapezoids")
      == CommandResult { stdout }
  })
}
