// The map grids that files name, and the refusal of a run that mixes them.
import server/scenarios { CommandResult, run_command, write_file }
import ../features { collection, plot, plot_of, with_crs }
import ../main { clearing, failure, layers, outputs, territory, unpadded, with_tool }

// Each row has the names of one grid.
const grid_names: List<List<Text>> = [
  ["EPSG:31982", "urn:ogc:def:crs:EPSG::31982", "http://opengis.net/def/crs/epsg/0/031982"],
  ["EPSG:1982", "Epsg1982", "EPSG:198+1982"],
  ["EPSG:31982+1982"],
  ["EPSG:319820"],
  ["EPSG:0", "EPSG:00"],
  ["EPSG:99999999999999999999", "epsg 099999999999999999999"],
  ["EPSG:99999999999999999998"],
  ["31982"],
  ["ESRI:31982"],
  ["esri:31982"],
  ["EPSG:31982 "],
  ["EPSG:31982 (Pará)"],
  ["EPSG"],
  ["epsg"],
]

type LayerIndex = Int where 0 <= it < layers.size
type OutputIndex = Int where 0 <= it < outputs.size
type FileShape = lone_feature | one_feature | no_features
type GridRow = Int where 0 <= it < 2
type Spelling = Int where 0 <= it < 3
data DrawnFile { layer: LayerIndex, shape: FileShape, grid: (GridRow, Spelling)? }
type DrawnFiles = List<DrawnFile> where it.size <= 5

fn on_grid(file: Str, grid: Str) -> Text {
  with_crs(file, `{"type":"name","properties":{"name":"` + grid + `"}}`)
}

fn epsg_code(code: Str) -> Text { `{"type":"EPSG","properties":{"code":` + code + `}}` }

fn mixed_grids(file: Str, grid: Str, other_file: Str, other_grid: Str) -> CommandResult {
  failure(
    1,
    "{file} names the grid \"{grid}\", but {other_file} names \"{other_grid}\": "
      + "export them on one grid",
  )
}

test "a clearing that's reported again on another grid is refused" with scenarios {
  with_tool(() => {
    (sirgas, sad69) = ("urn:ogc:def:crs:EPSG::31982", "urn:ogc:def:crs:EPSG::29192")
    write_file("t", on_grid(territory, sirgas))
    write_file("2020", on_grid(collection([plot(0, 0, 500, 500)]), sirgas))
    write_file("2021", on_grid(collection([plot(64, 0, 564, 500, 2021)]), sad69))
    expect run_command("--territory t --clearing 2020 --clearing 2021")
      == mixed_grids("t", sirgas, "2021", sad69)
  })
}

test "a lone Feature names a grid too, even if the territory names none" with scenarios {
  with_tool(() => {
    write_file("c", on_grid(collection([plot(0, 0, 500, 500)]), "EPSG:31982"))
    write_file("g", on_grid(plot(0, 0, 100, 100), "EPSG:1982"))
    expect run_command("--territory t --clearing c --gardens g --trapezoids")
      == mixed_grids("c", "EPSG:31982", "g", "EPSG:1982")
  })
}

test "grids are told apart even if their names end in the same number" with scenarios {
  with_tool(() => {
    pairs = [("EPSG:31982+5773", "EPSG:29192+5773"), ("EPSG:32718 WGS 84", "EPSG:32719 WGS 84")]
    for (grid, other) in pairs {
      write_file("2020", on_grid(collection([plot(0, 0, 500, 500)]), grid))
      write_file("2021", on_grid(collection([plot(64, 0, 564, 500, 2021)]), other))
      command = "--territory t --areas a --clearing 2020"
      for output in outputs {
        expect run_command("{command} --clearing 2021 {output}")
          == mixed_grids("2020", grid, "2021", other)
        expect run_command("{command} --clearing 2020 {output}").exit_code == 0
      }
    }
  })
}

test "a crs that's text, or an EPSG code, names a grid" with scenarios {
  with_tool(() => {
    write_file("2020", with_crs(collection([plot(0, 0, 500, 500)]), `"EPSG:31982"`))
    write_file("2021", with_crs(collection([plot(64, 0, 564, 500, 2021)]), epsg_code("29192")))
    expect run_command("--territory t --clearing 2020 --clearing 2021 --csv")
      == mixed_grids("2020", "EPSG:31982", "2021", "EPSG:29192")
  })
}

test "a retraced clearing is overlaid on files that name its grid in other forms" with scenarios {
  with_tool(() => {
    write_file("t", on_grid(territory, "urn:ogc:def:crs:EPSG:9.8.15:31982"))
    write_file(
      "c",
      with_crs(
        collection([
          plot_of(
            "[[[1295,500],[1243,677],[1092,783],[907,787],[755,678],[709,500],"
              + "[765,329],[905,208],[1091,219],[1238,327],[1295,500]]]",
            2020,
          ),
          plot_of(
            "[[[1310,500],[1242,676],[1095,792],[907,785],[755,678],[707,500],"
              + "[755,322],[905,208],[1093,214],[1247,321],[1310,500]]]",
            2021,
          ),
          plot_of(
            "[[[1303,500],[1236,671],[1094,790],[907,787],[761,674],[709,500],"
              + "[751,319],[907,215],[1094,211],[1249,319],[1303,500]]]",
            2022,
          ),
          plot_of(
            "[[[1304,500],[1250,681],[1092,783],[905,791],[758,676],[691,500],"
              + "[751,319],[910,222],[1090,222],[1238,327],[1304,500]]]",
            2024,
          ),
        ]),
        epsg_code("31982"),
      ),
    )
    write_file("r", with_crs(collection([plot(900, 400, 1100, 600, 2023)]), `"EPSG:31982"`))
    stdout = """
      == Whole territory (200.0000 ha) ==

      Outside gardens: 200.0000 ha
      Year   First clearing  Repeat clearing  Regrowth  Still cleared  Still regrowing  Never cleared
      2020          26.0278           0.0000    0.0000         0.0000           0.0000       173.9723
      2021           0.9313           0.0000    0.0000        26.0278           0.0000       173.0409
      2022           0.1242           0.0000    0.0000        26.9591           0.0000       172.9168
      2023           0.0000           0.0000    4.0000        23.0832           0.0000       172.9168
      2024           0.4004           4.0000    0.0000        23.0832           0.0000       172.5164
      Total         27.4836           4.0000    4.0000

      Community gardens: none

      """
    expect run_command("--territory t --clearing c --regrowth r") == CommandResult { stdout }
  })
}

test "files that name one grid in several ways are overlaid" with scenarios {
  with_tool(() => {
    write_file("t", on_grid(territory, "urn:ogc:def:crs:EPSG::31982"))
    write_file("2020", on_grid(collection([plot(0, 0, 500, 500)]), "epsg:31982"))
    again = collection([plot(64, 0, 564, 500, 2021)])
    write_file("2021", on_grid(again, "urn:ogc:def:crs:EPSG:9.8.15:31982"))
    write_file("r", with_crs(collection([plot(0, 0, 100, 200, 2022)]), "null"))
    outcome = run_command("--territory t --clearing 2020 --clearing 2021 --regrowth r")
    expect outcome.exit_code == 0
    expect unpadded(outcome.stdout)[4..8] == [
      "2020 25.0000 0.0000 0.0000 0.0000 0.0000 175.0000",
      "2021 3.2000 0.0000 0.0000 25.0000 0.0000 171.8000",
      "2022 0.0000 0.0000 2.0000 26.2000 0.0000 171.8000",
      "Total 28.2000 0.0000 2.0000",
    ]
  })
}

test "two names are one grid just when they're in one row" with scenarios {
  with_tool(() => {
    for row in grid_names {
      for other_row in grid_names {
        for name in row {
          for other in other_row {
            write_file("t", on_grid(territory, name))
            write_file("c", on_grid(clearing, other))
            outcome = run_command("--territory t --clearing c")
            if row == other_row {
              expect outcome.exit_code == 0
            } else {
              expect outcome == mixed_grids("t", name, "c", other)
            }
          }
        }
      }
    }
  })
}

test "a file with no name or EPSG code in its top level's crs goes with any grid" with scenarios {
  with_tool(() => {
    report = plot(0, 0, 500, 500)
    var files: List<Text> = [collection([on_grid(report, "EPSG:29192")]), on_grid(report, "")]
    for crs in ["null", `""`, "29192", `{"properties":[]}`, `{"properties":{"name":29192}}`] {
      files.push(with_crs(report, crs))
    }

    for code in ["null", `""`, "[29192]"] { files.push(with_crs(report, epsg_code(code))) }
    files.push(with_crs(report, epsg_code("29192").replace("EPSG", "link")))

    write_file("t", on_grid(territory, "EPSG:31982"))
    for file in files {
      write_file("c", file)
      expect run_command("--territory t --clearing c").exit_code == 0
    }
  })
}

test "a run is refused just when two of its files name different grids" (
  files: DrawnFiles,
  output: OutputIndex,
) with scenarios {
  with_tool(() => {
    var command = "--territory t {outputs[output]}", named = List<(Int, Text, Text)>()

    // That page needs a named area and a report. The example's files name no grid.
    if outputs[output].starts_with("--by-area") { command.add(" --areas a --clearing c") }
    for at, file in files {
      square = plot(0, 0, 100, 100)
      var contents = match file.shape {
        :lone_feature => square
        :one_feature => collection([square])
        :no_features => collection([])
      }

      if file.grid is some((row, spelling)) {
        contents = on_grid(contents, grid_names[row][spelling])
        named.push((row, "f{at}", grid_names[row][spelling]))
      }

      write_file("f{at}", contents)
      command.add(" {layers[file.layer]} f{at}")
    }

    refusals =
      named.flat_map(a => named.filter(b => a.0 != b.0).map(b => mixed_grids(a.1, a.2, b.1, b.2)))
    outcome = run_command(command)
    if refusals.is_empty() { expect outcome.exit_code == 0 } else { expect refusals.has(outcome) }
  })
}
