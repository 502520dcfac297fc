// Which spellings are one named area, and how a name is written in CSV.
import server/scenarios { run_command, write_file }
import ../features { collection, plot }
import ../main { areas, every_layer, unpadded, with_tool }

test "two spellings of a name are one area" with scenarios {
  with_tool(() => {
    write_file("a", areas.replace("Upper River", "Igarapé"))
    write_file("b", areas.replace("Upper River", "IGARAPE\u{301}").replace("[0, ", "[1500, "))
    lines = run_command("--territory t --areas a --areas b").stdout.lines().map(line => "{line}")
    expect lines.filter(line => line.contains("Area:")) == ["== Area: Igarapé (150.0000 ha) =="]
  })
}

test "a name that was pasted with an unseen character is still the same area" with scenarios {
  with_tool(() => {
    for pasted in ["Upper\u{a0}River", "Upper River\u{200b}", "\u{feff}Upper River"] {
      write_file("b", areas.replace("Upper River", pasted).replace("[0, ", "[1500, "))
      lines = run_command("--territory t --areas a --areas b").stdout.lines().map(line => "{line}")
      expect lines.filter(line => line.contains("Area:"))
        == ["== Area: Upper River (150.0000 ha) =="]
    }
  })
}

test "names that differ in their kind of apostrophe are one area" with scenarios {
  with_tool(() => {
    var strips = List<Text>()
    for at, name in ["Ka’apor", "Ka'apor", "Kaapor", "KA‘APOR", "Kaʼapor"] {
      strips.push(plot(100 * at, 0, 100 * at + 100, 1000, name: name))
    }

    write_file("a", collection(strips))
    write_file("c", collection([plot(0, 0, 500, 100)]))
    lines = unpadded(run_command("--territory t --clearing c --areas a").stdout)
    expect lines.filter(line => line.starts_with("==") or line.starts_with("2020")) == [
      "== Whole territory (200.0000 ha) ==",
      "2020 5.0000 0.0000 0.0000 0.0000 0.0000 195.0000",
      "== Area: Ka’apor (40.0000 ha) ==",
      "2020 4.0000 0.0000 0.0000 0.0000 0.0000 36.0000",
      "== Area: Kaapor (10.0000 ha) ==",
      "2020 1.0000 0.0000 0.0000 0.0000 0.0000 9.0000",
      "== Outside the named areas (150.0000 ha) ==",
      "2020 0.0000 0.0000 0.0000 0.0000 0.0000 150.0000",
    ]
  })
}

test "both kinds of CSV keep a spreadsheet from changing an area's name" with scenarios {
  with_tool(() => {
    for name in ["007", "3-4", "1/2", "1E5", "true"] {
      write_file("a", areas.replace("Upper River", name))
      expect run_command("{every_layer} --csv").stdout.contains("'{name}")
      expect run_command("{every_layer} --trapezoids").stdout.contains("'{name}")
    }
  })
}
