// The refusal of a ring that encloses ground to no effect.
import server/scenarios { CommandResult, run_command, write_file }
import ../features { collection, plot, plot_of, rectangle }
import ../main { every_layer, failure, layers, outputs, unpadded, with_tool }

fn idle_hole(file: Str, path: Str) -> CommandResult {
  failure(
    1,
    "{file}: \"{path}\": is a hole that takes no ground from its polygon. "
      + "Separate pieces need a MultiPolygon",
  )
}

fn swallowed(file: Str, path: Str) -> CommandResult {
  failure(
    1,
    "{file}: \"{path}\": is a polygon whose holes take all of its ground away. "
      + "The outer ring comes first, and only once",
  )
}

test "a clearing in two pieces that's saved as one Polygon is refused" with scenarios {
  with_tool(() => {
    pieces = "[{rectangle(0, 0, 100, 100)},{rectangle(200, 0, 1000, 800)}]"
    write_file("c", collection([plot_of(pieces)]))
    for output in outputs {
      expect run_command("--territory t --clearing c {output}")
        == idle_hole("c", "features[0].geometry.coordinates[1]")
    }
  })
}

test "a piece inside a hole is refused, in any polygon of a MultiPolygon" with scenarios {
  with_tool(() => {
    rings = [
      rectangle(0, 0, 1000, 1000),
      rectangle(200, 200, 800, 800),
      rectangle(100, 100, 900, 900),
    ]
    parts = "[[{rectangle(1500, 0, 1600, 100)}],[{rings.join(",")}]]"
    write_file("c", collection([plot(0, 0, 500, 500), plot_of(parts, 2021, shape: "MultiPolygon")]))
    expect run_command("--territory t --clearing c --csv")
      == idle_hole("c", "features[1].geometry.coordinates[1][1]")
  })
}

test "a piece that only touches the first ring is refused, in any kind of file" with scenarios {
  with_tool(() => {
    touching = plot_of("[[[0,0],[300,0],[0,300],[0,0]],[[200,100],[200,200],[100,200],[200,100]]]")
    write_file("f", collection([touching]))
    write_file("lone", touching)
    for layer in layers {
      expect run_command("{every_layer} {layer} f")
        == idle_hole("f", "features[0].geometry.coordinates[1]")
      expect run_command("{layer} lone {every_layer}")
        == idle_hole("lone", "geometry.coordinates[1]")
    }
  })
}

test "a territory whose only ground was taken for a hole is told so" with scenarios {
  with_tool(() => {
    write_file("t", collection([plot_of("[{rectangle(0, 0, 0, 1)},{rectangle(5, 0, 900, 900)}]")]))
    expect run_command("--territory t") == idle_hole("t", "features[0].geometry.coordinates[1]")
  })
}

test "a piece whose hole comes first, or whose ring comes twice, is refused" with scenarios {
  with_tool(() => {
    (outer, hole) = (rectangle(0, 0, 800, 800), rectangle(100, 100, 200, 200))

    // In the last of these, the second hole also takes nothing away, but the order is the fault.
    for rings in [
      "{hole},{outer}",
      "{outer},{outer}",
      "{hole},{outer},{rectangle(300, 300, 400, 400)}",
    ] {
      pieces = plot_of("[[{rectangle(900, 900, 1000, 1000)}],[{rings}]]", shape: "MultiPolygon")
      write_file("c", collection([plot(1500, 0, 1600, 100, 2019), pieces]))
      for output in outputs {
        expect run_command("--territory t --clearing c {output}")
          == swallowed("c", "features[1].geometry.coordinates[1]")
      }
    }
  })
}

test "holes may take a polygon away between them, in any file and outside the territory"
    with scenarios {
  with_tool(() => {
    halves = "{rectangle(5000, 0, 5100, 100)},{rectangle(5100, 0, 5200, 100)}"
    polygon = plot_of("[{rectangle(5000, 0, 5200, 100)},{halves}]")
    write_file("f", collection([polygon]))
    write_file("lone", polygon)
    for layer in layers {
      expect run_command("{every_layer} {layer} f")
        == swallowed("f", "features[0].geometry.coordinates")
      expect run_command("{layer} lone {every_layer}") == swallowed("lone", "geometry.coordinates")
    }

    expect run_command("--territory lone") == swallowed("lone", "geometry.coordinates")
  })
}

test "a hole that's partly outside, or encloses no ground, is accepted" with scenarios {
  with_tool(() => {
    pieces = "[[{rectangle(0, 0, 100, 100)}],[{rectangle(200, 0, 1000, 800)}]]"
    flat = "[[1500,0],[1600,0],[1550,0],[1500,0]]"
    holed = "[{rectangle(1200, 0, 1400, 200)},{rectangle(1300, 50, 1401, 150)},{flat}]"
    write_file("c", collection([plot_of(pieces, shape: "MultiPolygon"), plot_of(holed, 2021)]))
    outcome = run_command("--territory t --clearing c")
    expect outcome.exit_code == 0
    expect unpadded(outcome.stdout)[4..7] == [
      "2020 65.0000 0.0000 0.0000 0.0000 0.0000 135.0000",
      "2021 3.0000 0.0000 0.0000 65.0000 0.0000 132.0000",
      "Total 68.0000 0.0000 0.0000",
    ]
  })
}

test "--by-area has the ledger's refusals, before its own" with scenarios {
  with_tool(() => {
    pieces = "[{rectangle(0, 0, 100, 100)},{rectangle(200, 0, 1000, 800)}]"
    write_file("c", collection([plot_of(pieces)]))
    for rest in ["2020 --areas a", "2021 --areas a", "2020", "2021"] {
      expect run_command("--territory t --clearing c --by-area {rest}")
        == idle_hole("c", "features[0].geometry.coordinates[1]")
    }
  })
}

test "a territory whose hole comes first is told so" with scenarios {
  with_tool(() => {
    rings = "[{rectangle(100, 100, 200, 200)},{rectangle(0, 0, 2000, 1000)}]"
    write_file("t", collection([plot_of(rings)]))
    expect run_command("--territory t") == swallowed("t", "features[0].geometry.coordinates")
  })
}
