// Runs the real main on a simulated machine. This file tests the command line and the exit codes.
// Every other subject has a file in command/, and shares the helpers here.
import server/scenarios { CommandResult, run_command, start_command, write_file }

pub const territory: Str = embed "../example/territory.geojson"
pub const clearing: Str = embed "../example/clearing.geojson"
pub const regrowth: Str = embed "../example/regrowth.geojson"
pub const gardens: Str = embed "../example/gardens.geojson"
pub const areas: Str = embed "../example/areas.geojson"
pub const example_ledger: Str = embed "../example/ledger.txt"

pub const every_layer = "--territory t --clearing c --regrowth r --gardens g --areas a"
pub const layers: List<Text> = ["--territory", "--clearing", "--regrowth", "--gardens", "--areas"]

// The options for each kind of output.
pub const outputs: List<Text> = [
  "", "--exact", "--csv", "--trapezoids", "--rotation", "--by-area 2020",
]

// Runs a test's commands on a machine that starts with the example's files.
pub fn with_tool(scene: fn()) {
  files = [("t", territory), ("c", clearing), ("r", regrowth), ("g", gardens), ("a", areas)]
  scenarios.run(main, autostart: false, files: files.map(x => (x.0, x.1.bytes)), scene)
}

pub fn failure(exit_code: u8, message: Str) -> CommandResult {
  CommandResult { exit_code, stderr: "forest-ledger: {message}\n" }
}

// The lines of a ledger, without their padding.
pub fn unpadded(ledger: Str) -> List<Text> {
  ledger.lines().map(line => line.words().list().join(" "))
}

test "bad input prints no ledger, and says where the fault is" with scenarios {
  with_tool(() => {
    write_file("empty", `{"type":"FeatureCollection","features":[]}`)
    expect run_command("--territory empty")
      == failure(1, "the territory's boundary encloses no ground")
    expect run_command("--territory t --clearing g")
      == failure(1, `g: "features[0].properties.year": must be a year of four digits`)
    expect run_command("--territory x") == failure(2, `"x": no such file or folder`)
  })
}

test "the command line needs a territory, and an option before each file" with scenarios {
  with_tool(() => {
    expect run_command("--clearing c").exit_code == 2
    expect run_command("--territory t --clearing c r").exit_code == 2
    expect run_command("--help").stdout.contains("usage")
  })
}

test "a reader that goes away ends the tool with 141" with scenarios {
  with_tool(() => {
    process = start_command(every_layer)
    process.close_output()
    expect process.wait_for_exit(1m) == 141
  })
}
