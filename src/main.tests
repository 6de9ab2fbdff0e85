// These tests run the real main on a simulated machine.
import server/scenarios { CommandResult, run_command }
import ./samples { pond_json }

const pond_statement: Str = embed "../examples/pond.txt"

fn with_tool(scene: fn()) { scenarios.run(main, autostart: false, files: [], scene) }

fn run_on(source: [u8]) -> CommandResult { run_command("", input: source.utf8_lossy()) }

fn refused(message: Str) -> CommandResult {
  CommandResult { exit_code: 1, stderr: "remeasure: {message}\n" }
}

test "the pond's statement is printed, from a file or from standard input" with scenarios {
  with_tool(() => {
    scenarios.write_file("pond.json", pond_json)
    expect run_command("pond.json") == CommandResult { stdout: pond_statement }
    expect run_on(pond_json) == CommandResult { stdout: pond_statement }
  })
}

test "a case that's refused prints only the reason" with scenarios {
  with_tool(() => {
    expect run_on(pond_json.replace("660", "-660"))
      == refused(`line 51: "payments[6].wages": can't be negative`)
    expect run_on(pond_json.replace(`"hard"}`, `"rock"}`))
      == refused("the schedule has no rate for pit P1's soil, rock")
    expect run_on(pond_json.replace("0.8", "1000000000"))
      == refused("the figures are too large to calculate exactly")
    expect run_on(pond_json.replace(`"W5", "date": "2026-03-04"`, `"W1", "date": "2026-03-04"`))
      == refused("""
        these workers have more than one day on a date, so a finding must correct each:
          worker W1 on 2026-03-04, in crew north and crew south
        """)
  })
}

test "an id or a soil type can't add a line to a refusal, or hide the rest of it" with scenarios {
  with_tool(() => {
    expect run_on(pond_json.replace(`"worker": "W9"}`, `"worker": "W8\n  worker W1"}`))
      == refused("worker W8\u{FFFD}  worker W1 isn't in the list of workers")
    expect run_on(pond_json.replace(`"hard"}`, `"\u001b[8mrock"}`))
      == refused("the schedule has no rate for pit P1's soil, \u{FFFD}[8mrock")
  })
}

test "a case that's empty or cut short is refused at its last line" with scenarios {
  with_tool(() => {
    expect run_on("") == refused("line 1: must be JSON, but is empty")
    expect run_on("\{\n") == refused("line 2: must be JSON, but ends too soon")
  })
}

test "a file that can't be read exits with 2" with scenarios {
  with_tool(() => {
    expect run_command("x")
      == CommandResult { exit_code: 2, stderr: "remeasure: \"x\": no such file or folder\n" }
  })
}

test "an unknown option exits with 2" with scenarios {
  with_tool(() => {
    expect run_command("--x")
      == CommandResult { exit_code: 2, stderr: "remeasure: unknown option --x (see --help)\n" }
  })
}

test "a damaged case is refused or recalculated, and never panics" (position: u16, new_byte: u8?) {
  var source = copy pond_json
  index = Int(position) % source.size
  if new_byte is some(byte) { source[index] = byte } else { source.truncate(index) }
  _ = remeasure.render(Statement(Case.from_json(source))) catch _ { "" }
}
