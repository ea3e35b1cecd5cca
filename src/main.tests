// These tests run the real main on a simulated machine.
import server/scenarios { CommandResult, read_file, run_command, write_file }

fn with_no_book(scene: fn()) { scenarios.run(main, autostart: false, scene) }

fn with_flat(scene: fn()) {
  with_no_book(() => {
    _ = output_of("move --on 2021-01-01 --in Anna=1 --in Ben=2 --in Cem=3 --in Dora=4")
    scene()
  })
}

// Runs a command that has to succeed.
fn output_of(arguments: Str) -> Text {
  outcome = run_command(arguments)
  expect (outcome.exit_code, outcome.stderr) == (0, "")
  outcome.stdout.trim_end()
}

// Runs a command that has to fail with this code, and leave the book alone.
fn error_of(arguments: Str, exit_code: u8 = 1) -> Text {
  before = read_file("flat.json")
  outcome = run_command(arguments)
  expect (outcome.exit_code, outcome.stdout) == (exit_code, "")
  expect read_file("flat.json") == before
  outcome.stderr.trim_prefix("whose: ").trim_end()
}

test "a move is remembered, however the names are typed" with scenarios {
  with_flat(() => {
    expect output_of("move --on 2022-01-01 --out dora --in Emil=4") == """
      Entry 2, 2022-01-01: Dora moves out, Emil moves into room 4

      Nothing to pay.
      """
    expect error_of("move --on 2022-02-01 --out Dora") == "Dora doesn't live here on 2022-02-01"
  })
}

test "a wrong command line exits with 2" with scenarios {
  with_flat(() => {
    expect error_of("move", 2).contains("a move needs --out or --in")
    expect error_of("move --in Emil", 2).contains("--in")
    expect error_of("move --out Ben --on 2022-02-30", 2).contains("--on")
  })
}

test "--file names another book" with scenarios {
  with_no_book(() => {
    expect output_of("--file other.json move --in Anna=1").starts_with("Entry 1, ")
    expect read_file("other.json") is not none and read_file("flat.json") is none
  })
}

test "a damaged book is left as it is" with scenarios {
  with_no_book(() => {
    write_file("flat.json", each("", `{"entries": [`, `{"name": "something else"}`))
    expect error_of("move --in Anna=1", 2).starts_with("the book can't be read: ")
  })
}
