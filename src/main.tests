// These tests run the real main on a simulated machine. Here are the helpers for that, and the
// tests of the command line itself. The folder commands/ has a file for each other subject.
import server/scenarios { read_file, run_command }

pub fn with_no_book(scene: fn()) { scenarios.run(main, autostart: false, scene) }

pub fn with_flat(scene: fn()) {
  with_no_book(() => {
    _ = output_of("move --on 2021-01-01 --in Anna=1 --in Ben=2 --in Cem=3 --in Dora=4")
    scene()
  })
}

// The washer costs 487.00 and lasts 1,461 days, so it loses a euro every three days.
pub fn with_washer(scene: fn()) {
  with_flat(() => {
    _ = output_of("buy washer 487 --paid-by Anna --lasts 4y --on 2021-01-01")
    scene()
  })
}

pub const buy_tv = "buy TV 300 --paid-by Ben --on 2023-01-10"

pub const emil_replaces_dora = "move --on 2024-04-01 --out Dora --in Emil=4 --opt-out Emil=TV"

// The TV is entry 2, and is bought with these further options.
pub fn with_tv(options: Str, scene: fn()) {
  with_flat(() => {
    _ = output_of("{buy_tv} {options}")
    scene()
  })
}

// Just Anna and Ben live here, so a settlement is one payment. Entry 2 is a TV that she paid for.
pub fn with_flat_of_two(scene: fn()) {
  with_no_book(() => {
    run_all([
      "move --on 2024-01-01 --in Anna=1 --in Ben=2",
      "buy TV 300 --paid-by Anna --on 2024-01-01",
    ])
    scene()
  })
}

pub fn run_all(commands: [Text]) {
  for command in commands { _ = output_of(command) }
}

// Runs a command that has to succeed.
pub fn output_of(arguments: Str) -> Text { warned_output_of(arguments, []) }

// Runs a command that has to succeed, with just these warnings.
pub fn warned_output_of(arguments: Str, warnings: [Text]) -> Text {
  outcome = run_command(arguments)
  expect (outcome.exit_code, outcome.stderr) == (0, warnings.join(""))
  outcome.stdout.trim_end()
}

// Runs a command that has to fail with this code, and leave the book alone.
pub fn error_of(arguments: Str, exit_code: u8 = 1) -> Text {
  before = read_file("flat.json")
  outcome = run_command(arguments)
  expect (outcome.exit_code, outcome.stdout) == (exit_code, "")
  expect read_file("flat.json") == before
  outcome.stderr.trim_prefix("whose: ").trim_end()
}

// What an entry's heading says between its day and the entry that it replaces.
pub fn replaced_with(command: Str, cancelled: Int, day: Str) -> Text {
  heading = output_of("{command} --replaces {cancelled}").lines()[0]
  rest = heading.strip_prefix("Entry {cancelled + 1}, {day}: ")
    ?.strip_suffix(", in place of entry {cancelled}")
  rest else panic("the heading has both numbers and the day: {heading}")
}

// Anna never opts out, so there's always someone to share an item.
pub table Flatmate | spelled: Str {
  ben              | "Ben"
  cem              | "Cem"
  dora             | "Dora"
}

pub type Flatmates = List<Flatmate> where it.size <= 3

test "a wrong command line exits with 2" with scenarios {
  with_flat(() => {
    expect error_of("move", 2).contains("a move needs --out or --in")
    expect error_of("move --in Emil", 2).contains("--in")
    expect error_of("move --out Ben --on 2022-02-30", 2).contains("--on")
  })
}

test "--file names another book" with scenarios {
  with_no_book(() => {
    expect output_of("--file other.json move --in Anna=1").starts_with("Entry 1, ")
    expect read_file("other.json") is not none and read_file("flat.json") is none
  })
}

// The simulated clock starts on 2027-03-01.
test "without --on, the day is today" with scenarios {
  with_flat(() => {
    expect output_of("buy sofa 10 --paid-by Anna").starts_with("Entry 2, 2027-03-01: ")
    expect output_of("shares").starts_with("Rooms on 2027-03-01\n")
  })
}

test "someone is left out of a purchase however their name is typed" with scenarios {
  with_flat(() => {
    printed = output_of("buy TV 300 --paid-by Ben --without dORA --on 2021-01-01")
    expect printed.count("Dora") == 1 and printed.contains("without Dora")
    expect printed.contains("In all, Ben gets 200.00 €")
  })
}

test "a culprit or a room is the same however it's typed" with scenarios {
  with_washer(() => {
    command = each("repair WASHER 80 --paid-by Cem", "broke WASHER")
    expect output_of("{command} --fault bEN --on 2021-10-28").contains("Ben pays Cem")

    _ = output_of("move --on 2022-01-01 --in Emil=Attic")
    expect error_of("move --on 2022-01-01 --in Finn=attic")
      == "Emil still lives in room Attic on 2022-01-01"
  })
}

test "a name keeps its spelling after its entry is cancelled" with scenarios {
  with_washer(() => {
    _ = output_of("move --on 2021-10-28 --out Dora --in Emil=4")
    _ = output_of("retract 3")
    expect output_of("move --on 2021-10-28 --out Dora --in EMIL=4").contains("Emil pays Dora")
  })
}
