// The warnings about a newcomer who has the name of someone who left.
import server/scenarios { run_command }
import ../main {
  Flatmate, Flatmates, buy_tv, emil_replaces_dora, output_of, run_all, warned_output_of, with_flat,
  with_flat_of_two, with_no_book,
}

with scenarios

fn namesake_warning(person: Str) -> Text {
  "whose: {person} has lived here before, and is taken for the same person. "
    + "If this is someone else, replace this entry with another name.\n"
}

test "a newcomer with the name of someone who left is warned about" {
  with_flat(() => {
    run_all([buy_tv, emil_replaces_dora])
    outcome = run_command("move --out Cem --in dora=3 --on 2025-01-10")
    expect (outcome.exit_code, outcome.stderr) == (0, namesake_warning("Dora"))
    expect outcome.stdout.trim_end() == """
      Entry 4, 2025-01-10: Cem moves out, Dora moves into room 3

      Settlement 4
        1. Dora pays Cem 59.96 €
             TV  59.96  Dora buys 1/3 of its value of 179.90
      """

    // Neither showing the entry nor doing as the warning says brings it up again.
    _ = output_of("show 4")
    _ = output_of("move --out Cem --in 'Dora K=3' --replaces 4")
  })
}

fn renaming_warning(person: Str, numbers: [Int]) -> Text {
  "whose: what was paid or recorded as {person} stays with the earlier {person}, so check it "
    + "before sending money: {numbers.map(number => "entry {number}").join(", ")}.\n"
}

// Ben leaves, all is paid, and in entry 4 another Ben moves in on 2025-01-01.
fn with_second_ben(scene: fn()) {
  with_flat_of_two(() => {
    run_all(["move --out Ben --on 2024-06-01", "paid 2", "paid 3"])
    _ = warned_output_of("move --in Ben=2 --on 2025-01-01", [namesake_warning("Ben")])
    scene()
  })
}

const rename_ben = "move --in 'Ben K=2' --replaces"

test "renaming a namesake warns of what stays with the earlier person" {
  with_second_ben(() => {
    run_all(["paid 4", "buy sofa 400 --paid-by Ben --on 2025-02-01", "paid 5"])
    expect warned_output_of("{rename_ben} 4", [renaming_warning("Ben", [4, 5])]) == """
      Entry 6, 2025-01-01: Ben K moves into room 2, in place of entry 4

      Correction 6
        1. Ben K pays Ben 319.95 €
             TV    119.95  Ben K buys 1/2 of its value of 239.90
             sofa  200.00  Ben K bears 1/2 of the 400.00 purchase on 2025-02-01
      """
  })
}

test "an entry that names the namesake is listed, even if nothing is paid" {
  with_second_ben(() => {
    command = each(
      "buy grill 300 --paid-by Anna --without Ben",
      "repair TV 10 --paid-by Anna --paid-by Ben",
      "sell TV 10 --received-by Ben",
    )
    _ = output_of("{command} --on 2025-01-01")
    _ = warned_output_of("{rename_ben} 4", [renaming_warning("Ben", [5])])
  })
}

test "there's no warning for what's unpaid, cancelled, earlier or someone else's" {
  with_second_ben(() => {
    run_all([
      "move --in Cem=3 --on 2025-01-02",
      "buy lamp 30 --paid-by Anna --on 2025-02-01",
      "paid 6 2",
      "buy sofa 400 --paid-by Ben --on 2025-02-01",
      "retract 7",
      "repair TV 10 --paid-by Ben --on 2024-12-31",
      "paid 9",
    ])
    expect output_of("show 6").contains("2. Cem pays Anna")
    _ = output_of("{rename_ben} 4")
  })
}

test "there's no warning unless another name takes the place of one that came back" {
  with_second_ben(() => {
    _ = output_of("paid 4")
    _ = output_of(each("retract 4", "move --out Anna --in Anna=2 --replaces 4"))
    _ = output_of("move --in Emli=3 --on 2025-02-01")
    _ = output_of("paid 6")
    _ = output_of("move --in Emil=3 --replaces 6")
  })
}

test "a namesake's payments are listed though their entries have an earlier day" {
  with_second_ben(() => {
    run_all(["paid 4", "buy rug 100 --paid-by Anna --on 2024-12-01", "paid 5"])
    move = "move --in Ben=2 --in Cem=3 --on 2025-01-15 --replaces 4"
    _ = warned_output_of(move, [namesake_warning("Ben")])
    _ = warned_output_of("{rename_ben} 6", [renaming_warning("Ben", [4, 5])])
  })
}

type DayOfMay = Int where 1 <= it <= 4
type Back = Int where 0 <= it <= 3

// Each of `switching` moves out if they live here, and in if they don't. Any of `changing_rooms`
// who move out also move back in.
data Switch { day: DayOfMay, switching: Flatmates, changing_rooms: Flatmates, replaces: Back? }

type Shuffle = move(Switch) | retract(Back)
type Shuffles = List<Shuffle> where it.size <= 12

data Moved {
  number: Int,
  day: Int,
  leavers: List<Flatmate>,
  arrivals: List<Flatmate>,
  since: Map<Flatmate, Int> = Map(),  // Each arrival's earliest day, here or in what this replaced.
}

// A model of a book that has only moves. Those that count are in order of place.
type MoveLog { moves: List<Moved>, newest: Int }

// What one command printed on standard error, and what the model expects it to warn of.
data Turn { stderr: Text, is_accepted: Bool, returners: List<Flatmate> = [], renamings: Text = "" }

// Runs the shuffles on a new book, and on the model.
fn play(shuffles: [Shuffle]) -> List<Turn> {
  _ = output_of("move --on 2023-01-01 --in Ben=ben --in Cem=cem")
  founding = Moved { number: 1, day: 0, leavers: [], arrivals: [:ben, :cem] }
  var log = MoveLog { moves: [founding], newest: 1 }
  shuffles.filter_map(shuffle => match shuffle {
    :move(switch) => log.move(switch)
    :retract(back) => log.retract(back)
  })
}

// The first move is never retracted or replaced.
fn MoveLog.retract(edit self, back: Back) -> Turn? {
  number = @newest - back
  if number <= 1 { return none }
  outcome = run_command("retract {number}")
  if outcome.exit_code == 0 {
    @moves.retain(one => one.number != number)
    @newest += 1
  }

  Turn { stderr: outcome.stderr, is_accepted: outcome.exit_code == 0 }
}

fn MoveLog.move(edit self, switch: Switch) -> Turn {
  place = @moves[1..].find_where(one => switch.replaces == @newest - one.number).map(at => at + 1)
  at = place else @moves.size
  replaced = @moves.get(at).map(one => copy one)
  earlier = @earlier_than(at, switch.day)
  moved = switch.moved(@newest + 1, earlier, replaced)
  outcome = run_command(moved.command() + (replaced.map(one => " --replaces {one.number}") else ""))
  if outcome.exit_code != 0 { return Turn { stderr: outcome.stderr, is_accepted: false } }

  renamings = if replaced is none { "" } else { @renaming_warnings(at, moved) }
  if replaced is none { @moves.push(moved) } else { @moves[at] = moved }
  @newest += 1
  Turn { stderr: outcome.stderr, is_accepted: true, returners: moved.returners(earlier), renamings }
}

// The other moves that come before one that has this place and day.
fn MoveLog.earlier_than(self, at: Int, day: Int) -> List<Moved> {
  @moves[..at].filter(one => one.day <= day)
    + @moves[min(at + 1, @moves.size)..].filter(one => one.day < day)
}

// The warnings for replacing the move at that place. Nothing's bought, so only moves can be listed.
fn MoveLog.renaming_warnings(self, at: Int, now: Moved) -> Text {
  was = @moves[at]
  if now.arrivals.all(person => was.arrivals.has(person) or now.leavers.has(person)) { return "" }
  var text = ""
  for person in was.returners(@earlier_than(at, was.day)) {
    naming = @moves.filter(one => {
      one != was and one.day >= was.since[person] and (one.leavers + one.arrivals).has(person)
    })

    if not now.arrivals.has(person) and not naming.is_empty() {
      text.add(renaming_warning(person.spelled, naming.map(one => one.number).sorted()))
    }
  }

  text
}

fn Switch.moved(self, number: Int, earlier: [Moved], replaced: Moved?) -> Moved {
  people = Set.of(@switching).keys()
  leavers = people.filter(person => lives_here_after(earlier, person))
  arrivals = people.filter(person => not leavers.has(person) or @changing_rooms.has(person))
  since =
    Map.of(arrivals, person => (person, min(Int(@day), replaced?.since.get(person) else @day)))
  Moved { number, day: @day, leavers, arrivals, since }
}

fn lives_here_after(moves: [Moved], person: Flatmate) -> Bool {
  moves.count(one => one.arrivals.has(person)) > moves.count(one => one.leavers.has(person))
}

fn Moved.command(self) -> Text {
  "move --on 2023-05-0{@day}"
    + @leavers.map(person => " --out {person.name}").join("")
    + @arrivals.map(person => " --in {person.spelled}={person.name}").join("")
}

fn Moved.returners(self, earlier: [Moved]) -> List<Flatmate> {
  @arrivals.filter(
    person => not @leavers.has(person) and earlier.any(one => one.leavers.has(person))
  )
}

const lived_here = "has lived here before"

test "a move warns of just those who had left before it" (shuffles: Shuffles) {
  set_time_limit(120s)
  with_no_book(() => {
    for turn in play(shuffles) {
      expected = turn.returners.map(person => namesake_warning(person.spelled))
      expect turn.stderr.starts_with(expected.join(""))
      expect turn.stderr.count(lived_here) == expected.size
    }
  })
}

test "a move's only other warnings are for the namesakes that it renames" (shuffles: Shuffles) {
  set_time_limit(120s)
  with_no_book(() => {
    for turn in play(shuffles).filter(turn => turn.is_accepted) {
      others = turn.stderr.lines().filter(line => not line.contains(lived_here))
      expect others.map(line => "{line}\n").join("") == turn.renamings
    }
  })
}
