// whose: keeps flatmates' shares in what they bought together.
import cli
import io
import system
import time
import zone
import ./book { Action, Book }
import ./events { Choice, Event, Refusal, refusal }
import ./history { opt_outs_in }
import ./options { Command, Options, Placement }
import ./recording { event_of }
import ./reports
import ./store
import ./warnings { name_takeovers }

// Every change to a file goes through the one function that saves a book whole, in its turn.
claim never uses files except [files.read, store.update]

// Only the store makes an empty book. A command that did would get round the claims on its methods.
claim never uses Book.new except [store.open]

// Every entry is added by the function that `run` has a claim about, or only to a copy of the book.
claim never uses Book.add except [add_entry, refusal_afresh]

// If the action replaces a purchase or a move with another, that has all of the old one's opt-outs,
// and none of them has gone back to an earlier item of its name.
spec fn keeps_opt_outs(book: Book, action: Action) -> Bool {
  :replace(cancelled, event) = action else return true
  :record(earlier) | :replace(_, earlier) = book.entries.get(cancelled - 1)?.action else return true
  match (earlier.change, event.change) {
    (:purchase(was), :purchase(now)) => every person in was.without { now.without.has(person) }
    (:move(was), :move(now)) => every choice in was.opt_outs {
      now.opt_outs.has(choice) and not book.means_earlier(cancelled, event, choice.item)
    }
    else => true
  }
}

spec fn replaces_move_with(book: Book, action: Action, opt_out: Choice) -> Bool {
  action is :replace(cancelled, event)
    and event.change is :move(_)
    and book.entries.get(cancelled - 1)?.action is :record(earlier) | :replace(_, earlier)
    and earlier.change is :move(was)
    and was.opt_outs.has(opt_out)
}

spec fn is_afresh(command: Command) -> Bool {
  match command {
    :move(move) => move.afresh
    :buy(_, _, buy) => buy.afresh
    else => false
  }
}

// The text is for standard output, and the warnings for standard error.
data Output { text: Text, warnings: List<Text> = [] }

fn run(path: Path, command: Command) -> Output {
  // Putting an entry right never loses an opt-out, unless the command says --afresh.
  claim before add_entry(book, action, _) { is_afresh(command) or keeps_opt_outs(book, action) }

  // Only an opt-out that the replaced move had is let off the rule about items that are gone.
  claim before add_entry(book, action, kept) {
    every choice in kept { replaces_move_with(book, action, choice) }
  }

  match command {
    :move(_)
      | :buy(_, _, _)
      | :repair(_, _, _)
      | :broke(_, _)
      | :sell(_)
      | :offer(_, _)
      | :opt_out(_, _, _)
      | :opt_in(_, _, _) => record(path, command)
    :retract(cancelled) =>
      store.update(path, (edit book) => add_entry(edit book, :retract(cancelled)))
    :paid(number, payment) => store.update(path, (edit book) => {
      book.mark_paid(number, payment)
      Output { text: reports.progress_text(book, number) }
    })
    :owed => Output { text: reports.owed_text(store.load(path)) }
    :shares(shares) => Output {
      text: reports.shares_text(store.load(path), shares.on else today()),
    }
    :log => Output { text: reports.log_text(store.load(path)) }
    :show(number) => Output { text: reports.entry_text(store.load(path), number) }
  }
}

fn record(path: Path, command: Command) -> Output {
  Placement { on, replaces, afresh: _ } = command.placement()
  if replaces is some(cancelled) {
    return store.update(path, (edit book) => put_right(edit book, cancelled, command))
  }

  date = on else today()
  store.update(path, (edit book) => {
    add_entry(edit book, :record(event_of(book, command, date, none)))
  })
}

fn put_right(edit book: Book, cancelled: Int, command: Command) -> Output {
  Placement { on, replaces: _, afresh } = command.placement()
  replaced = book.event(cancelled)
  date = on else replaced.date
  if afresh {
    return add_entry(edit book, :replace(cancelled, event_of(book, command, date, none)))
  }

  {
    event = event_of(book, command, date, replaced)
    book.check_repeats(cancelled, event)
    add_entry(edit book, :replace(cancelled, event), only_kept(book, replaced, event, command))
  } catch refused {
    // What was kept is at fault, unless the entry is refused in the same way without it.
    if refusal_afresh(book, cancelled, date, command) == refused { fail refused }
    fail refusal("{refused.message}. --afresh drops what was kept from entry {cancelled}")
  }
}

// The opt-outs that a move has from the one that it replaces, and that weren't typed again.
fn only_kept(book: Book, replaced: Event, event: Event, command: Command) -> List<Choice> {
  (:move(was), :move(_)) = (replaced.change, event.change) else return []
  typed = opt_outs_in(event_of(book, command, event.date, none).change)
  was.opt_outs.filter(choice => not typed.has(choice))
}

fn refusal_afresh(book: Book, cancelled: Int, date: time.Date, command: Command) -> Refusal? {
  var trial = copy book
  _ = trial.add(:replace(cancelled, event_of(book, command, date, none))) catch refused {
    return refused
  }

  none
}

fn add_entry(edit book: Book, action: Action, kept: [Choice] = []) -> Output {
  // No other entry's opt-out or opt-in passes to another item without a warning.
  claim if succeeds {
    name_takeovers(result.warnings, (old book).history(), book.history(), book.entries.size)
  }

  before = book.history()
  number = book.add(action, kept)
  Output { text: reports.entry_text(book, number), warnings: warnings.of_newest(book, before) }
}

fn today() -> time.Date { zone.local(system.time_zone()).to_local(Clock.now()).date }

fn report_error(exit_code: u8, message: Str) -> u8 {
  io.report(exit_code, "whose: {system.unquoted_line(message)}")
}

fn main() -> u8 {
  options = cli.read<Options>("whose", reject_repeats: true) catch e { return cli.report(e) }
  path: Path = if options.file is some(file) { file.path() } else { "flat.json" }
  output = run(path, options.command) catch e {
    return match e {
      Refusal(refused) => report_error(1, refused.message)
      store.Damaged(damaged) => report_error(2, "the book can't be read: {damaged.reason}")
      io.Error(error) => report_error(2, "{error}")
      zone.UnknownZone(unknown) => report_error(2, "today's date is unknown: {unknown}")
    }
  }

  for warning in output.warnings { io.print_error("whose: {warning}") }
  io.write_stdout(output.text) catch e {
    return report_error(3, "the command was carried out, but its output was lost: {e}")
  }

  0
}
