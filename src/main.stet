// whose: keeps flatmates' shares in what they bought together.
import cli
import io
import system
import time
import zone
import ./book { Action, Book }
import ./events { Change, Event, Refusal }
import ./options { Command, Options }
import ./recording { Names }
import ./reports
import ./store

// Every change to a file goes through the one function that saves a book whole, in its turn.
claim never uses files except [files.read, store.update]

// Only the store makes an empty book. A command that did would get round the claims on its methods.
claim never uses Book.new except [store.open]

// If the action replaces a purchase or a move with another, that has all of the old one's opt-outs.
spec fn keeps_opt_outs(book: Book, action: Action) -> Bool {
  :replace(cancelled, event) = action else return true
  :record(earlier) | :replace(_, earlier) = book.entries.get(cancelled - 1)?.action else return true
  match (earlier.change, event.change) {
    (:purchase(was), :purchase(now)) => every person in was.without { now.without.has(person) }
    (:move(was), :move(now)) => every choice in was.opt_outs { now.opt_outs.has(choice) }
    else => true
  }
}

// Returns the text to print.
fn run(path: Path, command: Command) -> Text {
  // Putting an entry right never loses an opt-out.
  claim before add_entry(book, action) { keeps_opt_outs(book, action) }

  match command {
    :move(move) =>
      record(path, move.on, move.replaces, (edit names, _) => recording.move(edit names, move))
    :buy(item, price, buy) => record(path, buy.on, buy.replaces, (edit names, date) => {
      recording.purchase(edit names, item, price, buy, date)
    })
    :repair(item, price, repair) => record(path, repair.on, repair.replaces, (edit names, date) => {
      recording.repair(edit names, item, price, repair, date)
    })
    :broke(item, broke) => record(path, broke.on, broke.replaces, (edit names, _) => {
      recording.breakage(edit names, item, broke)
    })
    :opt_out(person, item, opt_out) => record(
      path,
      opt_out.on,
      opt_out.replaces,
      (edit names, _) => { :opt_out(recording.choice(edit names, person, item)) },
    )
    :opt_in(person, item, opt_in) => record(path, opt_in.on, opt_in.replaces, (edit names, _) => {
      :opt_in(recording.choice(edit names, person, item))
    })
    :retract(cancelled) =>
      store.update(path, (edit book) => add_entry(edit book, :retract(cancelled)))
    :paid(number, payment) => store.update(path, (edit book) => {
      book.mark_paid(number, payment)
      reports.progress_text(book, number)
    })
    :owed => reports.owed_text(store.load(path))
    :shares(shares) => reports.shares_text(store.load(path), shares.on else today())
    :log => reports.log_text(store.load(path))
    :show(number) => reports.entry_text(store.load(path), number)
  }
}

// Adds an entry for the change that `draft` returns, and returns its settlement's text.
fn record(
  path: Path,
  on: time.Date?,
  replaces: Int?,
  draft: pure fn(edit Names, time.Date) -> Change fails Refusal,
) -> Text {
  if replaces is some(cancelled) {
    return store.update(path, (edit book) => {
      date = on else book.event(cancelled).date
      var names = Names.of(book)
      add_entry(edit book, :replace(cancelled, Event { date, change: draft(edit names, date) }))
    })
  }

  date = on else today()
  store.update(path, (edit book) => {
    var names = Names.of(book)
    add_entry(edit book, :record(Event { date, change: draft(edit names, date) }))
  })
}

fn add_entry(edit book: Book, action: Action) -> Text {
  number = book.add(action)
  reports.entry_text(book, number)
}

fn today() -> time.Date { zone.local(system.time_zone()).to_local(Clock.now()).date }

fn report_error(exit_code: u8, message: Str) -> u8 {
  io.report(exit_code, "whose: {system.unquoted_line(message)}")
}

fn main() -> u8 {
  options = cli.read<Options>("whose", reject_repeats: true) catch e { return cli.report(e) }
  path: Path = if options.file is some(file) { file.path() } else { "flat.json" }
  output = run(path, options.command) catch e {
    return match e {
      Refusal(refused) => report_error(1, refused.message)
      store.Damaged(damaged) => report_error(2, "the book can't be read: {damaged.reason}")
      io.Error(error) => report_error(2, "{error}")
      zone.UnknownZone(unknown) => report_error(2, "today's date is unknown: {unknown}")
    }
  }

  io.write_stdout(output) catch e {
    return report_error(3, "the command was carried out, but its output was lost: {e}")
  }

  0
}
