// whose: keeps flatmates' shares in what they bought together.
import cli
import io
import system
import time
import zone
import ./book { Book }
import ./drafts { Draft, keeps_no_others, keeps_opt_outs }
import ./events { Refusal }
import ./options { Command, Options, Placement }
import ./recording { event_of }
import ./reports
import ./store
import ./warnings { name_takeovers }

// Every change to a file goes through the one function that saves a book whole, in its turn.
claim never uses files except [files.read, store.update]

// Only the store makes an empty book. A command that did would get round the claims on its methods.
claim never uses Book.new except [store.open]

// Every entry is added by the function that `run` has a claim about, or only to a copy of the book.
claim never uses Book.add except [add_entry, drafts.with_hint]

spec fn is_afresh(command: Command) -> Bool {
  match command {
    :move(move) => move.afresh
    :buy(_, _, buy) => buy.afresh
    else => false
  }
}

// The text is for standard output, and the warnings for standard error.
data Output { text: Text, warnings: List<Text> = [] }

fn run(path: Path, command: Command) -> Output {
  // Putting an entry right never loses an opt-out, unless the command says --afresh.
  claim before add_entry(book, draft) { is_afresh(command) or keeps_opt_outs(book, draft) }

  // Only an opt-out that the replaced move had is let off the rule about items that are gone.
  claim before add_entry(book, draft) { keeps_no_others(book, draft) }

  match command {
    :move(_)
      | :buy(_, _, _)
      | :repair(_, _, _)
      | :broke(_, _)
      | :sell(_)
      | :offer(_, _)
      | :opt_out(_, _, _)
      | :opt_in(_, _, _) => record(path, command)
    :retract(cancelled) =>
      store.update(path, (edit book) => add_entry(edit book, Draft.as_typed(:retract(cancelled))))
    :paid(number, payment) => store.update(path, (edit book) => {
      book.mark_paid(number, payment)
      Output { text: reports.progress_text(book, number) }
    })
    :owed => Output { text: reports.owed_text(store.load(path)) }
    :shares(shares) => Output {
      text: reports.shares_text(store.load(path), shares.on else today()),
    }
    :log => Output { text: reports.log_text(store.load(path)) }
    :show(number) => Output { text: reports.entry_text(store.load(path), number) }
  }
}

fn record(path: Path, command: Command) -> Output {
  Placement { on, replaces, afresh } = command.placement()
  if replaces is some(cancelled) {
    return store.update(path, (edit book) => {
      add_entry(edit book, drafts.replacement(book, cancelled, command, afresh)) catch refused {
        fail drafts.with_hint(refused, book, cancelled, command)
      }
    })
  }

  date = on else today()
  store.update(path, (edit book) => {
    add_entry(edit book, Draft.as_typed(:record(event_of(book, command, date))))
  })
}

fn add_entry(edit book: Book, draft: Draft) -> Output {
  // No other entry's opt-out or opt-in passes to another item without a warning.
  claim if succeeds {
    name_takeovers(result.warnings, (old book).history(), book.history(), book.entries.size)
  }

  before = book.history()
  number = book.add(draft)
  Output { text: reports.entry_text(book, number), warnings: warnings.of_newest(book, before) }
}

fn today() -> time.Date { zone.local(system.time_zone()).to_local(Clock.now()).date }

fn report_error(exit_code: u8, message: Str) -> u8 {
  io.report(exit_code, "whose: {system.unquoted_line(message)}")
}

fn main() -> u8 {
  options = cli.read<Options>("whose", reject_repeats: true) catch e { return cli.report(e) }
  path: Path = if options.file is some(file) { file.path() } else { "flat.json" }
  output = run(path, options.command) catch e {
    return match e {
      Refusal(refused) => report_error(1, refused.message)
      store.Damaged(damaged) => report_error(2, "the book can't be read: {damaged.reason}")
      io.Error(error) => report_error(2, "{error}")
      zone.UnknownZone(unknown) => report_error(2, "today's date is unknown: {unknown}")
    }
  }

  for warning in output.warnings { io.print_error("whose: {warning}") }
  io.write_stdout(output.text) catch e {
    return report_error(3, "the command was carried out, but its output was lost: {e}")
  }

  0
}
