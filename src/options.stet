// The command line. The comments beside fields and cases are its help.
import cli
import time
import ./money { Price }

// Keeps flatmates' shares in what they bought together, and works out who pays whom.
pub data Options {
  file: cli.File?,  // the book (default: flat.json)
  command: Command,
}

pub type Command =
  | move(MoveOptions)  // record who moves out and in on one day
  | buy(item: Text, price: Amount, BuyOptions)  // record a shared purchase, in euros
  | repair(item: Text, price: Amount, RepairOptions)  // record a repair, in euros
  | broke(item: Text, BrokeOptions)  // record that an item is beyond repair, or gone
  | sell(SellOptions)  // record that a flatmate or an outsider has bought an item
  | offer(item: Text, EntryOptions)  // let an item's owners keep their shares until it's sold
  | opt_out(name: Text, item: Text, EntryOptions)  // sell someone's share of an item to the others
  | opt_in(name: Text, item: Text, EntryOptions)  // buy into an item after opting out of it
  | retract(entry: Int)  // cancel an entry that was a mistake
  | paid(settlement: Int, payment: Int?)  // mark a settlement, or one payment in it, as paid
  | owed  // list the payments that are still open
  | shares(SharesOptions)  // print the rooms, and who owns how much of each item
  | log  // list the entries
  | show(entry: Int)  // print an entry's settlement again

// Where a command's event goes in the book. Each command declares these options itself, since
// their help differs.
pub data Placement { on: time.Date?, replaces: Int?, afresh: Bool = false }

pub fn Command.placement(self) -> Placement {
  match self {
    :move(MoveOptions { on, replaces, afresh, .. })
      | :buy(_, _, BuyOptions { on, replaces, afresh, .. })
      | :repair(_, _, RepairOptions { on, replaces, afresh, .. })
      | :broke(_, BrokeOptions { on, replaces, afresh, .. }) => Placement { on, replaces, afresh }
    :sell(SellOptions { on, replaces, .. })
      | :offer(_, EntryOptions { on, replaces })
      | :opt_out(_, _, EntryOptions { on, replaces })
      | :opt_in(_, _, EntryOptions { on, replaces }) => Placement { on, replaces }
    :retract(_) | :paid(_, _) | :owed | :shares(_) | :log | :show(_) =>
      panic("the command records an event")
  }
}

pub data MoveOptions {
  leavers: List<Text>,           // someone who moves out
  arrivals: List<(Text, Text)>,  // someone who moves in, and their room
  opt_outs: List<(Text, Text)>,  // an item that a newcomer wants no share of
  on: time.Date?,                // the day, as YYYY-MM-DD (default: today)
  replaces: Int?,                // the entry that this puts right, keeping its day and opt-outs
  afresh: Bool,                  // with --replaces, keep only the day
}
  where leavers.size + arrivals.size > 0, "a move needs --out or --in",
    replaces is not none or not afresh, "--afresh needs --replaces"

pub data BuyOptions {
  payers: Payers,       // who put up the money, in equal parts
  without: List<Text>,  // someone who wants no share of it
  lasts: Lifespan?,     // how long until it's worth nothing, as 8y or 18m (default: 5y)
  on: time.Date?,       // the day, as YYYY-MM-DD (default: today)
  replaces: Int?,       // the entry that this puts right, keeping its day, --without and --lasts
  afresh: Bool,         // with --replaces, keep only the day
} where replaces is not none or not afresh, "--afresh needs --replaces"

pub data RepairOptions {
  payers: Payers,    // who put up the money, in equal parts
  lasts: Lifespan?,  // add the price to the item's value, for this long
  fault: Text?,      // who did the damage, and bears the whole price
  on: time.Date?,    // the day, as YYYY-MM-DD (default: today)
  replaces: Int?,    // the entry that this puts right, keeping its day, and --lasts or --fault
  afresh: Bool,      // with --replaces, keep only the day
}
  where lasts is none or fault is none,
    "mending someone's damage adds no value, so --fault can't have --lasts",
    replaces is not none or not afresh, "--afresh needs --replaces"

pub data BrokeOptions {
  fault: Text?,    // who did the damage, and owes the others for their shares
  on: time.Date?,  // the day, as YYYY-MM-DD (default: today)
  replaces: Int?,  // the entry that this puts right, keeping its day and --fault
  afresh: Bool,    // with --replaces, keep only the day
} where replaces is not none or not afresh, "--afresh needs --replaces"

pub data SellOptions {
  item: Text,
  price: Amount?,      // in euros (default with --to: its value on that day)
  to: Text?,           // the flatmate who buys it
  received_by: Text?,  // who has the money, if an outsider bought it
  on: time.Date?,      // the day, as YYYY-MM-DD (default: today)
  replaces: Int?,      // the entry that this puts right, and whose day it keeps
}
  where (to is none) != (received_by is none), "a sale needs either --to or --received-by",
    received_by is none or price is not none, "--received-by needs a PRICE"

pub data EntryOptions {
  on: time.Date?,  // the day, as YYYY-MM-DD (default: today)
  replaces: Int?,  // the entry that this puts right, and whose day it keeps
}

pub data SharesOptions {
  on: time.Date?,  // the day, as YYYY-MM-DD (default: today)
}

pub type Payers = List<Text> where it.size >= 1, "say who put up the money"

pub Options is cli.Cli { command as "COMMAND" }

pub MoveOptions is cli.Cli {
  leavers as "--out NAME",
  arrivals as "--in NAME=ROOM",
  opt_outs as "--opt-out NAME=ITEM",
  on as "--on DATE",
  replaces as "--replaces ENTRY"
}

pub BuyOptions is cli.Cli {
  payers as "--paid-by NAME",
  without as "--without NAME",
  lasts as "--lasts TIME",
  on as "--on DATE",
  replaces as "--replaces ENTRY"
}

pub RepairOptions is cli.Cli {
  payers as "--paid-by NAME",
  lasts as "--lasts TIME",
  fault as "--fault NAME",
  on as "--on DATE",
  replaces as "--replaces ENTRY"
}

pub BrokeOptions is cli.Cli {
  fault as "--fault NAME", on as "--on DATE", replaces as "--replaces ENTRY"
}

pub SellOptions is cli.Cli {
  item as "ITEM",
  price as "PRICE",
  to as "--to NAME",
  received_by as "--received-by NAME",
  on as "--on DATE",
  replaces as "--replaces ENTRY"
}

pub EntryOptions is cli.Cli { on as "--on DATE", replaces as "--replaces ENTRY" }
pub SharesOptions is cli.Cli { on as "--on DATE" }

pub data Amount { cents: Price }

pub Amount is Shown {
  fn text(self) -> Text { money.euros(@cents) }
}

pub Amount is FromText {
  misfit = "must be euros from 0.01 to a billion, such as 399.90 or 399,90"
  fn read(text: Str) -> Amount? { Amount { cents: try money.read_price(text) } }
}

pub data Lifespan { months: Int } where months >= 1

pub Lifespan is Shown {
  fn text(self) -> Text {
    if @months % 12 == 0 { "{@months / 12}y" } else { "{@months}m" }
  }
}

pub Lifespan is FromText {
  misfit = "must be whole years or months, such as 8y or 18m"
  fn read(text: Str) -> Lifespan? {
    months = if text.strip_suffix("y") is some(years) {
      try (try years.to_int()).checked_mul(12)
    } else {
      try (try text.strip_suffix("m")).to_int()
    }

    if months >= 1 { Lifespan { months } } else { none }
  }
}

expect Lifespan.read("8y") == Lifespan { months: 96 }
expect Lifespan.read("18m") == Lifespan { months: 18 }
expect Lifespan.read(each("8", "0y", "-1m", "1.5y", "y", "9223372036854775807y")) is none
