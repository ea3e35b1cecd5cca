// The command line. The comments beside fields and cases are its help.
import cli
import time

// Keeps flatmates' shares in what they bought together, and works out who pays whom.
pub data Options {
  file: cli.File?,  // the book (default: flat.json)
  command: Command,
}

pub type Command =
  | move(MoveOptions)  // record who moves out and in on one day

pub data MoveOptions {
  leavers: List<Text>,           // someone who moves out
  arrivals: List<(Text, Text)>,  // someone who moves in, and their room
  on: time.Date?,                // the day, as YYYY-MM-DD (default: today)
} where leavers.size + arrivals.size > 0, "a move needs --out or --in"

pub Options is cli.Cli { command as "COMMAND" }

pub MoveOptions is cli.Cli {
  leavers as "--out NAME", arrivals as "--in NAME=ROOM", on as "--on DATE"
}
