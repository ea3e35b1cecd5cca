// Keeps the book in one JSON file.
import io
import json
import ./book { Book }
import ./events { Refusal, refusal }

pub data Damaged { reason: Text }

pub fn load(path: Path) -> Book {
  contents = io.read(path) catch io.Error { reason: :missing, .. } {
    fail refusal("there's no book yet. Start one with `whose move --in NAME=ROOM`")
  }

  decode(contents)
}

// Changes the book, or starts one, and returns what `change` does. Other runs wait for their turn,
// and if `change` refuses, the file stays as it was.
pub fn update<T>(path: Path, change: pure fn(edit Book) -> T fails Refusal) -> T {
  claim never uses files except [io.update]
  claim io.update.calls.size <= 1
  claim if succeeds { io.update returned _ }

  var output: T? = none
  io.update(path, contents => {
    var book = open(contents)
    output = change(edit book)
    encode(book)
  })

  output else panic("the book is only saved after it was changed")
}

fn open(contents: [u8]?) -> Book {
  if contents is some(saved) { decode(saved) } else { Book.new() }
}

fn encode(book: Book) -> List<u8> {
  // What's saved passes the reader's checks, and reads back as the same book.
  claim decode(result) == book

  "{json.pretty(json.encode(book))}\n".into_bytes()
}

fn decode(contents: [u8]) -> Book {
  json.decode_saved<Book>(contents) catch e { fail Damaged { reason: "{e}" } }
}
