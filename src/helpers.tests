import time
import ./postings { Posting }

pub fn day(text: Str) -> time.Date { time.Date.read(text) else panic("a test's date is valid") }

// What each person gets in all, in cents and by name, such as "Anna 300, Ben -300".
pub fn totals(postings: [Posting]) -> Text {
  var by_person = Map<Text, Int>()
  for posting in postings {
    by_person.get_or_insert(posting.cause.person, 0) += posting.cents
  }

  by_person.keys().sorted().map(person => "{person} {by_person[person]}").join(", ")
}
