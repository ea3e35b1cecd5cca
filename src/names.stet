// The names of people, rooms and items, as people type them.
import unicode
import ./events { refusal }

// Remembers how each name was first written, so that "anna" is the same person as "Anna".
pub type Spellings { by_key: Map<Text, Text> = Map() }

pub fn Spellings.of(names: [Text]) -> Spellings {
  var spellings = Spellings {}
  for name in names {
    _ = spellings.by_key.get_or_insert(unicode.name_key(name), name)
  }

  spellings
}

pub fn Spellings.spell(edit self, typed: Str) -> Text {
  name = unicode.trim(typed)
  if name.is_empty() { fail refusal("a name can't be blank") }
  if name.char_list().any(character => character.is_unsafe_to_print()) {
    fail refusal("a name can't have control characters, and has to be UTF-8")
  }

  @by_key.get_or_insert(unicode.name_key(name), name)
}

test "a name keeps its first spelling" {
  var spellings = Spellings.of(["Jürgen"])
  expect spellings.spell(each("JÜRGEN", " jürgen ", "Ju\u{308}rgen")) == "Jürgen"
  expect spellings.spell("Jurgen") == "Jurgen"
  expect spellings.spell("JURGEN") == "Jurgen"
}

test "a name has to be visible" {
  var spellings = Spellings.of([])
  expect spellings.spell(each("", "  ", "a\nb", "\u{1b}[2J")) fails _
}
