// The examples in README.md, which have to run in the order they're shown.
import server/scenarios
import ../main { output_of, with_no_book }

const readme: [u8] = embed "../../README.md"

// An example is an indented line, or the last cell of a table's row.
fn example_in(line: Str) -> Str? {
  line.strip_prefix("    whose ") else line.cut_text("| `whose ").1?.strip_suffix("` |")
}

test "the README's examples run as shown" with scenarios {
  page = readme.utf8_lossy()
  with_no_book(() => {
    printed = page.lines().filter_map(line => example_in(line)).map(example => output_of(example))
    first_move = printed[3].lines().map(line => "    {line}".trim_end() + "\n").join("")
    expect page.contains("The last of those prints:\n\n{first_move}\n")
    expect printed.last()?.contains("washing machine sold for 200.00 €") == true
  })
}
