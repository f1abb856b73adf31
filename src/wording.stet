// How the report writes its numbers, lists and tables.
import printf
import unicode
import ./power_law

// Ages are shown in average years, so that leap days don't shift an old unit's birthdays.
const average_year_days = 365.25

pub fn years(days: Int) -> Text { (F64(days) / average_year_days).to_fixed(1) }

pub fn shape(value: F64) -> Text {
  if value <= power_law.min_shape { return "<{power_law.min_shape}" }
  if value >= power_law.max_shape { return ">{power_law.max_shape}" }
  value.to_fixed(2)
}

pub fn p_value(value: F64) -> Text {
  if value < 0.001 { "<0.001" } else { value.to_fixed(3) }
}

// Makes text from the input safe for a terminal.
pub fn safe(text: Str) -> Text { printf.replace_control_chars(text) }

// Names the first few items, and counts the rest.
pub fn some_of(items: [Text]) -> Text {
  shown = items.first_items(5)
  text = safe(shown.join(", "))
  if shown.size == items.size {
    text
  } else {
    "{text} and {(items.size - shown.size).with_commas()} more"
  }
}

pub fn lines(numbers: [Int]) -> Text {
  "{if numbers.size == 1 { "line" } else { "lines" }} {some_of(numbers.map(number => "{number}"))}"
}

// A column's title, and the side that its cells line up on.
pub type Column = left(Text) | right(Text)

pub fn table_text(columns: [Column], take rows: List<List<Text>>) -> Text {
  var titles = List<Text>(), alignments = List<unicode.Align>()
  for column in columns {
    match column {
      :left(title) => {
        titles.push(title)
        alignments.push(:left)
      }
      :right(title) => {
        titles.push(title)
        alignments.push(:right)
      }
    }
  }

  rows.insert(0, titles)
  unicode.format_table(rows, alignments)
}

expect years(7305) == "20.0"
expect [0.1, 1.0, 100.0].map(shape) == ["<0.1", "1.00", ">100"]
expect [0.0009, 0.0314].map(p_value) == ["<0.001", "0.031"]
expect some_of(["a", "b\u{1b}"]) == "a, b\u{fffd}"
expect some_of(["a", "b", "c", "d", "e", "f", "g"]) == "a, b, c, d, e and 2 more"
