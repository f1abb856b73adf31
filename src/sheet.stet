// Reads a CSV file's rows by column, as a spreadsheet exports them.
import csv
import time { Date }
import unicode
import ./money { Amount }

pub data BadRow { line: Int, problem: Text }

BadRow is Shown {
  fn text(self) -> Text { "line {@line}: {@problem}" }
}

// `columns` has the name of each cell's column, which is empty if that column is ignored.
pub type Row { pub readonly line: Int, columns: [Text], cells: [Text] }
  where columns.size == cells.size

// This is empty if the file has no such column, or if it isn't among those that are read.
pub fn Row.text(self, column: Str) -> Str {
  at = @columns.find_where(name => name == column) else return ""
  unicode.trim(@cells[at])
}

pub fn Row.date(self, column: Str) -> Date {
  Date.parse(@text(column))
    else fail csv.RecordError { column, line: @line, message: "must be a date, such as 2026-01-02" }
}

pub fn Row.optional_date(self, column: Str) -> Date? {
  if @text(column).is_empty() { none } else { @date(column) }
}

pub fn Row.optional_amount(self, column: Str) -> Amount? {
  text = @text(column)
  if text.is_empty() { return none }
  amount = money.parse(text) else fail csv.RecordError {
    column,
    line: @line,
    message: "must be an amount up to 999,999,999.99, such as 1,450.50",
  }

  amount
}

// A blank means no.
pub fn Row.is_yes(self, column: Str) -> Bool {
  text = @text(column)
  if text.is_empty() or text.equals_no_case_ascii("no") { return false }
  if text.equals_no_case_ascii("yes") { return true }
  fail csv.RecordError { column, line: @line, message: "must be yes, no or blank" }
}

// The columns that are read from a file.
pub data Columns { needed: List<Text>, optional: List<Text> }

// Spreadsheets export headings such as "In Service".
fn column_of(heading: Str) -> Text { unicode.words(heading).join("_").lower_ascii() }

// Passes on each row, apart from those of bare commas, and returns the ignored headings that aren't
// blank. Ignored columns may share a heading, which `csv.named_reader` would refuse.
pub fn read<E>(text: Str, wanted: Columns, handle: fn(Row) fails E) -> List<Text> {
  var reader = csv.reader(text, ',')
  _ = reader.next()
  known = wanted.needed + wanted.optional
  var columns = List<Text>(), ignored = List<Text>()
  for heading in reader.row {
    column = column_of(heading)
    if known.has(column) {
      columns.push(column)
    } else {
      columns.push("")
      trimmed = unicode.trim(heading)
      if not trimmed.is_empty() { ignored.push(trimmed) }
    }
  }

  if wanted.needed.first_where(column => not columns.has(column)) is some(missing) {
    fail BadRow { line: reader.line, problem: "there's no column named {missing}" }
  }

  if known.any(column => columns.count(name => name == column) > 1) {
    fail csv.ParseError { line: reader.line, kind: :duplicate_column }
  }

  while reader.next() {
    if reader.row.size != columns.size {
      fail csv.ParseError { line: reader.line, kind: :wrong_cell_count }
    }

    if reader.row.all(cell => cell.is_blank()) { continue }
    handle(Row { line: reader.line, columns, cells: reader.row })
  }

  ignored
}
