// Reads a CSV file's rows by column, as a spreadsheet exports them.
import csv
import time { Date }
import unicode
import ./money { Amount }

pub data BadRow { line: Int, problem: Text }

BadRow is Shown {
  fn text(self) -> Text { "line {@line}: {@problem}" }
}

pub type Row { pub readonly line: Int, headings: [Text], cells: [Text] }
  where headings.size == cells.size

// This is empty if the file has no such column.
pub fn Row.text(self, column: Str) -> Str {
  at = @headings.find_where(heading => heading == column) else return ""
  unicode.trim(@cells[at])
}

pub fn Row.date(self, column: Str) -> Date {
  Date.parse(@text(column))
    else fail csv.RecordError { column, line: @line, message: "must be a date, such as 2026-01-02" }
}

pub fn Row.optional_date(self, column: Str) -> Date? {
  if @text(column).is_empty() { none } else { @date(column) }
}

pub fn Row.optional_amount(self, column: Str) -> Amount? {
  text = @text(column)
  if text.is_empty() { return none }
  amount = money.parse(text) else fail csv.RecordError {
    column,
    line: @line,
    message: "must be an amount up to 999,999,999.99, such as 1,450.50",
  }

  amount
}

// A blank means no.
pub fn Row.is_yes(self, column: Str) -> Bool {
  text = @text(column)
  if text.is_empty() or text.equals_no_case_ascii("no") { return false }
  if text.equals_no_case_ascii("yes") { return true }
  fail csv.RecordError { column, line: @line, message: "must be yes, no or blank" }
}

// The columns that are read from a file.
pub data Columns { needed: List<Text>, optional: List<Text> }

fn Columns.all(self) -> List<Text> { @needed + @optional }

// Spreadsheets export headings such as "In Service".
fn column_of(heading: Str) -> Text { unicode.words(heading).join("_").lower_ascii() }

// Rows of bare commas are skipped. Columns that aren't read may share a heading, which
// `csv.named_reader` would refuse.
pub fn each_row<E>(text: Str, columns: Columns, handle: fn(Row) fails E) {
  var reader = csv.reader(text, ',')
  _ = reader.next()
  headings = reader.row.map(heading => column_of(heading))
  for column in columns.needed {
    if not headings.any(heading => heading == column) {
      fail BadRow { line: reader.line, problem: "there's no column named {column}" }
    }
  }

  for column in columns.all() {
    if headings.count(heading => heading == column) > 1 {
      fail csv.ParseError { line: reader.line, kind: :duplicate_column }
    }
  }

  while reader.next() {
    if reader.row.size != headings.size {
      fail csv.ParseError { line: reader.line, kind: :wrong_cell_count }
    }

    if reader.row.all(cell => cell.is_blank()) { continue }
    handle(Row { line: reader.line, headings, cells: reader.row })
  }
}

// The headings that aren't blank and aren't read, in a file that `each_row` has accepted.
pub fn ignored_headings(text: Str, columns: Columns) -> List<Text> {
  var reader = csv.reader(text, ',')
  _ = reader.next() catch _ { panic("the heading row has been read before") }
  known = columns.all()
  reader.row
    .map(heading => "{unicode.trim(heading)}")
    .filter(heading => not heading.is_empty() and not known.has(column_of(heading)))
}
