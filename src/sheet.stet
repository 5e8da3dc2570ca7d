// Reads a CSV file with a header, and finds its cells by their columns' names.
import csv

pub data Mistake { line: Int, message: Text }

pub data NotUtf8 {}

// The columns that are read from one kind of file.
pub data Columns { required: [Str], optional: [Str] = [] }

pub fn Columns.all(self) -> List<Str> { @required + @optional }

// A file with a header, read a row at a time. `csv.named_reader` won't do, since it refuses any
// name that's repeated, even that of a column that's ignored.
pub type Sheet { reader: csv.Reader, header_line: Int, columns: List<Text>, cells: List<Text> }
  claim @cells.size == @columns.size
  // No cell goes on to another line, so none can hold another row.
  claim every text in @cells { not text.has('\n') and not text.has('\r') }

// Two stray quotes, such as ditto marks, make one cell of all that's between them. That's valid
// CSV, but the rows in it would be lost.
fn refuse_line_breaks(cells: [Text], line: Int) {
  if cells.any(text => text.has('\n') or text.has('\r')) {
    fail Mistake { line, message: "a quote runs on past the end of its line" }
  }
}

pub fn Sheet.open(contents: [u8], known: Columns) -> Sheet {
  text = contents.utf8() else fail NotUtf8 {}
  var reader = csv.reader(text, ',')
  cells: List<Text> = if reader.next() { reader.row } else { [] }
  header_line = reader.line
  refuse_line_breaks(cells, header_line)

  columns: List<Text> = cells.map(name => name.trim().lower_ascii())
  sheet = Sheet { reader, header_line, columns, cells }

  if known.all().any(name => sheet.columns.count(column => column == name) > 1) {
    fail csv.ParseError { line: header_line, kind: :duplicate_column }
  }

  if known.required.first_where(name => not sheet.columns.has(name)) is some(name) {
    fail sheet.header_mistake("the header has no column called {name}")
  }

  sheet
}

// Moves to the next row, and returns false if there's none.
pub fn Sheet.next(edit self) -> Bool {
  if not @reader.next() { return false }
  if @reader.row.size != @columns.size {
    fail csv.ParseError { line: @reader.line, kind: :wrong_cell_count }
  }

  refuse_line_breaks(@reader.row, @reader.line)
  @cells = @reader.row
  true
}

// A column that's left out is the same as one with empty cells.
pub fn Sheet.cell(self, column: Str) -> Str {
  at = @columns.find(column) else return ""
  @cells[at].trim()
}

// A mistake in the row that was read last.
pub fn Sheet.mistake(self, message: Str) -> Mistake { Mistake { line: @reader.line, message } }

pub fn Sheet.header_mistake(self, message: Str) -> Mistake {
  Mistake { line: @header_line, message }
}

pub fn Sheet.refuse_other_columns(self, known: Columns) {
  names = known.all()
  if @columns.first_where(name => not names.has(name)) is some(name) {
    fail @header_mistake("the column \"{name}\" isn't one of {names.join(", ")}")
  }
}
