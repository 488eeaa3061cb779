// Finds an export's header, the rows below it, and each column's cell in a row.
import csv
import unicode
import ./names { as_tag, tidy, without_pasted }
import ./problems { BadRow, FailedFile }
import ./stray_quotes

// The names are the headings. An export may have them in any order, and others beside them.
pub type Column = site | rack | asset_tag | position | height | face | depth

// An export that's read a row at a time. `places` says where each Column is among a row's cells.
pub type Sheet { pub readonly file: Str, reader: csv.Reader, width: Size, places: List<Size> }

// Reads as far as the header. This doesn't use `csv.named_reader`, which refuses a blank row unless
// it's as wide as the header.
pub fn Sheet.new(file: Str, text: Str) -> Sheet {
  claim if fails FailedFile(failure) { failure.file == file }
  claim if succeeds { result.file == file }

  reader = find_header(file, text)
  width = reader.row.size
  check_not_run_together(file, reader, width)

  headings = reader.row.map(heading => unicode.name_key(tidy(heading)))
  if Column.all.any(column => headings.count(heading => heading == column.name) > 1) {
    fail FailedFile.at_line(file, reader.line, "{csv.ErrorKind.duplicate_column.message()}")
  }

  places: List<Size> = Column.all.map(column => {
    headings.find_where(heading => heading == column.name)
      else fail FailedFile.at_line(file, reader.line, "the header has no {column.name} column")
  })

  Sheet { file, reader, width, places }
}

// Moves to the next row that isn't blank. Returns false if there's none.
pub fn Sheet.next_row(edit self) -> Bool {
  tag_place = @places[Int(Column.asset_tag)]
  while advance(@file, edit @reader) {
    check_not_run_together(@file, @reader, @width)
    if not is_blank(@reader.row, tag_place) { return true }
  }

  false
}

// The line on which the current row starts.
pub fn Sheet.line(self) -> Size { @reader.line }

pub fn Sheet.bad_row(self, reason: Str) -> BadRow { BadRow { file: @file, line: @line(), reason } }

pub fn Sheet.is_row_as_wide_as_header(self) -> Bool { @reader.row.size == @width }

// The tidied text of a cell. The current row has to be as wide as the header.
pub fn Sheet.cell(self, column: Column) -> Text { tidy(@reader.row[@places[Int(column)]]) }

// Returns a reader that's at the first row which isn't blank.
fn find_header(file: Str, text: Str) -> csv.Reader {
  var reader = csv.reader(text, ','), blank_row_lines = List<Size>()
  while advance(file, edit reader) {
    if not is_blank(reader.row, tag_place: none) { return reader }
    blank_row_lines.push(reader.line)
  }

  // The last blank row is blamed. An empty line isn't a row, so nor is one with only invisible
  // characters. A row's cells can't tell that from one with quotes around them, but its line can.
  lines = text.lines()
  blamed = blank_row_lines.last_where(line => not without_pasted(lines[line - 1]).is_empty())
  fail FailedFile.at_line(file, blamed else 1, "the header has no site column")
}

// A spreadsheet saves blank rows as lines of commas. A placeholder for the tag leaves a row blank,
// but no cell is the tag until the header has been read.
fn is_blank(row: [Text], tag_place: Size?) -> Bool {
  for place, cell in row {
    if cell.is_empty() { continue }  // This is most cells of a blank row, and saves tidying them.

    written = tidy(cell)
    is_empty = if place == tag_place { as_tag(written) is none } else { written.is_empty() }
    if not is_empty { return false }
  }

  true
}

fn advance(file: Str, edit reader: csv.Reader) -> Bool {
  reader.next() catch problem {
    fail FailedFile.at_line(file, problem.line, "{problem.kind.message()}")
  }
}

fn check_not_run_together(file: Str, reader: csv.Reader, width: Size) {
  if stray_quotes.suspicion(reader, width) is some(reason) {
    fail FailedFile.at_line(file, reader.line, reason)
  }
}
