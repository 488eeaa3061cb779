// Stray quotes can make one row out of several. It then has the wrong width, or their separators
// end up in its cells. Such a row is never skipped, since that would hide all but the first.
import csv

// Says why the reader's current row might be several, in an export with `width` columns.
pub fn suspicion(reader: csv.Reader, width: Size) -> Text? {
  line_breaks = reader.row.sum(cell => cell.count("\n"))
  if line_breaks == 0 { return none }

  if reader.row.size != width { return "{csv.ErrorKind.wrong_cell_count.message()}" }
  if reader.row.sum(cell => cell.count(",")) < width - 1 { return none }
  "the row runs on to line {reader.line + line_breaks}, so a stray quote may be hiding rows"
}
