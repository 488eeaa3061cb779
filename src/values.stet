// Reads the values in one row of an export, and says what makes a row bad.
import csv
import ./entries { Depth, Entry, Face, Mount, Span }
import ./names { Name, as_tag }
import ./sheets { Column, Sheet }

// Reads the sheet's current row. A row with several faults fails for the first that's checked.
pub fn read_entry(sheet: Sheet) -> Entry {
  if not sheet.is_row_as_wide_as_header() {
    fail sheet.bad_row("{csv.ErrorKind.wrong_cell_count.message()}")
  }

  Entry {
    line: sheet.line(),
    site: read_required_name(sheet, :site),
    rack: read_required_name(sheet, :rack),
    tag: as_tag(cell_unless_ditto(sheet, :asset_tag)),
    mount: if is_zero_unit(sheet) { none } else { read_mount(sheet) },
  }
}

fn read_required_name(sheet: Sheet, column: Column) -> Name {
  written = cell_unless_ditto(sheet, column)
  if written.is_empty() { fail sheet.bad_row("{column.name} is blank") }
  Name(written)
}

// A ditto mark isn't read as the name above it, since the rows may have been sorted or filtered.
fn cell_unless_ditto(sheet: Sheet, column: Column) -> Text {
  written = sheet.cell(column)
  if written is "\"" | "“" | "”" { fail sheet.bad_row("{column.name} is a ditto mark") }
  written
}

fn is_zero_unit(sheet: Sheet) -> Bool {
  if sheet.cell(:height).to_int() != 0 { return false }
  position = sheet.cell(:position)
  position.is_empty() or position.to_int() == 0
}

fn read_mount(sheet: Sheet) -> Mount {
  Mount {
    span: Span.from_position(read_count(sheet, :position), read_count(sheet, :height))
      else fail sheet.bad_row("position and height are too large"),
    face: Face.from_name(sheet.cell(:face).lower_ascii())
      else fail sheet.bad_row("face must be front or rear"),
    depth: Depth.from_name(sheet.cell(:depth).lower_ascii())
      else fail sheet.bad_row("depth must be full or half"),
  }
}

fn read_count(sheet: Sheet, column: Column) -> Int {
  if sheet.cell(column).to_int() is some(count) and count >= 1 { return count }
  fail sheet.bad_row("{column.name} must be a whole number from 1 up")
}
