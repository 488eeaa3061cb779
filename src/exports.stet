// Reads the text of one site's export.
import csv
import unicode
import ./devices { Device }
import ./entries { Depth, Entry, Face, Mount, Span }
import ./names { Name, as_tag, tidy, without_pasted }
import ./stray_quotes

pub data InvalidExport { line: Size, reason: Text }

// All the devices of one file.
pub type Export { pub readonly file: Text, pub readonly devices: List<Frozen<Device>> }
  claim every device in @devices { device.file == @file }
  // A line tells a device from the others.
  claim @devices.all_distinct(device => device.entry.line)

pub fn Export.new(file: Str, listed: [Entry]) -> Export {
  require every i in 1..listed.size { listed[i - 1].line < listed[i].line }
  claim result.file == file
  claim result.devices == devices.assemble(file, listed).map(device => Frozen.of(device))
  claim result.devices.is_empty() == listed.is_empty()

  joined = devices.assemble(file, listed)
  proof devices.have_own_lines(joined, listed)
  var frozen = List<Frozen<Device>>()
  for device in take joined { frozen.push(Frozen.of(device)) }
  Export { file, devices: frozen }
}

// Each row below the header that isn't blank is in one of these lists, in the order of its line.
pub data Rows { entries: List<Entry>, skipped: List<InvalidExport> }

// Fails at the first line that's wrong and can't be skipped.
pub fn parse(text: Str, skip_bad_rows: Bool = false) -> Rows {
  claim if succeeds and not skip_bad_rows { result.skipped.is_empty() }

  // No row that was looked at is lost: it's an entry, or it's skipped, and not both.
  claim if succeeds {
    every read_entry(_) returned entry { result.entries.has(entry) }
  }

  claim if succeeds {
    every read_entry(_) failed problem { result.skipped.has(problem) }
  }

  claim if succeeds {
    result.entries.size + result.skipped.size == read_entry.calls.size
  }

  // No device is put in a site or a rack, or given a tag, that only stands for another row's.
  claim if succeeds {
    every entry in result.entries { not has_ditto(entry) }
  }

  read_rows(text, skip_bad_rows) catch csv.ParseError(problem) {
    fail InvalidExport { line: problem.line, reason: "{problem.kind.message()}" }
  }
}

spec fn has_ditto(entry: Entry) -> Bool {
  is_ditto(entry.site) or is_ditto(entry.rack) or (entry.tag is some(tag) and is_ditto(tag))
}

spec fn is_ditto(name: Name) -> Bool {
  name.written == "\"" or name.written == "“" or name.written == "”"
}

// The names are the headings. An export may have them in any order, and others beside them.
type Column = site | rack | asset_tag | position | height | face | depth

// The rows below an export's header. `places` says where each Column is among a row's cells.
type Sheet { rows: csv.Reader, width: Size, places: List<Size> }

fn read_rows(text: Str, skip_bad_rows: Bool) -> Rows {
  var sheet = read_header(text), found = Rows { entries: [], skipped: [] }
  tag_place = sheet.places[Int(Column.asset_tag)]
  while sheet.rows.next() {
    check_not_run_together(sheet.rows, sheet.width)
    if is_blank(sheet.rows, tag_place) { continue }

    entry = read_entry(sheet) catch problem {
      if not skip_bad_rows { fail problem }
      found.skipped.push(problem)
      continue
    }

    found.entries.push(entry)
  }

  found
}

// This doesn't use `csv.named_reader`, which refuses a blank row unless it's as wide as the header.
fn read_header(text: Str) -> Sheet {
  var rows = csv.reader(text, ',')
  while rows.next() {
    if is_blank(rows, tag_place: none) { continue }
    check_not_run_together(rows, rows.row.size)
    break
  }

  if is_blank(rows, tag_place: none) { fail no_header(text) }

  headings = rows.row.map(heading => unicode.name_key(tidy(heading)))
  if Column.all.any(column => headings.count(heading => heading == column.name) > 1) {
    fail csv.ParseError { line: rows.line, kind: :duplicate_column }
  }

  places: List<Size> = Column.all.map(column => {
    headings.find_where(heading => heading == column.name)
      else fail invalid(rows, "the header has no {column.name} column")
  })

  Sheet { rows, width: headings.size, places }
}

// Blames the last row of a file whose rows are all blank. The reader passes over an empty line, so
// it has to pass over one with only invisible characters too.
fn no_header(text: Str) -> InvalidExport {
  plain = without_pasted(text)
  var rows = csv.reader(plain, ',')
  while rows.next() {}
  invalid(rows, "the header has no site column")
}

// A spreadsheet saves blank rows as lines of commas. A placeholder for the tag leaves a row blank,
// but no cell is the tag until the header has been read.
fn is_blank(rows: csv.Reader, tag_place: Size?) -> Bool {
  for place, value in rows.row {
    written = tidy(value)
    is_empty = if place == tag_place { as_tag(written) is none } else { written.is_empty() }
    if not is_empty { return false }
  }

  true
}

fn read_entry(sheet: Sheet) -> Entry {
  row = sheet.rows
  check_width(row, sheet.width)
  Entry {
    line: row.line,
    site: read_name(sheet, :site) else fail invalid(row, "site is blank"),
    rack: read_name(sheet, :rack) else fail invalid(row, "rack is blank"),
    tag: as_tag(name_cell(sheet, :asset_tag)),
    mount: if is_zero_unit(sheet) { none } else { read_mount(sheet) },
  }
}

fn is_zero_unit(sheet: Sheet) -> Bool {
  if cell(sheet, :height).to_int() != 0 { return false }
  position = cell(sheet, :position)
  position.is_empty() or position.to_int() == 0
}

fn read_mount(sheet: Sheet) -> Mount {
  row = sheet.rows
  Mount {
    span: Span.from_position(read_count(sheet, :position), read_count(sheet, :height))
      else fail invalid(row, "position and height are too large"),
    face: Face.from_name(cell(sheet, :face).lower_ascii())
      else fail invalid(row, "face must be front or rear"),
    depth: Depth.from_name(cell(sheet, :depth).lower_ascii())
      else fail invalid(row, "depth must be full or half"),
  }
}

fn check_not_run_together(rows: csv.Reader, width: Size) {
  if stray_quotes.suspicion(rows, width) is some(reason) { fail invalid(rows, reason) }
}

fn check_width(rows: csv.Reader, width: Size) {
  if rows.row.size != width {
    fail invalid(rows, "{csv.ErrorKind.wrong_cell_count.message()}")
  }
}

fn read_name(sheet: Sheet, column: Column) -> Name? {
  written = name_cell(sheet, column)
  if written.is_empty() { none } else { Name(written) }
}

// A ditto mark isn't read as the name above it, since the rows may have been sorted or filtered.
fn name_cell(sheet: Sheet, column: Column) -> Text {
  written = cell(sheet, column)
  if written is "\"" | "“" | "”" { fail invalid(sheet.rows, "{column.name} is a ditto mark") }
  written
}

fn read_count(sheet: Sheet, column: Column) -> Int {
  if cell(sheet, column).to_int() is some(count) and count >= 1 { return count }
  fail invalid(sheet.rows, "{column.name} must be a whole number from 1 up")
}

fn cell(sheet: Sheet, column: Column) -> Text { tidy(sheet.rows.row[sheet.places[Int(column)]]) }

fn invalid(row: csv.Reader, reason: Str) -> InvalidExport {
  InvalidExport { line: row.line, reason }
}
