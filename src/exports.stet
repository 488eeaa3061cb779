// Reads the text of one site's export.
import csv
import unicode
import ./devices { Device }
import ./entries { Depth, Entry, Face, Name, Span }

pub data InvalidExport { line: Size, reason: Text }

// All the devices of one file.
pub type Export { pub readonly file: Text, pub readonly devices: List<Frozen<Device>> }
  claim every device in @devices { device.file == @file }
  // A line tells a device from the others.
  claim @devices.all_distinct(device => device.entry.line)

pub fn Export.new(file: Str, listed: [Entry]) -> Export {
  require every i in 1..listed.size { listed[i - 1].line < listed[i].line }
  claim result.file == file
  claim result.devices == devices.assemble(file, listed).map(device => Frozen.of(device))

  prove every i in 0..listed.size {
    every j in 0..i { listed[j].line < listed[i].line }
  }

  joined = devices.assemble(file, listed)
  proof devices.have_own_lines(joined, listed)
  var frozen = List<Frozen<Device>>()
  for device in take joined { frozen.push(Frozen.of(device)) }
  Export { file, devices: frozen }
}

// Returns every entry in the order of its line, or fails at the first line that's wrong.
pub fn parse(text: Str) -> List<Entry> {
  read_entries(text) catch csv.ParseError(problem) {
    fail InvalidExport { line: problem.line, reason: "{problem.kind.message()}" }
  }
}

// The names are the headings. An export may have them in any order, and others beside them.
type Column = site | rack | asset_tag | position | height | face | depth

fn read_entries(text: Str) -> List<Entry> {
  var rows = csv.named_reader(text, ',')
  rows.rename_columns(heading => unicode.name_key(heading))
  if Column.all.first_where(column => not rows.names.has(column.name)) is some(missing) {
    fail invalid(rows, "the header has no {missing.name} column")
  }

  var found = List<Entry>()
  while rows.next() {
    // A spreadsheet saves a blank row as a line of commas.
    if rows.row.all(value => value.is_blank()) { continue }
    found.push(read_entry(rows))
  }

  found
}

fn read_entry(row: csv.Reader) -> Entry {
  Entry {
    line: row.line,
    site: read_name(row, :site) else fail invalid(row, "site is blank"),
    rack: read_name(row, :rack) else fail invalid(row, "rack is blank"),
    tag: read_name(row, :asset_tag),
    span: Span.from_position(read_count(row, :position), read_count(row, :height))
      else fail invalid(row, "position and height are too large"),
    face: Face.from_name(cell(row, :face).lower_ascii())
      else fail invalid(row, "face must be front or rear"),
    depth: Depth.from_name(cell(row, :depth).lower_ascii())
      else fail invalid(row, "depth must be full or half"),
  }
}

fn read_name(row: csv.Reader, column: Column) -> Name? {
  written = cell(row, column)
  if written.is_empty() { none } else { Name(written) }
}

fn read_count(row: csv.Reader, column: Column) -> Int {
  if cell(row, column).to_int() is some(count) and count >= 1 { return count }
  fail invalid(row, "{column.name} must be a whole number from 1 up")
}

fn cell(row: csv.Reader, column: Column) -> Str {
  unicode.trim(row.get(column.name) else panic("the header has every column"))
}

fn invalid(row: csv.Reader, reason: Str) -> InvalidExport {
  InvalidExport { line: row.line, reason }
}
