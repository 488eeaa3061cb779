// Reads the text of one site's export.
import csv
import ./devices { Device }
import ./entries { Depth, Entry, Face, Mount, Span }
import ./names { Name, as_tag }
import ./sheets { Column, Sheet }

pub data InvalidExport { line: Size, reason: Text }

// All the devices of one file.
pub type Export { pub readonly file: Text, pub readonly devices: List<Frozen<Device>> }
  claim every device in @devices { device.file == @file }
  // A line tells a device from the others.
  claim @devices.all_distinct(device => device.entry.line)

pub fn Export.new(file: Str, listed: [Entry]) -> Export {
  require every i in 1..listed.size { listed[i - 1].line < listed[i].line }
  claim result.file == file
  claim result.devices == devices.assemble(file, listed).map(device => Frozen.of(device))
  claim result.devices.is_empty() == listed.is_empty()

  joined = devices.assemble(file, listed)
  proof devices.have_own_lines(joined, listed)
  var frozen = List<Frozen<Device>>()
  for device in take joined { frozen.push(Frozen.of(device)) }
  Export { file, devices: frozen }
}

// Each row below the header that isn't blank is in one of these lists, in the order of its line.
pub data Rows { entries: List<Entry>, skipped: List<InvalidExport> }

// Fails at the first line that's wrong and can't be skipped.
pub fn parse(text: Str, skip_bad_rows: Bool = false) -> Rows {
  claim if succeeds and not skip_bad_rows { result.skipped.is_empty() }

  // No row that was looked at is lost: it's an entry, or it's skipped, and not both.
  claim if succeeds {
    every read_entry(_) returned entry { result.entries.has(entry) }
  }

  claim if succeeds {
    every read_entry(_) failed problem { result.skipped.has(problem) }
  }

  claim if succeeds {
    result.entries.size + result.skipped.size == read_entry.calls.size
  }

  // No device is put in a site or a rack, or given a tag, that only stands for another row's.
  claim if succeeds {
    every entry in result.entries { not has_ditto(entry) }
  }

  var sheet = Sheet(text), found = Rows { entries: [], skipped: [] }
  while sheet.next_row() {
    entry = read_entry(sheet) catch problem {
      if not skip_bad_rows { fail problem }
      found.skipped.push(problem)
      continue
    }

    found.entries.push(entry)
  }

  found
}

spec fn has_ditto(entry: Entry) -> Bool {
  is_ditto(entry.site) or is_ditto(entry.rack) or (entry.tag is some(tag) and is_ditto(tag))
}

spec fn is_ditto(name: Name) -> Bool {
  name.written == "\"" or name.written == "“" or name.written == "”"
}

fn read_entry(sheet: Sheet) -> Entry {
  if not sheet.is_row_as_wide_as_header() {
    fail invalid(sheet, "{csv.ErrorKind.wrong_cell_count.message()}")
  }

  Entry {
    line: sheet.line(),
    site: read_name(sheet, :site) else fail invalid(sheet, "site is blank"),
    rack: read_name(sheet, :rack) else fail invalid(sheet, "rack is blank"),
    tag: as_tag(name_cell(sheet, :asset_tag)),
    mount: if is_zero_unit(sheet) { none } else { read_mount(sheet) },
  }
}

fn is_zero_unit(sheet: Sheet) -> Bool {
  if sheet.cell(:height).to_int() != 0 { return false }
  position = sheet.cell(:position)
  position.is_empty() or position.to_int() == 0
}

fn read_mount(sheet: Sheet) -> Mount {
  Mount {
    span: Span.from_position(read_count(sheet, :position), read_count(sheet, :height))
      else fail invalid(sheet, "position and height are too large"),
    face: Face.from_name(sheet.cell(:face).lower_ascii())
      else fail invalid(sheet, "face must be front or rear"),
    depth: Depth.from_name(sheet.cell(:depth).lower_ascii())
      else fail invalid(sheet, "depth must be full or half"),
  }
}

fn read_name(sheet: Sheet, column: Column) -> Name? {
  written = name_cell(sheet, column)
  if written.is_empty() { none } else { Name(written) }
}

// A ditto mark isn't read as the name above it, since the rows may have been sorted or filtered.
fn name_cell(sheet: Sheet, column: Column) -> Text {
  written = sheet.cell(column)
  if written is "\"" | "“" | "”" { fail invalid(sheet, "{column.name} is a ditto mark") }
  written
}

fn read_count(sheet: Sheet, column: Column) -> Int {
  if sheet.cell(column).to_int() is some(count) and count >= 1 { return count }
  fail invalid(sheet, "{column.name} must be a whole number from 1 up")
}

fn invalid(sheet: Sheet, reason: Str) -> InvalidExport {
  InvalidExport { line: sheet.line(), reason }
}
