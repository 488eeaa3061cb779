// Turns the text of one site's export into its devices.
import ./devices { Device }
import ./entries { Entry }
import ./names { Name }
import ./problems { BadRow, FailedFile }
import ./sheets { Sheet }
import ./values { read_entry }

// All the devices of one file.
pub type Export { pub readonly file: Text, pub readonly devices: List<Frozen<Device>> }
  claim every device in @devices { device.file == @file }
  // A line tells a device from the others.
  claim @devices.all_distinct(device => device.entry.line)

pub fn Export.new(file: Str, listed: [Entry]) -> Export {
  require every i in 1..listed.size { listed[i - 1].line < listed[i].line }
  claim result.file == file
  claim result.devices == devices.assemble(file, listed).map(device => Frozen.of(device))
  claim result.devices.is_empty() == listed.is_empty()

  joined = devices.assemble(file, listed)
  proof devices.have_own_lines(joined, listed)
  var frozen = List<Frozen<Device>>()
  for device in take joined { frozen.push(Frozen.of(device)) }
  Export { file, devices: frozen }
}

// Each row below the header that isn't blank is in one of these lists, in the order of its line.
pub data Rows { entries: List<Entry>, skipped: List<BadRow> }

// Fails at the first line that's wrong and can't be skipped, or if there are no rows.
pub fn parse(file: Str, text: Str, skip_bad_rows: Bool = false) -> Rows {
  claim if succeeds and not skip_bad_rows { result.skipped.is_empty() }

  // No row that was looked at is lost: it's an entry, or it's skipped, and not both.
  claim if succeeds {
    every read_entry(_) returned entry { result.entries.has(entry) }
  }

  claim if succeeds {
    every read_entry(_) failed row { result.skipped.has(row) }
  }

  claim if succeeds {
    result.entries.size + result.skipped.size == read_entry.calls.size
  }

  // No device is put in a site or a rack, or given a tag, that only stands for another row's.
  claim if succeeds {
    every entry in result.entries { not has_ditto(entry) }
  }

  var sheet = Sheet(file, text), found = Rows { entries: [], skipped: [] }
  while sheet.next_row() {
    entry = read_entry(sheet) catch row {
      if not skip_bad_rows { fail FailedFile.at_line(file, row.line, row.reason) }
      found.skipped.push(row)
      continue
    }

    found.entries.push(entry)
  }

  if found.entries.is_empty() and found.skipped.is_empty() {
    fail FailedFile { file, reason: "there are no rows below the header" }
  }

  found
}

spec fn has_ditto(entry: Entry) -> Bool {
  is_ditto(entry.site) or is_ditto(entry.rack) or (entry.tag is some(tag) and is_ditto(tag))
}

spec fn is_ditto(name: Name) -> Bool {
  name.written == "\"" or name.written == "“" or name.written == "”"
}
