// Turns the text of one site's export into its devices.
import ./devices { Device }
import ./entries { Entry }
import ./names { Name }
import ./problems { BadRow, FailedFile }
import ./sheets { Sheet }
import ./values { read_entry }

// All that's audited of one file: its devices, and the bad rows that were skipped.
pub type Export {
  pub readonly file: Text,
  pub readonly devices: List<Frozen<Device>>,
  pub readonly skipped: List<BadRow>,
}
  claim every device in @devices { device.file == @file }
  // A line tells a device from the others.
  claim @devices.all_distinct(device => device.entry.line)

// Every reason to refuse a file's text is a failure of this.
pub fn parse(file: Str, text: Str, skip_bad_rows: Bool = false) -> Export {
  claim fails == (read_rows failed _)
  claim if fails FailedFile(failure) { failure.file == file }
  claim if succeeds {
    result.file == file and result.devices.size + result.skipped.size > 0
  }

  // The devices are made from all the entries in the text, and no skipped row is lost.
  claim if succeeds {
    any read_rows(name, given, skips) returned rows {
      (name, given, skips) == (file, text, skip_bad_rows)
        and result.devices == devices.assemble(file, rows.entries).map(device => Frozen.of(device))
        and result.skipped == rows.skipped
    }
  }

  Export(file, read_rows(file, text, skip_bad_rows))
}

// Each row below the header that isn't blank is in one of these lists, in the order of its line.
data Rows { entries: List<Entry>, skipped: List<BadRow> }

fn Export.new(file: Str, take rows: Rows) -> Export {
  require every i in 1..rows.entries.size { rows.entries[i - 1].line < rows.entries[i].line }
  claim result.file == file and result.skipped == rows.skipped
  claim result.devices == devices.assemble(file, rows.entries).map(device => Frozen.of(device))
  claim result.devices.is_empty() == rows.entries.is_empty()

  joined = devices.assemble(file, rows.entries)
  proof devices.have_own_lines(joined, rows.entries)
  var frozen = List<Frozen<Device>>()
  for device in take joined { frozen.push(Frozen.of(device)) }
  Export { file, devices: frozen, skipped: take rows.skipped }
}

// Fails at the first line that's wrong and can't be skipped, or if there are no rows.
fn read_rows(file: Str, text: Str, skip_bad_rows: Bool) -> Rows {
  claim fails
    == (Sheet.new failed _
      or Sheet.next_row failed _
      or (read_entry failed _ and not skip_bad_rows)
      or read_entry never called)
  claim if fails FailedFile(failure) { failure.file == file }
  claim if succeeds and not skip_bad_rows { result.skipped.is_empty() }

  // No row that was looked at is lost: it's an entry, or it's skipped, and not both.
  claim if succeeds {
    every read_entry(_) returned entry { result.entries.has(entry) }
  }

  claim if succeeds {
    every read_entry(_) failed row { result.skipped.has(row) }
  }

  claim if succeeds {
    result.entries.size + result.skipped.size == read_entry.calls.size
  }

  // Each skipped row is listed under its own file.
  claim if succeeds {
    every row in result.skipped { row.file == file }
  }

  // No device is put in a site or a rack, or given a tag, that only stands for another row's.
  claim if succeeds {
    every entry in result.entries { not has_ditto(entry) }
  }

  var sheet = Sheet(file, text), found = Rows { entries: [], skipped: [] }
  while sheet.next_row() {
    entry = read_entry(sheet) catch row {
      if not skip_bad_rows { fail FailedFile.at_line(file, row.line, row.reason) }
      found.skipped.push(row)
      continue
    }

    found.entries.push(entry)
  }

  if found.entries.is_empty() and found.skipped.is_empty() {
    fail FailedFile { file, reason: "there are no rows below the header" }
  }

  found
}

spec fn has_ditto(entry: Entry) -> Bool {
  is_ditto(entry.site) or is_ditto(entry.rack) or (entry.tag is some(tag) and is_ditto(tag))
}

spec fn is_ditto(name: Name) -> Bool {
  name.written == "\"" or name.written == "“" or name.written == "”"
}
