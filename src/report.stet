// Words the result of an audit.
import printf
import ./devices { Device }
import ./entries { Entry, Span }
import ./inventory { Findings }

pub data FailedFile { file: Text, reason: Text }

pub data Report { files_read: Int, device_count: Int, findings: Findings, failed: List<FailedFile> }

// Passes the report to `print` a line at a time, without line endings.
pub fn Report.write<E>(self, print: fn(Str) fails E) {
  for duplicate in @findings.duplicates {
    tag = duplicate.devices[0].entry.tag else panic("a duplicate's devices have its tag")
    write_finding("Duplicate tag {tag.written}", duplicate.devices, print)
  }

  for overlap in @findings.overlaps {
    write_finding("Overlapping devices", [overlap.lower, overlap.upper], print)
  }

  for device in @findings.mismatches { write_finding("Front and rear disagree", [device], print) }

  for failure in @failed {
    print(printf.replace_control_chars("Not audited: {failure.file}: {failure.reason}"))
  }

  print(@summary())
}

// Control characters are replaced, so that an export can't forge a line or drive the terminal.
fn write_finding<E>(heading: Str, involved: [Frozen<Device>], print: fn(Str) fails E) {
  print(printf.replace_control_chars(heading))
  for device in involved {
    print(describe(device.file, device.entry))
    if device.rear is some(rear) { print(describe(device.file, rear)) }
  }

  print("")
}

fn describe(file: Str, entry: Entry) -> Text {
  place = "site {entry.site.written}, rack {entry.rack.written}, line {entry.line} of {file}"
  tag = entry.tag?.written else "no tag"
  printf.replace_control_chars(
    "  {place}: {tag}, {units(entry.span)} {entry.face.name}, {entry.depth.name} depth"
  )
}

fn units(span: Span) -> Text {
  if span.bottom == span.top { "U{span.bottom}" } else { "U{span.bottom}-U{span.top}" }
}

fn Report.summary(self) -> Text {
  scope =
    "{@device_count.with_noun("device", "devices")} in {@files_read.with_noun("file", "files")}"
  counts = [
    @findings.duplicates.size.with_noun("duplicate tag", "duplicate tags"),
    @findings.overlaps.size.with_noun("overlap", "overlaps"),
    @findings.mismatches.size.with_noun("face mismatch", "face mismatches"),
  ].join(", ")
  failures = if @failed.is_empty() {
    ""
  } else {
    " {@failed.size.with_noun("file", "files")} failed."
  }

  "Audited {scope}: {counts}.{failures}"
}
