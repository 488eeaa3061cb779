// Words the result of an audit.
import printf
import ./devices { Device }
import ./entries { Entry, Scope, Span }
import ./inventory { Findings }
import ./problems { BadRow, FailedFile }

// The scope narrows only the count of devices and the findings. A skipped row or a failed file
// might belong to any site.
pub data Report {
  scope: Scope,
  files_read: Int,
  device_count: Int,
  findings: Findings,
  skipped: List<BadRow>,
  failed: List<FailedFile>,
}

// Whether the report is about one site, and no audited device is there.
pub fn Report.is_site_empty(self) -> Bool { @scope is :site(_) and @device_count == 0 }

// Passes the report to `print` a line at a time, without line endings. It uses no port, so equal
// reports give the same lines.
pub fn Report.write<E>(self, print: fn(Str) fails E) uses nothing {
  // Each finding is written with all of its devices, and nothing else is written as a finding.
  claim if succeeds {
    every duplicate in @findings.duplicates { write_finding(_, duplicate.devices, _) returned _ }
  }

  claim if succeeds {
    every overlap in @findings.overlaps {
      write_finding(_, [overlap.lower, overlap.upper], _) returned _
    }
  }

  claim if succeeds {
    every device in @findings.mismatches { write_finding(_, [device], _) returned _ }
  }

  claim if succeeds {
    write_finding.calls.size
      == @findings.duplicates.size + @findings.overlaps.size + @findings.mismatches.size
  }

  claim if succeeds {
    every row in @skipped { write_skipped(row, _) returned _ }
  }

  claim if succeeds { write_skipped.calls.size == @skipped.size }
  claim if succeeds {
    every failure in @failed { write_failure(failure, _) returned _ }
  }

  for duplicate in @findings.duplicates {
    tag = duplicate.devices[0].entry.tag else panic("a duplicate's devices have its tag")
    write_finding("Duplicate tag {tag.written}", duplicate.devices, print)
  }

  for overlap in @findings.overlaps {
    write_finding("Overlapping devices", [overlap.lower, overlap.upper], print)
  }

  for device in @findings.mismatches { write_finding("Front and rear disagree", [device], print) }

  for row in @skipped { write_skipped(row, print) }

  for failure in @failed { write_failure(failure, print) }

  if @is_site_empty() { print("No devices{@at_site()}") }
  print(@summary())
}

// Control characters are replaced, so that an export can't forge a line or drive the terminal.
fn write_finding<E>(heading: Str, involved: [Frozen<Device>], print: fn(Str) fails E) {
  // Each row of each device gets a line.
  claim if succeeds {
    every device in involved {
      write_row(device.file, device.entry, _) returned _
        and if device.rear is some(rear) { write_row(device.file, rear, _) returned _ }
    }
  }

  claim if succeeds {
    write_row.calls.size == involved.size + involved.count(device => device.rear is not none)
  }

  print(printf.replace_control_chars(heading))
  for device in involved {
    write_row(device.file, device.entry, print)
    if device.rear is some(rear) { write_row(device.file, rear, print) }
  }

  print("")
}

fn write_skipped<E>(row: BadRow, print: fn(Str) fails E) {
  print(printf.replace_control_chars("Skipped: {row.file}: line {row.line}: {row.reason}"))
}

fn write_failure<E>(failure: FailedFile, print: fn(Str) fails E) {
  print(printf.replace_control_chars("Not audited: {failure.file}: {failure.reason}"))
}

fn write_row<E>(file: Str, entry: Entry, print: fn(Str) fails E) {
  place = "site {entry.site.written}, rack {entry.rack.written}, line {entry.line} of {file}"
  tag = entry.tag?.written else "no tag"
  space = match entry.mount {
    some(mount) => "{units(mount.span)} {mount.face.name}, {mount.depth.name} depth"
    none => "zero-unit"
  }

  print(printf.replace_control_chars("  {place}: {tag}, {space}"))
}

fn units(span: Span) -> Text {
  if span.bottom == span.top { "U{span.bottom}" } else { "U{span.bottom}-U{span.top}" }
}

fn Report.at_site(self) -> Text {
  if @scope is :site(name) { printf.replace_control_chars(" at site {name.written}") } else { "" }
}

fn Report.summary(self) -> Text {
  audited = "{@device_count.with_noun("device", "devices")}{@at_site()}"
    + " in {@files_read.with_noun("file", "files")}"
  counts = [
    @findings.duplicates.size.with_noun("duplicate tag", "duplicate tags"),
    @findings.overlaps.size.with_noun("overlap", "overlaps"),
    @findings.mismatches.size.with_noun("face mismatch", "face mismatches"),
  ].join(", ")
  skips = if @skipped.is_empty() {
    ""
  } else {
    " {@skipped.size.with_noun("row", "rows")} skipped."
  }

  failures = if @failed.is_empty() {
    ""
  } else {
    " {@failed.size.with_noun("file", "files")} failed."
  }

  "Audited {audited}: {counts}.{skips}{failures}"
}
