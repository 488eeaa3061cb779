import ./exports { good_row, parse }
import ./samples { export }

fn report_on(rows: [Str], failed: [FailedFile] = [], skipped: [BadRow] = []) -> Text {
  var stock = inventory.Inventory.new(), text = ""
  stock.add(parse("ams.csv", export(rows)))
  report = Report {
    scope: :all_sites,
    files_read: 1,
    device_count: stock.device_count(:all_sites),
    findings: stock.findings(:all_sites),
    skipped,
    failed,
  }

  report.write(line => text.add("{line}\n"))
  text
}

test "each finding names its site, rack and line" {
  rows = [
    "AMS,R1,A,10,2,front,full",
    "AMS,R1,A,12,2,rear,full",
    "AMS,R1,,10,1,rear,half",
    "AMS,R2,a,1,1,front,half",
  ]
  expect report_on(rows, [FailedFile { file: "fra.csv", reason: "line 2: rack is blank" }]) == """
    Duplicate tag A
      site AMS, rack R1, line 2 of ams.csv: A, U10-U11 front, full depth
      site AMS, rack R1, line 3 of ams.csv: A, U12-U13 rear, full depth
      site AMS, rack R2, line 5 of ams.csv: a, U1 front, half depth

    Overlapping devices
      site AMS, rack R1, line 2 of ams.csv: A, U10-U11 front, full depth
      site AMS, rack R1, line 3 of ams.csv: A, U12-U13 rear, full depth
      site AMS, rack R1, line 4 of ams.csv: no tag, U10 rear, half depth

    Front and rear disagree
      site AMS, rack R1, line 2 of ams.csv: A, U10-U11 front, full depth
      site AMS, rack R1, line 3 of ams.csv: A, U12-U13 rear, full depth

    Not audited: fra.csv: line 2: rack is blank
    Audited 3 devices in 1 file: 1 duplicate tag, 1 overlap, 1 face mismatch. 1 file failed.

    """
}

test "a clean report is just its summary" {
  expect report_on(["AMS,R1,A,1,1,front,half"])
    == "Audited 1 device in 1 file: 0 duplicate tags, 0 overlaps, 0 face mismatches.\n"
}

test "an export can't add a line or an escape to the report" {
  rows = ["AMS,R1,\"A\nB\",1,1,front,half", "AMS,R\u{1b}[2J,\"A\nB\",1,1,front,half"]
  text = report_on(rows, [FailedFile { file: "a\nb", reason: "gone" }])
  expect text.lines().size == 6 and not text.contains("\u{1b}")
}

test "the name of a file with a skipped row can't add a line or an escape to the report" {
  row = BadRow { file: "a\nb\u{1b}", line: 2, reason: "rack is blank" }
  text = report_on([good_row], skipped: [row])
  expect text.lines()[0] == "Skipped: a\u{fffd}b\u{fffd}: line 2: rack is blank"
}
