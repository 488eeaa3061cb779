// These tests run the real main on a simulated machine.
import server/scenarios { CommandResult, run_command, start_command, write_file }
import ./samples { export, nothing_found }

// Runs a scene on a machine that has the program, and no files yet.
pub fn play(scene: fn()) { scenarios.run(main, autostart: false, scene) }

// These two exports are clean on their own, and together they give `duplicate_a`.
pub fn write_ams() {
  write_file("ams.csv", export(["AMS,R1,A,1,2,front,full", "AMS,R1,A,1,2,rear,full"]))
}

pub fn write_fra() {
  write_file("fra.csv", export(["FRA,R1,A,1,1,front,half", "FRA,R1,B,2,1,front,half"]))
}

// This has tag A too, and its line 3 is a bad row.
pub fn write_bad() {
  write_file("bad.csv", export(["LHR,R1,A,1,1,front,half", "LHR,R1,C,2,1,side,half"]))
}

pub const duplicate_a = """
  Duplicate tag A
    site AMS, rack R1, line 2 of ams.csv: A, U1-U2 front, full depth
    site AMS, rack R1, line 3 of ams.csv: A, U1-U2 rear, full depth
    site FRA, rack R1, line 2 of fra.csv: A, U1 front, half depth


  """

// The lines of a report, without its failed files and its summary.
pub fn findings_in(report: Str) -> List<Text> {
  report.lines()
    .filter(line => not line.starts_with("Not audited: ") and not line.starts_with("Audited "))
    .map(line => "{line}")
}

test "a clean export exits with 0, and its progress is logged" with scenarios {
  play(() => {
    write_ams()
    expect run_command("ams.csv") == CommandResult {
      stdout: "Audited 1 device in 1 file: {nothing_found}\n",
      stderr: "info: reading file=\"ams.csv\"\ninfo: parsed file=\"ams.csv\" devices=1\n",
    }
  })
}

test "a tag at two sites is a finding, and exits with 1" with scenarios {
  play(() => {
    write_ams()
    write_fra()
    ran = run_command(each("ams.csv fra.csv", "fra.csv ams.csv"))
    expect ran.exit_code == 1
    expect ran.stdout
      == duplicate_a
        + "Audited 3 devices in 2 files: 1 duplicate tag, 0 overlaps, 0 face mismatches.\n"
  })
}

test "the command needs a file, unless it's asked for help" with scenarios {
  play(() => {
    ran = run_command("")
    expect ran.exit_code == 2 and ran.stdout.is_empty()
    expect run_command("--help").stdout.contains("usage")
  })
}

test "a reader that goes away ends the tool with 141" with scenarios {
  play(() => {
    write_ams()
    process = start_command("ams.csv")
    process.close_output()
    expect process.wait_for_exit(1m) == 141
  })
}

test "placeholders make no duplicate or mismatch, and are shown as no tag" with scenarios {
  play(() => {
    write_file("ams.csv", export([
      "AMS,R1,N/A,1,1,front,full",
      "AMS,R1,N/A,20,2,rear,full",
      "AMS,R1,TBD,10,2,front,full",
      "AMS,R1,,10,2,rear,full",
      "AMS,R1,A-1,11,1,rear,half",
    ]))
    ran = run_command("ams.csv")
    expect ran.stdout == """
      Overlapping devices
        site AMS, rack R1, line 4 of ams.csv: no tag, U10-U11 front, full depth
        site AMS, rack R1, line 5 of ams.csv: no tag, U10-U11 rear, full depth
        site AMS, rack R1, line 6 of ams.csv: A-1, U11 rear, half depth

      Audited 4 devices in 1 file: 0 duplicate tags, 1 overlap, 0 face mismatches.

      """
    expect ran.exit_code == 1
  })
}

test "zero-unit gear is counted, and overlaps nothing" with scenarios {
  play(() => {
    write_file("ams.csv", export([
      "AMS,R1,A-1,1,2,front,full",
      "AMS,R1,P-1,,0,,",
      "AMS,R1,P-2,0,0,left,vertical",
      "AMS,R1,N/A,,0,front,full",
      "AMS,R1,, 0 , 0 ,rear,full",
    ]))
    ran = run_command("ams.csv")
    expect ran.stdout == "Audited 5 devices in 1 file: {nothing_found}\n" and ran.exit_code == 0
  })
}

test "each zero-unit row is a device whose tag is checked, and sorts below U1" with scenarios {
  play(() => {
    write_file("ams.csv", export([
      "AMS,R1,P-1,1,1,front,full",
      "AMS,R1,p-1,,0,rear,full",
      "AMS,R2,P-2,,0,front,full",
      "AMS,R2,P-2,,0,rear,full",
    ]))
    write_file("fra.csv", export(["FRA,R7,P-1,0,0,,"]))
    ran = run_command("fra.csv ams.csv")
    expect ran.stdout == """
      Duplicate tag p-1
        site AMS, rack R1, line 3 of ams.csv: p-1, zero-unit
        site AMS, rack R1, line 2 of ams.csv: P-1, U1 front, full depth
        site FRA, rack R7, line 2 of fra.csv: P-1, zero-unit

      Duplicate tag P-2
        site AMS, rack R2, line 4 of ams.csv: P-2, zero-unit
        site AMS, rack R2, line 5 of ams.csv: P-2, zero-unit

      Audited 5 devices in 2 files: 2 duplicate tags, 0 overlaps, 0 face mismatches.

      """
    expect ran.exit_code == 1
  })
}

test "the help explains zero-unit gear and the options" with scenarios {
  play(() => {
    help = run_command("--help").stdout
    expect help.contains("zero-unit") and help.contains("--skip-bad-rows")
    expect help.contains("--site NAME")
  })
}

test "a rear is joined to the front at its position, even if their heights differ" with scenarios {
  play(() => {
    write_file("ams.csv", export([
      "AMS,R1,A-1,1,2,front,full",
      "AMS,R1,A-1,10,2,front,full",
      "AMS,R1,A-1,10,1,rear,full",
      "AMS,R2,B-1,5,2,front,full",
      "AMS,R2,B-1,5,1,rear,full",
      "AMS,R2,B-1,5,2,rear,full",
    ]))
    ran = run_command("ams.csv")
    expect ran.stdout == """
      Duplicate tag A-1
        site AMS, rack R1, line 2 of ams.csv: A-1, U1-U2 front, full depth
        site AMS, rack R1, line 3 of ams.csv: A-1, U10-U11 front, full depth
        site AMS, rack R1, line 4 of ams.csv: A-1, U10 rear, full depth

      Duplicate tag B-1
        site AMS, rack R2, line 5 of ams.csv: B-1, U5-U6 front, full depth
        site AMS, rack R2, line 7 of ams.csv: B-1, U5-U6 rear, full depth
        site AMS, rack R2, line 6 of ams.csv: B-1, U5 rear, full depth

      Overlapping devices
        site AMS, rack R2, line 5 of ams.csv: B-1, U5-U6 front, full depth
        site AMS, rack R2, line 7 of ams.csv: B-1, U5-U6 rear, full depth
        site AMS, rack R2, line 6 of ams.csv: B-1, U5 rear, full depth

      Front and rear disagree
        site AMS, rack R1, line 3 of ams.csv: A-1, U10-U11 front, full depth
        site AMS, rack R1, line 4 of ams.csv: A-1, U10 rear, full depth

      Audited 4 devices in 1 file: 2 duplicate tags, 1 overlap, 1 face mismatch.

      """
    expect ran.exit_code == 1
  })
}

test "#N/A is no tag, so it makes no mismatch or duplicate" with scenarios {
  play(() => {
    write_file("ams.csv", export([
      "AMS,R1,#N/A,1,2,front,full",
      "AMS,R1,#N/A,5,2,rear,full",
      "AMS,R2, #n/a ,1,1,front,full",
      ",,#N/A,,,,",
      "AMS,R2,,1,1,rear,full",
    ]))
    ran = run_command("ams.csv")
    expect ran.stdout == "Audited 3 devices in 1 file: {nothing_found}\n" and ran.exit_code == 0
  })
}
