// These tests run the real main on a simulated machine. They cover the command itself, and have the
// helpers for those in scenes/, where each subject has a file.
import server/scenarios { CommandResult, run_command, start_command, write_file }
import ./samples { export, nothing_found }

// Runs a scene on a machine that has the program, and no files yet.
pub fn play(scene: fn()) { scenarios.run(main, autostart: false, scene) }

// These two exports are clean on their own, and together they give `duplicate_a`.
pub fn write_ams() {
  write_file("ams.csv", export(["AMS,R1,A,1,2,front,full", "AMS,R1,A,1,2,rear,full"]))
}

pub fn write_fra() {
  write_file("fra.csv", export(["FRA,R1,A,1,1,front,half", "FRA,R1,B,2,1,front,half"]))
}

// This has tag A too, and its line 3 is a bad row.
pub fn write_bad() {
  write_file("bad.csv", export(["LHR,R1,A,1,1,front,half", "LHR,R1,C,2,1,side,half"]))
}

pub const duplicate_a = """
  Duplicate tag A
    site AMS, rack R1, line 2 of ams.csv: A, U1-U2 front, full depth
    site AMS, rack R1, line 3 of ams.csv: A, U1-U2 rear, full depth
    site FRA, rack R1, line 2 of fra.csv: A, U1 front, half depth


  """

// The lines of a report, without its failed files and its summary.
pub fn findings_in(report: Str) -> List<Text> {
  report.lines()
    .filter(line => not line.starts_with("Not audited: ") and not line.starts_with("Audited "))
    .map(line => "{line}")
}

test "a clean export exits with 0, and its progress is logged" with scenarios {
  play(() => {
    write_ams()
    expect run_command("ams.csv") == CommandResult {
      stdout: "Audited 1 device in 1 file: {nothing_found}\n",
      stderr: "info: reading file=\"ams.csv\"\ninfo: parsed file=\"ams.csv\" devices=1\n",
    }
  })
}

test "a tag at two sites is a finding, and exits with 1" with scenarios {
  play(() => {
    write_ams()
    write_fra()
    ran = run_command(each("ams.csv fra.csv", "fra.csv ams.csv"))
    expect ran.exit_code == 1
    expect ran.stdout
      == duplicate_a
        + "Audited 3 devices in 2 files: 1 duplicate tag, 0 overlaps, 0 face mismatches.\n"
  })
}

test "a reader that goes away ends the tool with 141" with scenarios {
  play(() => {
    write_ams()
    process = start_command("ams.csv")
    process.close_output()
    expect process.wait_for_exit(1m) == 141
  })
}

test "the command needs a file, unless it's asked for help" with scenarios {
  play(() => {
    ran = run_command("")
    expect ran.exit_code == 2 and ran.stdout.is_empty()
    expect run_command("--help").stdout.contains("usage")
  })
}

test "the help explains zero-unit gear and the options" with scenarios {
  play(() => {
    help = run_command("--help").stdout
    expect help.contains("zero-unit") and help.contains("--skip-bad-rows")
    expect help.contains("--site NAME")
  })
}
