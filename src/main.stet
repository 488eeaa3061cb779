// rack-audit [--skip-bad-rows] FILE...
//
// Prints the report on standard output, and logs each file's progress on standard error.
import cli
import io
import ./audit
import ./report { Report }

// Audits rack elevation exports for duplicate asset tags, overlapping devices, and full-depth
// devices whose front and rear disagree. Each FILE is CSV with the columns site, rack, asset_tag,
// position, height, face and depth. A row whose height is 0, and whose position is blank or 0, is
// zero-unit gear, such as a power strip. It needs a site and a rack, and can only have a duplicate
// tag. A row with the wrong number of cells or an invalid value is bad, and fails its file unless
// it's skipped. A bad header or stray quotes can't be skipped. Exits with 0 if all is well, 1 if
// there are findings, and 2 if a file couldn't be audited or a row was skipped.
data Options {
  files: Files,
  skip_bad_rows: Bool,  // list each bad row and audit the rest, instead of failing its file
}

type Files = List<cli.File> where it.size > 0

Options is cli.Cli { files as "FILE" }

fn exit_code(outcome: Report) -> u8 {
  // An audit that's incomplete, or that found something, never looks clean.
  claim (result == 2) == (outcome.failed.size + outcome.skipped.size > 0)
  claim (result == 0)
    == (outcome.failed.size
        + outcome.skipped.size
        + outcome.findings.duplicates.size
        + outcome.findings.overlaps.size
        + outcome.findings.mismatches.size
      == 0)

  is_complete = outcome.failed.is_empty() and outcome.skipped.is_empty()
  if not is_complete { 2 } else if outcome.findings.is_empty() { 0 } else { 1 }
}

fn main() -> u8 {
  // A failure of main would exit with 1, which has to mean that every file was audited.
  claim succeeds

  // A valid command line always leads to an audit of its files.
  claim cli.read<Options> called
  claim after cli.read<Options>(_, _, _, _, _) returned options {
    audit.run(options.files, options.skip_bad_rows) returned _
  }

  // Nothing in the report can be lost on the way to the exit code. 3 is for a lost report.
  claim every audit.run(_, _) returned outcome { result == exit_code(outcome) or result == 3 }

  claim (result == 3) == (io.with_stdout failed _)
  claim if result != 3 {
    after audit.run(_, _) returned outcome { Report.write(outcome, _) returned _ }
  }

  options = cli.read<Options>("rack-audit") catch e { return cli.report(e) }
  outcome = audit.run(options.files, options.skip_bad_rows)
  io.with_stdout(add => outcome.write(line => add("{line}\n"))) catch e {
    return io.report(3, "rack-audit: the report is incomplete: {e}")
  }

  exit_code(outcome)
}
