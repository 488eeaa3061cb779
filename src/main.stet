// rack-audit [--skip-bad-rows] [--site NAME] FILE...
//
// Prints the report on standard output, and logs each file's progress on standard error.
import cli
import io
import ./audit
import ./entries { Scope }
import ./names { Name }
import ./report { Report }

// Audits rack elevation exports for duplicate asset tags, overlapping devices, and full-depth
// devices whose front and rear disagree. Each FILE is CSV with the columns site, rack, asset_tag,
// position, height, face and depth. A row whose height is 0, and whose position is blank or 0, is
// zero-unit gear, such as a power strip. It needs a site and a rack, and can only have a duplicate
// tag. A row with the wrong number of cells or an invalid value is bad, and fails its file unless
// it's skipped. A bad header or stray quotes can't be skipped. A report for one site has that
// site's overlaps and mismatches, each duplicate tag that's on a device there, and all skipped rows
// and failed files. Exits with 0 if all is well, 1 if there are findings, and 2 if a file couldn't
// be audited, a row was skipped, or the site has no devices.
data Options {
  files: Files,
  skip_bad_rows: List<Bool>,  // list each bad row and audit the rest, instead of failing its file
  site: SiteName?,            // report on just one site, named as in the site column, in any case
}

type Files = List<cli.File> where it.size > 0
type SiteName = Text where not names.tidy(it).is_empty(), "can't be blank"

Options is cli.Cli { files as "FILE", site as "--site NAME" }

// This flag is a list so that it may be repeated, though --site may not.
fn Options.skips_bad_rows(self) -> Bool { not @skip_bad_rows.is_empty() }

fn Options.scope(self) -> Scope {
  claim (result == :all_sites) == (@site is none)

  if @site is some(typed) { :site(Name(names.tidy(typed))) } else { :all_sites }
}

fn exit_code(outcome: Report) -> u8 {
  // An audit that's incomplete, or that found something, never looks clean. Nor does a site with no
  // devices.
  spec is_unknown_site = outcome.scope != :all_sites and outcome.device_count == 0
  claim (result == 2) == (is_unknown_site or outcome.failed.size + outcome.skipped.size > 0)
  claim (result == 0)
    == (not is_unknown_site
      and outcome.failed.size
          + outcome.skipped.size
          + outcome.findings.duplicates.size
          + outcome.findings.overlaps.size
          + outcome.findings.mismatches.size
        == 0)

  if outcome.is_site_empty() { return 2 }
  is_complete = outcome.failed.is_empty() and outcome.skipped.is_empty()
  if not is_complete { 2 } else if outcome.findings.is_empty() { 0 } else { 1 }
}

fn main() -> u8 {
  // A failure of main would exit with 1, which has to mean that every file was audited.
  claim succeeds

  // A valid command line always leads to an audit of its files.
  claim cli.read<Options> called
  claim after cli.read<Options>(_, _, _, _, _) returned options {
    audit.run(options.files, options.skip_bad_rows.size > 0, options.scope()) returned _
  }

  // Nothing in the report can be lost on the way to the exit code. 3 is for a lost report.
  claim every audit.run(_, _, _) returned outcome { result == exit_code(outcome) or result == 3 }

  claim (result == 3) == (io.with_stdout failed _)
  claim if result != 3 {
    after audit.run(_, _, _) returned outcome { Report.write(outcome, _) returned _ }
  }

  options = cli.read<Options>("rack-audit", reject_repeats: true) catch e { return cli.report(e) }
  outcome = audit.run(options.files, options.skips_bad_rows(), options.scope())
  io.with_stdout(add => outcome.write(line => add("{line}\n"))) catch e {
    return io.report(3, "rack-audit: the report is incomplete: {e}")
  }

  exit_code(outcome)
}
