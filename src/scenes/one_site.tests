// A report for one site, with --site.
import server/scenarios { run_command, write_file }
import ../main { duplicate_a, play, write_ams, write_fra }
import ../samples { export, nothing_found }

fn write_two_sites() {
  write_file("ams.csv", export([
    "AMS,R1,A-1,10,2,front,full",
    "AMS,R1,A-2,11,1,rear,half",
    "AMS,R2,A-1,5,1,front,half",
  ]))
  write_file("fra.csv", export([
    "FRA,R7,F-1,20,2,front,full",
    "FRA,R7,F-1,21,2,rear,full",
    "FRA,R7,F-2,22,1,front,half",
    "FRA,R8,F-3,,0,,",
    "FRA,R9,F-3,,0,,",
  ]))
}

test "a report for one site leaves out the findings at others" with scenarios {
  play(() => {
    write_two_sites()
    ran = run_command(
      each(
        "--site ams ams.csv fra.csv",
        "fra.csv --site=ams ams.csv",
        "ams.csv fra.csv --site '\u{200b} ams\u{a0}'",
      )
    )
    expect ran.stdout == """
      Duplicate tag A-1
        site AMS, rack R1, line 2 of ams.csv: A-1, U10-U11 front, full depth
        site AMS, rack R2, line 4 of ams.csv: A-1, U5 front, half depth

      Overlapping devices
        site AMS, rack R1, line 2 of ams.csv: A-1, U10-U11 front, full depth
        site AMS, rack R1, line 3 of ams.csv: A-2, U11 rear, half depth

      Audited 3 devices at site ams in 2 files: 1 duplicate tag, 1 overlap, 0 face mismatches.

      """
    expect ran.exit_code == 1
  })
}

test "a tag that's also at another site is shown with every place" with scenarios {
  play(() => {
    write_ams()
    write_fra()
    ran = run_command("--site AMS ams.csv fra.csv")
    expect ran.stdout
      == duplicate_a
        + "Audited 1 device at site AMS in 2 files: 1 duplicate tag, 0 overlaps, 0 face mismatches.\n"
    expect ran.exit_code == 1
  })
}

test "a site is picked as sites are compared, from whichever files hold it" with scenarios {
  play(() => {
    write_file("hall1.csv", export([
      "Zürich,R1,Z-1,4,2,front,full",
      "AMS,R1,A-1,4,2,front,full",
      "Zürich,R1,Z-1,5,2,rear,full",
      "AMS,R1,A-2,5,1,front,half",
    ]))
    write_file("hall2.csv", export([
      "zürich,r1,Z-2,6,1,rear,half",
      "Zürich 2,R1,Y-1,6,1,rear,half",
      "Zürich,R1,Z-3,U9,1,front,half",
    ]))
    name = each("ZÜRICH", "zu\u{308}rich")
    ran = run_command("hall2.csv hall1.csv --skip-bad-rows --site ' {name} '")
    expect ran.stdout == """
      Overlapping devices
        site Zürich, rack R1, line 2 of hall1.csv: Z-1, U4-U5 front, full depth
        site Zürich, rack R1, line 4 of hall1.csv: Z-1, U5-U6 rear, full depth
        site zürich, rack r1, line 2 of hall2.csv: Z-2, U6 rear, half depth

      Front and rear disagree
        site Zürich, rack R1, line 2 of hall1.csv: Z-1, U4-U5 front, full depth
        site Zürich, rack R1, line 4 of hall1.csv: Z-1, U5-U6 rear, full depth

      Skipped: hall2.csv: line 4: position must be a whole number from 1 up
      Audited 2 devices at site {name} in 2 files: 0 duplicate tags, 1 overlap, 1 face mismatch. 1 row skipped.

      """
    expect ran.exit_code == 2
  })
}

test "a clean site exits with 0, even if it has only zero-unit gear" with scenarios {
  play(() => {
    write_two_sites()
    site = each("LHR", "NA", "-")
    write_file("uk.csv", export(["{site},R1,L-1,,0,,"]))
    ran = run_command("--site {site} ams.csv fra.csv uk.csv")
    expect ran.stdout == "Audited 1 device at site {site} in 3 files: {nothing_found}\n"
    expect ran.exit_code == 0
  })
}

test "a site with no devices is named, and exits with 2" with scenarios {
  play(() => {
    write_two_sites()
    ran = run_command("ams.csv fra.csv --site AM")
    expect ran.stdout == """
      No devices at site AM
      Audited 0 devices at site AM in 2 files: {nothing_found}

      """
    expect ran.exit_code == 2
  })
}

test "skipped rows and failed files are listed whatever the site" with scenarios {
  play(() => {
    problems = """
      Skipped: bad.csv: line 3: face must be front or rear
      Not audited: gone.csv: no such file or folder

      """
    ending = "in 1 file: {nothing_found} 1 row skipped. 1 file failed.\n"
    write_file("bad.csv", export(["LHR,R1,A,1,1,front,half", "OSL,R1,C,2,1,side,half"]))
    lhr = run_command("--site LHR --skip-bad-rows bad.csv gone.csv")
    expect lhr.stdout == "{problems}Audited 1 device at site LHR {ending}" and lhr.exit_code == 2

    osl = run_command("--site OSL --skip-bad-rows bad.csv gone.csv")
    expect osl.stdout == "{problems}No devices at site OSL\nAudited 0 devices at site OSL {ending}"
    expect osl.exit_code == 2
  })
}

test "a site's zero-unit gear can be a duplicate of a tag in a file with a skipped row"
    with scenarios {
  play(() => {
    write_file("ams.csv", export([
      "AMS,R1,T-1,1,1,front,half",
      "AMS,R1,A-2,1,1,front,half",
      "AMS,R1,A-3,U4,1,front,half",
    ]))
    write_file("fra.csv", export(["FRA,R7,t-1,,0,,"]))
    ran = run_command("--skip-bad-rows --site=fra ams.csv fra.csv --skip-bad-rows")
    expect ran.stdout == """
      Duplicate tag T-1
        site AMS, rack R1, line 2 of ams.csv: T-1, U1 front, half depth
        site FRA, rack R7, line 2 of fra.csv: t-1, zero-unit

      Skipped: ams.csv: line 4: position must be a whole number from 1 up
      Audited 1 device at site fra in 2 files: 1 duplicate tag, 0 overlaps, 0 face mismatches. 1 row skipped.

      """
    expect ran.exit_code == 2
  })
}

test "a site's name can't add a line or an escape to the report" with scenarios {
  play(() => {
    write_ams()
    shown = "a\u{fffd}b\u{fffd}"
    expect run_command("--site 'a\nb\u{1b}' ams.csv").stdout == """
      No devices at site {shown}
      Audited 0 devices at site {shown} in 1 file: {nothing_found}

      """
  })
}

test "a blank or second site is a wrong command line" with scenarios {
  play(() => {
    write_two_sites()
    ran = run_command(
      each(
        "--site ' ' ams.csv",
        "--site '' ams.csv",
        "--site= ams.csv",
        "--site '\u{200b}\u{a0}\t' ams.csv",
        "ams.csv --site",
        "--site --skip-bad-rows ams.csv",
        "--site AMS ams.csv fra.csv --site FRA",
        "--site AMS --site AMS ams.csv",
      )
    )
    expect ran.exit_code == 2 and ran.stdout.is_empty() and ran.stderr.contains("--site")
  })
}
