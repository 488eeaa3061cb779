// Rows that are bad, and what --skip-bad-rows does with them.
import server/scenarios { run_command, write_file }
import ../main { play, write_bad }
import ../samples { export, export_with_notes, nothing_found }

test "a ditto mark for a site fails its file, but one in a name or a note doesn't" with scenarios {
  play(() => {
    write_file("ams.csv", export(["AMS,R1,A-1,1,2,front,full", `"""","""",A-2,1,2,front,full`]))
    write_file("fra.csv", export_with_notes([
      `FRA,"19""",F-1,1,1,front,full,spare`,
      `FRA,"19""",F-2,2,1,front,full,""""`,
    ]))
    ran = run_command("ams.csv fra.csv")
    expect ran.stdout == """
      Not audited: ams.csv: line 3: site is a ditto mark
      Audited 2 devices in 1 file: {nothing_found} 1 file failed.

      """
    expect ran.exit_code == 2
  })
}

test "a row that's only nearly zero-unit fails its file" with scenarios {
  play(() => {
    write_file("a.csv", export(["AMS,R1,P-1,10,0,front,full"]))
    write_file("b.csv", export(["AMS,R1,P-2,,2,front,full"]))
    write_file("c.csv", export(["AMS,R1,P-3,,,,"]))
    write_file("d.csv", export(["AMS,R1,P-4,,0,,", "AMS,,P-5,,0,,"]))
    ran = run_command("a.csv b.csv c.csv d.csv")
    expect ran.stdout == """
      Not audited: a.csv: line 2: height must be a whole number from 1 up
      Not audited: b.csv: line 2: position must be a whole number from 1 up
      Not audited: c.csv: line 2: position must be a whole number from 1 up
      Not audited: d.csv: line 3: rack is blank
      Audited 0 devices in 0 files: {nothing_found} 4 files failed.

      """
    expect ran.exit_code == 2
  })
}

test "bad rows are skipped, and listed after the findings by file and line" with scenarios {
  play(() => {
    write_file("ams.csv", export([
      "AMS,R1,A-1,10,2,front,full",
      "AMS,R1,A-2,U12,1,front,full",
      "AMS,R1,A-3,11,1,rear,half",
      "AMS,R1,A-4,14,1,back,deep",
      ",,,,,,",
      ",R1,A-5,15,1,front,full",
      "AMS,R1,A-6,16,0,front,full",
      "AMS,R1,A-7,17,1,front,3/4",
      "AMS,R1,A-8,18,1,front,full,spare",
      "AMS,R1,P-1,,0,,",
      "Total: 9",
    ]))
    write_file("fra.csv", export(["FRA,,F-1,1,1,front,full", "FRA,R7,A-3,5,1,front,half"]))
    ran = run_command(
      each(
        "--skip-bad-rows fra.csv ams.csv",
        "fra.csv --skip-bad-rows ams.csv",
        "ams.csv fra.csv --skip-bad-rows",
      )
    )
    expect ran.stdout == """
      Duplicate tag A-3
        site AMS, rack R1, line 4 of ams.csv: A-3, U11 rear, half depth
        site FRA, rack R7, line 3 of fra.csv: A-3, U5 front, half depth

      Overlapping devices
        site AMS, rack R1, line 2 of ams.csv: A-1, U10-U11 front, full depth
        site AMS, rack R1, line 4 of ams.csv: A-3, U11 rear, half depth

      Skipped: ams.csv: line 3: position must be a whole number from 1 up
      Skipped: ams.csv: line 5: face must be front or rear
      Skipped: ams.csv: line 7: site is blank
      Skipped: ams.csv: line 8: height must be a whole number from 1 up
      Skipped: ams.csv: line 9: depth must be full or half
      Skipped: ams.csv: line 10: a row has a different number of cells than the header
      Skipped: ams.csv: line 12: a row has a different number of cells than the header
      Skipped: fra.csv: line 2: rack is blank
      Audited 4 devices in 2 files: 1 duplicate tag, 1 overlap, 0 face mismatches. 8 rows skipped.

      """
    expect ran.exit_code == 2
    expect ran.stderr.contains("warn: skipped bad rows file=\"ams.csv\" rows=7\n")
    expect ran.stderr.contains("warn: skipped bad rows file=\"fra.csv\" rows=1\n")
  })
}

test "a row with a ditto mark can be skipped, and gets one reason" with scenarios {
  play(() => {
    write_file("ams.csv", export([
      "AMS,R1,A-1,1,2,front,full",
      `AMS,R1,"""",1,2,rear,full`,
      `AMS," "" ",P-1,,0,,`,
      "AMS,R1,”,U5,1,front,full",
      "“,,A-3,6,1,front,full",
      `,"""",A-4,7,1,front,full`,
      `AMS,R1,A-5,"""",1,front,full`,
    ]))
    ran = run_command("--skip-bad-rows ams.csv")
    expect ran.stdout == """
      Skipped: ams.csv: line 3: asset_tag is a ditto mark
      Skipped: ams.csv: line 4: rack is a ditto mark
      Skipped: ams.csv: line 5: asset_tag is a ditto mark
      Skipped: ams.csv: line 6: site is a ditto mark
      Skipped: ams.csv: line 7: site is blank
      Skipped: ams.csv: line 8: position must be a whole number from 1 up
      Audited 1 device in 1 file: {nothing_found} 6 rows skipped.

      """
    expect ran.exit_code == 2
  })
}

test "the other face of a skipped row is audited alone, and the run isn't clean" with scenarios {
  play(() => {
    write_file("ams.csv", export_with_notes([
      "AMS,R1,A-1,10,2,front,full,",
      "AMS,R1,A-1,20,two,rear,full,\"moved,\nsee change 12\"",
      "AMS,R1,A-2,20,1,front,full,",
    ]))
    ran = run_command("ams.csv --skip-bad-rows")
    expect ran.stdout == """
      Skipped: ams.csv: line 3: height must be a whole number from 1 up
      Audited 2 devices in 1 file: {nothing_found} 1 row skipped.

      """
    expect ran.exit_code == 2
  })
}

test "a file whose rows are unclear fails even when skipping, and has no skipped rows"
    with scenarios {
  play(() => {
    write_file("count.csv", export([
      "AMS,R1,A-1,x,1,front,full",
      `AMS,R1,A-2,2,1,front,"`,
      `AMS,R1,",3,1,front,full`,
    ]))
    write_file("quotes.csv", export_with_notes([
      "FRA,R1,F-1,0,1,front,full,",
      `FRA,R1,F-2,2,1,front,full,"`,
      `FRA,R1,F-3,3,1,front,full,"`,
    ]))
    write_file("head.csv", "site,rack,asset_tag,position,height,face\nLHR,R1,L-1,1,1,front\n")
    write_file("inch.csv", export_with_notes([
      "MAD,R1,M-1,1,1,front,full,",
      "MAD,R1,M-2,2,1,side,full,",
      `MAD,R1,M-3,3,1,front,full,19" shelf`,
    ]))
    write_file("only.csv", export(["OSL,R1,O-1,1.5,1,front,full"]))
    ran = run_command("--skip-bad-rows count.csv quotes.csv head.csv inch.csv only.csv")
    expect ran.stdout == """
      Skipped: only.csv: line 2: position must be a whole number from 1 up
      Not audited: count.csv: line 3: a row has a different number of cells than the header
      Not audited: head.csv: line 1: the header has no depth column
      Not audited: inch.csv: line 4: an unquoted cell contains a quote
      Not audited: quotes.csv: line 3: the row runs on to line 4, so a stray quote may be hiding rows
      Audited 0 devices in 1 file: {nothing_found} 1 row skipped. 4 files failed.

      """
    expect ran.exit_code == 2
    expect ran.stderr.count("skipped bad rows") == 1
  })
}

test "with no bad row, --skip-bad-rows changes nothing" with scenarios {
  play(() => {
    write_file("ams.csv", export(["AMS,R1,A-1,1,1,front,full", ",,N/A", "", "AMS,R1,P-1,,0,,"]))
    ran = run_command("--skip-bad-rows ams.csv")
    expect ran.stdout == "Audited 2 devices in 1 file: {nothing_found}\n" and ran.exit_code == 0
    expect ran == run_command("ams.csv")
  })
}

test "--skip-bad-rows may be repeated" with scenarios {
  play(() => {
    write_bad()
    expect run_command("--skip-bad-rows bad.csv --skip-bad-rows")
      == run_command("--skip-bad-rows bad.csv")
  })
}
