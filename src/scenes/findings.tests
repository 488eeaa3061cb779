// What counts as a device, and what's found among them.
import server/scenarios { run_command, write_file }
import ../main { play }
import ../samples { export, nothing_found }

test "overlaps are found across files and at both faces, in order of rack and unit" with scenarios {
  play(() => {
    write_file("a.csv", export([
      "AMS,R2,A-1,9,1,front,full",
      "AMS,R2,A-1,1,2,rear,full",
      "AMS,R2,A-2,5,1,front,full",
      "AMS,R10,A-3,7,1,front,half",
    ]))
    write_file("b.csv", export([
      "AMS,R2,B-1,9,1,rear,half",
      "AMS,R2,B-2,2,1,front,half",
      "AMS,R10,B-3,7,1,front,half",
    ]))
    ran = run_command("b.csv a.csv")
    expect ran.stdout == """
      Overlapping devices
        site AMS, rack R10, line 5 of a.csv: A-3, U7 front, half depth
        site AMS, rack R10, line 4 of b.csv: B-3, U7 front, half depth

      Overlapping devices
        site AMS, rack R2, line 2 of a.csv: A-1, U9 front, full depth
        site AMS, rack R2, line 3 of a.csv: A-1, U1-U2 rear, full depth
        site AMS, rack R2, line 3 of b.csv: B-2, U2 front, half depth

      Overlapping devices
        site AMS, rack R2, line 2 of a.csv: A-1, U9 front, full depth
        site AMS, rack R2, line 3 of a.csv: A-1, U1-U2 rear, full depth
        site AMS, rack R2, line 2 of b.csv: B-1, U9 rear, half depth

      Front and rear disagree
        site AMS, rack R2, line 2 of a.csv: A-1, U9 front, full depth
        site AMS, rack R2, line 3 of a.csv: A-1, U1-U2 rear, full depth

      Audited 6 devices in 2 files: 0 duplicate tags, 3 overlaps, 1 face mismatch.

      """
    expect ran.exit_code == 1
  })
}

test "a front and a rear in different files or racks are a duplicate, and not a mismatch"
    with scenarios {
  play(() => {
    write_file("front.csv", export([
      "AMS,R1,A-1,1,1,front,full",
      "AMS,R2,B\u{1b}1,1,1,front,full",
      "AMS,R3,B\u{1b}1,2,1,rear,full",
    ]))
    write_file("rear.csv", export(["AMS,R1,A-1,5,1,rear,full"]))
    ran = run_command("front.csv rear.csv")
    expect ran.stdout == """
      Duplicate tag A-1
        site AMS, rack R1, line 2 of front.csv: A-1, U1 front, full depth
        site AMS, rack R1, line 2 of rear.csv: A-1, U5 rear, full depth

      Duplicate tag B\u{fffd}1
        site AMS, rack R2, line 3 of front.csv: B\u{fffd}1, U1 front, full depth
        site AMS, rack R3, line 4 of front.csv: B\u{fffd}1, U2 rear, full depth

      Audited 4 devices in 2 files: 2 duplicate tags, 0 overlaps, 0 face mismatches.

      """
    expect ran.exit_code == 1
  })
}

test "a rear is joined to the front at its position, even if their heights differ" with scenarios {
  play(() => {
    write_file("ams.csv", export([
      "AMS,R1,A-1,1,2,front,full",
      "AMS,R1,A-1,10,2,front,full",
      "AMS,R1,A-1,10,1,rear,full",
      "AMS,R2,B-1,5,2,front,full",
      "AMS,R2,B-1,5,1,rear,full",
      "AMS,R2,B-1,5,2,rear,full",
    ]))
    ran = run_command("ams.csv")
    expect ran.stdout == """
      Duplicate tag A-1
        site AMS, rack R1, line 2 of ams.csv: A-1, U1-U2 front, full depth
        site AMS, rack R1, line 3 of ams.csv: A-1, U10-U11 front, full depth
        site AMS, rack R1, line 4 of ams.csv: A-1, U10 rear, full depth

      Duplicate tag B-1
        site AMS, rack R2, line 5 of ams.csv: B-1, U5-U6 front, full depth
        site AMS, rack R2, line 7 of ams.csv: B-1, U5-U6 rear, full depth
        site AMS, rack R2, line 6 of ams.csv: B-1, U5 rear, full depth

      Overlapping devices
        site AMS, rack R2, line 5 of ams.csv: B-1, U5-U6 front, full depth
        site AMS, rack R2, line 7 of ams.csv: B-1, U5-U6 rear, full depth
        site AMS, rack R2, line 6 of ams.csv: B-1, U5 rear, full depth

      Front and rear disagree
        site AMS, rack R1, line 3 of ams.csv: A-1, U10-U11 front, full depth
        site AMS, rack R1, line 4 of ams.csv: A-1, U10 rear, full depth

      Audited 4 devices in 1 file: 2 duplicate tags, 1 overlap, 1 face mismatch.

      """
    expect ran.exit_code == 1
  })
}

test "placeholders make no duplicate or mismatch, and are shown as no tag" with scenarios {
  play(() => {
    write_file("ams.csv", export([
      "AMS,R1,N/A,1,1,front,full",
      "AMS,R1,N/A,20,2,rear,full",
      "AMS,R1,TBD,10,2,front,full",
      "AMS,R1,,10,2,rear,full",
      "AMS,R1,A-1,11,1,rear,half",
    ]))
    ran = run_command("ams.csv")
    expect ran.stdout == """
      Overlapping devices
        site AMS, rack R1, line 4 of ams.csv: no tag, U10-U11 front, full depth
        site AMS, rack R1, line 5 of ams.csv: no tag, U10-U11 rear, full depth
        site AMS, rack R1, line 6 of ams.csv: A-1, U11 rear, half depth

      Audited 4 devices in 1 file: 0 duplicate tags, 1 overlap, 0 face mismatches.

      """
    expect ran.exit_code == 1
  })
}

test "#N/A is no tag, so it makes no mismatch or duplicate" with scenarios {
  play(() => {
    write_file("ams.csv", export([
      "AMS,R1,#N/A,1,2,front,full",
      "AMS,R1,#N/A,5,2,rear,full",
      "AMS,R2, #n/a ,1,1,front,full",
      ",,#N/A,,,,",
      "AMS,R2,,1,1,rear,full",
    ]))
    ran = run_command("ams.csv")
    expect ran.stdout == "Audited 3 devices in 1 file: {nothing_found}\n" and ran.exit_code == 0
  })
}

test "zero-unit gear is counted, and overlaps nothing" with scenarios {
  play(() => {
    write_file("ams.csv", export([
      "AMS,R1,A-1,1,2,front,full",
      "AMS,R1,P-1,,0,,",
      "AMS,R1,P-2,0,0,left,vertical",
      "AMS,R1,N/A,,0,front,full",
      "AMS,R1,, 0 , 0 ,rear,full",
    ]))
    ran = run_command("ams.csv")
    expect ran.stdout == "Audited 5 devices in 1 file: {nothing_found}\n" and ran.exit_code == 0
  })
}

test "each zero-unit row is a device whose tag is checked, and sorts below U1" with scenarios {
  play(() => {
    write_file("ams.csv", export([
      "AMS,R1,P-1,1,1,front,full",
      "AMS,R1,p-1,,0,rear,full",
      "AMS,R2,P-2,,0,front,full",
      "AMS,R2,P-2,,0,rear,full",
    ]))
    write_file("fra.csv", export(["FRA,R7,P-1,0,0,,"]))
    ran = run_command("fra.csv ams.csv")
    expect ran.stdout == """
      Duplicate tag p-1
        site AMS, rack R1, line 3 of ams.csv: p-1, zero-unit
        site AMS, rack R1, line 2 of ams.csv: P-1, U1 front, full depth
        site FRA, rack R7, line 2 of fra.csv: P-1, zero-unit

      Duplicate tag P-2
        site AMS, rack R2, line 4 of ams.csv: P-2, zero-unit
        site AMS, rack R2, line 5 of ams.csv: P-2, zero-unit

      Audited 5 devices in 2 files: 2 duplicate tags, 0 overlaps, 0 face mismatches.

      """
    expect ran.exit_code == 1
  })
}
