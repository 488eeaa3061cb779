// Rows of several lines, which may be several rows that stray quotes have run together.
import server/scenarios { run_command, write_file }
import ../main { play }
import ../samples { export, export_with_notes, nothing_found }

test "two stray quotes don't hide the rows between them" with scenarios {
  play(() => {
    write_file("ams.csv", export_with_notes([
      "AMS,R1,A-1,1,1,front,full,spare",
      `AMS,R1,A-2,2,1,front,full,"`,
      "AMS,R1,A-1,3,1,front,full,old",
      `AMS,R1,A-4,4,1,front,full,"`,
    ]))
    write_file("fra.csv", export(["FRA,R7,A-1,5,1,front,full"]))
    ran = run_command("ams.csv fra.csv")
    expect ran.stdout == """
      Not audited: ams.csv: line 3: the row runs on to line 5, so a stray quote may be hiding rows
      Audited 1 device in 1 file: {nothing_found} 1 file failed.

      """
    expect ran.exit_code == 2
  })
}

test "a comment of two lines is audited, unless its row has a comma too many" with scenarios {
  play(() => {
    comment = "\"a,b,c,d\ne,f,g,h\""
    write_file("six.csv", export_with_notes([
      "AMS,R1,A-1,1,1,front,full,{comment}",
      `AMS,R1,A-1,2,1,front,full,"a,b,c,d,e,f,g,h,i,j"`,
    ]))
    write_file("seven.csv", export_with_notes(["FRA,R1,\"F,1\",1,1,front,full,{comment}"]))
    ran = run_command("six.csv seven.csv")
    expect ran.stdout == """
      Duplicate tag A-1
        site AMS, rack R1, line 2 of six.csv: A-1, U1 front, full depth
        site AMS, rack R1, line 4 of six.csv: A-1, U2 front, full depth

      Not audited: seven.csv: line 2: the row runs on to line 3, so a stray quote may be hiding rows
      Audited 2 devices in 1 file: 1 duplicate tag, 0 overlaps, 0 face mismatches. 1 file failed.

      """
    expect ran.exit_code == 2
  })
}

test "a blank row of several lines fails its file if it has the wrong number of cells"
    with scenarios {
  play(() => {
    header = "site,rack,position,height,face,depth,asset_tag\n"
    write_file("a.csv", "{header}AMS,R1,1,1,front,full,A-1\n,,,,,,\"\nN/A\",,,,,,\n")
    write_file("b.csv", "{header},,,,,,\"\n\"\n,,\nFRA,R1,1,1,front,full,F-1\n")
    ran = run_command(each("--skip-bad-rows a.csv b.csv", "a.csv b.csv"))
    expect ran.stdout == """
      Not audited: a.csv: line 3: a row has a different number of cells than the header
      Audited 1 device in 1 file: {nothing_found} 1 file failed.

      """
    expect ran.exit_code == 2
  })
}
