// Which files are audited: those that fail, have no rows, or are named twice.
import sim
import server/scenarios { remove_file, run_command, write_file }
import ../main { duplicate_a, findings_in, play, write_ams, write_bad, write_fra }
import ../samples { export, nothing_found }

test "files that fail are named, add no devices, and don't stop the rest" with scenarios {
  play(() => {
    write_ams()
    write_fra()
    write_bad()
    write_file("latin1.csv", [u8(0xe9)])
    ran = run_command("gone.csv bad.csv ams.csv latin1.csv fra.csv")
    expect ran.exit_code == 2
    expect ran.stdout == duplicate_a + """
      Not audited: bad.csv: line 3: face must be front or rear
      Not audited: gone.csv: no such file or folder
      Not audited: latin1.csv: it isn't UTF-8 text
      Audited 3 devices in 2 files: 1 duplicate tag, 0 overlaps, 0 face mismatches. 3 files failed.

      """
    expect ran.stderr.contains(
      `error: failed file="bad.csv" reason="line 3: face must be front or rear"`
    )
  })
}

test "each file whose text is refused gets its own line and reason" with scenarios {
  play(() => {
    write_file("blank.csv", " \n,,\n\u{200e}\n")
    write_file("empty.csv", "")
    write_file("huge.csv", export(["AMS,R1,A-1,9223372036854775807,2,front,half"]))
    write_file("mark.csv", export(["AMS,R1,\"A-2\"\u{200e},1,1,front,half"]))
    write_file("open.csv", export(["AMS,R1,\"A-3,1,1,front,half"]))
    write_file(
      "twice.csv",
      "site,rack,asset_tag,position,height,face,depth,Rack\nAMS,R1,A-4,1,1,front,half,R2\n",
    )
    ran = run_command("blank.csv empty.csv huge.csv mark.csv open.csv twice.csv")
    expect ran.stdout == """
      Not audited: blank.csv: line 2: the header has no site column
      Not audited: empty.csv: line 1: the header has no site column
      Not audited: huge.csv: line 2: position and height are too large
      Not audited: mark.csv: line 2: there's text after a cell's closing quote
      Not audited: open.csv: line 2: a quote isn't closed
      Not audited: twice.csv: line 1: two columns have the same name
      Audited 0 devices in 0 files: {nothing_found} 6 files failed.

      """
    expect ran.exit_code == 2
  })
}

test "an export with no rows, or only blank ones, fails" with scenarios {
  play(() => {
    write_file("ams.csv", export(["AMS,R1,A-1,1,2,front,full"]))
    write_file("fra.csv", export([]))
    write_file("lhr.csv", export([",,,,,,", "", ",,N/A,,,,"]))
    ran = run_command("ams.csv fra.csv lhr.csv")
    expect ran.stdout == """
      Not audited: fra.csv: there are no rows below the header
      Not audited: lhr.csv: there are no rows below the header
      Audited 1 device in 1 file: {nothing_found} 2 files failed.

      """
    expect ran.exit_code == 2
  })
}

test "an export with no rows fails on its own too, and no site is said to be empty" with scenarios {
  play(() => {
    write_file("new.csv", export([]))
    ran = run_command("new.csv")
    expect ran.stdout == """
      Not audited: new.csv: there are no rows below the header
      Audited 0 devices in 0 files: {nothing_found} 1 file failed.

      """
    expect ran.exit_code == 2
  })
}

test "no option excuses an export with no rows, but skipped rows count as rows" with scenarios {
  play(() => {
    write_file("ams.csv", export(["AMS,R1,P-1,,0,,"]))
    write_file("fra.csv", export([]).trim())
    write_file("osl.csv", export(["OSL,R1,O-1,U4,1,front,full"]))
    ran = run_command("--skip-bad-rows --site AMS ams.csv fra.csv osl.csv")
    expect ran.stdout == """
      Skipped: osl.csv: line 2: position must be a whole number from 1 up
      Not audited: fra.csv: there are no rows below the header
      Audited 1 device at site AMS in 2 files: {nothing_found} 1 row skipped. 1 file failed.

      """
    expect ran.exit_code == 2
  })
}

test "a file that's named twice is audited once, but a copy is another export" with scenarios {
  play(() => {
    write_ams()
    write_fra()
    once = run_command("./ams.csv fra.csv gone.csv")
    twice = run_command("ams.csv gone.csv fra.csv ./ams.csv fra.csv gone.csv")
    expect twice.stdout == once.stdout
    expect twice.stderr.contains(`warn: skipped a repeat file="ams.csv"`)

    write_file("copy.csv", export(["AMS,R1,A,1,2,front,full", "AMS,R1,A,1,2,rear,full"]))
    expect run_command("ams.csv copy.csv").stdout.contains("1 duplicate tag, 1 overlap")
  })
}

test "sound exports are clean even if they're named twice" with scenarios {
  play(() => {
    write_file("ams.csv", export([
      "AMS,R1,A-1,1,2,front,full",
      "AMS,R1,A-1,1,2,rear,full",
      "AMS,R1,A-2,3,1,front,half",
      "AMS,R1,A-3,3,1,rear,half",
      "AMS,R1,A-4,4,2,rear,full",
    ]))
    write_file("fra.csv", export(["FRA,R1,F-1,1,4,front,full"]))
    ran = run_command("ams.csv fra.csv ./ams.csv fra.csv")
    expect ran.stdout == "Audited 5 devices in 2 files: {nothing_found}\n"
    expect ran.exit_code == 0
  })
}

test "a spreadsheet's export that's named twice is shown by the name that sorts first"
    with scenarios {
  play(() => {
    lines = [
      "\u{feff},,",
      "Depth,Face,Notes, Site ,Rack,Asset_Tag,Position,Height,notes",
      "Full,FRONT,\"two,",
      "lines\", AMS ,R1,A-1, 10 ,2,",
      "",
      "half,rear,,ams,r1,A-2,11,1,old",
    ]
    write_file("hall.csv", lines.join("\r\n"))
    ran = run_command("hall.csv gone.csv ./hall.csv")
    expect ran.stdout == """
      Overlapping devices
        site AMS, rack R1, line 3 of ./hall.csv: A-1, U10-U11 front, full depth
        site ams, rack r1, line 6 of ./hall.csv: A-2, U11 rear, half depth

      Not audited: gone.csv: no such file or folder
      Audited 2 devices in 1 file: 0 duplicate tags, 1 overlap, 0 face mismatches. 1 file failed.

      """
    expect ran.exit_code == 2
  })
}

test "a file that's written to while its two names are compared is audited once" with scenarios {
  play(() => {
    write_ams()
    (ran, _) = sim.pause_at_file_operation(
      2,
      1m,
      () => run_command("./ams.csv ams.csv"),
      _ => write_file("ams.csv", export(["AMS,R1,A,1,2,front,full"])),
    )

    expect ran.stdout == "Audited 1 device in 1 file: {nothing_found}\n"
  })
}

type Change = rewritten | replaced | removed | created

const last_operation = 40

test "whenever a file with two names changes, it's audited once or named" with scenarios {
  play(() => {
    write_ams()
    change = each(Change.all)
    operation = each(1..=last_operation)
    rows = ["LHR,R1,L,1,1,front,half"]
    if change != :created { write_file("lhr.csv", export(rows + [""])) }
    (ran, changed) = sim.pause_at_file_operation(
      operation,
      1m,
      () => run_command("./lhr.csv ams.csv lhr.csv"),
      _ => {
        if change is :replaced | :removed { remove_file("lhr.csv") }
        if change != :removed { write_file("lhr.csv", export(rows)) }
      },
    )

    if operation == last_operation { expect changed is none }  // So none was left out.

    summary = ran.stdout.lines().last() else ""
    if change is :removed | :created and ran.exit_code == 2 {
      expect ran.stdout.contains("lhr.csv: no such file or folder")
      expect summary.starts_with("Audited 1 device in 1 file: {nothing_found}")
    } else {
      expect summary == "Audited 2 devices in 2 files: {nothing_found}" and ran.exit_code == 0
    }
  })
}

test "when the disk fails, a file with two names isn't audited twice" with scenarios {
  play(() => {
    write_ams()
    ran = simulate(except: [:crash, :power_loss], () => run_command("./ams.csv ams.csv"))
    expect findings_in(ran.stdout).is_empty()
  })
}
