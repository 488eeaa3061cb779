# Rack Export Audit

This command checks the rack elevations that your sites export as CSV files, for instance before a
hardware refresh. It reads all the exports at once, and reports three kinds of fault:

- An asset tag is on more than one device, at any site.
- Two devices in a rack need the same unit on the same face. A full-depth device needs both faces.
- A full-depth device's front and rear rows differ in position or height.

## Running an audit

An export has a row for each device, or for each face of a full-depth one. This is examples/ams.csv:

    site,rack,asset_tag,position,height,face,depth
    AMS,R01,A-100,10,2,front,full
    AMS,R01,A-100,10,2,rear,full
    AMS,R01,A-101,11,1,rear,half
    AMS,R01,A-102,12,1,front,half
    AMS,R01,A-103,12,1,rear,half

This is examples/fra.csv:

    site,rack,asset_tag,position,height,face,depth
    FRA,R07,A-102,40,1,front,half
    FRA,R07,F-200,20,2,front,full
    FRA,R07,F-200,21,2,rear,full

From the top of this project, build the program and give it the exports:

    stet build -o tmp/rack-audit
    tmp/rack-audit examples/ams.csv examples/fra.csv

It logs each file's progress on standard error, and prints this report on standard output:

    Duplicate tag A-102
      site AMS, rack R01, line 5 of examples/ams.csv: A-102, U12 front, half depth
      site FRA, rack R07, line 2 of examples/fra.csv: A-102, U40 front, half depth

    Overlapping devices
      site AMS, rack R01, line 2 of examples/ams.csv: A-100, U10-U11 front, full depth
      site AMS, rack R01, line 3 of examples/ams.csv: A-100, U10-U11 rear, full depth
      site AMS, rack R01, line 4 of examples/ams.csv: A-101, U11 rear, half depth

    Front and rear disagree
      site FRA, rack R07, line 3 of examples/fra.csv: F-200, U20-U21 front, full depth
      site FRA, rack R07, line 4 of examples/fra.csv: F-200, U21-U22 rear, full depth

    Audited 6 devices in 2 files: 1 duplicate tag, 1 overlap, 1 face mismatch.

A-102 and A-103 share U12, but they're half depth and back to back, so they don't overlap.

A file that can't be audited is named in the report, and the others are still audited. If you add
examples/lhr.csv, whose only row has the position `top`, the report ends with:

    Not audited: examples/lhr.csv: line 2: position must be a whole number from 1 up
    Audited 6 devices in 2 files: 1 duplicate tag, 1 overlap, 1 face mismatch. 1 file failed.

| Exit code | Meaning |
|-|-|
| 0 | Every row of every file was audited, and nothing was found |
| 1 | Every row of every file was audited, and there are findings |
| 2 | A file couldn't be read or parsed or has no rows, a row was skipped, the site has no devices, or the command line is wrong |
| 3 | The report couldn't be written |
| 101, 102 | The program has a bug, or ran out of memory |
| 141 | The report's reader stopped early, as with `\| head` |

## What goes in an export

An export is UTF-8 CSV with a header. It needs these columns, in any order, and may have others.

| Column | Holds |
|-|-|
| `site`, `rack` | Their names |
| `asset_tag` | The tag. If the device has none, nothing or a placeholder |
| `position` | The device's lowest unit, from 1. For zero-unit gear, nothing or 0 |
| `height` | How many units it takes, from 1. For zero-unit gear, 0 |
| `face` | `front` or `rear` |
| `depth` | `full` or `half` |

Headings and values are compared without regard to case, or to spaces at either end. An accented
letter may be typed as one character or two. Blank rows pass in silence, but an export with no other
rows below its header fails with `there are no rows below the header`, whatever the options.

A full-depth device may have one row, or a row for each face with the same site, rack and tag.

The placeholders are `N/A`, `#N/A`, `NA`, `none`, `null`, `unknown`, `TBD`, `-` and `?`. Each is the
same as a blank tag, and is shown as "no tag". Only a whole cell counts, so `NA-1` and `--` are
tags. Sites and racks may have these names.

A row whose height is 0, and whose position is blank or 0, is zero-unit gear, such as a power strip.
It needs a site and a rack, but its face and depth aren't read. Each such row is a device of its
own, even if it's one strip that's listed for each face. It's counted, and its tag is checked for
duplicates, but it's never in an overlap or a mismatch. The report shows it as "zero-unit".

## Skipping bad rows

A row is bad if it has the wrong number of cells, a blank site or rack, a ditto mark for its site,
rack or tag, or a position, height, face or depth that the table above doesn't allow. One bad row
fails its whole file, unless you give `--skip-bad-rows`, before or after the files:

    tmp/rack-audit --skip-bad-rows examples/*.csv

Each bad row is then skipped, and the rest of its file is audited. Skipped rows are listed after the
findings, by file and by first line:

    Skipped: examples/lhr.csv: line 2: position must be a whole number from 1 up
    Audited 6 devices in 3 files: 1 duplicate tag, 1 overlap, 1 face mismatch. 1 row skipped.

The exit code is then 2, and the log has a warning for each such file. Nothing in a skipped row is
used, so its tag isn't checked, and the other face of its device is audited alone. A file counts as
audited even if all of its rows are skipped.

Some problems leave it unclear where the rows are, and still fail the whole file:
- It can't be read, isn't UTF-8, or has a bad header.
- A quote is misplaced or never closed, or a lone CR is outside quotes.
- A row of several lines has the wrong number of cells, or the commas for two rows. Below the
  header, that goes for a blank row too.

The "Not audited" line gives the first of these, and none of that file's rows is audited or listed
as skipped.

## A report for one site

With `--site NAME`, before or after the files, the report is about that site alone:

    tmp/rack-audit --site ams examples/ams.csv examples/fra.csv

The summary then counts only that site's devices, but every audited file:

    Audited 4 devices at site ams in 2 files: 1 duplicate tag, 1 overlap, 0 face mismatches.

- NAME is compared with the site column as sites are compared with each other, so `ams` picks AMS,
  but not AMS2. File names don't matter. A blank NAME, or a second `--site`, is a wrong command
  line.
- Overlaps and mismatches at other sites are left out, and so is a duplicate tag that's on no device
  at this site. They don't count in the summary or toward the exit code.
- A tag that's on a device here and on one elsewhere is still a duplicate, and is shown with every
  place. So name all the exports, and not just this site's.
- All skipped rows and failed files are still listed, and the exit code is then 2, since they might
  hide this site's devices.
- If no audited device is at that site, the exit code is 2, and a line such as `No devices at site
  OSL` comes just before the summary.

## Untidy exports

**Pasted text** can bring invisible characters with it. These count for nothing, wherever they are
in a cell's text or in the NAME of `--site`: U+00AD, U+061C, U+200B to U+200F, U+202A to U+202E,
U+2060 to U+2069, and U+FEFF. A no-break space (U+00A0) there is read and shown as a plain space.
File names stay as they are.

**A ditto mark** makes a row bad, even for zero-unit gear, if it's all that the site, rack or tag
holds apart from spaces at either end. That's `"`, which a spreadsheet saves as `""""`, or `“` or
`”`. The report gives a reason such as `rack is a ditto mark`. `19"` is a name, and a quoted ditto
mark in a column of notes is fine.

**Two stray quotes** look just like a quoted cell that runs over several lines, and would hide the
rows between them. So a row of several lines, even the header, fails its file if its cells hold as
many commas in all as it takes to separate the header's columns, or more. That's six for seven
columns, and seven for eight. The report gives the row's first and last lines:

    Not audited: ams.csv: line 3: the row runs on to line 5, so a stray quote may be hiding rows

A true comment of several lines with that many commas is refused too. A row on one line may hold any
number.

NOTES.md has the finer rules.

## Limits

- An export that's still being written is audited only as far as it has got, and the run can look
  clean. So can one that was cut short, if its last row is still valid. Wait for the exports to
  finish, and don't move links to them during a run, or a file may be read twice.
- A front and a rear are two devices if they're in different files or racks, if only one has a tag,
  or if neither has and they take different units. So they're never a mismatch, and may give a false
  duplicate or overlap. With no tag and the same units they're one device, even if really two.
- Other names that look alike still differ, so R1 and R01 are two racks, and an overlap between them
  is missed. Case isn't ignored by Turkish rules, so İzmir and İZMİR are two sites.
- Two exports that are joined into one file are both read by the first header.
- Stray quotes can go unnoticed if the lines that they join are short of commas, or if one in the
  header is closed in an earlier column, which makes the header wider. A stray quote may also be
  blamed on a later line that has a quote of its own.
- Each two devices that overlap are a finding, so thousands at one position make a huge report.
- Reads have no time limit, since the report mustn't depend on timing. So a file that never answers
  holds up the whole report. In the log, it's the one with a `reading` line, and no `parsed` or
  `failed` line after it. If there's no `reading` line at all, looking up a name has hung, as on a
  dead mount, and `ls -lL` on each name shows which.

## What's proved, and what's only tested

The proofs start from the rows as they were read, and end with the findings and the exit code.
Within those bounds, these rules are **proved** for every input:

- Each row that's used is in exactly one device. Two rows are one device only if they're a matching
  full-depth front and rear, and such a pair is always joined if neither matches another row.
- Every duplicate tag, overlap and mismatch among those devices is found once, and nothing else is.
  With `--site`, that goes for the findings of that site.
- The findings, their order and the count of devices are the same whatever order the files finish
  in.
- Unless its file fails, each row that's checked for bad values is either used or listed as skipped.
  No row is skipped without `--skip-bad-rows`.
- Unless writing fails, every finding, skipped row and failed file in the report is passed on to be
  printed. The exit code is then 0 exactly when there are none of those, and any chosen site has a
  device.

The proofs rest on three facts that are **checked on every run,** which stops with a panic if one is
false. A file's rows are in the order of their lines, no file is added twice, and the audited and
failed files add up to the number that were to be read.

Apart from some smaller claims, the rest is **only tested,** and the proved rules rely on it:

- The tests cover reading the CSV, giving each row its line, and deciding which rows are blank,
  zero-unit or bad. That includes the guard against stray quotes.
- They cover whether two names are the same, with placeholders and pasted text, and whether two
  paths lead to the same file.
- They cover which front gets which rear when there's a choice. Of two that are at the same
  position, or on the same units, it's proved that at least one is joined to such a face.
- They cover gathering every file's devices, and naming the right files as failed. Simulations make
  reads fail and reorder the tasks.
- They cover the report's wording, with each site, rack and line, and that findings give the exit
  code 1. Whole reports are compared with two plain models of the audit.

## Working on it

`stet prove` checks the proofs, and `stet prove --list-claims` lists them all. `stet test --scripts`
runs the tests.

In src/, audit.stet reads the files at once. For each, exports.stet takes rows from sheets.stet,
reads them with values.stet, and joins faces with devices.stet. Then inventory.stet finds the
faults, and report.stet words them. The terms that the claims use are in specs/, and the longer
proofs are in proofs/. A module's tests are beside it, and those of the whole command are in
main.tests and scenes/. The scripts in test/ run the built program.
