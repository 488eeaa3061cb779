# Rack Export Audit

Reads many sites' rack elevation exports at once, and reports:
- asset tags that are on more than one device, at any site
- devices that overlap in a rack
- full-depth devices whose front and rear entries give different positions

## Running it

    stet build -o tmp/rack-audit
    tmp/rack-audit examples/*.csv
    tmp/rack-audit --skip-bad-rows examples/*.csv
    tmp/rack-audit --site ams examples/*.csv

The report goes to standard output, and each file's progress to standard error. For the exports in
examples/, the report with no options is:

    Duplicate tag A-102
      site AMS, rack R01, line 5 of examples/ams.csv: A-102, U12 front, half depth
      site FRA, rack R07, line 2 of examples/fra.csv: A-102, U40 front, half depth

    Overlapping devices
      site AMS, rack R01, line 2 of examples/ams.csv: A-100, U10-U11 front, full depth
      site AMS, rack R01, line 3 of examples/ams.csv: A-100, U10-U11 rear, full depth
      site AMS, rack R01, line 4 of examples/ams.csv: A-101, U11 rear, half depth

    Front and rear disagree
      site FRA, rack R07, line 3 of examples/fra.csv: F-200, U20-U21 front, full depth
      site FRA, rack R07, line 4 of examples/fra.csv: F-200, U21-U22 rear, full depth

    Not audited: examples/lhr.csv: line 2: position must be a whole number from 1 up
    Audited 6 devices in 2 files: 1 duplicate tag, 1 overlap, 1 face mismatch. 1 file failed.

| Exit code | Meaning |
|-|-|
| 0 | Every row of every file was audited, and nothing was found |
| 1 | Every row of every file was audited, and there are findings |
| 2 | A file couldn't be read or parsed or has no rows, a row was skipped, the site has no devices, or the command line is wrong |
| 3 | The report couldn't be written |
| 101, 102 | The program has a bug, or ran out of memory |
| 141 | The report's reader stopped early, as with `\| head` |

Reads have no time limit, so a file that never answers holds up the whole report. In the log, it's
the one with a line such as `info: reading file="ams.csv"`, and no `parsed` or `failed` line after
it. Every name is looked up before any file is read, and that isn't logged. So if there's no
`reading` line at all, a lookup has hung, as on a dead mount, and `ls -lL` on each name shows which.

## The exports

An export is UTF-8 CSV with a header. It needs these columns, in any order, and may have others.

| Column | Holds |
|-|-|
| `site`, `rack` | Their names |
| `asset_tag` | The tag. If the device has none, nothing or a placeholder |
| `position` | The device's lowest unit, from 1. For zero-unit gear, nothing or 0 |
| `height` | How many units it takes, from 1. For zero-unit gear, 0 |
| `face` | `front` or `rear` |
| `depth` | `full` or `half` |

The placeholders are `N/A`, `#N/A`, `NA`, `none`, `null`, `unknown`, `TBD`, `-` and `?`, in any case
and with any spaces at either end. Each is the same as a blank tag, and is shown as "no tag". Only a
whole cell counts, so `NA-1` and `--` are tags. Sites and racks may have these names.

Pasted text can bring invisible characters with it. These count for nothing, wherever they are in a
cell's text or in the NAME of `--site`: U+00AD, U+061C, U+200B to U+200F, U+202A to U+202E, U+2060
to U+2069, and U+FEFF. A no-break space (U+00A0) there is read and shown as a plain space. File
names stay as they are. Other look-alikes still differ, so R1 and R01 are two racks, and an overlap
between them is missed.

An export with no rows below its header, or only blank ones, fails whatever the options:

    Not audited: fra.csv: there are no rows below the header

A ditto mark makes a row bad, even for zero-unit gear, if it's all that the site, rack or tag holds
apart from spaces at either end. That's `"`, which a spreadsheet saves as `""""`, or `“` or `”`. The
reason is `site is a ditto mark`, `rack is a ditto mark` or `asset_tag is a ditto mark`. `19"` is a
name, and a quoted ditto mark in a column of notes is fine.

A full-depth device may have one row, or a row for each face with the same site, rack and tag.

A row whose height is 0, and whose position is blank or 0, is zero-unit gear, such as a power strip.
It needs a site and a rack, but its face and depth aren't read. Each such row is a device of its
own. It's counted, and its tag is checked for duplicates, but it's never in an overlap or a
mismatch. It's shown as:

      site AMS, rack R1, line 4 of ams.csv: P-1, zero-unit

A quoted cell may run over several lines. But two stray quotes, such as ditto marks, look just the
same, and would hide the rows between them. So a row of several lines, even the header, fails its
file if its cells hold as many commas in all as it takes to separate the header's columns, or more:
six for seven columns, seven for eight. The report gives the row's first and last lines:

    Not audited: ams.csv: line 3: the row runs on to line 5, so a stray quote may be hiding rows

A true comment of several lines with that many commas is refused too. A row on one line may hold any
number. Stray quotes can still go unnoticed if the lines that they join are short of commas, or if
one in the header is closed in an earlier column, which makes the header wider.

## Skipping bad rows

A row is bad if it has the wrong number of cells, a blank site or rack, a ditto mark for its site,
rack or tag, or a position, height, face or depth that the table above doesn't allow. One bad row
fails its whole file, unless you give `--skip-bad-rows`, before or after the files. Each bad row is
then skipped, and the rest of its file is audited. Skipped rows are listed after the findings, by
file and by first line:

    Skipped: examples/lhr.csv: line 2: position must be a whole number from 1 up
    Audited 6 devices in 3 files: 1 duplicate tag, 1 overlap, 1 face mismatch. 1 row skipped.

The exit code is then 2, and the log has a line for each such file, such as
`warn: skipped bad rows file="examples/lhr.csv" rows=1`. Nothing in a skipped row is used, so its
tag isn't checked, and the other face of its device is audited alone. Blank rows aren't listed. A
file counts as audited even if all of its rows are skipped.

Some problems leave it unclear where the rows are, and still fail the whole file:
- It can't be read, isn't UTF-8, or has a bad header.
- A quote is misplaced or never closed, or a lone CR is outside quotes.
- A row of several lines has the wrong number of cells, or the commas for two rows. Below the
  header, that goes for a blank row too.

The "Not audited" line gives the first of these, and none of that file's rows is audited or listed
as skipped.

## A report for one site

With `--site NAME`, before or after the files, the report is about that site alone. NAME is compared
with the site column as sites are compared with each other, so `ams` picks AMS, but not AMS2. File
names don't matter. A blank NAME, or a second `--site`, is a wrong command line.

- Overlaps and mismatches at other sites are left out, and so is a duplicate tag that's on no device
  at this site. They don't count in the summary or toward the exit code.
- A tag that's on a device here and on one elsewhere is still a duplicate, and is shown with every
  place. So name all the exports, and not just this site's.
- All skipped rows and failed files are still listed, and the exit code is then 2, since they might
  hide this site's devices.

The summary counts only that site's devices, but every audited file:

    Audited 3 devices at site ams in 2 files: 1 duplicate tag, 1 overlap, 0 face mismatches.

If no audited device is at that site, the exit code is 2, and this comes just before the summary:

    No devices at site OSL

## Limits

- An export that's still being written is audited only as far as it has got, and the run can look
  clean. So can one that was cut short, if its last row is still valid. Wait for the exports to
  finish, and don't move links to them during a run, or a file may be read twice.
- A front and a rear are two devices if they're in different files, if only one has a tag, or if
  neither has and they take different units. So they're never a mismatch, and may give a false
  duplicate or overlap. With no tag and the same units they're one device, even if really two.
- Two exports that are joined into one file are both read by the first header.
- A stray quote may be blamed on a later line that has a quote of its own.
- Each two devices that overlap are a finding, so thousands at one position make a huge report.

NOTES.md has the finer rules.

## What's checked

The proofs start from the rows as they were read, and end with the findings and the exit code. So
every rule below relies on four things that are only tested: reading the CSV, deciding whether two
names are the same, gathering all the files' devices, and wording and printing the report.

**Proved, about which rows make a device:**
- Each row is in exactly one device, and no device has a row that its file doesn't.
- Two rows are one device only if they're a matching front and rear: both full depth, in one file,
  and with the same site, rack and tag. With no tag, they also have to take the same units.
- A matching front and rear are one device if neither matches another row. Where there's a choice,
  they're never both left single. If they're at the same position, at least one of them is joined to
  a face at that position, and if they take the same units, at least one of them is in a device
  whose faces agree. Beyond that, which front gets which rear is only tested.
- A zero-unit row is never joined to another.

**Proved, about the findings:**
- Each two devices in one rack that need the same unit on the same face are one overlap, listed
  once. A full-depth device needs both faces. Nothing else is listed as an overlap.
- A tag that's on several devices is listed once, with each of those devices once and no others. No
  other tag is listed.
- Each device whose front and rear differ in position or height is listed once, and no other is.
  Rows with no tag, or in different racks or files, are never a mismatch.
- Zero-unit gear is never in an overlap or a mismatch.
- With `--site`, the findings are just the overlaps and mismatches at that site, and the duplicate
  tags that are on a device there. Each such tag still has its devices at every site. Only that
  site's devices are counted.
- The same files give the same findings in the same order, and the same count of devices, whatever
  order they finish in, with or without `--site`.

**Proved, about files, skipped rows and the exit code:**
- A file that you name is left out only if its name is a repeat, or it looked like the same file as
  one that's kept. No two that are kept looked like the same file.
- A file fails only if it couldn't be identified, read or parsed, or has no rows, and then none of
  its devices is used. Failed files are listed in order of name. That the right ones are named is
  only tested.
- A file counts as audited only if it has a device or a skipped row.
- Unless its file fails, each row that's checked for bad values is either used or listed as skipped,
  and not both. That every row which isn't blank gets that check is only tested.
- Without `--skip-bad-rows`, no row is skipped.
- No row that's used has just a ditto mark as its site, rack or tag. Dropping the spaces around one,
  and the reason that's given, are only tested.
- Unless writing fails, each finding is passed on to be printed, with every row of its devices. So
  is each skipped row and failed file that the report holds. The wording can't depend on the clock,
  or on anything else outside the report.
- A valid command line leads to an audit. If that runs to its end, the exit code is 3 if the report
  couldn't be written. Otherwise it's 2 if a row was skipped, a file failed or the chosen site has
  no devices. Otherwise it's 0 exactly when there are no findings. That findings give 1, and not
  some higher code, is only tested.

**Checked on every run,** which stops with a panic if one is false:
- A file's rows are in the order of their lines, and no file's devices are added twice. The proofs
  about overlaps, mismatches and order rest on these.
- The numbers of audited and failed files add up to the number that were to be read.

**Only tested:**
- Reading the CSV into rows, with the right line for each, and comparing names. That includes which
  rows are blank, zero-unit or bad, and which problems fail a file even with `--skip-bad-rows`.
- That stray quotes below the header hide no row, if every line has as many commas as the header.
  One test puts two quotes at every pair of places in small exports, and another draws more of them.
  Both run with and without skipping.
- That skipping rows gives the findings that emptying their lines would, and that skipped rows are
  listed once each, in order.
- That zero-unit gear leaves the other devices' overlaps and mismatches as they were.
- Which site a NAME picks, that a blank or second one is refused, and that the "No devices" line is
  printed.
- That a placeholder is read just as a blank tag is.
- That invisible characters and no-break spaces don't change the report. One test pastes them all
  over generated exports, and another tries each invisible one in every kind of cell.
- That two names look like the same file just when they are. One test changes a file before each of
  the program's file operations in turn.
- That each file that's kept is read, that its devices are the ones that get compared, and that a
  failed file or one stalled read stops no other. A simulation makes reads fail.
- That each line is printed, with the right site, rack and line, and that the summary shows the
  right numbers. Whole reports are compared with two plain models: one on small generated exports,
  and one on 200 untidy files.
- That the printed report as a whole is the same in any finishing order. One test makes the built
  program finish four files in every order.
