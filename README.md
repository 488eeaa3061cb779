# Rack Export Audit

Reads many sites' rack elevation exports at once, and reports:
- asset tags that are on more than one device, at any site
- devices that overlap in a rack
- full-depth devices whose front and rear entries give different positions

## Running it

    stet build -o tmp/rack-audit
    tmp/rack-audit examples/*.csv

The report goes to standard output, and each file's progress to standard error. For the exports in
examples/, the report is:

    Duplicate tag A-102
      site AMS, rack R01, line 5 of examples/ams.csv: A-102, U12 front, half depth
      site FRA, rack R07, line 2 of examples/fra.csv: A-102, U40 front, half depth

    Overlapping devices
      site AMS, rack R01, line 2 of examples/ams.csv: A-100, U10-U11 front, full depth
      site AMS, rack R01, line 3 of examples/ams.csv: A-100, U10-U11 rear, full depth
      site AMS, rack R01, line 4 of examples/ams.csv: A-101, U11 rear, half depth

    Front and rear disagree
      site FRA, rack R07, line 3 of examples/fra.csv: F-200, U20-U21 front, full depth
      site FRA, rack R07, line 4 of examples/fra.csv: F-200, U21-U22 rear, full depth

    Not audited: examples/lhr.csv: line 2: position must be a whole number from 1 up
    Audited 6 devices in 2 files: 1 duplicate tag, 1 overlap, 1 face mismatch. 1 file failed.

| Exit code | Meaning |
|-|-|
| 0 | Every file was audited, and nothing was found |
| 1 | Every file was audited, and there are findings |
| 2 | A file couldn't be read or parsed, or the command line is wrong |
| 3 | The report couldn't be written |

## The exports

An export is UTF-8 CSV with a header. It needs these columns, in any order, and may have others.

| Column | Holds |
|-|-|
| `site`, `rack` | Their names |
| `asset_tag` | The tag, or nothing if the device has none |
| `position` | The device's lowest unit, from 1 |
| `height` | How many units it takes, from 1 |
| `face` | `front` or `rear` |
| `depth` | `full` or `half` |

A full-depth device may have one row, or a row for each face with the same site, rack and tag.
NOTES.md has the finer rules.

## What's checked

**Proved,** for any devices that have been read:
- Two devices are reported as overlapping if they're in one rack and need the same unit on the same
  face, and never otherwise. A full-depth device needs both faces.
- A tag that's on several devices is reported exactly once, with all of those devices and no others.
  No other tag is reported.
- Each device whose front and rear differ in position or height is reported, and no other is.
- Two rows are taken as one device only if they're a full-depth front and a full-depth rear with the
  same site, rack and tag.
- The exit code that's chosen for a report is 0 only if it has no findings and no failed files.

**Only tested:**
- Reading the CSV, comparing names, and joining every front and rear that belong together.
- That every file's devices reach the checks, and that a failed file is named and stops no other.
- That each finding is printed once, with the right site, rack and line. Whole reports are compared
  with a plain model's, on generated exports.
- That the report doesn't depend on the order in which files finish. One test makes the built
  program finish four files in every order.
