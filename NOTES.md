# Notes

## Open questions
- **What do the real exports look like?** SPEC.md gives no format. The program reads UTF-8 CSV with
  the columns `site`, `rack`, `asset_tag`, `position`, `height`, `face` and `depth`. Positions and
  heights are whole units, so a half-unit position or a zero-unit power strip fails its file.
- **Does a full-depth device conflict with devices that it shares no unit with?** Read literally,
  "or if either is full depth" says so, but then one server would conflict with its whole rack. The
  program requires a shared unit in every case.
- **Are a front entry and a rear entry in different racks one device?** The program says no, and
  reports their tag as a duplicate.

## Rules that must always hold
1. I'm told of every two devices in a rack that need the same unit on the same face, once. A
   full-depth device needs both faces.
2. I'm never told of a conflict between devices that only touch, that are half depth and back to
   back, or that are in different racks.
3. Each tag that's on more than one device is reported once, with every place where it occurs. The
   front and the rear of one device aren't a duplicate, or an overlap.
4. I'm told of every full-depth device whose front and rear entries give different positions.
5. Each finding sends me to the right site, rack and line.
6. The report is the same, line for line, whatever order the files finish in.
7. A file that fails is named, the others are still audited, and the run never looks clean.
