# Notes

## Rules that must always hold
1. I'm told, once, of every two devices in a rack that need the same unit on the same face, and a
   full-depth device needs both faces. I'm never told of a conflict between devices that are half
   depth and back to back, that are in different racks, or that share no unit, even if they touch.
2. Each tag that's on more than one device is reported once, with every place where it occurs. The
   front and the rear of one device aren't a duplicate, or an overlap.
3. I'm told of every full-depth device whose front and rear entries give different positions, once.
4. If a matching front and rear are at the same position, at least one of them is joined to a face
   at that position.
5. Zero-unit gear never adds or removes an overlap or a mismatch.
6. With `--site`, I'm told of every overlap and mismatch at that site, and of none elsewhere. Rules
   1 and 3 then cover just that site, and rule 2 covers each tag that's on a device there.
7. Each finding sends me to the right site, rack and line.
8. The report is the same, line for line, whatever order the files finish in.
9. Each row that isn't blank is audited, or listed as skipped, or in a file that's named as failed,
   and only one of those. A file that fails stops no other. Stray quotes below the header can't hide
   a row, if every line of the export has as many commas as its header.
10. A run never looks clean if a file fails, an export has no rows, a row is skipped, or the chosen
    site has no devices.
11. With `--skip-bad-rows`, the findings are just those that I'd get without it if I emptied the
    skipped rows' lines.
12. The report never changes if I write a placeholder for a blank tag, or put one of the invisible
    characters that README.md lists in a cell's text.

## Other rules

### Options
- A `--site` NAME that's only spaces and invisible characters is blank. A second `--site` is refused
  even if it names the same site, though `--skip-bad-rows` may be repeated.

### Reading an export
- A header that repeats one of the seven columns fails its file. Other headings may repeat. A file
  with nothing in it, or only blank rows, fails for its lack of a header.
- Blank rows may come above the header too, and one on a single line may have any number of cells.
  Below the header, a placeholder in the tag's column leaves a row blank.
- Positions and heights are whole units, so a half-unit position makes a bad row, and so do a
  position and height that are too large. Zero-unit gear's 0 is read as any whole number is, so `00`
  will do, and `0.0` and `0U` won't.
- A row with several faults gets one reason: the first of its number of cells, the limit on commas
  in a row of several lines, and then its site, rack, tag, position, height, face and depth. That
  limit also comes before a header's headings. A file that fails is blamed on its first such row.
- A line ends at LF or CR LF, so a lone CR in quotes doesn't end one.
- An invisible character outside a cell's quotes isn't in the cell's text. So it fails the file as a
  misplaced quote, as any other character would, unless it's the file's byte-order mark.

### Devices and racks
- If a file has several fronts and rears with one tag in one rack, those with the same position and
  height are joined first, then those with the same position, and then the rest. Each step goes in
  the order of the lines.
- A device whose faces disagree is checked for overlaps at both positions.
- Rows for the same site and rack are one rack, even if they're in different files.

### Files
- A file that's named twice, by any path, is audited once, under the name that sorts first. That's
  decided as the audit starts, by looking each name up several times in quick succession. A file
  fails if its name can't be looked up, or if the lookups never agree.
- Up to 64 files are read at a time. If `ulimit -n` leaves no room for that many, some may fail, and
  not the same ones each time. More than 64 named pipes give no report, if their writer starts with
  one that's waiting its turn.

### The report
- The report has duplicates by tag, then overlaps and then mismatches by site, rack and unit, then
  skipped rows, and then failed files by name. Zero-unit gear sorts below U1, by file and then by
  line. Names sort as text, so R10 comes before R2. The order of the arguments doesn't matter. The
  log, unlike the report, is in the order that things happened.
- Control characters from an export, a file's name or `--site` are shown as U+FFFD in the report.
