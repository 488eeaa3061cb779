# Notes

## Open questions
None.

## Rules that must always hold
1. I'm told of every two devices in a rack that need the same unit on the same face, once. A
   full-depth device needs both faces.
2. I'm never told of a conflict between devices that are half depth and back to back, that are in
   different racks, or that share no unit, even if they touch or one is full depth.
3. Each tag that's on more than one device is reported once, with every place where it occurs. The
   front and the rear of one device aren't a duplicate, or an overlap.
4. I'm told of every full-depth device whose front and rear entries give different positions, once.
5. Each finding sends me to the right site, rack and line.
6. The report is the same, line for line, whatever order the files finish in.
7. A file that fails is named, the others are still audited, and the run never looks clean.
8. If every line of an export has as many commas as its header, then wherever stray quotes fall
   below the header, each of its rows is audited or listed as skipped, or the file is named as
   failed.
9. Writing a placeholder for a blank tag never changes the report.
10. With `--skip-bad-rows`, each row that isn't blank is audited, or listed as skipped, or in a file
    that's named as failed, and only one of those. A run that skips a row never looks clean.
11. With `--skip-bad-rows`, the findings are just those that I'd get without it if I emptied the
    skipped rows' lines.
12. Zero-unit gear never adds or removes an overlap or a mismatch.
13. With `--site`, I'm told of every overlap and mismatch at that site, and of none elsewhere. Rules
    1 and 4 then cover just that site, and rule 3 covers each tag that's on a device there.
14. A site with no devices never looks clean.
15. An export with no rows never looks clean.
16. Putting one of the invisible characters that README.md lists in a cell's text never changes the
    report.
17. If a matching front and rear are at the same position, at least one of them is joined to a face
    at that position.

## Other rules
- The export format is the one in README.md. Positions and heights are whole units, so a half-unit
  position makes a bad row. Zero-unit gear's 0 is read as any whole number is, so `00` will do, and
  `0.0` and `0U` won't.
- Each zero-unit row is a device of its own, so a power strip that's listed once for each face has a
  duplicate tag. In its rack it sorts below U1, by file and then by line.
- Sites, racks, tags, headings, faces and depths are compared without regard to case or to spaces
  at either end. An accented letter may be typed as one character or two.
- `--site NAME` is compared in the same way. A NAME that's only spaces and invisible characters is
  blank. A second `--site` is refused even if it names the same site, though `--skip-bad-rows` may
  be repeated.
- An invisible character outside a cell's quotes isn't in the cell's text. So it fails the file as a
  misplaced quote, as any other character would, unless it's the file's byte-order mark.
- A site has no devices if all of its rows are skipped or in failed files. Zero-unit gear counts.
- A blank tag means "no tag", and so do the placeholders `N/A`, `#N/A`, `NA`, `none`, `null`,
  `unknown`, `TBD`, `-` and `?`. They're compared as tags are, and have to be the whole cell.
- A front and a rear in different racks are two devices, so their tag is a duplicate.
- A front and a rear are joined only within one file. If a rack has several with one tag, those with
  the same position and height are joined first, then those with the same position, and then the
  rest. Each step goes in the order of the lines.
- A front and a rear with no tag are one device only if they take the same units, so a mismatch
  can't be found without a tag.
- Faces that start at the same unit but differ in height are a mismatch too.
- A device whose faces disagree is checked for overlaps at both positions.
- Rows for the same site and rack are one rack, even if they're in different files.
- Without `--skip-bad-rows`, one bad row fails its whole file. The report gives the first such line,
  and uses none of that file's devices. A file with nothing in it fails for its lack of a header.
- A row with several faults gets one reason: the first of its number of cells, site, rack, tag,
  position, height, face and depth. A position and height that are too large make a bad row too.
- A row's cells are counted first. Next comes the limit on commas in a row of several lines, and
  then its headings or values. A line ends at LF or CR LF, so a lone CR in quotes doesn't end one.
- A header that repeats one of the seven columns fails its file. Other headings may repeat.
- A row whose cells are all blank passes in silence, however many it has, even above the header.
  Below the header, so does one that's blank but for a placeholder in the tag's column. But
  below the header, a blank row of several lines fails its file if it has the wrong number of cells,
  even with `--skip-bad-rows`.
- A file that's named twice, by any path, is audited once, under the name that sorts first.
  That's decided as the audit starts, by looking each name up several times in quick succession. A
  file fails if its name can't be looked up, or if the lookups never agree. That's no check that an
  export is complete: one that's still being written is audited only as far as it has got.
- Up to 64 files are read at a time. If `ulimit -n` leaves no room for that many, some may fail,
  and not the same ones each time.
- Reads have no time limit, since the report mustn't depend on timing. So a hung mount means no
  report. So do more than 64 named pipes, if their writer starts with one that's waiting its turn.
- The report has duplicates by tag, then overlaps and then mismatches by site, rack and unit,
  then skipped rows by file and line, and then failed files by name. Names sort as text, so R10
  comes before R2. The order of the arguments doesn't matter. The log, unlike the report, is in the
  order that things happened.
- Control characters from an export, a file's name or `--site` are shown as U+FFFD in the report.
