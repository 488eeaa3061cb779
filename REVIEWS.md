# Reviews

## 2027-01-07, at ec4fc61: no bug found

Tried, on the built program:
- The 21 given cases, and 12,000 random runs against a model written for this review. They mixed
  `--site`, `--skip-bad-rows`, zero-unit gear, placeholders, accents, shuffled columns, CR LF, cells
  of several lines, stray quotes and files cut short. Findings, lines and exit codes all agreed.
- Odd command lines, the largest positions, file names that aren't UTF-8, links, copies, pipes, two
  exports in one file, a file that's replaced while it's named three ways, and closed output.
- A million devices, 500,000 with one tag or in one rack, 500,000 skipped rows, two million overlaps
  and 20,000 files. None took over 4 s.

### Gaps for the owner to decide
Each was seen, and all but the fifth are at limits that README.md or NOTES.md names. Rows are under
the usual header. In the first four, a real fault is missed and the exit code is 0.

1. **An export that's still being written is audited as far as it has got.** With a row added every
   2 ms, a run audited 143 of 1,000 rows, and missed the duplicate in the last. NOTES.md says that a
   file fails if it "keeps changing", but that's only so if it changes between lookups of its name,
   which come back to back at the start. Should a file that changes during the run fail, or should
   that note promise less? A file that was cut short also passes if its last row is still valid.
2. **Stray quotes can still hide a row, if a line is short of commas.** With `notes,owner` added to
   the header, `AMS,R1,A-1,1,1,front,full,spare,me`, `AMS,R1,A-2,2,1,front,full,"` and
   `AMS,R1,A-1,3,1,front,full,",me` give 2 devices and no duplicate. A quote in the header can too:
   with `"notes` as its last heading, `AMS,R1,A-1",1,1,front,full,x` is neither audited nor listed.
   Should the report list each row of several lines that it accepts?
3. **Names that look the same can count as different.** A duplicate is missed if one tag has a
   pasted direction mark (U+200E) at its start, or a no-break space in place of an inner space. An
   overlap is missed between racks `R1` and `R01`, and between sites `İzmir` and `İZMİR`, since case
   is ignored by Unicode's default rules and not by Turkish ones. Should any of these be evened out?
4. **Faces with no tag are matched by position alone.** `AMS,R1,,1,2,front,full` and
   `AMS,R1,N/A,1,2,rear,full` are one device, even if they're really two that overlap. With the rear
   at U5 they're two devices, even if they're really a mismatch. Should a full-depth rear that has
   no front be listed?
5. **Two exports joined into one file are both read by the first header.** With `--skip-bad-rows`
   the second header is skipped as a bad row, so the exit code is 2. But if it swaps `position` and
   `height`, a 1U device at U20 is read as U1-U20, and gives a false overlap. Should a repeated
   header fail the file?
6. **A low limit on open files makes the report vary.** With `ulimit -n 32`, 150 of 200 sound files
   were named as failed, and then 149. With 256, none was. And 70 named pipes that are filled last
   first give no report at all, though 64 do.
