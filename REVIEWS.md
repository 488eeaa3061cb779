# Reviews

## 2027-01-07, at ec4fc61: no bug found

Tried, on the built program:
- The 21 given cases, and 12,000 random runs against a model written for this review. They mixed
  `--site`, `--skip-bad-rows`, zero-unit gear, placeholders, accents, shuffled columns, CR LF, cells
  of several lines, stray quotes and files cut short. Findings, lines and exit codes all agreed.
- Odd command lines, the largest positions, file names that aren't UTF-8, links, copies, pipes, two
  exports in one file, a file that's replaced while it's named three ways, and closed output.
- A million devices, 500,000 with one tag or in one rack, 500,000 skipped rows, two million overlaps
  and 20,000 files. None took over 4 s.

### Gaps for the owner to decide
Each was seen, and all but the fifth are at limits that README.md or NOTES.md names. Rows are under
the usual header. In the first four, a real fault is missed and the exit code is 0.

1. **An export that's still being written is audited as far as it has got.** With a row added every
   2 ms, a run audited 143 of 1,000 rows, and missed the duplicate in the last. NOTES.md says that a
   file fails if it "keeps changing", but that's only so if it changes between lookups of its name,
   which come back to back at the start. Should a file that changes during the run fail, or should
   that note promise less? A file that was cut short also passes if its last row is still valid.
2. **Stray quotes can still hide a row, if a line is short of commas.** With `notes,owner` added to
   the header, `AMS,R1,A-1,1,1,front,full,spare,me`, `AMS,R1,A-2,2,1,front,full,"` and
   `AMS,R1,A-1,3,1,front,full,",me` give 2 devices and no duplicate. A quote in the header can too:
   with `"notes` as its last heading, `AMS,R1,A-1",1,1,front,full,x` is neither audited nor listed.
   Should the report list each row of several lines that it accepts?
3. **Names that look the same can count as different.** A duplicate is missed if one tag has a
   pasted direction mark (U+200E) at its start, or a no-break space in place of an inner space. An
   overlap is missed between racks `R1` and `R01`, and between sites `İzmir` and `İZMİR`, since case
   is ignored by Unicode's default rules and not by Turkish ones. Should any of these be evened out?
4. **Faces with no tag are matched by position alone.** `AMS,R1,,1,2,front,full` and
   `AMS,R1,N/A,1,2,rear,full` are one device, even if they're really two that overlap. With the rear
   at U5 they're two devices, even if they're really a mismatch. Should a full-depth rear that has
   no front be listed?
5. **Two exports joined into one file are both read by the first header.** With `--skip-bad-rows`
   the second header is skipped as a bad row, so the exit code is 2. But if it swaps `position` and
   `height`, a 1U device at U20 is read as U1-U20, and gives a false overlap. Should a repeated
   header fail the file?
6. **A low limit on open files makes the report vary.** With `ulimit -n 32`, 150 of 200 sound files
   were named as failed, and then 149. With 256, none was. And 70 named pipes that are filled last
   first give no report at all, though 64 do.

## 2027-01-07, at 7b3fee6: one small bug

This looked where the review above didn't. Tried, on the built program:
- Every string of up to seven quotes, commas, LFs, CRs, spaces and rows at the end of an export
  (335,923 files), with and without skipping, against a reader written for this review. The rows,
  lines and failed files all agreed.
- The cases and accents of every Unicode 14 character in a tag, against Python's. All agreed.
- Signals during a read, a 12 s stop, slow and non-blocking pipes, a closed or full log, a report
  that's cut off by a size limit, one core, and the report piped back in.
- `..` through a link, link loops, very long paths, `--skip-bad-rows=false`, and a file that's
  replaced or removed while it waits its turn.
- 4.9 million devices (5 s, 3.4 GB), 80,000 files (5 s), 16,384 columns, a million blank rows and a
  40 MB cell. Only one shape was slow, and no real rack has it: 40,000 devices in one rack, each
  with its faces 40,000 units apart, took 12 s.
- Faces that are listed unevenly: with different tags, depths, heights or files.

### Bug: a rear isn't joined to the front at its position if their heights differ
It needs a tag that's on two devices in one rack, so the run has a true finding anyway.

    site,rack,asset_tag,position,height,face,depth
    AMS,R1,A-1,1,2,front,full
    AMS,R1,A-1,10,2,front,full
    AMS,R1,A-1,10,1,rear,full

**The right answer** is a duplicate, a mismatch between lines 3 and 4, and no overlap. NOTES.md says
that of several faces with one tag, "those at the same position are joined first", and README.md
says that a position is the lowest unit. Lines 3 and 4 are both at 10, so they're one device, which
shares no unit with the one at U1-U2 (rule 2).

**The program** says "1 duplicate tag, 1 overlap, 1 face mismatch". Its mismatch is between lines 2
and 4, U1-U2 against U10, so the crew is sent to the sound device, and the overlap is false. With
lines 2 and 3 swapped, it gives the right answer. If NOTES.md means "the same position and height",
the program follows it, and it's the note that misleads.

### Gaps for the owner to decide
Each was seen, and they're numbered on from those above. Rows are under the usual header. In the
first three, a real fault can be missed with exit code 0.

7. **A ditto mark that's properly quoted is taken for a name.** A spreadsheet saves a ditto as
   `""""`. So `AMS,R1,A-1,1,2,front,full` and `"""","""",A-2,1,2,front,full` are in different racks,
   and their overlap is missed. Should a site, rack or tag that's just `"` make a bad row?
8. **A tag that's written on only one face makes two devices.** `AMS,R1,A-1,1,2,front,full` and
   `AMS,R1,,1,2,rear,full` are reported as an overlap. With the rear at U5, nothing is reported. So
   a site that tags only its fronts hears of its sound devices, and not of such a mismatch. Should
   an untagged rear be joined to a tagged front on the same units? See also gap 4.
9. **An export with only a header counts as audited.** If a site's export comes out empty, its tags
   are never compared, and only the log's `devices=0` shows it. Should the report name such a file?
10. **Fronts and rears in separate files are never a mismatch.** A-1's front at U1 in one file and
    its rear at U5 in another are reported as a duplicate tag. Does any site export them apart?
11. **Other ways to write "no tag" are tags.** A front at U1 and an unrelated rear at U5, tagged
    `#N/A` by a spreadsheet, are reported as one mismatched device. Should that be a placeholder?
12. **A stray quote can be blamed on a sound line.** With a bare `"` in the notes of line 3 and
    `"spare, old"` in those of line 500, the file fails with "line 500: there's text after a cell's
    closing quote". Should the reason also give the line where the quote opened?
13. **Unracked stock can bury the report.** 3,000 devices that are all at U1 of the rack `N/A` give
    4,498,500 overlaps, in a report of about 700 MB. Should such a pile be one finding?
14. **A link that's moved during a run can give false findings.** With `cur/x.csv` and `v2/x.csv`
    named behind 64 slow files, `cur` was moved from v1 to v2 while they waited. That file was read
    twice, and its one device gave a duplicate and an overlap. Gap 1's question covers this too.

## 2027-01-07: the owner's decisions
The bug above is fixed, and so are gaps 7, 9 and 11, and gap 3's invisible characters and no-break
spaces. The other gaps stay as limits, which README.md and NOTES.md give.
