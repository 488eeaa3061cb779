import ./exports { entries_in, good_row, lines_in, refusal, row_refusal, when_skipping }
import ./samples { entry, export, export_with_notes }

fn runs_on(first: Int, last: Int) -> Text {
  "line {first}: the row runs on to line {last}, so a stray quote may be hiding rows"
}

test "rows that run together are refused, whichever column the quotes are in" {
  expect refusal(
    export(["FRA,R1,F-1,1,1,front,full", `FRA,R1,",1,1,rear,full`, `FRA,R1,",9,1,rear,full`])
      .replace("\n", each("\n", "\r\n"))
  ) == runs_on(3, 4)

  // No one cell has all the commas.
  expect refusal(export([
    "LHR,R1,L-1,1,1,front,full",
    `",",",1,1,rear,full`,
    `",",",5,1,front,full`,
  ])) == runs_on(3, 4)
}

test "stray quotes can't hide a row in the cells that zero-unit gear doesn't use" {
  expect refusal(export([`AMS,R1,P-1,,0,,"`, `AMS,R1,P-2,,0,,"`])) == runs_on(2, 3)
}

test "a header that runs on is refused before its headings are checked" {
  row = "AMS,R1,A-1,1,1,front,full,\"\n"
  expect refusal("site,rack,asset_tag,position,height,face,depth,\"\n{row}") == runs_on(1, 2)
  expect refusal("\nsite,site,asset_tag,position,height,face,depth,\"\n{row}") == runs_on(2, 3)
  expect refusal("\"site\nrack\"\n") == runs_on(1, 2)

  // A blank row isn't a header, even if it's the only row.
  expect refusal("\"\n\"") == "line 1: the header has no site column"
}

test "a row that runs on is refused after its cells are counted, and before they're read" {
  expect refusal(export([
    `AMS,R1,A-1,1,1,front,"`,
    "AMS,R1,A-2,2,1,front,full",
    `AMS,R1,",3,1,front,full`,
  ])) == "line 2: a row has a different number of cells than the header"

  expect refusal(export([`LHR,R1,L-1,1,",front,full`, `LHR,R1,L-2,2,",front,full`]))
    == runs_on(2, 3)

  expect refusal(export_with_notes([
    "FRA,R1,F-1,0,1,front,full,",
    `FRA,R1,F-2,2,1,front,full,"`,
    `FRA,R1,F-3,3,1,front,full,"`,
  ])) == "line 2: position must be a whole number from 1 up"
}

test "a comment is refused only if it has several lines, and the row has the commas for two" {
  notes = each(1..=3)
  (in_tag, in_comment, line_breaks) = (each(0..=2), each(0..=10), each(0..=2))
  header = "site,rack,asset_tag,position,height,face,depth{",notes".repeat(notes)}\n"
  tag = "A{",".repeat(in_tag)}"
  comment = "{"x,".repeat(in_comment)}{"\n".repeat(line_breaks)}"
  text = "{header}AMS,R1,\"{tag}\",1,1,front,half{",".repeat(notes)}\"{comment}\"\n"
  if line_breaks > 0 and in_tag + in_comment >= header.count(",") {
    expect refusal(text) == runs_on(2, 2 + line_breaks)
  } else {
    expect entries_in(text) == [entry(2, tag, 1, 1, :front, :half)]
  }
}

test "below the header, a blank row of several lines needs the header's number of cells" {
  first_cells = each("\"\n\"", "\" \r\n\n\"", ",,\"\nN/A\"")
  blank = first_cells + ",".repeat(each(0..=12))
  text = "{blank.replace("N/A", "")}\n{export([good_row])}"
  expect entries_in(text).size == 1

  if blank.count(",") == 6 {
    expect when_skipping(export([good_row, blank])) == "read [2]"
    expect row_refusal(blank) == "accepted"
  } else {
    expect row_refusal(blank) == "line 3: a row has a different number of cells than the header"
    expect when_skipping(export([good_row, blank])) == row_refusal(blank)
  }
}

// Checks that an export with a device on each line from the second is read in full or refused. If
// bad rows are skipped, each line has to be read or skipped, and not both.
fn expect_no_hidden_row(text: Str, device_count: Size) {
  for skip_bad_rows in [false, true] {
    (used, skipped) = lines_in(text, skip_bad_rows) catch _ { continue }
    lines = used + skipped
    expect lines.sorted() == List.filled_by(device_count, i => i + 2)
    expect skip_bad_rows or (skipped.is_empty() and lines.is_sorted())
  }
}

test "no two stray quotes hide a row, wherever they fall below the header" {
  (before, after) = each(("", ""), ("notes,", ""), ("", ",notes"))
  ending = each("\n", "\r\n")
  lines = export(["S,R,A,1,1,rear,half", "S,R,,2,1,rear,half", "S,R,C,3,1,rear,half"])
    .lines()
    .map(line => "{before}{line}{after}{ending}")
  rows = lines[1..].join("")
  for second in 0..=rows.size {
    for first in 0..=second {
      expect_no_hidden_row("{lines[0]}{rows[..first]}\"{rows[first..second]}\"{rows[second..]}", 3)
    }
  }
}

// What's typed in a cell that may hold anything.
table Typed  | text: Str {
  nothing    | ""
  word       | "x"
  lone_quote | "\""
  opened     | "\"x"
  closed     | "x\""
  quoted     | "\"x\""
  two_quotes | "\"\""
}

test "no number of stray quotes hides a row" (rows: List<(Typed, Typed, Typed)>) {
  var text = "notes,site,rack,asset_tag,position,height,face,depth,notes\n"
  for (first, tag, last) in rows {
    text += "{first.text},AMS,R1,{tag.text},1,1,front,half,{last.text}\n"
  }

  expect_no_hidden_row(text, rows.size)
}
