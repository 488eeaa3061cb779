import ./entries { Entry }
import ./exports { entries_in, good_row, refusal, row_refusal, when_skipping }
import ./samples { entry, export }

test refusal {
  ""            => "line 1: the header has no site column"
  "site,rack,asset_tag,position,height,face\n" => "line 1: the header has no depth column"
  " \n,,\n"     => "line 2: the header has no site column"
  "site,Site\n" => "line 1: two columns have the same name"
}

test "with no header, the last row is blamed, though not a line of only invisible characters" {
  expect refusal("\n\u{200e}\r\n\u{200e}") == "line 1: the header has no site column"
  last_row = each(",", " ", "\u{a0}", `""`, "\"\u{200e}\"", "\"\n\u{200e}\n\"")
  expect refusal(",\n\n{last_row}\n\u{200e}\n") == "line 3: the header has no site column"
}

test "a bad header is never skipped" {
  header = each("site,rack,asset_tag,position,height,face", "site,Site", "\"site\nrack\"")
  text = "{header}\n{export([good_row])}"
  expect refusal(text).starts_with("line 1: ") and when_skipping(text) == refusal(text)
}

test "columns with no heading are ignored" {
  text = ",site,rack,asset_tag,position,height,face,depth,\nx,AMS,R1,A,1,1,front,half,y\n"
  expect entries_in(text) == [entry(2, "A", 1, 1, :front, :half)]
}

test "two columns of notes may have the same heading" {
  text = "site,rack,asset_tag,position,height,face,depth,Notes,notes\nAMS,R1,A,1,1,front,half,x,y\n"
  expect entries_in(text) == [entry(2, "A", 1, 1, :front, :half)]
}

type Heading = needed(Column) | notes | unnamed | other(u8)

test "an added column matters only if it repeats one that's read" (added: List<(Heading, u8)>) {
  var headings = Column.all.map(column => "{column.name}")
  var values: List<Text> = ["AMS", "R1", "A", "1", "1", "front", "half"]
  for (heading, place) in added {
    at = Int(place) % (headings.size + 1)
    values.insert(at, "x")
    headings.insert(at, match heading {
      :needed(column) => column.name.upper_ascii()
      :notes => "notes"
      :unnamed => ""
      :other(number) => "field {number}"
    })
  }

  text = "{headings.join(",")}\n{values.join(",")}\n"
  if added.any(((heading, _)) => heading is :needed(_)) {
    expect refusal(text) == "line 1: two columns have the same name"
  } else {
    expect entries_in(text) == [entry(2, "A", 1, 1, :front, :half)]
  }
}

test "a blank row passes in silence, however many cells it has, even above the header" {
  blank = each(" ", "\t", ",,", ",,,,,,", ", ,,,,,,,,")
  expect entries_in("{blank}\n" + export([blank, "AMS,R1,A,1,1,front,half", blank]))
    == [entry(4, "A", 1, 1, :front, :half)]
}

test "a blank row isn't listed as skipped" {
  blank = each("", " ", ",,", ",,,,,,", ",,N/A", ",,,,,,,,,", "\"\n\",,,,,,", "\"\r\"")
  expect when_skipping(export([good_row, blank])) == "read [2]"
}

test "a row that's blank but for a placeholder tag passes in silence" {
  blank = each(",,N/A,,,,", ",,N/A", " , , tbd ,,,,,,,")
  expect entries_in(export([blank, good_row])) == [entry(3, "A", 1, 1, :front, :half)]
  expect row_refusal(",,A,,,,") == "line 3: site is blank"
}

// A line break in a cell moves the rows below it.
fn without_lines(text: Str) -> List<Entry> { entries_in(text).map(row => Entry { ..row, line: 0 }) }

test "whatever makes a row blank is also ignored at either end of any cell" {
  rows = ["AMS,R1,A,10,2,front,full", "AMS,R1,,3,1,rear,half"]
  for code in 0..=0x10ffff {
    blank = "{Char.of(u32(code)) else continue}"
    if not blank.is_blank() { continue }

    padded = export(rows)
      .lines()
      .map(line => line.split(',').map(value => "\"{blank}{value}{blank}\"").join(","))
    expect without_lines(padded.join("\n")) == without_lines(export(rows))
  }
}
