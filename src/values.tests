import ./exports { entries_in, refusal, row_refusal }
import ./samples { Placeholder, entry, export, export_with_notes, zero_unit }

test row_refusal {
  " ,R1,B,1,1,front,half"                     => "line 3: site is blank"
  "AMS,,B,1,1,front,half"                     => "line 3: rack is blank"
  "AMS,R1,B,0,1,front,half"                   => "line 3: position must be a whole number from 1 up"
  "AMS,R1,B,1.5,1,front,half"                 => "line 3: position must be a whole number from 1 up"
  "AMS,R1,B,1,-1,front,half"                  => "line 3: height must be a whole number from 1 up"
  "AMS,R1,B,9223372036854775807,2,front,half" => "line 3: position and height are too large"
  "AMS,R1,B,1,1,side,half"                    => "line 3: face must be front or rear"
  "AMS,R1,B,1,1,front,"                       => "line 3: depth must be full or half"
  "AMS,R1,B,1"                                => "line 3: a row has a different number of cells than the header"
  "AMS,R1,B,1,1,front,half,"                  => "line 3: a row has a different number of cells than the header"
  "AMS,R1,\"B,1,1,front,half"                 => "line 3: a quote isn't closed"
}

test "a row of height 0, at a blank position or 0, is zero-unit whatever its face and depth" {
  (position, height) = (each("", " ", "0", " 0 ", "00"), each("0", " 0 ", "00"))
  sides = each(",", "front,full", "rear,half", "left,vertical")
  expect entries_in(export(["AMS,R1,P,{position},{height},{sides}", "AMS,R1,N/A,,0,,"]))
    == [zero_unit(2, "P"), zero_unit(3, "")]
}

test "any other blank or 0 position or height is refused" {
  bad_position = each(",", "0,", ",2", "0,2", "x,0", "-1,0", "0.0,0", ",0.0", ",0U", ",-1")
  expect row_refusal("AMS,R1,P,{bad_position},front,full")
    == "line 3: position must be a whole number from 1 up"
  expect row_refusal("AMS,R1,P,{each("10,0", "10,")},front,full")
    == "line 3: height must be a whole number from 1 up"
}

test "zero-unit gear needs a site, a rack and all of its cells" {
  expect row_refusal(",R1,P,,0,,") == "line 3: site is blank"
  expect row_refusal("AMS,,P,,0,,") == "line 3: rack is blank"
  expect row_refusal("AMS,R1,P,,0")
    == "line 3: a row has a different number of cells than the header"
}

test "a placeholder is no tag, in any case and with any spaces at its ends" {
  word = each(Placeholder.all).text
  space = each("", " ", "\u{a0}", "\u{200b}")
  tag = "{space}{each(word.upper_ascii(), word.lower_ascii())}{space}"
  expect entries_in(export(["AMS,R1,{tag},1,1,front,half"])) == [entry(2, "", 1, 1, :front, :half)]
}

test "a tag that only contains a placeholder is still a tag" {
  word = each(Placeholder.all).text
  tag = each("{word}-1", "1 {word}", "{word}{word}")
  expect entries_in(export(["AMS,R1,{tag},1,1,front,half"])) == [entry(2, tag, 1, 1, :front, :half)]
}

test "a site or a rack may have a placeholder's name" {
  word = each(Placeholder.all).text
  expect entries_in(export(["{word},{word},A,1,1,front,half"]))
    == [Entry { ..entry(2, "A", 1, 1, :front, :half), site: Name(word), rack: Name(word) }]
  expect row_refusal("{word},,,,,,") == "line 3: rack is blank"
}

test "a placeholder is read as a blank tag is, even in a row that's blank, short or wrong" {
  word = each(Placeholder.all).text
  place = each(0..=6)
  var headings: List<Text> = ["site", "rack", "position", "height", "face", "depth"]
  headings.insert(place, "asset_tag")
  others = each("AMS,R1,1,1,front,half", "AMS,R1,0,1,front,half", ",,,,,", ",R1,,,,", ",,,,,half")
  var cells = "{others},".split(',').map(value => "{value}")
  cells.insert(place, "")
  cells.truncate(each(place + 1..=8))
  with_blank = "{headings.join(",")}\n{cells.join(",")}\n"
  cells[place] = word
  with_word = "{headings.join(",")}\n{cells.join(",")}\n"

  expect refusal(with_word) == refusal(with_blank)
  if refusal(with_blank) == "accepted" { expect entries_in(with_word) == entries_in(with_blank) }
}

const quoted_dittos: List<Text> = [`""`, "“", "”"]

test "a ditto mark for a site, a rack or a tag makes any row bad, with that column's reason" {
  space = each("", " ", "\u{a0}", "\u{200e} ")
  ditto = "\"{space}{each(quoted_dittos)}{space}\""
  rest = each("1,1,front,half", ",0,,", "U1,x,side,deep")
  expect row_refusal("{ditto},,{ditto},{rest}") == "line 3: site is a ditto mark"
  expect row_refusal("AMS,{ditto},{ditto},{rest}") == "line 3: rack is a ditto mark"
  expect row_refusal("AMS,R1,{ditto},{rest}") == "line 3: asset_tag is a ditto mark"
  expect row_refusal("AMS,,{ditto},{rest}") == "line 3: rack is blank"
  expect row_refusal("{ditto},R1,A,{rest},")
    == "line 3: a row has a different number of cells than the header"
}

test "a ditto mark is fine as part of a name, or in a cell that isn't read" {
  ditto = each(quoted_dittos)
  quoted = each("19{ditto}", "{ditto}{ditto}", "{ditto} {ditto}", "'", "\u{3003}")
  name = quoted.replace(`""`, `"`)
  row = [quoted, quoted, quoted, "", "0", ditto, ditto, ditto].map(value => "\"{value}\"").join(",")
  expect entries_in(export_with_notes([row]))
    == [Entry { ..zero_unit(2, name), site: Name(name), rack: Name(name) }]
}
