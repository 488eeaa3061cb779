import tasks
import ./samples { Placeholder, entry, export, export_with_notes, invisible, zero_unit }

pub fn parsed(file: Str, text: Str) -> Export { Export(file, parse(text).entries) }

pub fn entries_in(text: Str) -> List<Entry> { parse(text).entries }

pub fn refusal(text: Str) -> Text {
  _ = entries_in(text) catch problem { return "{problem.line}: {problem.reason}" }
  "accepted"
}

pub fn row_refusal(row: Str) -> Text { refusal(export(["AMS,R1,A,1,1,front,half", row])) }

// Gives the lines that are read and the rows that are skipped, or else why the file fails.
pub fn when_skipping(text: Str) -> Text {
  found = parse(text, skip_bad_rows: true) catch problem {
    return "{problem.line}: {problem.reason}"
  }

  skipped = found.skipped.map(row => ", skipped {row.line}: {row.reason}")
  "read {found.entries.map(row => row.line)}{skipped.join("")}"
}

pub const good_row = "AMS,R1,A,1,1,front,half"

test "each row is an entry" {
  expect entries_in(export(["AMS,R1,A,10,2,front,full", "AMS,R1,,3,1,rear,half"]))
    == [entry(2, "A", 10, 11, :front, :full), entry(3, "", 3, 3, :rear, :half)]
  expect entries_in(export([])).is_empty()
}

// It has a byte-order mark, CR LF, blank rows, stray spaces, and a cell that takes two lines.
const from_spreadsheet = "\u{feff}Depth,Face,Notes, Site ,Rack,Asset_Tag,Position,Height\r\n"
  + "Full,FRONT,\"two,\r\nlines\", AMS ,R1,A\u{a0}, 10 ,2\r\n"
  + "\r\n,,,,,,,\r\n"
  + "half,rear,,AMS,R1,B,3,1"

test "a spreadsheet's export is read, with the lines that an editor shows" {
  expect entries_in(from_spreadsheet)
    == [entry(2, "A", 10, 11, :front, :full), entry(6, "B", 3, 3, :rear, :half)]
}

test row_refusal {
  " ,R1,B,1,1,front,half"                     => "3: site is blank"
  "AMS,,B,1,1,front,half"                     => "3: rack is blank"
  "AMS,R1,B,0,1,front,half"                   => "3: position must be a whole number from 1 up"
  "AMS,R1,B,1.5,1,front,half"                 => "3: position must be a whole number from 1 up"
  "AMS,R1,B,1,-1,front,half"                  => "3: height must be a whole number from 1 up"
  "AMS,R1,B,9223372036854775807,2,front,half" => "3: position and height are too large"
  "AMS,R1,B,1,1,side,half"                    => "3: face must be front or rear"
  "AMS,R1,B,1,1,front,"                       => "3: depth must be full or half"
  "AMS,R1,B,1"                                => "3: a row has a different number of cells than the header"
  "AMS,R1,B,1,1,front,half,"                  => "3: a row has a different number of cells than the header"
  "AMS,R1,\"B,1,1,front,half"                 => "3: a quote isn't closed"
}

test "a row of height 0, at a blank position or 0, is zero-unit whatever its face and depth" {
  (position, height) = (each("", " ", "0", " 0 ", "00"), each("0", " 0 ", "00"))
  sides = each(",", "front,full", "rear,half", "left,vertical")
  expect entries_in(export(["AMS,R1,P,{position},{height},{sides}", "AMS,R1,N/A,,0,,"]))
    == [zero_unit(2, "P"), zero_unit(3, "")]
}

test "any other blank or 0 position or height is refused" {
  bad_position = each(",", "0,", ",2", "0,2", "x,0", "-1,0", "0.0,0", ",0.0", ",0U", ",-1")
  expect row_refusal("AMS,R1,P,{bad_position},front,full")
    == "3: position must be a whole number from 1 up"
  expect row_refusal("AMS,R1,P,{each("10,0", "10,")},front,full")
    == "3: height must be a whole number from 1 up"
}

test "zero-unit gear needs a site, a rack and all of its cells" {
  expect row_refusal(",R1,P,,0,,") == "3: site is blank"
  expect row_refusal("AMS,,P,,0,,") == "3: rack is blank"
  expect row_refusal("AMS,R1,P,,0") == "3: a row has a different number of cells than the header"
}

test "a placeholder is no tag, in any case and with any spaces at its ends" {
  word = each(Placeholder.all).text
  space = each("", " ", "\u{a0}", "\u{200b}")
  tag = "{space}{each(word.upper_ascii(), word.lower_ascii())}{space}"
  expect entries_in(export(["AMS,R1,{tag},1,1,front,half"])) == [entry(2, "", 1, 1, :front, :half)]
}

test "a tag that only contains a placeholder is still a tag" {
  word = each(Placeholder.all).text
  tag = each("{word}-1", "1 {word}", "{word}{word}")
  expect entries_in(export(["AMS,R1,{tag},1,1,front,half"])) == [entry(2, tag, 1, 1, :front, :half)]
}

test "a site or a rack may have a placeholder's name" {
  word = each(Placeholder.all).text
  expect entries_in(export(["{word},{word},A,1,1,front,half"]))
    == [Entry { ..entry(2, "A", 1, 1, :front, :half), site: Name(word), rack: Name(word) }]
  expect row_refusal("{word},,,,,,") == "3: rack is blank"
}

test "a placeholder is read as a blank tag is, even in a row that's blank, short or wrong" {
  word = each(Placeholder.all).text
  place = each(0..=6)
  var headings: List<Text> = ["site", "rack", "position", "height", "face", "depth"]
  headings.insert(place, "asset_tag")
  others = each("AMS,R1,1,1,front,half", "AMS,R1,0,1,front,half", ",,,,,", ",R1,,,,", ",,,,,half")
  var cells = "{others},".split(',').map(value => "{value}")
  cells.insert(place, "")
  cells.truncate(each(place + 1..=8))
  with_blank = "{headings.join(",")}\n{cells.join(",")}\n"
  cells[place] = word
  with_word = "{headings.join(",")}\n{cells.join(",")}\n"

  expect refusal(with_word) == refusal(with_blank)
  if refusal(with_blank) == "accepted" { expect entries_in(with_word) == entries_in(with_blank) }
}

test "a damaged export doesn't hang or crash the parser" (position: u16, new_byte: u8?) {
  var input = copy from_spreadsheet.bytes
  index = Int(position) % input.size
  if new_byte is some(byte) { input[index] = byte } else { input.truncate(index) }
  _ = tasks.isolated(
    limits: tasks.Limits { cpu: :total(1s), memory: 1 << 28 },
    () => refusal(input.utf8_lossy()) + when_skipping(input.utf8_lossy()),
  )
}

test "a bad row is skipped for the reason that would fail its file" {
  row = each(
    " ,R1,B,1,1,front,half",
    "AMS,,B,,0,,",
    "AMS,R1,B,U12,1,front,half",
    "AMS,R1,B,1,0,front,half",
    "AMS,R1,B,9223372036854775807,2,front,half",
    "AMS,R1,B,1,1,back,deep",
    "AMS,R1,B,1,1,front,3/4",
    "AMS,R1,B,1,1,front,half,",
    "Total: 9",
    `AMS,R1,"B,1,1,front,half,a,b,c"`,
    "AMS,R1,\"B\r1\",1",
  )
  expect when_skipping(export([good_row, row, good_row]))
    == "read [2, 4], skipped {row_refusal(row)}"
}

test "a bad row of several lines is skipped by its first line" {
  expect when_skipping(export(["AMS,R1,\"a,b,c\n,d,e\",1,two,front,half", good_row]))
    == "read [4], skipped 2: height must be a whole number from 1 up"
}

test "the first problem that leaves the rows unclear fails the file, even after a bad row" {
  unclear = each(
    `AMS,R1,19" shelf,1,1,front,half`,
    `AMS,R1,"B"x,1,1,front,half`,
    `AMS,R1,"B,1,1,front,half`,
    "AMS,R1,B\r,1,1,front,half",
    "AMS,R1,\"B\n\",1,1,front",
    "AMS,R1,\"B\n\",1,1,front,half,",
    "AMS,R1,\"B,,,\n,,,\",x,1,front,half",
  )
  expect row_refusal(unclear).starts_with("3: ")
  expect when_skipping(export(["Total: 9", unclear, "later\rproblem"])) == row_refusal(unclear)
}

// What's read from an export, or why it's refused.
fn reading(text: Str) -> (List<Entry>, Text) {
  (parse(text, skip_bad_rows: true).entries catch _ { [] }, when_skipping(text))
}

test "no invisible character changes what's read, wherever it is in a cell's text" {
  // Each ~ is a place in a cell's text. The last two exports have no header.
  pieces = each(
    export(["~A~,~ ~e~\u{301}~ ~,~N~/~A~,~1~0~,~2~,~re~ar~,~ha~lf~", "~", "~,~ ~,~-~"]),
    export([`"~A~","~1~""~","~a~,~b~",~,~0~,~,~`, "A,R,\"~a~\r~\n~b~\",~0~0~,0,,", "~,R,~"]),
    "~\n~si~te~,rack,asset_~tag,position,height,face,depth,~,\"~Si~te~ 2\"\nA,R,T,,0,,,,",
    "site,~Si~te~\n",
    "~\n~\n~\r\n~",
    "\n~ ~,~\n\n\"~\"\n~\n",
  )
    .split('~')
    .list()
  plain = reading(pieces.join(""))
  for mark in invisible.chars {
    expect reading(pieces.join("{mark}")) == plain
    for at in 1..pieces.size {
      expect reading("{pieces[..at].join("")}{mark}{pieces[at..].join("")}") == plain
    }
  }
}

test "an invisible character outside a cell's quotes is in no cell's text, and fails the file" {
  expect row_refusal("AMS,R1,\u{200e}\"B\",1,1,front,half")
    == "3: an unquoted cell contains a quote"
  expect row_refusal("AMS,R1,\"B\"\u{200e},1,1,front,half")
    == "3: there's text after a cell's closing quote"
}

const quoted_dittos: List<Text> = [`""`, "“", "”"]

test "a ditto mark for a site, a rack or a tag makes any row bad, with that column's reason" {
  space = each("", " ", "\u{a0}", "\u{200e} ")
  ditto = "\"{space}{each(quoted_dittos)}{space}\""
  rest = each("1,1,front,half", ",0,,", "U1,x,side,deep")
  expect row_refusal("{ditto},,{ditto},{rest}") == "3: site is a ditto mark"
  expect row_refusal("AMS,{ditto},{ditto},{rest}") == "3: rack is a ditto mark"
  expect row_refusal("AMS,R1,{ditto},{rest}") == "3: asset_tag is a ditto mark"
  expect row_refusal("AMS,,{ditto},{rest}") == "3: rack is blank"
  expect row_refusal("{ditto},R1,A,{rest},")
    == "3: a row has a different number of cells than the header"
}

test "a ditto mark is fine as part of a name, or in a cell that isn't read" {
  ditto = each(quoted_dittos)
  quoted = each("19{ditto}", "{ditto}{ditto}", "{ditto} {ditto}", "'", "\u{3003}")
  name = quoted.replace(`""`, `"`)
  row = [quoted, quoted, quoted, "", "0", ditto, ditto, ditto].map(value => "\"{value}\"").join(",")
  expect entries_in(export_with_notes([row]))
    == [Entry { ..zero_unit(2, name), site: Name(name), rack: Name(name) }]
}
