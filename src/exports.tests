import tasks
import ./samples { entry, export, invisible }

pub fn entries_in(text: Str) -> List<Entry> {
  read_rows("ams.csv", text, skip_bad_rows: false).entries
}

pub fn refusal(text: Str) -> Text {
  _ = entries_in(text) catch problem { return problem.reason }
  "accepted"
}

pub fn row_refusal(row: Str) -> Text { refusal(export([good_row, row])) }

// Gives the lines that are read and the rows that are skipped, or else why the file fails.
pub fn when_skipping(text: Str) -> Text {
  found = read_rows("ams.csv", text, skip_bad_rows: true) catch problem { return problem.reason }

  skipped = found.skipped.map(row => ", skipped line {row.line}: {row.reason}")
  "read {found.entries.map(row => row.line)}{skipped.join("")}"
}

// The lines of the rows that are read, and of those that are skipped.
pub fn lines_in(text: Str, skip_bad_rows: Bool) -> (List<Int>, List<Int>) {
  found = read_rows("ams.csv", text, skip_bad_rows)
  (found.entries.map(row => Int(row.line)), found.skipped.map(row => Int(row.line)))
}

pub const good_row = "AMS,R1,A,1,1,front,half"

test "each row is an entry" {
  expect entries_in(export(["AMS,R1,A,10,2,front,full", "AMS,R1,,3,1,rear,half"]))
    == [entry(2, "A", 10, 11, :front, :full), entry(3, "", 3, 3, :rear, :half)]
}

test "an export with no rows is refused, even when bad rows are skipped" {
  text = export([])
  expect refusal(text) == "there are no rows below the header"
  expect when_skipping(text) == refusal(text)
}

// It has a byte-order mark, CR LF, blank rows, stray spaces, and a cell that takes two lines.
const from_spreadsheet = "\u{feff}Depth,Face,Notes, Site ,Rack,Asset_Tag,Position,Height\r\n"
  + "Full,FRONT,\"two,\r\nlines\", AMS ,R1,A\u{a0}, 10 ,2\r\n"
  + "\r\n,,,,,,,\r\n"
  + "half,rear,,AMS,R1,B,3,1"

test "a spreadsheet's export is read, with the lines that an editor shows" {
  expect entries_in(from_spreadsheet)
    == [entry(2, "A", 10, 11, :front, :full), entry(6, "B", 3, 3, :rear, :half)]
}

test "a damaged export doesn't hang or crash the parser" (position: u16, new_byte: u8?) {
  var input = copy from_spreadsheet.bytes
  index = Int(position) % input.size
  if new_byte is some(byte) { input[index] = byte } else { input.truncate(index) }
  _ = tasks.isolated(
    limits: tasks.Limits { cpu: :total(1s), memory: 1 << 28 },
    () => refusal(input.utf8_lossy()) + when_skipping(input.utf8_lossy()),
  )
}

test "a bad row is skipped for the reason that would fail its file" {
  row = each(
    " ,R1,B,1,1,front,half",
    "AMS,,B,,0,,",
    "AMS,R1,B,U12,1,front,half",
    "AMS,R1,B,1,0,front,half",
    "AMS,R1,B,9223372036854775807,2,front,half",
    "AMS,R1,B,1,1,back,deep",
    "AMS,R1,B,1,1,front,3/4",
    "AMS,R1,B,1,1,front,half,",
    "Total: 9",
    `AMS,R1,"B,1,1,front,half,a,b,c"`,
    "AMS,R1,\"B\r1\",1",
  )
  expect when_skipping(export([good_row, row, good_row]))
    == "read [2, 4], skipped {row_refusal(row)}"
}

test "a bad row of several lines is skipped by its first line" {
  expect when_skipping(export(["AMS,R1,\"a,b,c\n,d,e\",1,two,front,half", good_row]))
    == "read [4], skipped line 2: height must be a whole number from 1 up"
}

test "the first problem that leaves the rows unclear fails the file, even after a bad row" {
  unclear = each(
    `AMS,R1,19" shelf,1,1,front,half`,
    `AMS,R1,"B"x,1,1,front,half`,
    `AMS,R1,"B,1,1,front,half`,
    "AMS,R1,B\r,1,1,front,half",
    "AMS,R1,\"B\n\",1,1,front",
    "AMS,R1,\"B\n\",1,1,front,half,",
    "AMS,R1,\"B,,,\n,,,\",x,1,front,half",
  )
  expect row_refusal(unclear).starts_with("line 3: ")
  expect when_skipping(export(["Total: 9", unclear, "later\rproblem"])) == row_refusal(unclear)
}

// What's read from an export, or why it's refused.
fn reading(text: Str) -> (List<Entry>, Text) {
  (read_rows("ams.csv", text, skip_bad_rows: true).entries catch _ { [] }, when_skipping(text))
}

test "no invisible character changes what's read, wherever it is in a cell's text" {
  // Each ~ is a place in a cell's text. The last two exports have no header.
  pieces = each(
    export(["~A~,~ ~e~\u{301}~ ~,~N~/~A~,~1~0~,~2~,~re~ar~,~ha~lf~", "~", "~,~ ~,~-~"]),
    export([`"~A~","~1~""~","~a~,~b~",~,~0~,~,~`, "A,R,\"~a~\r~\n~b~\",~0~0~,0,,", "~,R,~"]),
    "~\n~si~te~,rack,asset_~tag,position,height,face,depth,~,\"~Si~te~ 2\"\nA,R,T,,0,,,,",
    "site,~Si~te~\n",
    "~\n~\n~\r\n~",
    "\n~ ~,~\n\n\"~\"\n~\n",
  )
    .split('~')
    .list()
  plain = reading(pieces.join(""))
  for mark in invisible.chars {
    expect reading(pieces.join("{mark}")) == plain
    for at in 1..pieces.size {
      expect reading("{pieces[..at].join("")}{mark}{pieces[at..].join("")}") == plain
    }
  }
}

test "an invisible character outside a cell's quotes is in no cell's text, and fails the file" {
  expect row_refusal("AMS,R1,\u{200e}\"B\",1,1,front,half")
    == "line 3: an unquoted cell contains a quote"
  expect row_refusal("AMS,R1,\"B\"\u{200e},1,1,front,half")
    == "line 3: there's text after a cell's closing quote"
}
