// Short ways to build values in tests.
import ./entries { Depth, Entry, Face, Mount, Span }
import ./names { Name }

// An entry in rack R1 of site AMS. An empty tag means that it has none.
pub fn entry(line: Size, tag: Str, bottom: Int, top: Int, face: Face, depth: Depth) -> Entry {
  Entry { ..zero_unit(line, tag), mount: Mount { span: Span { bottom, top }, face, depth } }
}

pub fn zero_unit(line: Size, tag: Str) -> Entry {
  Entry {
    line,
    site: Name("AMS"),
    rack: Name("R1"),
    tag: if tag.is_empty() { none } else { Name(tag) },
    mount: none,
  }
}

// The words that mean "no tag", as README.md lists them.
pub table Placeholder | text: Str {
  n_slash_a           | "N/A"
  failed_lookup       | "#N/A"
  na                  | "NA"
  none_word           | "none"
  null                | "null"
  unknown             | "unknown"
  tbd                 | "TBD"
  dash                | "-"
  question_mark       | "?"
}

// The characters that count for nothing, as README.md lists them.
pub const invisible = "\u{ad}\u{61c}\u{200b}\u{200c}\u{200d}\u{200e}\u{200f}"
  + "\u{202a}\u{202b}\u{202c}\u{202d}\u{202e}\u{2060}\u{2061}\u{2062}\u{2063}\u{2064}"
  + "\u{2065}\u{2066}\u{2067}\u{2068}\u{2069}\u{feff}"

// The text of an export that has these rows, the first of which is on line 2.
pub fn export(rows: [Str]) -> Text { under_header(columns, rows) }

// The same, with a last column of notes.
pub fn export_with_notes(rows: [Str]) -> Text { under_header("{columns},notes", rows) }

const columns = "site,rack,asset_tag,position,height,face,depth"

fn under_header(header: Str, rows: [Str]) -> Text {
  "{header}\n" + rows.map(row => "{row}\n").join("")
}

// The counts in the summary of a report that has no findings.
pub const nothing_found = "0 duplicate tags, 0 overlaps, 0 face mismatches."
