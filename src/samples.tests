// Short ways to build values in tests.
import ./entries { Depth, Entry, Face, Mount, Name, Span }

// An entry in rack R1 of site AMS. An empty tag means that it has none.
pub fn entry(line: Size, tag: Str, bottom: Int, top: Int, face: Face, depth: Depth) -> Entry {
  Entry { ..zero_unit(line, tag), mount: Mount { span: Span { bottom, top }, face, depth } }
}

pub fn zero_unit(line: Size, tag: Str) -> Entry {
  Entry {
    line,
    site: Name("AMS"),
    rack: Name("R1"),
    tag: if tag.is_empty() { none } else { Name(tag) },
    mount: none,
  }
}

// The words that mean "no tag", as README.md lists them.
pub table Placeholder | text: Str {
  n_slash_a           | "N/A"
  na                  | "NA"
  none_word           | "none"
  null                | "null"
  unknown             | "unknown"
  tbd                 | "TBD"
  dash                | "-"
  question_mark       | "?"
}

// The text of an export that has these rows, the first of which is on line 2.
pub fn export(rows: [Str]) -> Text {
  "site,rack,asset_tag,position,height,face,depth\n" + rows.map(row => "{row}\n").join("")
}
