// Says when two names are the same. What was typed is tidied, and then a Name is made from it.
import unicode

// The name of a site, a rack or an asset tag. It's shown as it was written, and compared by `key`.
pub type Name { pub readonly written: Text, pub readonly key: Text }

pub fn Name.new(take written: Text) -> Name { Name { key: unicode.name_key(written), written } }

// The text of a cell, or of --site, as it's compared and shown.
pub fn tidy(value: Str) -> Text {
  // Nearly every cell is ASCII, which has no pasted characters to look for.
  if value.is_ascii() { unicode.trim(value) } else { unicode.trim(without_pasted(value)) }
}

// Drops the invisible characters that come with pasted text, and makes a no-break space plain.
pub fn without_pasted(value: Str) -> Text {
  var plain = ""
  for c in value.chars {
    match c {
      '\u{ad}' | '\u{61c}' | '\u{feff}' => {}
      '\u{200b}'..='\u{200f}' | '\u{202a}'..='\u{202e}' | '\u{2060}'..='\u{2069}' => {}
      '\u{a0}' => plain.push(' ')
      else => plain.push_char(c)
    }
  }

  plain
}

// What sites write for a missing tag. These are in lower case, as a Name's key is.
const placeholders: List<Text> = ["n/a", "#n/a", "na", "none", "null", "unknown", "tbd", "-", "?"]

// Returns none for a blank or a placeholder.
pub fn as_tag(take written: Text) -> Name? {
  tag = Name(written)
  if tag.written.is_empty() or placeholders.has(tag.key) { none } else { tag }
}
