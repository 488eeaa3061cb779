// A slow, plain version of the whole audit, which calls nothing of the program's. There are few
// values of each kind, so that generated rows often meet.
import ./samples { Placeholder, export }

pub type File = a | b | c
pub type Site = ams | fra
type Rack = r1 | r2
type Tag = t1 | t2 | t3
type Face = front | rear
type Depth = full | half
type Position = Int where 1 <= it <= 5
type Height = Int where 1 <= it <= 3

// A zero-unit row is written with a height of 0, and with no position or 0.
pub type Kind = mounted | zero_unit(has_position: Bool) | bad(Typo)

// What's typed in one of a bad row's cells.
pub table Typo | column: Size | typed: Str | reason: Str {
  site         | 0            | ""         | "site is blank"
  rack         | 1            | " "        | "rack is blank"
  site_ditto   | 0            | `""""`     | "site is a ditto mark"
  rack_ditto   | 1            | " “"       | "rack is a ditto mark"
  tag_ditto    | 2            | "” "       | "asset_tag is a ditto mark"
  position     | 3            | "U1"       | "position must be a whole number from 1 up"
  height       | 4            | "0"        | "height must be a whole number from 1 up"
  face         | 5            | "back"     | "face must be front or rear"
  depth        | 6            | ""         | "depth must be full or half"
  extra_cell   | 6            | "full,"    | "a row has a different number of cells than the header"
}

pub data Row {
  kind: Kind,  // The row's Step decides this.
  file: File,
  site: Site,
  rack: Rack,
  tag: Tag?,
  placeholder: Placeholder?,  // what's written if there's no tag
  position: Position,
  height: Height,
  face: Face,
  depth: Depth,
}

// Independent rows seldom make the two faces of a device, so a step can list both.
pub type Step =
  | one(Row)
  | both_faces(Row, rear_position: Position?)
  | zero_unit(Row, has_position: Bool)

// These are short enough for a test that runs the whole program.
pub type Steps = List<Step> where it.size <= 24
pub type Typos = List<(u8, Typo)> where it.size <= 6

// Spoils some of the rows. Each pair is the index of one, which wraps around, and its typo.
pub fn with_typos(rows: [Row], typos: [(u8, Typo)]) -> List<Row> {
  var spoiled = copy rows
  if rows.is_empty() { return spoiled }
  for (at, typo) in typos { spoiled[Int(at) % rows.size].kind = :bad(typo) }
  spoiled
}

pub fn rows_of(steps: [Step]) -> List<Row> {
  var rows = List<Row>()
  for step in steps {
    match step {
      :one(row) => rows.push(Row { ..row, kind: :mounted })
      :both_faces(row, moved) => {
        front = Row { ..row, kind: :mounted, depth: :full, face: :front }
        rows.push(front)
        rows.push(Row { ..front, face: :rear, position: moved else row.position })
      }
      :zero_unit(row, has_position) => rows.push(Row { ..row, kind: :zero_unit(has_position) })
    }
  }

  rows
}

// Puts all the rows in one rack at full depth, with one tag or none, so that their faces can be
// joined in many ways.
pub fn as_rivals(rows: [Row]) -> List<Row> {
  rows.map(row => {
    tag: Tag? = if row.tag is none { none } else { :t1 }
    Row { ..row, file: :a, site: :ams, rack: :r1, tag, depth: :full }
  })
}

pub fn file_text(rows: [Row], file: File) -> Text {
  lines = rows.filter(row => row.file == file).map(row => {
    tag = row.tag?.name else row.placeholder?.text else ""
    size = match row.kind {
      :mounted | :bad(_) => "{row.position},{row.height}"
      :zero_unit(has_position) => if has_position { "0,0" } else { ",0" }
    }

    var cells =
      "{row.site},{row.rack},{tag},{size},{row.face},{row.depth}".split(',').map(cell => "{cell}")
    if row.kind is :bad(typo) { cells[typo.column] = typo.typed }
    cells.join(",")
  })

  export(lines.map(line => line[..]))
}

data Line { number: Int, row: Row }

fn units(row: Row) -> List<Int> {
  if row.kind is :zero_unit(_) { [] } else { List.filled_by(row.height, i => row.position + i) }
}

fn same_rack(a: Row, b: Row) -> Bool { a.site == b.site and a.rack == b.rack }

fn collide(a: Row, b: Row) -> Bool {
  same_rack(a, b)
    and units(a).any(unit => units(b).has(unit))
    and (a.face == b.face or a.depth == :full or b.depth == :full)
}

// The steps in which faces are joined, in order.
type Joining = same_position_and_height | same_position | the_rest

fn can_join(front: Row, rear: Row, joining: Joining) -> Bool {
  is_close_enough = match joining {
    :same_position_and_height => front.position == rear.position and front.height == rear.height
    :same_position => front.position == rear.position
    :the_rest => true
  }

  front.file == rear.file
    and front.kind == :mounted
    and rear.kind == :mounted
    and same_rack(front, rear)
    and front.tag == rear.tag
    and front.face == :front
    and rear.face == :rear
    and front.depth == :full
    and rear.depth == :full
    and (units(front) == units(rear) or front.tag is not none)
    and is_close_enough
}

// Each device is a list of its lines, with the front first.
fn devices_of(rows: [Row]) -> List<List<Line>> {
  var found = List<List<Line>>()
  for i, row in rows {
    if row.kind is :bad(_) { continue }
    found.push([Line { number: 2 + rows[..i].count(other => other.file == row.file), row }])
  }

  for joining in Joining.all {
    for i in 0..found.size {
      for j in 0..found.size {
        if found[i].size == 1
            and found[j].size == 1
            and can_join(found[i][0].row, found[j][0].row, joining) {
          rear = found[j].remove(0)
          found[i].push(rear)
        }
      }
    }
  }

  found.filter(lines => lines.size > 0).sorted_by(lines => {
    first = lines[0]
    lowest = lines.flat_map(line => units(line.row)).min() else 0
    (first.row.site.name, first.row.rack.name, lowest, first.row.file.name, first.number)
  })
}

fn finding(heading: Str, lines: [Line]) -> Text {
  var text = "{heading}\n"
  for line in lines {
    row = line.row
    top = if row.height == 1 { "" } else { "-U{row.position + row.height - 1}" }
    text += "  site {row.site}, rack {row.rack}, line {line.number} of {row.file}: "
    text += "{row.tag?.name else "no tag"}, "
    text += match row.kind {
      :zero_unit(_) => "zero-unit\n"
      else => "U{row.position}{top} {row.face}, {row.depth} depth\n"
    }
  }

  text + "\n"
}

// Returns the report and the exit code. `named` has each file that has a row, and may have others.
// Any bad rows are skipped. `site` is what's given with --site.
pub fn expected(rows: [Row], named: [File], site: Site?) -> (Text, Int) {
  all = devices_of(rows)
  here = all.filter(lines => site is none or lines[0].row.site == site)
  var duplicates = List<Text>(), overlaps = List<Text>(), mismatches = List<Text>()
  for tag in Tag.all {
    tagged = all.filter(lines => lines[0].row.tag == tag)
    if tagged.size > 1 and tagged.any(lines => here.has(lines)) {
      duplicates.push(finding("Duplicate tag {tag}", tagged.flatten()))
    }
  }

  for i, device in here {
    for other in here[i + 1..] {
      if device.any(a => other.any(b => collide(a.row, b.row))) {
        overlaps.push(finding("Overlapping devices", device + other))
      }
    }

    if device.any(line => units(line.row) != units(device[0].row)) {
      mismatches.push(finding("Front and rear disagree", device))
    }
  }

  var skipped = List<Text>()
  for file in File.all {
    for i, row in rows.filter(row => row.file == file) {
      if row.kind is :bad(typo) {
        skipped.push("Skipped: {file}: line {i + 2}: {typo.reason}\n")
      }
    }
  }

  failed = File.all
    .filter(file => named.has(file) and not rows.any(row => row.file == file))
    .map(file => "Not audited: {file}: there are no rows below the header\n")

  findings = (duplicates + overlaps + mismatches).join("")
  at_site = if site is some(name) { " at site {name}" } else { "" }
  warning = if site is not none and here.is_empty() { "No devices{at_site}\n" } else { "" }
  var summary = "Audited {here.size.with_noun("device", "devices")}{at_site} "
    + "in {(named.size - failed.size).with_noun("file", "files")}: "
    + "{duplicates.size.with_noun("duplicate tag", "duplicate tags")}, "
    + "{overlaps.size.with_noun("overlap", "overlaps")}, "
    + "{mismatches.size.with_noun("face mismatch", "face mismatches")}."
  if not skipped.is_empty() {
    summary += " {skipped.size.with_noun("row", "rows")} skipped."
  }

  if not failed.is_empty() {
    summary += " {failed.size.with_noun("file", "files")} failed."
  }

  problems = (skipped + failed).join("") + warning
  exit_code = if not problems.is_empty() { 2 } else if findings.is_empty() { 0 } else { 1 }
  ("{findings}{problems}{summary}\n", exit_code)
}
