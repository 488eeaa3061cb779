// A slow, plain version of the whole audit, which calls nothing of the program's. There are few
// values of each kind, so that generated rows often meet.
import ./samples { Placeholder, export }

pub type File = a | b | c
type Site = ams | fra
type Rack = r1 | r2
type Tag = t1 | t2 | t3
type Face = front | rear
type Depth = full | half
type Position = Int where 1 <= it <= 5
type Height = Int where 1 <= it <= 3

// A zero-unit row is written with a height of 0, and with no position or 0.
pub type Kind = mounted | zero_unit(has_position: Bool)

pub data Row {
  kind: Kind,  // The row's Step decides this.
  file: File,
  site: Site,
  rack: Rack,
  tag: Tag?,
  placeholder: Placeholder?,  // what's written if there's no tag
  position: Position,
  height: Height,
  face: Face,
  depth: Depth,
}

// Independent rows seldom make the two faces of a device, so a step can list both.
pub type Step =
  | one(Row)
  | both_faces(Row, rear_position: Position?)
  | zero_unit(Row, has_position: Bool)

pub fn rows_of(steps: [Step]) -> List<Row> {
  var rows = List<Row>()
  for step in steps {
    match step {
      :one(row) => rows.push(Row { ..row, kind: :mounted })
      :both_faces(row, moved) => {
        front = Row { ..row, kind: :mounted, depth: :full, face: :front }
        rows.push(front)
        rows.push(Row { ..front, face: :rear, position: moved else row.position })
      }
      :zero_unit(row, has_position) => rows.push(Row { ..row, kind: :zero_unit(has_position) })
    }
  }

  rows
}

pub fn file_text(rows: [Row], file: File) -> Text {
  lines = rows.filter(row => row.file == file).map(row => {
    tag = row.tag?.name else row.placeholder?.text else ""
    size = match row.kind {
      :mounted => "{row.position},{row.height}"
      :zero_unit(has_position) => if has_position { "0,0" } else { ",0" }
    }

    "{row.site},{row.rack},{tag},{size},{row.face},{row.depth}"
  })

  export(lines.map(line => line[..]))
}

data Line { number: Int, row: Row }

fn units(row: Row) -> List<Int> {
  if row.kind is :zero_unit(_) { [] } else { List.filled_by(row.height, i => row.position + i) }
}

fn same_rack(a: Row, b: Row) -> Bool { a.site == b.site and a.rack == b.rack }

fn collide(a: Row, b: Row) -> Bool {
  same_rack(a, b)
    and units(a).any(unit => units(b).has(unit))
    and (a.face == b.face or a.depth == :full or b.depth == :full)
}

fn can_join(front: Row, rear: Row, must_agree: Bool) -> Bool {
  front.file == rear.file
    and front.kind == :mounted
    and rear.kind == :mounted
    and same_rack(front, rear)
    and front.tag == rear.tag
    and front.face == :front
    and rear.face == :rear
    and front.depth == :full
    and rear.depth == :full
    and (units(front) == units(rear) or (not must_agree and front.tag is not none))
}

// Each device is a list of its lines, with the front first.
fn devices_of(rows: [Row]) -> List<List<Line>> {
  var found = List<List<Line>>()
  for i, row in rows {
    found.push([Line { number: 2 + rows[..i].count(other => other.file == row.file), row }])
  }

  for must_agree in [true, false] {
    for i in 0..found.size {
      for j in 0..found.size {
        if found[i].size == 1
            and found[j].size == 1
            and can_join(found[i][0].row, found[j][0].row, must_agree) {
          rear = found[j].remove(0)
          found[i].push(rear)
        }
      }
    }
  }

  found.filter(lines => lines.size > 0).sorted_by(lines => {
    first = lines[0]
    lowest = lines.flat_map(line => units(line.row)).min() else 0
    (first.row.site.name, first.row.rack.name, lowest, first.row.file.name, first.number)
  })
}

fn finding(heading: Str, lines: [Line]) -> Text {
  var text = "{heading}\n"
  for line in lines {
    row = line.row
    top = if row.height == 1 { "" } else { "-U{row.position + row.height - 1}" }
    text += "  site {row.site}, rack {row.rack}, line {line.number} of {row.file}: "
    text += "{row.tag?.name else "no tag"}, "
    text += match row.kind {
      :zero_unit(_) => "zero-unit\n"
      else => "U{row.position}{top} {row.face}, {row.depth} depth\n"
    }
  }

  text + "\n"
}

// Returns the report on all three files, and the exit code.
pub fn expected(rows: [Row]) -> (Text, Int) {
  all = devices_of(rows)
  var duplicates = List<Text>(), overlaps = List<Text>(), mismatches = List<Text>()
  for tag in Tag.all {
    tagged = all.filter(lines => lines[0].row.tag == tag)
    if tagged.size > 1 {
      duplicates.push(finding("Duplicate tag {tag}", tagged.flatten()))
    }
  }

  for i, device in all {
    for other in all[i + 1..] {
      if device.any(a => other.any(b => collide(a.row, b.row))) {
        overlaps.push(finding("Overlapping devices", device + other))
      }
    }

    if device.any(line => units(line.row) != units(device[0].row)) {
      mismatches.push(finding("Front and rear disagree", device))
    }
  }

  findings = (duplicates + overlaps + mismatches).join("")
  summary = "Audited {all.size.with_noun("device", "devices")} in 3 files: "
    + "{duplicates.size.with_noun("duplicate tag", "duplicate tags")}, "
    + "{overlaps.size.with_noun("overlap", "overlaps")}, "
    + "{mismatches.size.with_noun("face mismatch", "face mismatches")}.\n"
  (findings + summary, if findings.is_empty() { 0 } else { 1 })
}
