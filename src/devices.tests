import ./names { Name }
import ./samples { entry, zero_unit }

// Writes each device as its lines, with `=` between faces that agree and `!` between others.
fn joined(listed: [Entry]) -> Text {
  devices = assemble("ams.csv", listed).sorted_by(device => device.entry.line)
  devices
    .map(device => match device.rear {
      some(rear) =>
        "{device.entry.line}{if device.has_mismatched_faces() { "!" } else { "=" }}{rear.line}"
      none => "{device.entry.line}"
    })
    .join(" ")
}

fn full(line: Size, tag: Str, unit: Int, face: entries.Face) -> Entry {
  entry(line, tag, unit, unit, face, :full)
}

test "a full-depth front and rear with one tag are one device" {
  expect joined([full(2, "A", 1, :front), full(3, "a", 1, :rear)]) == "2=3"
  expect joined([full(2, "A", 1, :rear), full(3, "A", 1, :front)]) == "3=2"
}

test "faces are mismatched if they start or end at different units" {
  expect joined([full(2, "A", 1, :front), full(3, "A", 5, :rear)]) == "2!3"
  expect joined([full(2, "A", 1, :front), entry(3, "A", 1, 2, :rear, :full)]) == "2!3"
}

test "nothing else is joined" {
  other = each(
    full(3, "A", 1, :front),
    full(3, "B", 1, :rear),
    entry(3, "A", 1, 1, :rear, :half),
    Entry { ..full(3, "A", 1, :rear), rack: Name("R2") },
    Entry { ..full(3, "A", 1, :rear), site: Name("FRA") },
  )
  expect joined([full(2, "A", 1, :front), other]) == "2 3"
}

test "two sound devices that share a tag aren't crossed" {
  fronts = [full(2, "A", 1, :front), full(3, "A", 5, :front)]
  rears = [full(4, "A", 5, :rear), full(5, "A", 1, :rear)]
  expect joined([fronts[0], fronts[1], rears[0], rears[1]]) == "2=5 3=4"
}

test "each step of joining goes in the order of the lines" {
  // The first and last fronts are alike, so the step before would list them together.
  (bottom, top, unit) = each((5, 7, 5), (1, 2, 9))
  fronts: List<Entry> = [
    entry(2, "A", 5, 6, :front, :full),
    entry(3, "A", bottom, top, :front, :full),
    entry(4, "A", 5, 6, :front, :full),
  ]
  expect joined(fronts + [full(5, "A", unit, :rear), full(6, "A", unit, :rear)]) == "2!5 3!6 4"
}

test "faces without a tag are joined only if they agree" {
  expect joined([full(2, "", 1, :front), entry(3, "", 1, 2, :rear, :full)]) == "2 3"
  expect joined([full(2, "", 1, :front), full(3, "", 1, :rear)]) == "2=3"
  expect joined([full(2, "", 1, :front), full(3, "", 2, :rear)]) == "2 3"
}

test "zero-unit gear is joined to nothing, and doesn't come between two faces" {
  tag = each("A", "")
  expect joined([zero_unit(2, tag), zero_unit(3, tag)]) == "2 3"
  expect joined([full(2, tag, 1, each(Face.all)), zero_unit(3, tag)]) == "2 3"
  expect joined([full(2, tag, 1, :front), zero_unit(3, tag), full(4, tag, 1, :rear)]) == "2=4 3"
}
