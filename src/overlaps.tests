import ./entries { Entry }
import ./samples { entry }

// Returns the tags of each conflicting pair.
fn conflicts(listed: [Entry]) -> List<Text> {
  rack = devices.assemble("ams.csv", listed)
    .map(device => Frozen.of(device))
    .sorted_by(device => device.lowest_unit())
  tags = rack.map(device => device.entry.tag?.written else "")
  find(rack).map(((lower, upper)) => "{tags[lower]} {tags[upper]}")
}

test "a tall device conflicts with each one beside it, but not with one that it touches" {
  expect conflicts([
    entry(2, "tall", 1, 10, :front, :half),
    entry(3, "low", 2, 2, :front, :half),
    entry(4, "behind", 5, 5, :rear, :half),
    entry(5, "high", 10, 10, :rear, :full),
    entry(6, "above", 11, 11, :front, :half),
  ]) == ["tall low", "tall high"]
}

test "two devices conflict once, however many of their entries collide" {
  expect conflicts([
    entry(2, "A", 1, 2, :front, :full),
    entry(3, "A", 1, 2, :rear, :full),
    entry(4, "B", 2, 3, :front, :full),
    entry(5, "B", 2, 3, :rear, :full),
  ]) == ["A B"]
}

test "mismatched faces take both of their positions, and not the gap between" {
  expect conflicts([
    entry(2, "A", 9, 9, :front, :full),
    entry(3, "A", 1, 2, :rear, :full),
    entry(4, "low", 2, 2, :front, :half),
    entry(5, "gap", 5, 5, :front, :full),
    entry(6, "high", 9, 9, :rear, :half),
  ]) == ["A low", "A high"]
}

expect conflicts([]).is_empty()
