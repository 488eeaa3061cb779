import ./samples { entry }

test Span.from_position {
  10, 1              => Span { bottom: 10, top: 10 }
  10, 2              => Span { bottom: 10, top: 11 }
  0, 1               => none
  1, 0               => none
  Int.max_value(), 2 => none
}

test "entries that only touch don't collide" {
  lower = entry(2, "A", 1, 2, each(Face.all), each(Depth.all))
  upper = entry(3, "B", 3, 4, each(Face.all), each(Depth.all))
  expect not lower.collides_with(upper) and not upper.collides_with(lower)
}

test "entries that share a unit collide, unless they're half depth and back to back" {
  front = entry(2, "A", 1, 2, :front, :half)
  expect front.collides_with(entry(3, "B", 2, 3, :front, :half))
  expect not front.collides_with(entry(3, "B", 2, 3, :rear, :half))

  deep = entry(3, "B", 2, 3, :rear, :full)
  expect front.collides_with(deep) and deep.collides_with(front)
}
