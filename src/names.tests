import ./samples { invisible }

test "names are compared without regard to case" {
  expect Name("Zürich").key == Name("ZÜRICH").key
  expect Name("R01").key != Name("R1").key
}

test "inside a name, a no-break space is a space, and only the invisible characters are dropped" {
  for code in 0..=0x10ffff {
    c = Char.of(u32(code)) else continue
    expected = if invisible.contains("{c}") {
      "AB"
    } else if c == '\u{a0}' {
      "A B"
    } else {
      "A{c}B"
    }

    expect tidy("A{c}B") == expected
  }
}
