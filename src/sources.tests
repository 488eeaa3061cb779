import system { FakeDisk }

test "a file that never stops changing is unknown, and the others aren't" {
  var looks = 0
  targets = settled(() => {
    looks += 1
    [:stream(1, 7), :stream(1, looks)]
  })

  expect targets == [:stream(1, 7), :unknown("it keeps changing")]
}

test "an inode that holds something else is another file"
    with Fs, Disk, FileInfo, FileControl = FakeDisk.new() {
  io.open_to_write("a").add("one")
  before = target_of("a")
  expect before is :file(_) and before == target_of("./a")

  io.open_to_write("a").add("two")
  expect before != target_of("a")
}
