fn Rotations.replace_file(edit self, name: Name, contents: Str, saved_bytes: Size) {
  @note_replaced(
    Replaced { name, position: 0, version: Version.of(contents), saved_bytes },
    @listing,
  )
  @note_start(name, 5, @listing)
}

test "the guess is the shorter file with the most saved bytes, and then the later name" {
  var rotations = Rotations.new()
  rotations.move_to(1)
  rotations.note_start("new", 5, rotations.listing)
  rotations.replace_file("b", "bbb", 3)
  rotations.replace_file("a", "aaaa", 3)
  rotations.replace_file("c", "cccc", 2)
  rotations.replace_file("d", "ddddd", 5)
  expect rotations.guess("new") is none
  rotations.move_to(2)
  expect rotations.guess("new")?.version == Version.of("bbb")
  expect rotations.guess("b")?.version == Version.of("aaaa")
}

test "a file that was replaced in another listing is no guess" {
  var rotations = Rotations.new()
  rotations.move_to(1)
  rotations.note_start("before", 5, rotations.listing)
  rotations.move_to(2)
  rotations.replace_file("a", "aaaa", 4)
  rotations.move_to(3)
  rotations.note_start("after", 5, rotations.listing)
  rotations.move_to(4)
  expect rotations.guess("before") is none and rotations.guess("after") is none
}

test "a journal from before listings were numbered gives no guess" {
  var rotations = Rotations.new()
  rotations.note_start("new", 5, rotations.listing)
  rotations.replace_file("a", "aaaa", 4)
  rotations.move_to(1)
  expect rotations.guess("new") is none
}
