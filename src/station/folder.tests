import system { FakeDisk }

fn logger_disk() -> FakeDisk {
  var disk = FakeDisk.new()
  disk.write_file("logs/b", "0123456789")
  disk.write_file("logs/a", "")
  disk.write_file("logs/c", "c")
  disk.write_file("logs/below/d", "d")
  disk
}

with Fs, Disk, FileInfo, FileControl = logger_disk()

fn piece_of_b(contents: Str, offset: Size, bytes: Str) -> Reply {
  checksum = protocol.checksum(bytes)
  :piece(Piece { name: "b", version: Version.of(contents), offset, bytes: bytes.bytes, checksum })
}

test "regular files are listed by name, a page at a time" {
  var folder = Folder.new("logs")
  :page(first) = folder.answer(:list(2, none)) else panic("expected a page")
  expect first.files.map(file => file.name()) == ["a", "b"] and first.has_more
  expect first.files[1] is :file(entry) and entry.version == Version.of("0123456789")

  :page(second) = folder.answer(:list(2, "b")) else panic("expected a page")
  expect second.files.map(file => file.name()) == ["c"] and not second.has_more
}

test "a range is printed, as far as the file goes" {
  var folder = Folder.new("logs")
  expect folder.answer(:read("b", 2, 3, none)) == piece_of_b("0123456789", 2, "234")
  expect folder.answer(:read("b", 8, 5, none)) == piece_of_b("0123456789", 8, "89")
  expect folder.answer(:read("b", 11, 1, none)) is :error(_)
  expect folder.answer(:read("b", 0, 32_769, none)) is :error(_)
  expect folder.answer(:read("below", 0, 1, none)) == :missing("below")
}

test "a piece keeps its version as the file grows, but not when it's replaced" {
  var folder = Folder.new("logs")
  expect folder.answer(:read("b", 0, 2, 10)) == piece_of_b("0123456789", 0, "01")
  io.save("logs/b", "0123456789 and more")
  expect folder.answer(:read("b", 0, 2, 10)) == piece_of_b("0123456789", 0, "01")
  io.save("logs/b", "012345678X and more")
  expect folder.answer(:read("b", 0, 2, 10)) == piece_of_b("012345678X", 0, "01")
  io.save("logs/b", "012")
  expect folder.answer(:read("b", 0, 2, 10)) is :status(now) and now.prefix == Version.of("012")
  io.remove("logs/b")
  expect folder.answer(:read("b", 0, 2, 10)) == :missing("b")
}

test "a status has the digests of the file and of its start" {
  var folder = Folder.new("logs")
  :status(status) = folder.answer(:stat("b", 4)) else panic("expected a status")
  expect status.entry.version == Version.of("0123456789") and status.prefix == Version.of("0123")
}

test "a file that can't be read isn't passed off as missing" {
  var folder = Folder.new("logs")
  Fs.denied = ["logs/b"]
  expect folder.answer(:read("b", 0, 1, none)) == :unreadable("b")
  expect folder.answer(:list(1, "a")) is :page(page) and page.files == [:unreadable("b")]
}
