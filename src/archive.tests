import file_details
import system { FakeDisk }

with Fs, Disk, FileInfo, FileControl = FakeDisk.new()

fn hashed_for(contents: Str) -> Archive {
  var archive = Archive.open("archive")
  while archive.hash_next("a", contents.size) {}
  archive
}

test "links aren't followed" {
  Fs.write_file("elsewhere/a", "tremor")
  io.make_folders("archive")
  file_details.make_symlink("../elsewhere/a", "archive/a")
  file_details.make_symlink("../elsewhere", "archive/more")
  var archive = hashed_for("tremor")
  expect archive.read(Version.of("tremor")) is none
}

test "a copy that changes once it's hashed gives nothing, and another takes its place" {
  for name in ["a", "b"] { Fs.write_file("archive/{name}", "tremor") }
  var archive = hashed_for("tremor")
  (first, second) = each(("a", "b"), ("b", "a"))
  Fs.write_file("archive/{first}", each("tremoR", "trem"))
  expect archive.read(Version.of("tremor")) == "tremor".bytes

  io.remove("archive/{second}")
  expect archive.read(Version.of("tremor")) is none and archive.versions_of("a").is_empty()
}

test "only a copy that fits is opened" {
  for name in ["tremor", "tilt"] {
    Fs.write_file("archive/{name}", name)
    file_details.chmod("archive/{name}", 0)
  }

  _ = hashed_for("tremor")
  expect Log.line.calls.size == 1
}
