import system { FakeDisk }
import ./samples { save_forged_piece, save_piece, status_of }

with Fs, Disk, FileInfo, FileControl = FakeDisk.new()

test "an unfinished file's stretches can be read, until it's delivered" {
  var log = Journal.open("out")
  log.note_seen([status_of("a", "abcdef")])
  save_piece(edit log, "a", "abcdef", 4, 6)
  save_piece(edit log, "a", "abcdef", 3, 4)
  save_piece(edit log, "a", "abcdef", 0, 1)
  update("out", edit log)
  expect io.list_names("out/partial/a") == ["gen1.0-1", "gen1.3-6"]
  expect io.read_text("out/partial/a/gen1.3-6") == "def"
  expect io.read_text("out/gaps.txt").ends_with("\na 1 partial 4/6 1-3\n")

  save_piece(edit log, "a", "abcdef", 1, 3)
  update("out", edit log)
  expect io.list_names("out/partial").is_empty() and io.read_text("out/files/a") == "abcdef"
}

test "what was saved of a replaced file stays, apart from the new one" {
  var log = Journal.open("out")
  log.note_seen([status_of("a", "abcd")])
  save_piece(edit log, "a", "abcd", 2, 4)
  log.note_seen([status_of("a", "wxyz", 4)])
  save_piece(edit log, "a", "wxyz", 0, 2)
  update("out", edit log)
  expect io.list_names("out/partial/a") == ["gen1.2-4", "gen2.0-2"] and not io.exists("out/files")
}

test "a file that's been removed is delivered again from the journal" {
  var log = Journal.open("out")
  log.note_seen([status_of("a", "abcd")])
  save_piece(edit log, "a", "abcd", 0, 4)
  update("out", edit log)
  _ = take log
  io.remove("out/files/a")

  var reopened = Journal.open("out")
  update("out", edit reopened)
  expect io.read_text("out/files/a") == "abcd"
}

// Leaves the stretch 2-6 of a in partial/, and damages the records that have any of these words.
fn reopen_damaged(words: [Text]) -> Journal {
  var log = Journal.open("out")
  log.note_seen([status_of("a", "abcdef")])
  save_piece(edit log, "a", "abcdef", 4, 6)
  save_piece(edit log, "a", "abcdef", 2, 4)
  update("out", edit log)
  _ = take log

  var records = io.read_text("out/fieldfetch.journal")
  for word in words { records = records.replace(word, "?") }
  Fs.write_file("out/fieldfetch.journal", records)
  Journal.open("out")
}

test "a stretch that has the only copy of a damaged piece stays until that's fetched again" {
  var log = reopen_damaged([`"offset":4`])
  update("out", edit log)
  expect io.list_names("out/partial/a") == ["gen1.2-4", "gen1.2-6"]
  expect io.read_text("out/partial/a/gen1.2-6") == "cdef"

  save_piece(edit log, "a", "abcdef", 5, 6)
  save_piece(edit log, "a", "abcdef", 4, 5)
  save_piece(edit log, "a", "abcdef", 1, 2)
  update("out", edit log)
  expect io.list_names("out/partial/a") == ["gen1.1-6"]
}

test "a stretch that the journal has forgotten isn't taken for part of the next file" {
  var log = reopen_damaged(["seen", "piece"])
  log.note_seen([status_of("a", "uvwxyz")])
  save_piece(edit log, "a", "uvwxyz", 0, 6)
  update("out", edit log)
  expect io.read_text("out/files/a") == "uvwxyz"
  expect io.read_text("out/partial/a/gen1.2-6") == "cdef"
}

test "a file that fails its check leaves no stretch" {
  var log = Journal.open("out")
  log.note_seen([status_of("a", "abcd")])
  save_forged_piece(edit log, "a", "abcX", 2, 4)
  update("out", edit log)
  expect io.list_names("out/partial/a") == ["gen1.2-4"]

  save_piece(edit log, "a", "abcd", 0, 2)
  update("out", edit log)
  expect io.list_names("out/partial").is_empty() and not io.exists("out/files")
}

test "what a user keeps beside the stretches is left alone" {
  var log = Journal.open("out")
  log.note_seen([status_of("a", "abcd")])
  save_piece(edit log, "a", "abcd", each(0, 2), 4)
  mine = "out/partial/a/{each("notes", "gen1.2-4.gz", "copy.2-4", "gen1.02-04", "plots/tilt")}"
  Fs.write_file(mine, "cd")
  update("out", edit log)
  expect Fs.files.get(mine) == "cd".bytes
}

test "a stretch that the journal has forgotten isn't overwritten by one with the same name" {
  var log = reopen_damaged(["seen", "piece"])
  log.note_seen([status_of("a", "uvwxyz")])
  save_piece(edit log, "a", "uvwxyz", 2, 6)
  Fs.write_file("out/partial/a/gen1.2-6.old1", "3456")
  update("out", edit log)
  expect io.read_text("out/partial/a/gen1.2-6") == "wxyz"
  expect io.read_text("out/partial/a/gen1.2-6.old2") == "cdef"
  expect io.read_text("out/partial/a/gen1.2-6.old1") == "3456"

  stretches.write("out", log, "a")
  expect io.list_names("out/partial/a").size == 3
}
