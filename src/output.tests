import system { FakeDisk }
import ./samples { save_piece, status_of }

with Fs, Disk, FileInfo, FileControl = FakeDisk.new()

test "an unfinished file's stretches can be read, until it's delivered" {
  var log = Journal.open("out")
  log.note_seen([status_of("a", "abcdef")])
  save_piece(edit log, "a", "abcdef", 4, 6)
  save_piece(edit log, "a", "abcdef", 3, 4)
  save_piece(edit log, "a", "abcdef", 0, 1)
  update("out", edit log)
  expect io.list_names("out/partial/a") == ["gen1.0-1", "gen1.3-6"]
  expect io.read_text("out/partial/a/gen1.3-6") == "def"
  expect io.read_text("out/gaps.txt").ends_with("\na 1 partial 4/6 1-3\n")

  save_piece(edit log, "a", "abcdef", 1, 3)
  update("out", edit log)
  expect io.list_names("out/partial").is_empty() and io.read_text("out/files/a") == "abcdef"
}

test "what was saved of a replaced file stays, apart from the new one" {
  var log = Journal.open("out")
  log.note_seen([status_of("a", "abcd")])
  save_piece(edit log, "a", "abcd", 2, 4)
  log.note_seen([status_of("a", "wxyz", 4)])
  save_piece(edit log, "a", "wxyz", 0, 2)
  update("out", edit log)
  expect io.list_names("out/partial/a") == ["gen1.2-4", "gen2.0-2"] and not io.exists("out/files")
}

test "a file that's been removed is delivered again from the journal" {
  var log = Journal.open("out")
  log.note_seen([status_of("a", "abcd")])
  save_piece(edit log, "a", "abcd", 0, 4)
  update("out", edit log)
  _ = take log
  io.remove("out/files/a")

  var reopened = Journal.open("out")
  update("out", edit reopened)
  expect io.read_text("out/files/a") == "abcd"
}
