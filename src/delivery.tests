import system { FakeDisk }
import ./samples { save_forged_piece, save_piece, status_of }

with Fs, Disk, FileInfo, FileControl = FakeDisk.new()

// Saves all of a new file named a, and delivers it.
fn fetch_whole(edit log: Journal, contents: Str) -> Delivery {
  log.note_seen([status_of("a", contents)])
  save_piece(edit log, "a", contents, 0, contents.size)
  deliver("out", log, "a")
}

test "a file gets its final name with its last piece" {
  var log = Journal.open("out")
  log.note_seen([status_of("a", "abcd"), status_of("empty", "")])
  save_piece(edit log, "a", "abcd", 1, 4)
  expect deliver("out", log, "a") is :has_gaps and not io.exists("out/files/a")

  save_piece(edit log, "a", "abcd", 0, 1)
  expect deliver("out", log, "a") is :delivered and io.read_text("out/files/a") == "abcd"
  expect deliver("out", log, "a") is :already_there
  expect deliver("out", log, "empty") is :delivered and io.read_text("out/files/empty") == ""
}

test "a file that has grown keeps its shorter copy until the rest has come" {
  var log = Journal.open("out")
  _ = fetch_whole(edit log, "abcd")
  log.note_seen([status_of("a", "abcdef", 4)])
  expect deliver("out", log, "a") is :has_gaps and io.read_text("out/files/a") == "abcd"

  save_piece(edit log, "a", "abcdef", 4, 6)
  expect deliver("out", log, "a") is :delivered and io.read_text("out/files/a") == "abcdef"
  expect not io.exists("out/earlier")
}

test "whatever had the name before is moved, and not overwritten" {
  Fs.write_file("out/files/a", "mine")
  var log = Journal.open("out")
  for contents in ["abcd", "ab"] { expect fetch_whole(edit log, contents) is :delivered }
  expect io.read_text("out/earlier/a/1") == "mine" and io.read_text("out/earlier/a/2") == "abcd"
  expect io.read_text("out/files/a") == "ab"
}

test "wrong bytes under a right checksum are caught by the file's digest" {
  var log = Journal.open("out")
  log.note_seen([status_of("a", "abcd")])
  save_forged_piece(edit log, "a", "abcX", 0, 4)
  expect deliver("out", log, "a") is :failed_check and not io.exists("out/files/a")
}

test "a replaced file keeps its old copy if there's no room for the new one" {
  var log = Journal.open("out")
  _ = fetch_whole(edit log, "abcd")
  log.note_seen([status_of("a", "wxyz")])
  save_piece(edit log, "a", "wxyz", 0, 4)
  Fs.free_bytes = 0
  expect deliver("out", log, "a") fails io.Error { reason: :full, .. }
  expect io.read_text("out/files/a") == "abcd"
}
