// Stations that misbehave, or that let a test act between two commands.
import io
import server/scenarios { remove_file, write_file }
import /share/frame
import /share/protocol { Piece, Reply, Request }
import ../main as fieldfetch
import ../station/folder { Folder }
import ../station/main as station
import ./harness { fetch_with }

// A station whose replies come from `answer`. It returns when its caller hangs up, before its
// replies would pass `max_bytes`, or once it has sent `max_replies`.
pub fn scripted_station(
  max_bytes: Int? = none,
  max_replies: Int? = none,
  answer: fn(Request) -> Reply fails io.Error,
) -> u8 {
  var input = io.stdin(), bytes_sent = 0, replies = 0
  {
    io.write_stdout(frame.shell_prompt)
    while replies != max_replies and input.read_until('\r') is some(keys) {
      (command, tag) = frame.split_tag(keys[1..].utf8() else panic("commands are text"))
      reply = answer(Request.parse(command) else panic("the line is clean"))
      text = frame.encode(tag, reply.lines())
      bytes_sent += text.size
      if max_bytes is some(limit) and bytes_sent > limit { break }
      io.write_stdout(text)
      replies += 1
    }
  } catch _ {
    return 1
  }

  0
}

// A station that passes each piece through `on_piece` before it sends it.
pub fn watched_station(on_piece: fn(Piece) -> Piece fails io.Error) -> u8 {
  var logs = Folder.new("logs")
  scripted_station(request => {
    reply = logs.answer(request)
    if reply is :piece(piece) { :piece(on_piece(piece)) } else { reply }
  })
}

pub type Fault = wrong_offset | short | wrong_checksum | wrong_bytes

fn Fault.spoil(self, piece: Piece) -> Piece {
  var spoiled = piece
  match self {
    :wrong_offset => spoiled.offset += 1
    :short => _ = spoiled.bytes.pop()
    :wrong_bytes | :wrong_checksum => spoiled.bytes[0] ^= 1
  }

  if self is not :wrong_checksum { spoiled.checksum = protocol.checksum(spoiled.bytes) }
  spoiled
}

// A station that spoils every piece, and sends it in an intact frame.
pub fn faulty_station(fault: Fault) -> u8 { watched_station(piece => fault.spoil(piece)) }

// The station sends wrong bytes under right checksums while there's a file named `faulty`.
pub fn with_sometimes_faulty_station(scene: fn()) {
  scenarios.run(
    fieldfetch.main,
    autostart: false,
    other_programs: _ => {
      is_faulty = io.exists("faulty") catch _ { panic("the disk works") }
      if is_faulty { faulty_station(:wrong_bytes) } else { station.main() }
    },
    scene,
  )
}

pub fn fail_the_check() {
  write_file("faulty", "")
  run = fetch_with()
  expect run.exit_code == 1 and run.stderr.contains("doesn't match its digest")
  remove_file("faulty")
}
