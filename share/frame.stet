// Marks off a reply from the echoes, prompts, noise and late replies around it:
//
//   begin #7
//   missing quake.dat
//   end #7 6a8f2c01
//
// The tag repeats the one at the end of the command, and the CRC-32 covers the lines between.
import crc

pub const login_prompt: Str = "login: "
pub const password_prompt: Str = "Password: "
pub const shell_prompt: Str = "station> "
pub const login_refusal: Str = "Login incorrect"

pub const kill_line: u8 = 0x15  // Ctrl-U

pub type Received = incomplete | damaged | intact(List<Text>)

// Returns the keys for a command. They first erase whatever noise has typed at the prompt.
pub fn command_keys(command: Str, tag: Size) -> Text { "{Char(kill_line)}{command} #{tag}\r" }

// A command that has no tag, as when a person types it, gets the tag 0.
pub fn split_tag(line: Str) -> (Str, Size) {
  (command, some(digits)) = line.cut_last('#') else return (line, 0)
  number = digits.parse_digits(10) else return (line, 0)
  (command, Size.of(number) else return (line, 0))
}

fn checksum_word(body: [u8]) -> Text { crc.crc32(0, body).hex(8) }

pub fn encode(tag: Size, lines: [Text]) -> Text {
  var body = ""
  for line in lines { body.add("{line}\r\n") }
  "begin #{tag}\r\n{body}end #{tag} {checksum_word(body)}\r\n"
}

// Looks for the reply with this tag in all that has come since its command was sent.
pub fn decode(tag: Size, input: [u8]) -> Received {
  (head, some(tail)) = input.cut_bytes("end #{tag} ") else return :incomplete
  checksum = tail.slice(0, 8) else return :incomplete
  (_, some(body)) = head.cut_bytes("begin #{tag}\r\n") else return :damaged
  if checksum != checksum_word(body).bytes { return :damaged }
  text = body.utf8() else return :damaged
  :intact(text.lines().map(line => copy line))
}
