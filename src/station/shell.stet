// The station's side of a call: a login prompt, and then a prompt for commands.
import /share/frame
import /share/protocol { Reply, Request }
import ./folder { Folder }

const max_line_bytes = 1024  // Like a terminal, the console ignores keys past this.
const backspace: u8 = 0x08
const delete: u8 = 0x7f

const help: Str = "the commands are ls [COUNT [AFTER]], stat NAME [BASE], "
  + "read NAME OFFSET LENGTH [BASE] and exit"

pub data Account { user: Text, password: Text }

type Stage = user | password(user: Text) | commands | ended

pub type Shell { account: Account, folder: Folder, stage: Stage = :user, line: List<u8> = [] }

pub fn Shell.new(account: Account, path: Path) -> Shell {
  Shell { account, folder: Folder.new(path) }
}

pub fn Shell.has_ended(self) -> Bool { @stage is :ended }

pub fn Shell.greeting(self) -> Text { "\r\nField logger console\r\n{@prompt()}" }

fn Shell.prompt(self) -> Str {
  match @stage {
    :user => frame.login_prompt
    :password(_) => frame.password_prompt
    :commands => frame.shell_prompt
    :ended => ""
  }
}

// Takes one key, and returns what the console prints for it.
pub fn Shell.press(edit self, key: u8) -> Text {
  if @has_ended() { return "" }
  if key is '\r' | '\n' {
    line = replace(edit @line, []).utf8_lossy()
    output = @enter(line)
    return "\r\n{output}{@prompt()}"
  }

  echo = @edit_line(key)
  if @stage is :password(_) { "" } else { echo }
}

fn Shell.edit_line(edit self, key: u8) -> Text {
  if key == frame.kill_line {
    if replace(edit @line, []).is_empty() { "" } else { "\r\n{@prompt()}" }
  } else if key == backspace or key == delete {
    if @line.pop() is none { "" } else { "\x08 \x08" }
  } else if key >= ' ' and @line.size < max_line_bytes {
    @line.push(key)
    if key < delete { "{Char(key)}" } else { "?" }
  } else {
    ""
  }
}

fn Shell.enter(edit self, line: Str) -> Text {
  match @stage {
    :user => if not line.is_empty() { @stage = :password(line) }
    :password(user) => {
      is_right = user == @account.user and line == @account.password
      @stage = if is_right { :commands } else { :user }
      if not is_right { return "{frame.login_refusal}\r\n" }
    }
    :commands => return @run(line)
    :ended => {}
  }

  ""
}

fn Shell.run(edit self, line: Str) -> Text {
  if line.is_blank() { return "" }
  if line.trim() == "exit" {
    @stage = :ended
    return ""
  }

  (command, tag) = frame.split_tag(line)
  reply: Reply = if Request.parse(command) is some(request) {
    @folder.answer(request)
  } else {
    :error(help)
  }

  frame.encode(tag, reply.lines())
}
