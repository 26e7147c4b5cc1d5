import system { FakeDisk }

with Fs, Disk, FileInfo, FileControl = FakeDisk.new()

fn new_shell() -> Shell { Shell.new(Account { user: "field", password: "lava" }, ".") }

fn Shell.type_keys(edit self, keys: [u8]) -> Text {
  var screen = ""
  for key in keys { screen.add(@press(key)) }
  screen
}

test "the password isn't echoed, and lets the caller in" {
  var shell = new_shell()
  expect shell.type_keys("field\rlava\r") == "field\r\nPassword: \r\nstation> "
}

test "no command runs after a wrong name or password" {
  var shell = new_shell()
  screen = shell.type_keys(each("field\rash\rls\r", "guest\rlava\rls\r"))
  expect screen.ends_with("Login incorrect\r\nlogin: ls\r\nPassword: ")
}

test "a reply has its command's tag, whatever was typed before" {
  var shell = new_shell()
  screen = shell.type_keys("field\rlava\rnoise" + frame.command_keys("stat a", 9))
  expect frame.decode(9, screen) == :intact(["missing a"])
  expect frame.decode(0, shell.type_keys("stat ab\x7f\r")) == :intact(["missing a"])
  expect frame.decode(3, shell.type_keys("rm a #3\r")) == :intact(["error {help}"])
}

test "exit ends the call" {
  var shell = new_shell()
  _ = shell.type_keys("field\rlava\rexit\r")
  expect shell.has_ended() and shell.type_keys("ls\r") == ""
}

test "the console prints only text, whatever it's sent" (keys: List<u8>) {
  var shell = new_shell()
  expect shell.type_keys(concat(["field\rlava\r", keys, "\r"])).is_ascii()
}
