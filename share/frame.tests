const sample: List<Text> = ["piece a 3 1 2", "YmM="]

test "a reply is found among echoes, prompts and late replies" {
  late = encode(1, ["missing a"]) + encode(171, ["missing b"])
  input = "{late}{shell_prompt}read a 1 2 #17\r\n{encode(17, sample)}{shell_prompt}"
  expect decode(17, input) == :intact(sample)
  expect decode(17, late) == :incomplete
}

test "a reply is incomplete until its checksum has come" {
  whole = encode(7, sample)
  expect decode(7, whole[..each(0..whole.size - 2)]) == :incomplete
}

test "a changed, lost or added byte never changes the lines" (position: u8, byte: u8) {
  var input = encode(7, sample).into_bytes()
  at = Int(position) % input.size
  match each("change", "lose", "add") {
    "change" => input[at] = byte
    "lose" => _ = input.remove(at)
    else => input.insert(at, byte)
  }

  if decode(7, input) is :intact(lines) { expect lines == sample }
}

test "damage is reported without waiting for more" {
  expect decode(7, encode(7, sample).replace("YmM", "YmN")) == :damaged
  expect decode(7, encode(7, sample).replace("begin", "bgin")) == :damaged
}

expect split_tag("ls 5 #12") == ("ls 5 ", 12)
expect split_tag("ls 5") == ("ls 5", 0)
expect split_tag("ls #x") == ("ls #x", 0)
