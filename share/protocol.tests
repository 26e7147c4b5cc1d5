test "a request reads back" (request: Request) { expect Request.parse(request.text()) == request }

test "a reply reads back" (reply: Reply) { expect Reply.parse(reply.lines()) == reply }

test "any name is one printable word" (bytes: List<u8>) {
  name = Name.of(system.decode_file_name(bytes)) else return
  expect name_word(name).bytes.all(byte => byte is '!'..='~' and byte != '#' and byte != ':')
  expect parse_name(name_word(name)) == name
}

test "a name that could leave a folder is refused" {
  expect parse_name(each("", ".", "..", "%2E%2E", "a/b", "..%2Fa", "a%00")) is none
  expect parse_name("a".repeat(255)) is not none and parse_name("a".repeat(256)) is none
}

test "a malformed command is refused" {
  line =
    each("", "cat a", "ls -1", "stat", "read a 1", "read a 1 x", "read a 99999999999999999999 1")
  expect Request.parse(line) is none
}

test "a piece is printed as a header and base64, which have to agree on its length" {
  piece = Piece {
    name: "a b",
    version: Version.of("abc"),
    offset: 1,
    bytes: copy "bc".bytes,
    checksum: checksum("bc"),
  }

  digest = "ba7816bf8f01cfea414140de5dae2223b00361a396177a9cb410ff61f20015ad"
  expect Reply.piece(piece).lines() == ["piece a%20b 3 {digest} 1 2 c2a92b38", "YmM="]
  expect Reply.parse(["piece a%20b 3 {digest} 1 3 c2a92b38", "YmM="]) is none
}
