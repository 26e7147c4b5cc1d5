// The commands of a station's console and its replies, as values and as text.
import codec
import crc
import json { Json }
import sha256
import system

// The most that a station prints in reply to one command.
pub const max_piece_bytes = 32_768
pub const max_page_files = 256

const base64_line_width = 76

// A name can't lead out of a folder, and fits in a Linux one.
pub type Name = Text where is_file_name(it)

pub type Digest = [u8; 32]  // SHA-256

// Identifies a file's contents at one time, or their first `size` bytes.
pub data Version is Json { size: Size, digest: Digest }

// `modified` is in seconds since 1970, by the station's clock.
pub data Entry is Json { name: Name, version: Version, modified: Int }

pub type Listed = file(Entry) | unreadable(Name)

// The files whose names come next after `after`, in order.
pub data Page { after: Name?, files: List<Listed>, has_more: Bool }

// A file as it is now, and as much of its start as was asked about, both seen at the same moment.
pub data Status is Json { entry: Entry, prefix: Version }

// Bytes from a file that began with `version` when they were read. `checksum` is their CRC-32.
pub data Piece is Json {
  name: Name,
  version: Version,
  offset: Size,
  bytes: List<u8>,
  checksum: u32,
}

// A `base` is the size that the caller knows the file by. A reply has the digest of that many
// bytes, which stays the same while the file grows. Without one, the whole file is meant.
pub type Request =
  | list(count: Size, after: Name?)
  | stat(name: Name, base: Size?)
  | read(name: Name, offset: Size, length: Size, base: Size?)

pub type Reply =
  | page(Page)
  | status(Status)
  | piece(Piece)
  | missing(Name)
  | unreadable(Name)
  | error(Text)

fn is_file_name(name: Str) -> Bool {
  bytes = system.encode_file_name(name) else return false
  1 <= bytes.size <= 255 and not bytes.has('/') and not bytes.has(0) and name is not "." | ".."
}

pub fn Version.of(contents: [u8]) -> Version {
  Version { size: contents.size, digest: sha256.sha256(contents) }
}

pub fn checksum(bytes: [u8]) -> u32 { crc.crc32(0, bytes) }

pub fn Listed.name(self) -> Name {
  match self {
    :file(entry) => entry.name
    :unreadable(name) => name
  }
}

// Spells a name as one word of printable ASCII.
pub fn name_word(name: Name) -> Text { system.raw_name_bytes(name).percent_encode() }

fn parse_name(word: Str) -> Name? {
  Name.of(system.decode_file_name(try word.bytes.percent_decode()))
}

fn parse_size(word: Str) -> Size? { Size.of(try word.parse_digits(10)) }

fn name_suffix(name: Name?) -> Text {
  if name is some(given) { " {name_word(given)}" } else { "" }
}

fn size_suffix(size: Size?) -> Text {
  if size is some(given) { " {given}" } else { "" }
}

pub fn Request.text(self) -> Text {
  match self {
    :list(count, after) => "ls {count}{name_suffix(after)}"
    :stat(name, base) => "stat {name_word(name)}{size_suffix(base)}"
    :read(name, offset, length, base) =>
      "read {name_word(name)} {offset} {length}{size_suffix(base)}"
  }
}

pub fn Request.parse(line: Str) -> Request? {
  match line.words().list() {
    ["ls"] => :list(max_page_files, none)
    ["ls", count] => :list(try parse_size(count), none)
    ["ls", count, after] => :list(try parse_size(count), try parse_name(after))
    ["stat", name] => :stat(try parse_name(name), none)
    ["stat", name, base] => :stat(try parse_name(name), try parse_size(base))
    ["read", name, offset, length] =>
      :read(try parse_name(name), try parse_size(offset), try parse_size(length), none)
    ["read", name, offset, length, base] => :read(
      try parse_name(name),
      try parse_size(offset),
      try parse_size(length),
      try parse_size(base),
    )
    else => none
  }
}

fn Version.words(self) -> Text { "{@size} {codec.hex(@digest)}" }

fn Version.parse(size: Str, hex: Str) -> Version? {
  bytes = try codec.from_hex(hex)
  var digest: Digest = [0; 32]
  if bytes.size != digest.size { return none }
  for at, byte in bytes { digest[at] = byte }
  Version { size: try parse_size(size), digest }
}

fn Listed.line(self) -> Text {
  match self {
    :file(entry) => "file {name_word(entry.name)} {entry.version.words()} {entry.modified}"
    :unreadable(name) => "unreadable {name_word(name)}"
  }
}

fn Listed.parse(line: Str) -> Listed? {
  match line.words().list() {
    ["file", name, size, digest, modified] => :file(Entry {
      name: try parse_name(name),
      version: try Version.parse(size, digest),
      modified: try modified.to_int(),
    })
    ["unreadable", name] => :unreadable(try parse_name(name))
    else => none
  }
}

fn Page.lines(self) -> List<Text> {
  var lines: List<Text> = ["page {if @has_more { "more" } else { "last" }}{name_suffix(@after)}"]
  for file in @files { lines.push(file.line()) }
  lines
}

fn Page.parse(extent: Str, after: Name?, lines: [Text]) -> Page? {
  if extent is not "more" | "last" { return none }
  var files = List<Listed>()
  for line in lines { files.push(try Listed.parse(line)) }
  Page { after, files, has_more: extent == "more" }
}

fn Piece.lines(self) -> List<Text> {
  range = "{@offset} {@bytes.size} {@checksum.hex(8)}"
  var lines: List<Text> = ["piece {name_word(@name)} {@version.words()} {range}"]
  for line in codec.base64_wrapped(@bytes, base64_line_width).lines() { lines.push(line) }
  lines
}

fn Piece.parse(fields: [Str], lines: [Text]) -> Piece? {
  [name, size, digest, offset, length, sum] = fields else return none
  bytes = try codec.from_base64(lines.join(""))
  if parse_size(length) != bytes.size { return none }
  Piece {
    name: try parse_name(name),
    version: try Version.parse(size, digest),
    offset: try parse_size(offset),
    bytes,
    checksum: try u32.of(try sum.parse_digits(16)),
  }
}

pub fn Reply.lines(self) -> List<Text> {
  match self {
    :page(page) => page.lines()
    :status(status) => ["prefix {status.prefix.words()}", Listed.file(status.entry).line()]
    :piece(piece) => piece.lines()
    :missing(name) => ["missing {name_word(name)}"]
    :unreadable(name) => ["unreadable {name_word(name)}"]
    :error(message) => ["error {message}"]
  }
}

pub fn Reply.parse(lines: [Text]) -> Reply? {
  header = try lines.first()
  if header.strip_prefix("error ") is some(message) { return :error(message) }
  words = header.words().list()
  body = lines[1..]
  match words {
    ["page", extent] => :page(try Page.parse(extent, none, body))
    ["page", extent, after] => :page(try Page.parse(extent, try parse_name(after), body))
    ["prefix", size, digest] => {
      [line] = body else return none
      :file(entry) = try Listed.parse(line) else return none
      :status(Status { entry, prefix: try Version.parse(size, digest) })
    }
    ["piece", ..] => :piece(try Piece.parse(words[1..], body))
    ["missing", name] => :missing(try parse_name(name))
    ["unreadable", name] => :unreadable(try parse_name(name))
    else => none
  }
}
