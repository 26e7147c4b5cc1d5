// Answers the console's commands from a folder of files, which may change at any time.
import file_details
import io
import system
import unix
import /share/protocol { Entry, Listed, Name, Page, Piece, Reply, Request, Status, Version }

// A file at one moment. A reply is made from a single snapshot, so that its bytes and its digests
// belong together. `stamp` changes when the file does, and `prefix` is the digest last asked for.
type Snapshot { name: Name, stamp: Stamp, contents: List<u8>, prefix: Version }

data Stamp { inode: Int, size: Int, modified: system.FileTime, changed: system.FileTime }

// `recent` saves reading and hashing a whole file again for each of its pieces.
pub type Folder { path: Path, recent: Snapshot? = none }

pub fn Folder.new(path: Path) -> Folder { Folder { path } }

fn Stamp.of(file: unix.Metadata) -> Stamp {
  Stamp { inode: file.inode, size: file.size, modified: file.modified, changed: file.changed }
}

fn Snapshot.entry(self) -> Entry {
  Entry { name: @name, version: Version.of(@contents), modified: @stamp.modified.seconds }
}

// Returns the version of the first `base` bytes, or of the whole file if it has no more than that.
fn Snapshot.prefix_of(edit self, base: Size?) -> Version {
  size = min(base else @contents.size, @contents.size)
  if @prefix.size != size { @prefix = Version.of(@contents[..size]) }
  @prefix
}

fn Snapshot.status(edit self, base: Size?) -> Status {
  prefix = @prefix_of(base)
  Status { entry: @entry(), prefix }
}

// Like read(2), this returns less than was asked for at the end of the file.
fn Snapshot.read(edit self, offset: Size, length: Size, base: Size?) -> Reply {
  if base is some(size) and size > @contents.size { return :status(@status(base)) }
  if length > protocol.max_piece_bytes { return :error("that's too much to print at once") }
  version = @prefix_of(base)
  if offset > version.size { return :error("that's past the end of the file") }

  bytes = @contents[offset..min(offset + length, version.size)]
  :piece(Piece { name: @name, version, offset, bytes, checksum: protocol.checksum(bytes) })
}

// Returns none unless the name is a regular file's.
fn Folder.stamp(self, name: Name) -> Stamp? {
  metadata = try file_details.metadata("{@path}/{name}", false)
  if metadata.kind is :file { Stamp.of(metadata) } else { none }
}

fn Folder.snapshot(self, name: Name) -> Snapshot? {
  if @stamp(name) is none { return none }
  file = io.open("{@path}/{name}") catch io.Error { reason: :missing, .. } { return none }
  stamp = Stamp.of(file_details.metadata_of(file))
  contents = file.read_exact(0, stamp.size) else fail file.error(:changed)
  Snapshot { name, stamp, contents, prefix: Version.of([]) }
}

fn Folder.listed(self, name: Name) -> Listed? {
  snapshot = @snapshot(name) catch _ { return :unreadable(name) }
  :file((try snapshot).entry())
}

fn Folder.list(self, count: Size, after: Name?) -> Reply {
  if not 1 <= count <= protocol.max_page_files { return :error("that's not a size for a page") }
  names = io.list_names(@path) catch _ { return :error("the files can't be listed") }

  var files = List<Listed>()
  for name in names.filter_map(text => Name.of(text)).sorted() {
    if after is some(cursor) and name <= cursor { continue }
    if files.size == count { return :page(Page { after, files, has_more: true }) }
    if @listed(name) is some(file) { files.push(file) }
  }

  :page(Page { after, files, has_more: false })
}

// A stamp can miss a change within one tick of the disk's clock, so this always reads the file.
fn Folder.stat(edit self, name: Name, base: Size?) -> Reply {
  @recent = @snapshot(name)
  edit snapshot = @recent else return :missing(name)
  :status(snapshot.status(base))
}

fn Folder.read(edit self, name: Name, offset: Size, length: Size, base: Size?) -> Reply {
  is_current = @recent is some(recent) and recent.name == name and @stamp(name) == recent.stamp
  if not is_current { @recent = @snapshot(name) }
  edit snapshot = @recent else return :missing(name)
  snapshot.read(offset, length, base)
}

pub fn Folder.answer(edit self, request: Request) -> Reply {
  match request {
    :list(count, after) => @list(count, after)
    :stat(name, base) => @stat(name, base) catch _ { :unreadable(name) }
    :read(name, offset, length, base) => @read(name, offset, length, base) catch _ {
      :unreadable(name)
    }
  }
}
