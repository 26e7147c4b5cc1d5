// The user's copies of the station's files. They may be stale, cut short or damaged, and may change
// at any time. Nothing here changes them.
import io
import sha256 { Sha256 }
import /share/protocol { Name, Version }

// A regular file, by its path in the archive. `version` is what it held when it was hashed, if it
// could be read.
data FileCopy { path: Text, stat: io.Stat, is_hashed: Bool = false, version: Version? = none }

// The maps hold positions in `copies`. An archive can hold years of data, so a copy is hashed only
// once it fits a file, and is in `by_version` from then on.
pub type Archive {
  folder: io.Folder? = none,
  copies: List<FileCopy> = [],
  by_name: Map<Text, List<Size>> = Map(),
  unhashed_by_size: Map<Int, List<Size>> = Map(),
  by_version: Map<Version, List<Size>> = Map(),
}

pub fn Archive.empty() -> Archive { Archive {} }

fn warn(failure: io.Error) {
  Log.line("fieldfetch: passed over in the archive: {failure}")
}

// `Folder.walk` would give up on a whole folder for one entry that can't be looked at.
fn list_copies(folder: io.Folder) -> List<FileCopy> {
  var copies = List<FileCopy>(), paths = folder.list_names()
  while paths.pop() is some(path) {
    {
      stat = folder.stat(path) else continue
      if stat.kind is :folder {
        paths.append(folder.list_names(path).map(name => "{path}/{name}"))
      }

      if stat.kind is :file { copies.push(FileCopy { path, stat }) }
    } catch failure {
      warn(failure)
    }
  }

  copies
}

// Lists the copies, and reads none.
pub fn Archive.open(path: Path) -> Archive {
  folder = io.Folder.open_to_read(path)
  copies = list_copies(folder)
  var by_name = Map<Text, List<Size>>(), unhashed_by_size = Map<Int, List<Size>>()
  for at, found in copies {
    by_name.get_or_insert(found.path.cut_last('/').1 else found.path, []).push(at)
    unhashed_by_size.get_or_insert(found.stat.size, []).push(at)
  }

  Archive { folder, copies, by_name, unhashed_by_size }
}

// Has the copies with this name hashed again, if their size or time has changed.
pub fn Archive.look_again(edit self, name: Name) {
  folder = @folder else return
  named = @by_name.get(name) else return
  for at in named {
    path = @copies[at].path
    found = folder.stat(path) catch failure {
      warn(failure)
      continue
    }

    if found is some(stat) and stat.kind is :file and stat != @copies[at].stat {
      @copies[at] = FileCopy { path, stat }
      @unhashed_by_size.get_or_insert(stat.size, []).push(at)
    }
  }
}

fn Archive.open_copy(self, at: Size) -> io.File {
  folder = @folder else panic("an archive with copies has a folder")
  folder.open(@copies[at].path)
}

fn Archive.hash(edit self, at: Size) {
  if @copies[at].is_hashed { return }
  @copies[at].is_hashed = true
  var hash = Sha256.new()
  @open_copy(at).read_with(chunk => hash.add(chunk)) catch failure { return warn(failure) }
  version = Version { size: hash.size(), digest: hash.digest() }
  @copies[at].version = version
  @by_version.get_or_insert(version, []).push(at)
}

fn Archive.unhashed_start(self, name: Name, size: Size) -> Size? {
  named = try @by_name.get(name)
  named.first_where(at => @copies[at].stat.size < size and not @copies[at].is_hashed)
}

// Hashes one more of the copies that have a file's size, or that have its name and are shorter.
// Returns false if none is left.
pub fn Archive.hash_next(edit self, name: Name, size: Size) -> Bool {
  at = @unhashed_start(name, size) else {
    edit same_size = @unhashed_by_size.get(size) else return false
    same_size.pop() else return false
  }

  @hash(at)
  true
}

// Whether a copy has this version of a file, or one that fits it has yet to be hashed.
pub fn Archive.may_have(self, name: Name, version: Version) -> Bool {
  @unhashed_start(name, version.size) is not none
    or (@unhashed_by_size.get(version.size) is some(same_size) and not same_size.is_empty())
    or (@by_version.get(version) is some(found) and found.any(at => @copies[at].version == version))
}

// What the copies with this name held, of those that have been hashed.
pub fn Archive.versions_of(self, name: Name) -> List<Version> {
  named = @by_name.get(name) else return []
  named.filter_map(at => @copies[at].version)
}

// Fails with `changed` unless the copy still begins with that version.
fn Archive.read_copy(self, at: Size, version: Version) -> List<u8> {
  file = @open_copy(at)
  contents = file.read_exact(0, version.size) else fail file.error(:changed)
  if Version.of(contents) != version { fail file.error(:changed) }
  contents
}

// Returns a version's bytes, if a copy that has been hashed still has them. One that doesn't is
// forgotten.
pub fn Archive.read(edit self, version: Version) -> List<u8>? {
  claim if result is some(contents) {
    contents.size == version.size and sha256.sha256(contents) == version.digest
  }

  for at in try @by_version.get(version) {
    if @copies[at].version != version { continue }
    return @read_copy(at, version) catch failure {
      warn(failure)
      @copies[at].version = none
      continue
    }
  }

  none
}
