// Gives finished files their final names, in files/.
import io
import sha256
import /share/protocol { Name, Version }
import ./gaps { Span }
import ./journal { Journal }

pub type Delivery = has_gaps | failed_check | delivered | already_there

// Delivers a file if it has no gaps and matches the station's digest.
pub fn deliver(folder: Path, log: Journal, name: Name) -> Delivery {
  claim never uses files except [files.read, install]
  claim before install(_, installed, contents) {
    installed == name
      and log.catalog.files.get(name) is some(history)
      and history.current.is_complete()
      and contents.size == history.current.version.size
      and sha256.sha256(contents) == history.current.version.digest
  }

  claim if succeeds and result is :delivered | :already_there { install returned _ }

  // The check fails only if the file has no gaps, and all of it has been read and doesn't match.
  claim if succeeds { (result is :has_gaps) == not log.catalog.is_complete(name) }
  claim if succeeds and result is :failed_check and log.catalog.files.get(name) is some(history) {
    if history.current.version.size == 0 {
      sha256.sha256([]) != history.current.version.digest
    } else {
      any Journal.read(_, saved, span) returned contents {
        saved == history.current
          and span.size() == saved.version.size
          and (contents.size != saved.version.size
            or sha256.sha256(contents) != saved.version.digest)
      }
    }
  }

  current = log.catalog.files[name].current
  if not current.is_complete() { return :has_gaps }
  size = current.version.size
  contents: List<u8> = if size == 0 { [] } else { log.read(current, Span { start: 0, end: size }) }
  if Version.of(contents) != current.version { return :failed_check }
  install(folder, name, contents)
}

// A run that was killed may have renamed a file without syncing, and a power cut could still undo
// that after this run has reported the file as delivered.
pub fn sync_earlier_renames(folder: Path) {
  if io.exists("{folder}/earlier") { io.sync_tree("{folder}/earlier") }
  if io.exists("{folder}/files") { io.sync("{folder}/files") }
  io.sync(folder)
}

fn install(folder: Path, name: Name, contents: [u8]) -> Delivery {
  // What's written is what was checked, and it wipes out no byte that was found under that name.
  claim never uses files except [files.read, io.make_folders, io.save, io.rename, io.rename_new]
  claim before io.save(_, written, _) { written == contents }
  claim before io.rename(_, _, _) {
    every io.read(_, _) returned existing {
      contents.starts_with(existing) or io.rename_new returned _
    }
  }

  // It succeeds only if it has found these contents in place, or has renamed them into place.
  claim if succeeds {
    io.rename returned _ or any io.read(_, _) returned existing { existing == contents }
  }

  // The old copy stays until the new one is on the disk.
  claim before io.rename(_, _, _) { io.save returned _ }
  claim before io.rename_new(_, _, _) { io.save returned _ }

  path: Path = "{folder}/files/{name}"
  var is_in_the_way = false
  if io.exists(path) {
    existing = io.read(path)
    if existing == contents { return :already_there }

    // Only a longer copy may take a file's place. The station may no longer have any other.
    is_in_the_way = not contents.starts_with(existing)
  }

  // The draft is outside files/, so that not even a crash leaves anything unfinished there.
  draft: Path = "{folder}/fieldfetch.draft"
  io.save(draft, contents)
  io.make_folders("{folder}/files")
  if is_in_the_way { move_to_earlier(folder, name) }
  io.rename(draft, path)
  :delivered
}

fn move_to_earlier(folder: Path, name: Name) {
  earlier: Path = "{folder}/earlier/{name}"
  io.make_folders(earlier)
  var number = 1
  while io.exists("{earlier}/{number}") { number += 1 }
  io.rename_new("{folder}/files/{name}", "{earlier}/{number}")
}
