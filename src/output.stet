// Keeps the output folder in step with the journal. All that it writes can be made again from
// there, so the next run mends whatever a crash has left.
import io
import /share/protocol { Name }
import ./delivery { Delivery }
import ./gap_map
import ./journal { Journal }

// Delivers a file if it's finished. If it fails its check, there's no telling which piece is
// wrong, so all of them are forgotten.
pub fn finish(folder: Path, edit log: Journal, name: Name) -> Delivery {
  outcome = delivery.deliver(folder, log, name)
  match outcome {
    :delivered => {
      size = log.catalog.files[name].current.version.size
      Console.print("delivered {protocol.name_word(name)} ({size.with_noun("byte", "bytes")})")
    }
    :failed_check => {
      Log.line("fieldfetch: {name} doesn't match its digest, and has to be fetched again")
      log.note_failed_check(name)
    }
    :has_gaps | :already_there => {}
  }

  outcome
}

// Writes what there is of a name's unfinished generations, with a file for each unbroken stretch,
// so that no filler can be taken for data.
fn write_partial(folder: Path, log: Journal, name: Name) {
  partial: Path = "{folder}/partial/{name}"
  history = log.catalog.files[name]
  var written = Set<Text>()
  for at, saved in history.earlier + [history.current] {
    if saved.is_complete() { continue }
    for span in saved.gaps.present() {
      label = "gen{at + 1}.{span.start}-{span.end}"
      io.make_folders(partial)
      io.save("{partial}/{label}", log.read(saved, span))
      written.add(label)
    }
  }

  if not io.exists(partial) { return }
  for label in io.list_names(partial) {
    if not written.has(label) { io.remove("{partial}/{label}") }
  }

  _ = io.remove_folder_if_empty(partial)
}

pub fn update(folder: Path, edit log: Journal) {
  for name in log.take_changed() {
    _ = finish(folder, edit log, name)
    write_partial(folder, log, name)
  }

  io.save("{folder}/gaps.txt", gap_map.text(log.catalog))
}
