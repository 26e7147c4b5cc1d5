// Keeps the output folder in step with the journal. All that it writes can be made again from
// there, so the next run mends whatever a crash has left.
import io
import /share/protocol { Name }
import ./delivery { Delivery }
import ./gap_map
import ./journal { Journal }
import ./stretches

// Delivers a file if it's finished. If it fails its check, there's no telling which piece is
// wrong, so all of them are forgotten.
pub fn finish(folder: Path, edit log: Journal, name: Name) -> Delivery {
  claim before Journal.record(_, events) {
    events == [:failed_check(name)]
      and last delivery.deliver(_, _, checked) returned :failed_check
      and checked == name
  }

  outcome = delivery.deliver(folder, log, name)
  match outcome {
    :delivered => {
      size = log.catalog.files[name].current.version.size
      Console.print("delivered {protocol.name_word(name)} ({size.with_noun("byte", "bytes")})")
    }
    :failed_check => {
      Log.line("fieldfetch: {name} doesn't match its digest, and has to be fetched again")
      stretches.write(folder, log, name)  // This clears partial/ of the bytes that are in doubt.
      log.note_failed_check(name)
    }
    :has_gaps | :already_there => {}
  }

  outcome
}

fn write_map(folder: Path, log: Journal) {
  claim before io.save(_, map, _) { map == gap_map.text(log.catalog) }

  io.save("{folder}/gaps.txt", gap_map.text(log.catalog))
}

pub fn update(folder: Path, edit log: Journal) {
  for name in log.take_touched() {
    _ = finish(folder, edit log, name)
    stretches.write(folder, log, name)
  }

  write_map(folder, log)
}
