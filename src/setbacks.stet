// The files that wait for the others, or that are set aside for the next run.
import /share/protocol { Name }
import ./ask
import ./catalog { Catalog }
import ./choice { Choice }
import ./delivery { Delivery }

// A file that's replaced again and again is always the newest, and would hold up all the others.
const max_restarts = 3

// `restarts` counts the times that each file has had to start over since it was last delivered, and
// `own_restarts` those in this run. `set_aside` has the files that this run has given up on.
pub type Setbacks {
  pub readonly restarts: Map<Name, Int>,
  own_restarts: Map<Name, Int> = Map(),
  pub readonly set_aside: Set<Name> = Set(),
}

pub fn Setbacks.resume(restarts: [(Name, Int)]) -> Setbacks {
  Setbacks { restarts: Map.of_pairs(restarts) }
}

// The files not to read for now. One that earlier runs have kept starting over, or that has failed
// its check, waits for the others.
pub fn Setbacks.skipped(self, known: Catalog, chosen: Choice) -> Set<Name> {
  claim every name in @set_aside { result.has(name) }
  claim every name in result {
    @set_aside.has(name)
      or (@restarts.get(name) is some(count) and count > max_restarts)
      or known.has_failed(name)
  }

  var skipped = copy @set_aside
  for name, count in @restarts {
    if count > max_restarts { skipped.add(name) }
  }

  for name in known.ever_failed {
    if known.has_failed(name) { skipped.add(name) }
  }

  if skipped.size > @set_aside.size and ask.newest(known, chosen, skipped, 1) is not none {
    skipped
  } else {
    @set_aside
  }
}

pub fn Setbacks.note_restart(edit self, name: Name) {
  @restarts.increment(name)
  @own_restarts.increment(name)
  if @own_restarts[name] > max_restarts { @give_up_on(name, "it keeps being replaced") }
}

pub fn Setbacks.note_unreadable(edit self, name: Name) {
  @give_up_on(name, "the station can't read it")
}

pub fn Setbacks.note_delivery(edit self, name: Name, outcome: Delivery) {
  match outcome {
    :has_gaps => {}
    :delivered | :already_there => {
      @restarts.swap_remove(name)
      @own_restarts.swap_remove(name)
    }

    // Noise can hardly get past both a frame's checksum and a piece's, so this points to a fault
    // that a second try would only repeat.
    :failed_check => _ = @set_aside.add(name)
  }
}

fn Setbacks.give_up_on(edit self, name: Name, reason: LogLine) {
  if @set_aside.add(name) {
    Log.line("fieldfetch: {name} is left for the next run: {reason}")
  }
}
