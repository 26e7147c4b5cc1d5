// The answer to a question about a file's start can show that the file has changed. It's then held
// until a stat has looked into that change, by which time the file may have outgrown it.
import /share/protocol { Name, Status }
import ./generation { Generation }
import ./journal { Journal }

// A file that grows between any two commands mustn't keep the line busy with questions.
const max_outgrown_answers = 3

// `outgrown` counts each file's held answers in a row that have been of no use.
pub type HeldAnswers { held: Status? = none, pub readonly outgrown: Map<Name, Int> }

pub fn HeldAnswers.resume(outgrown: [(Name, Int)]) -> HeldAnswers {
  HeldAnswers { outgrown: Map.of_pairs(outgrown) }
}

pub fn HeldAnswers.has_given_up_on(self, name: Name) -> Bool {
  @outgrown.get(name) is some(count) and count >= max_outgrown_answers
}

// The answer counts as outgrown until it proves not to be.
pub fn HeldAnswers.hold(edit self, answer: Status) {
  @outgrown.increment(answer.entry.name)
  @held = answer
}

pub fn HeldAnswers.discard(edit self) { @held = none }

pub fn HeldAnswers.reset_count(edit self, name: Name) { @outgrown.swap_remove(name) }

// Whether the file, on its way from `current` to `latest`, may have grown past the answer.
fn is_outgrown(answer: Status, current: Generation, latest: Status) -> Bool {
  current.compare(latest) is :grown
    and current.version.size < answer.entry.version.size < latest.entry.version.size
}

// Records a file's change. Returns the answer that was held for it, if that's still of use.
pub fn HeldAnswers.record_change(edit self, edit log: Journal, latest: Status) -> Status? {
  // Saved pieces carry over only on the station's own word.
  claim before Journal.note_seen(_, seen) {
    seen == [latest]
      or (old log.catalog.files).get(latest.entry.name)?.current.pieces.is_empty() == true
  }

  name = latest.entry.name
  held = if @held?.entry.name == name { @held.take() } else { none }
  answer = held else {
    log.note_seen([latest])
    return none
  }

  current = log.catalog.files[name].current
  has_outgrown = is_outgrown(answer, current, latest)

  // No digest ties an outgrown answer to the saved pieces, so only a no counts. But a generation
  // with no pieces has none to mix up, and can grow to just what the answer was about.
  entry = if has_outgrown and current.pieces.is_empty() { answer.entry } else { latest.entry }
  log.note_seen([Status { entry, prefix: latest.prefix }])
  is_current = answer.entry.version == entry.version
  if is_current { @reset_count(name) }
  if is_current or has_outgrown { answer } else { none }
}
