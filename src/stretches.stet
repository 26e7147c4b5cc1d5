// Writes what there is of unfinished generations to partial/, with a file for each unbroken
// stretch, so that no filler can be taken for data.
import io
import /share/protocol { Name }
import ./gaps { Span }
import ./generation { Generation }
import ./journal { Journal }

// A run of saved bytes, in the generation with this number.
data Stretch { number: Size, saved: read Generation, span: Span }

fn Stretch.label(self) -> Text { "gen{@number}.{@span.start}-{@span.end}" }

fn span_of(label: Str) -> Span? {
  (start, end) = (try label.cut('.').1).cut('-')
  (from, to) = (try Size.of(try start.to_int()), try Size.of(try (try end).to_int()))
  if from < to { Span { start: from, end: to } } else { none }
}

fn stretches_of(generations: [Generation]) -> List<Stretch> {
  var stretches = List<Stretch>()
  for at, saved in generations {
    for span in saved.gaps.present() { stretches.push(Stretch { number: at + 1, saved, span }) }
  }

  stretches
}

// Returns the files that an earlier call wrote, and that no stretch has the name of now. It removes
// any that a crash left half written.
fn find_outdated(partial: Path, stretches: [Stretch]) -> Map<Text, Span> {
  var outdated = Map<Text, Span>()
  if not io.exists(partial) { return outdated }
  for label in io.list_names(partial) {
    if span_of(label) is some(span) {
      outdated[label] = span
    } else {
      io.remove("{partial}/{label}")
    }
  }

  for stretch in stretches {
    if not stretch.saved.is_complete() { _ = outdated.swap_remove(stretch.label()) }
  }

  outdated
}

pub fn write(folder: Path, log: Journal, name: Name) {
  partial: Path = "{folder}/partial/{name}"
  history = log.catalog.files[name]
  generations = history.earlier + [history.current]
  stretches = stretches_of(generations)
  var outdated = find_outdated(partial, stretches)

  for stretch in stretches {
    inside = outdated.entry_list().filter(entry => stretch.span.covers(entry.value))
    if stretch.saved.is_complete() and inside.is_empty() { continue }
    bytes = log.read(stretch.saved, stretch.span)
    if not stretch.saved.is_complete() {
      io.make_folders(partial)
      io.save("{partial}/{stretch.label()}", bytes)
    }

    // A file goes only if the journal still has its bytes. After damage, it may be their only copy.
    for entry in inside {
      (label, span) = (entry.key, entry.value)
      if io.read("{partial}/{label}") == bytes[span.start - stretch.span.start..][..span.size()] {
        io.remove("{partial}/{label}")
        _ = outdated.swap_remove(label)
      }
    }
  }

  if io.exists(partial) { _ = io.remove_folder_if_empty(partial) }
}
