// Writes what there is of unfinished generations to partial/, with a file for each unbroken
// stretch, so that no filler can be taken for data.
import file_changes
import io
import /share/protocol { Name }
import ./gaps { Span }
import ./generation { Generation }
import ./journal { Journal }

const label_separators = ascii_set(".-")

// A run of saved bytes, in the generation with this number.
data Stretch { number: Size, saved: read Generation, span: Span }

fn label_of(number: Size, span: Span) -> Text { "gen{number}.{span.start}-{span.end}" }

fn Stretch.label(self) -> Text { label_of(@number, @span) }

// Returns none unless the name is spelled just as a stretch's would be.
fn span_of(label: Str) -> Span? {
  words = label.trim_prefix("gen").split_in(label_separators)
  [number, start, end] = words.filter_map(word => Size.of(try word.to_int())) else return none
  if start >= end { return none }
  span = Span { start, end }
  if label == label_of(number, span) { span } else { none }
}

fn stretches_of(generations: [Generation]) -> List<Stretch> {
  var stretches = List<Stretch>()
  for at, saved in generations {
    for span in saved.gaps.present() { stretches.push(Stretch { number: at + 1, saved, span }) }
  }

  stretches
}

// Returns the files that an earlier call wrote, and that no stretch has the name of now. It removes
// any that a crash left half written.
fn find_outdated(partial: Path, stretches: [Stretch]) -> Map<Text, Span> {
  var outdated = Map<Text, Span>()
  if not io.exists(partial) { return outdated }
  _ = file_changes.remove_temps(partial)
  for label in io.list_names(partial) {
    if span_of(label) is some(span) { outdated[label] = span }
  }

  for stretch in stretches {
    if not stretch.saved.is_complete() { _ = outdated.swap_remove(stretch.label()) }
  }

  outdated
}

// Returns the stretch's bytes, and saves them unless they're a whole file, which goes in files/.
fn write_stretch(partial: Path, log: Journal, stretch: Stretch) -> List<u8> {
  // What's saved is what was read for the span in the file's name.
  claim before save_as(_, label, written) {
    label == "gen{stretch.number}.{stretch.span.start}-{stretch.span.end}"
      and written.size == stretch.span.size()
      and last Journal.read(_, saved, span) returned bytes
      and saved == stretch.saved
      and span == stretch.span
      and bytes == written
  }

  bytes = log.read(stretch.saved, stretch.span)
  if not stretch.saved.is_complete() { save_as(partial, stretch.label(), bytes) }
  bytes
}

fn save_as(partial: Path, label: Str, bytes: [u8]) {
  claim before io.save_new(_, written, _) { written == bytes }

  path: Path = "{partial}/{label}"
  if io.exists(path) {
    if io.read(path) == bytes { return }

    // Damage to the journal can renumber the generations, and this may be all that's left of one.
    var number = 1
    while io.exists("{partial}/{label}.old{number}") { number += 1 }
    io.rename_new(path, "{partial}/{label}.old{number}")
  }

  io.make_folders(partial)
  io.save_new(path, bytes)
}

pub fn write(folder: Path, log: Journal, name: Name) {
  claim never uses io.save_new except [write_stretch]

  // No file is overwritten, and none is removed unless the journal has all of its bytes.
  claim never uses files except [
    files.read,
    io.make_folders,
    io.save_new,
    io.rename_new,
    io.remove,
    io.remove_folder_if_empty,
    file_changes.remove_temps,
  ]
  claim before io.remove(removed, _) {
    last io.read(path, _) returned found
      and identical(path, removed)
      and last Journal.read returned kept
      and any at in 0..=kept.size - found.size { kept[at..][..found.size] == found }
  }

  partial: Path = "{folder}/partial/{name}"
  history = log.catalog.files[name]
  generations = history.earlier + [history.current]
  stretches = stretches_of(generations)
  var outdated = find_outdated(partial, stretches)

  for stretch in stretches {
    inside = outdated.entry_list().filter(entry => stretch.span.covers(entry.value))
    if stretch.saved.is_complete() and inside.is_empty() { continue }
    bytes = write_stretch(partial, log, stretch)

    // A file goes only if the journal still has its bytes. After damage, it may be their only copy.
    for entry in inside {
      (label, span) = (entry.key, entry.value)
      path: Path = "{partial}/{label}"
      if io.read(path) == bytes[span.start - stretch.span.start..][..span.size()] {
        io.remove(path)
        _ = outdated.swap_remove(label)
      }
    }
  }

  if io.exists(partial) { _ = io.remove_folder_if_empty(partial) }
}
