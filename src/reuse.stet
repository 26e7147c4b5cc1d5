// Fills gaps with bytes that we already have. They go into the journal as pieces of their own, so
// they no longer depend on where they came from.
import sha256
import /share/protocol { Name, Piece, Status, Version }
import ./archive { Archive }
import ./catalog { Catalog }
import ./gaps { Span }
import ./generation { Generation }
import ./journal { Journal }

pub type Reuse { archive: Archive, pub readonly bytes_filled: Size = 0 }

// A run of saved bytes that another generation lacks some of.
data Source { saved: read Generation, span: Span }

pub fn Reuse.new(take copies: Archive) -> Reuse { Reuse { archive: copies } }

// Whether the file's current generation has this version, and may be given bytes that we have.
spec fn is_open_at(known: Catalog, name: Name, version: Version) -> Bool {
  known.files.get(name) is some(history)
    and history.current.version == version
    and not history.has_failed
    and not history.is_gone
}

fn useful_span(saved: Generation, version: Version, target: Generation) -> Span? {
  if saved.version != version { return none }
  copy saved.gaps.present().first_where(span => target.gaps.first_within(span) is not none)
}

// Looks through the generations of that version, under any name, for bytes that the file lacks.
fn find_source(known: Catalog, name: Name, version: Version) -> Source? {
  claim if result is some(source) { source.saved.version == version }

  target = known.files[name].current
  if not target.has_gap_before(version.size) { return none }
  for holder in try known.holders.get(version) {
    history = known.files[holder]
    if useful_span(history.current, version, target) is some(span) {
      return Source { saved: history.current, span }
    }

    for saved in history.earlier {
      if useful_span(saved, version, target) is some(span) { return Source { saved, span } }
    }
  }

  none
}

// Saves those of the bytes that fall in the file's gaps. They belong at `place`.
fn Reuse.fill(edit self, edit log: Journal, name: Name, place: Span, bytes: [u8]) {
  claim before Journal.keep_reused(_, piece) {
    piece.name == name
      and bytes.slice(piece.offset - place.start, piece.offset - place.start + piece.bytes.size)
        == piece.bytes[..]
  }

  while log.catalog.files[name].current.gaps.first_within(place) is some(gap) {
    span = Span { start: gap.start, end: min(gap.end, gap.start + protocol.max_piece_bytes) }
    part = bytes[span.start - place.start..span.end - place.start]
    version = log.catalog.files[name].current.version
    piece = Piece {
      name,
      version,
      offset: span.start,
      bytes: copy part,
      checksum: protocol.checksum(part),
    }

    log.keep_reused(piece)
    @bytes_filled += part.size
  }
}

// The file has to begin with `version`.
fn Reuse.take_saved(edit self, edit log: Journal, name: Name, version: Version) {
  // Each byte keeps the place that it had in a generation of that version.
  claim before Reuse.fill(_, _, filled, place, given) {
    filled == name
      and last Journal.read(_, saved, read_span) returned found
      and saved.version == version
      and read_span == place
      and found == given
  }

  while find_source(log.catalog, name, version) is some(source) {
    (span, bytes) = (source.span, log.read(source.saved, source.span))
    @fill(edit log, name, span, bytes)
  }
}

// Takes the saved bytes of the generations that have the file's size and digest.
pub fn Reuse.take_from_map(edit self, edit log: Journal, name: Name) {
  claim before Reuse.take_saved(_, _, filled, version) {
    is_open_at(old log.catalog, filled, version)
  }

  if not log.catalog.can_reuse(name) { return }
  @take_saved(edit log, name, log.catalog.files[name].current.version)
}

pub fn Reuse.look_again(edit self, name: Name) { @archive.look_again(name) }

// Whether there's a copy to hash for the file, or bytes that it can take without a question.
pub fn Reuse.has_work_for(self, known: Catalog, name: Name) -> Bool {
  if not known.can_reuse(name) { return false }
  version = known.files[name].current.version
  @archive.may_have(name, version) or find_source(known, name, version) is not none
}

// Hashes one more of the copies that fit the file. Returns false if none is left.
pub fn Reuse.hash_next(edit self, known: Catalog, name: Name) -> Bool {
  known.can_reuse(name) and @archive.hash_next(name, known.files[name].current.version.size)
}

// The file has to begin with `version`.
fn Reuse.take_copy(edit self, edit log: Journal, name: Name, version: Version) {
  // It's the very bytes that are saved that have the digest, whatever has happened to the copy.
  claim before Reuse.fill(_, _, filled, place, given) {
    filled == name
      and place.start == 0
      and given.size == version.size
      and sha256.sha256(given) == version.digest
  }

  if @archive.read(version) is some(contents) {
    @fill(edit log, name, Span { start: 0, end: version.size }, contents)
  }
}

// Takes a copy that has the file's size and digest, or else what the map has. The copy goes first,
// since no digest covers the pieces of a generation that has gaps.
pub fn Reuse.take_whole(edit self, edit log: Journal, name: Name) {
  claim before Reuse.take_copy(_, _, filled, version) {
    is_open_at(old log.catalog, filled, version)
  }

  if not log.catalog.can_reuse(name) { return }
  @take_copy(edit log, name, log.catalog.files[name].current.version)
  @take_from_map(edit log, name)
}

// The contents that the file may begin with, and that would then fill a gap.
fn Reuse.possible_starts(self, known: Catalog, name: Name) -> List<Version> {
  if not known.can_reuse(name) { return [] }
  history = known.files[name]
  var starts = @archive.versions_of(name).filter(version => {
    version.size < history.current.version.size and history.current.has_gap_before(version.size)
  })

  if known.rotations.guess(name) is some(guess) {
    // A replaced generation gains no bytes, so after a yes it has none left to ask about.
    replaced = known.files[guess.name].earlier[guess.position]
    if useful_span(replaced, guess.version, history.current) is not none {
      starts.push(guess.version)
    }
  }

  starts.filter(version => not history.ruled_out.has(version))
}

// How much of the file's start to ask about next, if any.
pub fn Reuse.question(self, known: Catalog, name: Name) -> Size? {
  @possible_starts(known, name).map(version => version.size).max()
}

spec fn is_confirmed(answer: Status, known: Catalog, name: Name, start: Version) -> Bool {
  answer.entry.name == name
    and answer.prefix == start
    and is_open_at(known, name, answer.entry.version)
}

// Takes the start that the station confirms, and rules out the others of that size.
pub fn Reuse.take_answer(edit self, edit log: Journal, answer: Status) {
  // The station has said, of this very version of the file, that it begins with what's taken.
  claim before Reuse.take_copy(_, _, filled, version) {
    is_confirmed(answer, old log.catalog, filled, version)
  }

  claim before Reuse.take_saved(_, _, filled, version) {
    is_confirmed(answer, old log.catalog, filled, version)
  }

  (name, confirmed) = (answer.entry.name, answer.prefix)
  asked = @possible_starts(log.catalog, name).filter(version => version.size == confirmed.size)
  if asked.has(confirmed) and answer.entry.version == log.catalog.files[name].current.version {
    if @archive.versions_of(name).has(confirmed) {
      @take_copy(edit log, name, confirmed)
    } else {
      @take_saved(edit log, name, confirmed)
    }
  }

  log.note_ruled_out(name, asked.filter(version => version != confirmed))
}
