// All that's known about the station's files. It's built from the journal's events, and only those.
import crc
import json { Json }
import /share/protocol { Entry, Name, Piece, Status, Version }
import ./gaps { Span }
import ./generation { Generation }
import ./rotation { Replaced, Rotations }

// Contents that a file may begin with.
pub data Start { name: Name, version: Version }

pub type Event =
  | seen(Status)
  | gone(Name)
  | piece(Piece)
  | failed_check(Name)  // The file had no gaps, but didn't match its digest.
  | unreadable(Name)    // The station listed the file, and has never been able to read it.
  | ruled_out(Start)    // The station has said that the file doesn't begin that way.
  | next_listing(Size)  // A listing has ended, and its changes have been looked into.
  | changed(Entry)      // A page showed the file with other contents than its generation has.

// A change was at first recorded only for a file that had got longer. Its record keeps that name,
// so that the journals that have one can still be read.
pub Event is Json {
  is_saved = true
  changed as "longer"
}

// The generations that a name has had. `earlier` has the replaced ones, oldest first.
// `needs_time` says that the current one's time was in a record that the disk has damaged.
// `has_failed` says that it has failed its final check, and is being fetched again.
// `ruled_out` has the contents that it's known not to begin with.
// `changed_to` is what a page last showed of it, until that change has been looked into. It gives
// the map's `changed` line. `missed` has the contents that were lost before then, oldest first.
pub data History {
  current: Generation,
  earlier: List<Generation> = [],
  is_gone: Bool = false,
  needs_time: Bool = false,
  has_failed: Bool = false,
  ruled_out: Set<Version> = Set(),
  changed_to: Entry? = none,
  missed: List<Version> = [],
}

// `unreadable` has the station's files that have no generation, since it has never read them.
// The last two save searches of all the files. `ever_failed` has the names that have failed a
// check, and `holders` those that have had pieces of each version.
pub type Catalog {
  pub readonly files: Map<Name, History> = Map(),
  pub readonly unreadable: Set<Name> = Set(),
  pub readonly rotations: Rotations,
  pub readonly ever_failed: Set<Name> = Set(),
  pub readonly holders: Map<Version, Set<Name>> = Map(),
}
  claim every name in @unreadable { not @files.has(name) }

pub fn Catalog.new() -> Catalog { Catalog { rotations: Rotations.new() } }

pub fn Event.name(self) -> Name? {
  match self {
    :seen(status) => status.entry.name
    :changed(entry) => entry.name
    :piece(piece) => piece.name
    :ruled_out(start) => start.name
    :gone(name) | :failed_check(name) | :unreadable(name) => name
    :next_listing(_) => none
  }
}

// Whether each piece of `before` is still there, and in the same generation.
pub spec fn History.has_pieces_of(self, before: History) -> Bool {
  if @earlier.size == before.earlier.size {
    @earlier == before.earlier and @current.pieces.starts_with(before.current.pieces)
  } else {
    @earlier == before.earlier + [before.current]
  }
}

// Whether one of the file's lines on the map has at least this size.
pub spec fn History.shows(self, size: Int) -> Bool {
  @current.version.size >= size
    or (any replaced in @earlier { replaced.version.size >= size })
    or (any version in @missed { version.size >= size })
    or (@changed_to is some(entry) and entry.version.size >= size)
}

// Whether the piece could be right for some file.
pub spec fn is_sound(piece: Piece) -> Bool {
  piece.checksum == crc.crc32(0, piece.bytes)
    and 0 < piece.bytes.size <= piece.version.size - piece.offset
}

pub spec fn Catalog.has_just_saved(self, piece: Piece, record: Span) -> Bool {
  @files.get(piece.name) is some(history) and history.current.ends_with(piece, record)
}

// What the station last showed of the file.
pub fn History.last_shown(self) -> Version { @changed_to?.version else @current.version }

// Whether the file, if it now has this version, can't just have grown since it was last shown.
pub fn History.is_replaced_by(self, now: Version) -> Bool {
  now != @last_shown() and now.size <= @last_shown().size
}

fn first_sight(entry: Entry) -> Generation { Generation.new(entry.version, entry.modified) }

fn History.start_over(edit self, take next: Generation) {
  @earlier.push(replace(edit @current, next))
  (@has_failed, @ruled_out) = (false, Set())
}

// The station has shown what the file holds now, or with none that it has gone.
fn History.note_sighting(edit self, now: Version?) {
  claim identical(self, History {
    ..old self,
    is_gone: now is none,
    changed_to: none,
    missed: @missed,
  })

  claim every version: Version {
    @missed.has(version)
      == (now != version
        and ((old @missed).has(version)
          or (old @changed_to?.version == version and (now?.size else -1) < version.size)))
  }

  @is_gone = now is none
  if @changed_to.take() is some(entry)
      and not (now is some(seen) and seen.size >= entry.version.size) {
    @missed.push(entry.version)
  }

  @missed.retain(version => now != version)
}

fn History.see(edit self, status: Status) {
  claim @has_pieces_of(old self)
  claim @current.version == status.entry.version
  claim every size: Int {
    if (old self).shows(size) { @shows(size) }
  }

  // Pieces carry over only if the station says that the file still has the contents they came from.
  claim if status.entry.version != old @current.version and status.prefix != old @current.version {
    @current.pieces.is_empty()
  }

  @note_sighting(status.entry.version)
  if @current.is_complete() { @has_failed = false }  // Another failure would have emptied it.
  if @current.follow(status) is :replaced {
    @start_over(first_sight(status.entry))
  } else if @needs_time {
    @current.set_modified(status.entry.modified)
  }

  @needs_time = false
}

// Has to come before the status is applied.
fn Catalog.note_rotation(edit self, status: Status) {
  name = status.entry.name

  // A change that has had to wait counts in the listing that showed these contents.
  was_listed = @changed_to(name)?.version == status.entry.version
  listing = if was_listed { @rotations.last_changed[name] } else { @rotations.listing }
  if @files.get(name) is some(history) {
    last = history.current
    position = history.earlier.size
    if last.compare(status) is not :replaced { return }
    saved_bytes = last.version.size - last.gaps.missing_bytes()
    @rotations.note_replaced(
      Replaced { name, position, version: last.version, saved_bytes },
      listing,
    )
  }

  @rotations.note_start(name, status.entry.version.size, listing)
}

// `record` is the event's place in the journal. An event that doesn't fit what's known changes
// nothing, so a record that the disk has damaged can't put the later ones in the wrong file.
pub fn Catalog.apply(edit self, event: Event, record: Span) {
  claim every name, before in old @files {
    event == :failed_check(name) or (@files.get(name) is some(now) and now.has_pieces_of(before))
  }

  claim if event is :piece(piece) and is_sound(piece) and (old self).has_room_for(piece) {
    @has_just_saved(piece, record)
  }

  // The map shows as much of a file as is listed, and no later event makes it show less.
  claim if event is :changed(entry) and @files.get(entry.name) is some(now) {
    now.changed_to == entry
  }

  claim every name, before in old @files {
    every size: Int {
      if before.shows(size) { @files.get(name) is some(now) and now.shows(size) }
    }
  }

  if event is :next_listing(number) { @rotations.move_to(number) }
  if event is :changed(entry) { @rotations.note_changed(entry.name) }
  if event is :seen(status) { @note_rotation(status) }
  subject = event.name() else return
  edit history = @files.get(subject) else {
    if event is :unreadable(name) {
      @unreadable.add(name)
    } else {
      @unreadable.swap_remove(subject)
    }

    if event is :seen(status) {
      @files[subject] = History { current: first_sight(status.entry) }
    }

    return
  }

  match event {
    :seen(status) => history.see(status)
    :gone(_) => history.note_sighting(none)
    :changed(entry) => {
      history.note_sighting(entry.version)
      history.changed_to = entry
    }
    :piece(piece) => _ = history.current.keep(piece, record)
    :failed_check(_) => {
      history.current = Generation.new(history.current.version, history.current.modified)
      history.has_failed = true
      @ever_failed.add(subject)
    }
    :ruled_out(start) => _ = history.ruled_out.add(start.version)
    :unreadable(_) | :next_listing(_) => {}
  }

  if not history.current.pieces.is_empty() {
    @holders.get_or_insert(history.current.version, Set()).add(subject)
  }
}

pub fn Catalog.has_room_for(self, piece: Piece) -> Bool {
  @files.get(piece.name) is some(history) and history.current.has_room_for(piece)
}

pub fn Catalog.is_complete(self, name: Name) -> Bool {
  @files.get(name) is some(history) and history.current.is_complete()
}

pub fn Catalog.generation_count(self) -> Size {
  @files.map((_, history) => history.earlier.size + 1).sum()
}

pub fn Catalog.has_failed(self, name: Name) -> Bool {
  @files.get(name) is some(history) and history.has_failed
}

pub fn Catalog.changed_to(self, name: Name) -> read Entry? { (try @files.get(name)).changed_to }

// After a failed check, there's no telling whether the wrong bytes were reused ones.
pub fn Catalog.can_reuse(self, name: Name) -> Bool {
  @files.get(name) is some(history)
    and not history.is_gone
    and not history.has_failed
    and not history.current.is_complete()
}

// Starts a generation from what one of its pieces says. Nothing shows that it grew from the one
// before, so the two are kept apart.
fn Catalog.start_generation(edit self, piece: Piece) {
  current = Generation.new(piece.version, 0)
  edit history = @files.get(piece.name) else {
    @unreadable.swap_remove(piece.name)
    @files[piece.name] = History { current, needs_time: true }
    return
  }

  history.note_sighting(piece.version)
  history.start_over(current)
  history.needs_time = true
}

// Applies an event that's read back from the journal, where earlier records may have been lost. A
// fetch saves only pieces that there's room for, so any other is from a generation whose start was
// lost. And it checks only whole files, so a failed check of any other may be about a lost one.
pub fn Catalog.restore(edit self, event: Event, record: Span) {
  // A piece is kept whatever came before it, and only the failed check of a whole file drops any.
  claim if event is :piece(piece) and is_sound(piece) { @has_just_saved(piece, record) }
  claim every name, before in old @files {
    (event == :failed_check(name) and before.current.is_complete())
      or (@files.get(name) is some(now) and now.has_pieces_of(before))
  }

  // Nor does a lost record let a later one make the map show less.
  claim every name, before in old @files {
    every size: Int {
      if before.shows(size) { @files.get(name) is some(now) and now.shows(size) }
    }
  }

  if event is :piece(piece) and not @has_room_for(piece) { @start_generation(piece) }
  if event is :failed_check(name) and not @is_complete(name) { return }
  @apply(event, record)
}
