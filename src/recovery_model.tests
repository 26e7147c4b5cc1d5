// What a recovery should have on disk, worked out from the station's bytes with a mark for each
// one. It's written from README.md and NOTES.md, and shares no code with the fetcher.

// A file on the station, and when it was last written.
pub data StationFile { contents: List<u8>, time: Int }

// `times` has the time that the file had when each byte was first seen.
type Generation { contents: List<u8> = [], is_saved: List<Bool> = [], times: List<Int> = [] }

// `restarts` counts the times that it has started over since it was last whole, or a run finished.
// Its current generation began in `first_listing` with `first_size` bytes. `listed` is what a
// listing last showed of it, with that listing's number, until that change has been looked into.
type File {
  generations: List<Generation> = [],
  is_gone: Bool = false,
  delivered: List<u8>? = none,
  moved_aside: List<List<u8>> = [],
  restarts: Int = 0,
  first_listing: Int = 0,
  first_size: Int = 0,
  asked_about: List<List<u8>> = [],
  listed: (StationFile, Int)? = none,
  missed: List<List<u8>> = [],
}

data Replacement { listing: Int, name: Text, generation: Generation }

// `changed` has the files that a page or a read has shown to differ, until they're asked about.
// `not_chosen` is for the run that's under way. `is_outdated` says that a file has gone or been
// replaced, and the listing's first page, which covered the names in `first_page`, didn't show it.
// None is rewritten in place, since files don't change during a run here. See relisting_model.
pub type Recovery {
  files: Map<Text, File> = Map(),
  changed: Set<Text> = Set(),
  not_chosen: Set<Text> = Set(),
  is_listing: Bool = false,
  first_page: Set<Text> = Set(),
  pub readonly is_outdated: Bool = false,
  has_new_pages: Bool = false,
  listings_ended: Int = 0,
  replacements: List<Replacement> = [],
  held_question: Int? = none,  // the size in one whose answer showed a change
  pub readonly saved_since_listing: Int = 0,
  pub readonly stats_not_chosen: Int = 0,  // since the last listing began
  pub readonly reused: Int = 0,
}

pub fn Recovery.new() -> Recovery { Recovery {} }

// The runs of bytes that are saved, or of those that aren't.
fn Generation.runs(self, is_saved: Bool) -> List<(Int, Int)> {
  var runs = List<(Int, Int)>(), start = 0
  for end in 1..=@is_saved.size {
    if @is_saved.get(end) == @is_saved[start] { continue }
    if @is_saved[start] == is_saved { runs.push((start, end)) }
    start = end
  }

  runs
}

fn Generation.is_whole(self) -> Bool { not @is_saved.has(false) }

fn File.current(self) -> edit Generation { @generations[@generations.size - 1] }

fn File.deliver_if_whole(edit self) {
  if not @current().is_whole() { return }
  contents = copy @current().contents
  if @delivered is some(before) and not contents.starts_with(before) { @moved_aside.push(before) }
  (@delivered, @restarts) = (contents, 0)
}

fn File.see(edit self, now: StationFile) {
  if @generations.is_empty() or not now.contents.starts_with(@current().contents) {
    @generations.push(Generation {})
  }

  edit current = @current()
  current.contents = now.contents
  current.is_saved.grow_to(now.contents.size, false)
  current.times.grow_to(now.contents.size, now.time)
  @deliver_if_whole()
}

// The station has shown the file with these contents, or that it has gone.
fn File.drop_listed(edit self, now: StationFile?) {
  if @listed.take() is some((shown, _)) and (now?.contents.size else -1) < shown.contents.size {
    @missed.push(shown.contents)
  }

  @missed.retain(contents => now?.contents != contents)
}

// Gives a file the saved bytes of every generation that has these contents.
fn Recovery.take_saved(edit self, name: Str, contents: [u8]) {
  positions = @supply(name, contents)
  for at in positions { @files[name].current().is_saved[at] = true }
  @reused += positions.size
  if not positions.is_empty() { @files[name].deliver_if_whole() }
}

// The positions that a file lacks, and that a generation with these contents has.
fn Recovery.supply(self, name: Str, contents: [u8]) -> List<Int> {
  sources = @files.values()
    .flat_map(file => file.generations.filter(generation => generation.contents == contents))
  var positions = List<Int>()
  for at, is_saved in @files[name].current().is_saved {
    if not is_saved and sources.any(source => source.is_saved.get(at) == true) {
      positions.push(at)
    }
  }

  positions
}

// Each file takes at once what any generation with the same contents has.
fn Recovery.share(edit self) {
  for name in @files.keys() {
    if @files[name].is_gone or @changed.has(name) or @files[name].listed is not none { continue }
    @take_saved(name, copy @files[name].current().contents)
  }
}

// The fetcher has had a page of the listing, with the first `count` names after `after`.
pub fn Recovery.list(edit self, station: Map<Text, StationFile>, count: Int, after: Str) {
  rest = station.keys().sorted().filter(name => name > after)
  (@is_listing, @saved_since_listing) = (rest.size > count, 0)
  (@has_new_pages, @held_question) = (true, none)
  if after == "" {
    (@stats_not_chosen, @first_page, @is_outdated) = (0, Set(), false)
  }

  var differing = List<Text>()
  for name in Set.of(station.keys() + @files.keys()).keys().sorted() {
    if name <= after or (@is_listing and name > rest[count - 1]) { continue }
    if after == "" { @first_page.add(name) }

    // What others have of its old contents is due to it, whatever has become of it.
    if @files.get(name)?.listed is not none {
      @take_saved(name, copy @files[name].current().contents)
    }

    if station.get(name) is some(now)
        and @files.get(name) is some(file)
        and file.current().contents != now.contents {
      differing.push(name)
    } else {
      @see(station, name)
    }
  }

  for name in differing {
    @note_any_loss(name, station[name])
    edit file = @files[name]
    if file.listed?.0.contents != station[name].contents {
      file.drop_listed(station[name])
      file.listed = (station[name], @listings_ended)
    }

    file.is_gone = false
    @follow_listed(name, station[name])
  }
}

// A file that isn't chosen is asked about only if it's longer.
fn Recovery.follow_listed(edit self, name: Str, now: StationFile) {
  if not @not_chosen.has(name) or @files[name].current().contents.size < now.contents.size {
    @changed.add(name)
    return
  }

  var station = Map<Text, StationFile>()
  station[name] = now
  @look_into_change(station, name)
}

fn Recovery.note_any_loss(edit self, name: Str, now: StationFile?) {
  file = @files.get(name) else return
  is_lost = if now?.contents is some(contents) {
    not contents.starts_with(file.current().contents)
      or (file.listed?.0.contents is some(shown)
        and shown != contents
        and shown.size >= contents.size)
  } else {
    not file.is_gone
  }

  if is_lost and not @first_page.has(name) { @is_outdated = true }
}

fn Recovery.see(edit self, station: Map<Text, StationFile>, name: Str) {
  @note_any_loss(name, station.get(name))
  if station.get(name) is some(now) {
    edit file = @files.get_or_insert(name, File {})
    count = file.generations.size
    listing = match file.listed {
      some((shown, number)) if shown.contents == now.contents => number
      else => @listings_ended
    }

    file.see(now)
    if file.generations.size > count {
      (file.first_listing, file.first_size) = (listing, now.contents.size)
      file.asked_about = []
      if file.generations.get(count - 1) is some(generation) {
        @replacements.push(Replacement { listing, name, generation })
      }
    }
  }

  @files[name].is_gone = not station.has(name)
  @files[name].drop_listed(station.get(name))
}

// The contents that a file's start has to be asked about, before any more of it is read.
pub fn Recovery.question(self, name: Str) -> List<u8>? {
  file = @files[name]
  if file.first_listing == @listings_ended { return none }
  shorter = @replacements.filter(other => {
    other.listing == file.first_listing
      and other.name != name
      and other.generation.contents.size < file.first_size
  })

  ranked =
    shorter.sorted_by(other => (other.generation.is_saved.count(saved => saved), other.name[..]))
  guess = (try ranked.last()).generation
  would_fill = @supply(name, guess.contents).any(at => guess.is_saved[at])
  if would_fill and not file.asked_about.has(guess.contents) { guess.contents } else { none }
}

fn Recovery.answer(edit self, name: Str, size: Int) {
  guess = @question(name) else return
  if guess.size != size { return }
  @files[name].asked_about.push(guess)
  if @files[name].current().contents.starts_with(guess) { @take_saved(name, guess) }
}

// The fetcher has sent a `stat`. Returns false if it had no reason to.
pub fn Recovery.stat(edit self, station: Map<Text, StationFile>, name: Str, base: Int) -> Bool {
  if @changed.has(name) {
    if @not_chosen.has(name) { @stats_not_chosen += 1 }
    @look_into_change(station, name)
    @share()
    if station.has(name) { @answer(name, base) }  // The reply has the digest of that much of it.
    if @held_question.take() is some(size) { @answer(name, size) }
    return true
  }

  if not @has_looked() or @newest_missing()?.0 != name or @question(name)?.size != base {
    return false
  }

  if station.get(name)?.contents == @files[name].current().contents {
    @answer(name, base)
  } else {
    @changed.add(name)
    if station.has(name) { @held_question = base }
  }

  true
}

// The fetcher has had any reply.
pub fn Recovery.settle(edit self) {
  @share()
  if @has_new_pages and @has_looked() {
    (@listings_ended, @has_new_pages) = (@listings_ended + 1, false)
  }
}

pub fn Recovery.begin_run(edit self, not_chosen: [Text]) {
  (@reused, @held_question, @not_chosen) = (0, none, Set.of(not_chosen))
  for name in @files.keys().sorted() {
    if not_chosen.has(name) { @changed.swap_remove(name) }
    if copy @files[name].listed is some((shown, _)) { @follow_listed(name, shown) }
  }

  @settle()
}

fn Recovery.look_into_change(edit self, station: Map<Text, StationFile>, name: Str) {
  had = copy @files[name].current().contents
  if station.get(name) is some(now) and (now.contents == had or not now.contents.starts_with(had)) {
    if not @not_chosen.has(name) { @files[name].restarts += 1 }
  } else if station.has(name) and not @files[name].is_gone {
    // It has only grown, so what others have of its old contents is its own.
    @take_saved(name, had)
  }

  @see(station, name)
  @changed.swap_remove(name)
}

// A run has ended with nothing left to ask for.
pub fn Recovery.finish(edit self) {
  for name in @files.keys() {
    if not @not_chosen.has(name) { @files[name].restarts = 0 }
  }
}

// Whether the fetcher has finished its listing, and looked into each change that it has seen.
pub fn Recovery.has_looked(self) -> Bool { not @is_listing and @changed.is_empty() }

// Returns the name and the position of the newest byte that can still be fetched. A file that has
// started over four times comes after the others.
pub fn Recovery.newest_missing(self) -> (Text, Int)? {
  var missing = List<(Bool, Int, Text, Int)>()
  for name, file in @files {
    if not file.is_gone
        and not @not_chosen.has(name)
        and file.current().is_saved.find_last_where(saved => not saved) is some(at) {
      missing.push((file.restarts < 4, file.current().times[at], name, at))
    }
  }

  (_, _, name, at) = try missing.sorted().pop()
  (name, at)
}

// The fetcher has read a range. Returns false if it already had any of it.
pub fn Recovery.read(
  edit self,
  station: Map<Text, StationFile>,
  name: Str,
  offset: Int,
  length: Int,
) -> Bool {
  edit file = @files[name]
  if not (station.get(name) is some(now) and now.contents.starts_with(file.current().contents)) {
    @changed.add(name)
    return true
  }

  @saved_since_listing += length
  if file.current().is_saved[offset..offset + length].has(true) { return false }
  for at in offset..offset + length { file.current().is_saved[at] = true }
  file.deliver_if_whole()
  true
}

fn File.state(self, number: Int) -> Str {
  if number < @generations.size { return "replaced" }
  if @current().is_whole() { "complete" } else if @is_gone { "gone" } else { "partial" }
}

pub fn Recovery.map(self) -> Text {
  var map = "# name generation state saved/size gaps\n"
  for name in @files.keys().sorted() {
    for at, generation in @files[name].generations {
      saved = generation.is_saved.count(is_saved => is_saved)
      map.add("{name} {at + 1} {@files[name].state(at + 1)} {saved}/{generation.contents.size}")
      for (start, end) in generation.runs(false) { map.add(" {start}-{end}") }
      map.add("\n")
    }

    for contents in @files[name].missed { map.add("{name} 0 missed ?/{contents.size}\n") }
    if @files[name].listed is some((shown, _)) {
      map.add("{name} 0 changed ?/{shown.contents.size}\n")
    }
  }

  map
}

// Every file in the output folder but the journal and the bookmark, by its path there.
pub fn Recovery.output(self) -> Map<Text, List<u8>> {
  var output = Map<Text, List<u8>>()
  output["gaps.txt"] = @map().into_bytes()
  for name, file in @files {
    if file.delivered is some(contents) { output["files/{name}"] = contents }
    for at, contents in file.moved_aside { output["earlier/{name}/{at + 1}"] = contents }
    for at, generation in file.generations {
      if generation.is_whole() { continue }
      for (start, end) in generation.runs(true) {
        output["partial/{name}/gen{at + 1}.{start}-{end}"] = generation.contents[start..end]
      }
    }
  }

  output
}
