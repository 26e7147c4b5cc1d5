// Whether a run has to list the files again, worked out from the station's bytes at each reply.
// It's written from README.md and NOTES.md, and shares no code with the fetcher. It takes for
// granted that no file is unreadable, and that a replacement never begins with earlier contents.

pub type Files = Map<Text, List<u8>>

// What a run found from the start of one listing to the start of the next. `proved` has the files
// whose new contents in that listing were a replacement. `late` has those whose replacement the
// first page didn't show, and `has_late_gone` says the same of a file that has gone.
type Findings {
  names: Set<Text> = Set(),
  first_page: Set<Text> = Set(),
  replaced: Set<Text> = Set(),
  proved: Set<Text> = Set(),
  late: Set<Text> = Set(),
  has_late_gone: Bool = false,
}

// `known` has each file as it was when a change to it was last looked into, and `listed` what a
// page has shown since.
pub type Relisting {
  known: Files,
  listed: Files = Map(),
  gone: Set<Text> = Set(),
  previous: Findings = Findings {},
  latest: Findings = Findings {},
}

pub fn Relisting.new(take known: Files) -> Relisting { Relisting { known } }

pub fn Relisting.needs_another(self) -> Bool {
  @latest.has_late_gone or @latest.late.any(name => not @is_rewritten_in_place(name))
}

fn Relisting.is_rewritten_in_place(self, name: Str) -> Bool {
  @latest.proved.has(name)
    and @previous.replaced.has(name)
    and @previous.names.has_all(@latest.names)
}

// The fetcher has had a page with the first `count` names after `after`.
pub fn Relisting.list(edit self, station: Files, count: Int, after: Str, not_chosen: [Text]) {
  if after == "" { @previous = replace(edit @latest, Findings {}) }
  rest = station.keys().sorted().filter(name => name > after)
  for name in Set.of(station.keys() + @known.keys()) {
    if name <= after or (rest.size > count and name > rest[count - 1]) { continue }
    if after == "" { @latest.first_page.add(name) }
    now = station.get(name) else {
      if @gone.add(name) and after != "" { @latest.has_late_gone = true }
      continue
    }

    @latest.names.add(name)
    @gone.swap_remove(name)
    had = copy @known.get_or_insert(name, now)
    if now == had { continue }
    @listed[name] = now
    if now.size > had.size { continue }
    @note_replaced(name, now)
    if not_chosen.has(name) { @stat(station, name) }  // It's settled without one.
  }
}

fn Relisting.note_replaced(edit self, name: Str, now: [u8]) {
  @latest.replaced.add(name)
  if @listed.has(name) { @latest.proved.add(name) }
  if not (@latest.first_page.has(name) and @listed.get(name) == now) { @latest.late.add(name) }
}

// A question's answer can show a replacement only by the file's size.
pub fn Relisting.question(edit self, station: Files, name: Str) {
  now = station.get(name) else {
    @latest.has_late_gone = true
    return
  }

  shown = @listed.get(name) else @known[name]
  if now != shown and now.size <= shown.size { @note_replaced(name, now) }
}

pub fn Relisting.read(edit self, station: Files, name: Str) {
  @question(station, name)
  if station.get(name) is some(now) and not now.starts_with(@known[name]) {
    @note_replaced(name, now)
  }
}

pub fn Relisting.stat(edit self, station: Files, name: Str) {
  @read(station, name)
  @listed.swap_remove(name)
  if station.get(name) is some(now) { @known[name] = now } else { @gone.add(name) }
}
