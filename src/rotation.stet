// Guesses which file a new one used to be. A logger that rotates its files renames one, often just
// after it has grown, and starts another under the old name.
import /share/protocol { Name, Version }

// A generation as it was when it was replaced. `position` is its place among those of its name.
pub data Replaced { name: Name, position: Size, version: Version, saved_bytes: Size }

// The listing in which a file's current generation began, and its size then.
data Origin { listing: Size, size: Size }

// `listing` numbers the one that's under way, or else the next. `replaced` goes by those numbers.
// `has_news` says that a generation has begun since the last one ended, or may have.
// `last_changed` has the listing that last showed new contents for each file.
pub type Rotations {
  pub readonly listing: Size = 0,
  pub readonly has_news: Bool = false,
  pub readonly last_changed: Map<Name, Size> = Map(),
  origins: Map<Name, Origin> = Map(),
  replaced: Map<Size, List<Replaced>> = Map(),
}

pub fn Rotations.new() -> Rotations { Rotations {} }

pub fn Rotations.note_changed(edit self, name: Name) {
  @last_changed[name] = @listing
  @has_news = true
}

pub fn Rotations.note_start(edit self, name: Name, size: Size, listing: Size) {
  @origins[name] = Origin { listing, size }
  @has_news = true
}

pub fn Rotations.note_replaced(edit self, take generation: Replaced, listing: Size) {
  // In a journal from before listings were numbered, all of them would count as the first.
  if listing > 0 { @replaced.get_or_insert(listing, []).push(generation) }
}

pub fn Rotations.move_to(edit self, listing: Size) { (@listing, @has_news) = (listing, false) }

spec fn is_eligible(other: Replaced, name: Name, origin: Origin) -> Bool {
  other.name != name and other.version.size < origin.size
}

spec fn is_no_better(one: Replaced, than: Replaced) -> Bool {
  if one.saved_bytes != than.saved_bytes { return one.saved_bytes < than.saved_bytes }
  one.name <= than.name
}

// Of the other files that were replaced in the listing where this one began, and that are shorter,
// picks the one with the most saved bytes, and then the later name.
pub fn Rotations.guess(self, name: Name) -> Replaced? {
  claim if @origins.get(name) is some(start)
      and start.listing < @listing
      and @replaced.get(start.listing) is some(all) {
    if result is some(chosen) {
      all.has(chosen) and is_eligible(chosen, name, start) and every rival in all {
        if is_eligible(rival, name, start) { is_no_better(rival, chosen) }
      }
    } else {
      every rival in all { not is_eligible(rival, name, start) }
    }
  } else {
    result is none
  }

  origin = try @origins.get(name)
  if origin.listing >= @listing { return none }  // A better guess may yet turn up.
  candidates = try @replaced.get(origin.listing)
  var best: read Replaced? = none
  for at, other in candidates {
    invariant if best is some(chosen) {
      candidates.has(chosen) and is_eligible(chosen, name, origin)
    }

    invariant every done in candidates[..at] {
      if is_eligible(done, name, origin) { best is some(chosen) and is_no_better(done, chosen) }
    }

    if other.name == name or other.version.size >= origin.size { continue }
    if best is some(rival)
        and (other.saved_bytes, other.name[..]) < (rival.saved_bytes, rival.name[..]) {
      continue
    }

    best = other
  }

  copy try best
}
