// Which files count as rewritten in place, like a status file. The console can't tell that from a
// rotation, so it goes by whether a file is replaced in two listings running with no new name to
// show for it.
import /share/protocol { Name }

// What a run has found from the start of one of its listings to the start of the next.
type Findings { names: Set<Name> = Set(), replaced: Set<Name> = Set() }

// `candidates` has the files that this listing has shown with new contents, unless those have
// proved to be growth. `has_new_name` says that it has shown a name that the previous one lacked.
pub type Rewrites {
  previous: Findings = Findings {},
  latest: Findings = Findings {},
  candidates: Set<Name> = Set(),
  has_new_name: Bool = false,
}

pub fn Rewrites.new() -> Rewrites { Rewrites {} }

// Another listing begins.
pub fn Rewrites.next(self) -> Rewrites { Rewrites { previous: copy @latest } }

// Until the listing's last page, a new name can still take this back.
pub fn Rewrites.has(self, name: Name) -> Bool {
  @candidates.has(name)
    and @latest.replaced.has(name)
    and @previous.replaced.has(name)
    and not @has_new_name
}

// Returns the files that no longer count, now that this name has been listed.
pub fn Rewrites.note_name(edit self, name: Name) -> List<Name> {
  @latest.names.add(name)
  if @has_new_name or @previous.names.has(name) { return [] }
  counted = @candidates.keys().filter(file => @has(file))
  @has_new_name = true
  counted
}

pub fn Rewrites.note_new_contents(edit self, name: Name) { @candidates.add(name) }

pub fn Rewrites.note_replaced(edit self, name: Name) { @latest.replaced.add(name) }

// A log that has grown and is then rotated mustn't pass for a status file.
pub fn Rewrites.note_grown(edit self, name: Name) {
  if not @latest.replaced.has(name) { @candidates.swap_remove(name) }
}
