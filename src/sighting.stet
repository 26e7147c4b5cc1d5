// Whether a reply shows that a file has been replaced, which may call for another listing.
import /share/protocol { Status, Version }
import ./catalog { History }

// What a reply has shown of a file that's on record, and that's still there.
pub type Sighting =
  | page(Version)
  | stat(Status)
  | answer(Version)  // The reply to a question about the file's start.
  | outdated_read    // The file no longer has the contents that a read asked for.

// Whether a change is known to have come before the file's page was listed.
pub type Timing = before_page | any_time

// Returns when the file was replaced, or none if it may only have grown. A page and an answer can
// tell only by its size. A stat also has the digest of as much as we know of it.
pub fn Sighting.replacement(self, known: History) -> Timing? {
  match self {
    :page(now) => if known.is_replaced_by(now) { :before_page } else { none }
    :answer(now) => if known.is_replaced_by(now) { :any_time } else { none }
    :outdated_read => :any_time
    :stat(status) => {
      now = status.entry.version
      if known.current.compare(status) is not :replaced and not known.is_replaced_by(now) {
        return none
      }

      // It came before the file's page only if the stat finds just what that page showed.
      if now == known.last_shown() { :before_page } else { :any_time }
    }
  }
}
