// Finds where a run starts. The bookmark and the journal can disagree, if an older version wrote
// them, a run has been killed since, or the disk has damaged a record.
import ./bookmark { Bookmark }
import ./catalog { Catalog }
import ./journal { Journal }
import ./listing { Place }

// Returns as much of the bookmark as still holds.
pub fn starting_point(folder: Path, edit log: Journal) -> Bookmark {
  var last = Bookmark.read(folder)
  upgrade_journal(edit log, last)
  drop_stale_parts(edit last, log.catalog)
  last
}

// Adds the records that older versions didn't write: a listing's end, and its pages' changes.
fn upgrade_journal(edit log: Journal, last: Bookmark) {
  if log.catalog.rotations.listing == 0 { log.end_listing() }

  // A run that was killed since may have dealt with these.
  for (known, entry) in last.legacy_changes {
    if log.catalog.files.get(entry.name)?.current.version == known { log.note_changed([entry]) }
  }
}

fn drop_stale_parts(edit last: Bookmark, known: Catalog) {
  // A call that was killed may have found a file's new name, and not yet that the old one was
  // replaced. Only a whole listing can make up for that.
  if last.generations is some(count) and count < known.generation_count() {
    (last.listing, last.listing_debt) = (Place {}, 0)
  }

  // The journal may have lost a file's records.
  last.stats_due.retain(name => known.files.has(name))
}
