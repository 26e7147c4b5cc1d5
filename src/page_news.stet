// Sorts a page of a listing by what it adds to the catalog.
import /share/protocol { Entry, Name, Page, Status }
import ./catalog { Catalog }

// A page can't tell a file that has grown from one that's been replaced, so both are in `changed`.
// `seen` has the new files, and those that have their recorded contents but need a record to say
// so: they had gone, had been listed with a change, or have lost their time.
pub data PageNews {
  gone: List<Name>,
  changed: List<Entry> = [],
  unreadable: List<Name> = [],
  seen: List<Status> = [],
  unchanged: List<Name> = [],
}

pub fn PageNews.of(page: Page, known: Catalog) -> PageNews {
  var news = PageNews { gone: vanished(page, known) }
  for file in page.files {
    :file(entry) = file else {
      news.unreadable.push(file.name())
      continue
    }

    match known.files.get(entry.name) {
      some(had) if had.current.version != entry.version => news.changed.push(entry)
      some(had) if not had.is_gone and not had.needs_time and had.changed_to is none =>
        news.unchanged.push(entry.name)
      else => news.seen.push(Status { entry, prefix: entry.version })
    }
  }

  news
}

// Whether the page would have the name, if the station had such a file.
fn covers(page: Page, name: Name) -> Bool {
  if page.after is some(after) and name <= after { return false }
  not page.has_more or (page.files.last() is some(last) and name <= last.name())
}

// Returns the files that the page shows to have gone since they were last seen.
fn vanished(page: Page, known: Catalog) -> List<Name> {
  listed = Set.of(page.files.map(file => file.name()))
  present: List<Name> =
    known.files.filter_map((name, history) => if history.is_gone { none } else { name })
  (present + known.unreadable.keys()).filter(name => covers(page, name) and not listed.has(name))
}
