// Where the last call left off, so that the next run can carry on as another call would have. The
// journal has all the data, so losing this only costs time on the line.
import io
import json { Json }
import /share/protocol { Entry, Name, Version }
import ./listing { Place }
import ./sizer { Sizer }

// `generations` counts those that the journal had. `legacy_changes` comes only from older versions,
// which kept a page's changes here, each with the version that the journal had. The others are as
// in `Fetcher` and its fields.
pub data Bookmark {
  sizer: Sizer,
  listing: Place,
  listing_debt: Size = 0,
  stats_due: List<Name> = [],
  restarts: List<(Name, Int)> = [],
  outgrown: List<(Name, Int)> = [],
  is_listing_open: Bool = false,
  generations: Size? = none,
  legacy_changes: List<(Version, Entry)> = [],
}

// Bookmarks that are already on disk have these two fields under their old names.
Bookmark is Json {
  is_saved = true
  stats_due as "changed"
  legacy_changes as "listed"
}

fn bookmark_path(folder: Path) -> Path { "{folder}/fieldfetch.bookmark" }

fn Bookmark.at_start() -> Bookmark { Bookmark { sizer: Sizer.new(), listing: Place {} } }

pub fn Bookmark.read(folder: Path) -> Bookmark {
  text = io.read(bookmark_path(folder)) catch io.Error { reason: :missing, .. } {
    return Bookmark.at_start()
  }

  json.decode_saved<Bookmark>(text) catch _ {
    Log.line("fieldfetch: the bookmark is damaged, so the listing starts over")
    Bookmark.at_start()
  }
}

pub fn Bookmark.save(self, folder: Path) { io.save(bookmark_path(folder), json.encode(self)) }
