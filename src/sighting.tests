import ./generation { Generation }
import ./samples { status_of }

// A file that's on record as "tremor", and that a page may have shown otherwise since.
fn tremor(listed: Str? = none) -> History {
  History {
    current: Generation.new(Version.of("tremor"), 0),
    changed_to: listed.map(contents => status_of("a", contents).entry),
  }
}

test "a page or an answer shows a replacement only by other contents that are no longer" {
  contents = each("tremor", "tremors", "eruption", "tilted", "tre")
  (now, is_replaced) = (Version.of(contents), contents is "tilted" | "tre")
  expect Sighting.page(now).replacement(tremor()) == if is_replaced { :before_page } else { none }
  expect Sighting.answer(now).replacement(tremor()) == if is_replaced { :any_time } else { none }
}

fn after_stat(listed: Str, found: Str) -> Timing? {
  Sighting.stat(status_of("a", found, 6)).replacement(tremor(listed))
}

test after_stat {
  "tremors", "tremors"    => none
  "tremors", "tremors!"   => none
  "tremors", "tremor"     => :any_time
  "eruption", "eruption"  => :before_page
  "eruption", "eruptions" => :any_time
}
