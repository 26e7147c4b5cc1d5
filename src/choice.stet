// Which of the station's files a run may ask for.
import /share/protocol { Page }

// `*` matches any run of characters, and every other character only itself.
pub type Pattern = Text where not it.is_empty(), "can't be empty"

// With no pattern, every file is chosen.
pub data Choice { patterns: List<Pattern> = [] }

// The patterns that no listed name has matched. `so_far` goes by the listing that's under way, if
// this run began it, and `in_whole` by the run's last whole listing and the pages since.
pub type Unmatched { so_far: List<Pattern> = [], pub readonly in_whole: List<Pattern> = [] }

pub fn Choice.has(self, name: Str) -> Bool {
  @patterns.is_empty() or @patterns.any(pattern => matches(pattern, name))
}

// Whether the pattern matches the whole name.
pub fn matches(pattern: Str, name: Str) -> Bool {
  (start, some(after_start)) = pattern.cut('*') else return pattern == name
  var rest = name.strip_prefix(start) else return false
  var parts = after_start

  // Taking each part as early as it comes leaves the most room for the others.
  while parts.cut('*') is (part, some(later)) {
    if not part.is_empty() { rest = rest.cut_text(part).1 else return false }
    parts = later
  }

  rest.ends_with(parts)
}

pub fn Unmatched.new() -> Unmatched { Unmatched {} }

fn is_on(page: Page, pattern: Str) -> Bool { page.files.any(file => matches(pattern, file.name())) }

pub fn Unmatched.take_page(edit self, chosen: Choice, page: Page) {
  if page.after is none { @so_far = Set.of(chosen.patterns).keys() }
  @so_far.retain(pattern => not is_on(page, pattern))
  @in_whole.retain(pattern => not is_on(page, pattern))
  if not page.has_more { @in_whole = @so_far }
}
