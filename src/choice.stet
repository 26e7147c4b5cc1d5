// Which of the station's files a run may ask for.

// `*` matches any run of characters, and every other character only itself.
pub type Pattern = Text where not it.is_empty(), "can't be empty"

// With no pattern, every file is chosen.
pub data Choice { patterns: List<Pattern> = [] }

pub fn Choice.has(self, name: Str) -> Bool {
  @patterns.is_empty() or @patterns.any(pattern => matches(pattern, name))
}

// Whether the pattern matches the whole name.
pub fn matches(pattern: Str, name: Str) -> Bool {
  (start, some(after_start)) = pattern.cut('*') else return pattern == name
  var rest = name.strip_prefix(start) else return false
  var parts = after_start

  // Taking each part as early as it comes leaves the most room for the others.
  while parts.cut('*') is (part, some(later)) {
    if not part.is_empty() { rest = rest.cut_text(part).1 else return false }
    parts = later
  }

  rest.ends_with(parts)
}
