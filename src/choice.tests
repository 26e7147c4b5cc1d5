import system

test "a pattern matches whole names, and only a star is special" {
  expect matches("a*.dat", "a.dat") and matches("a*.dat", "a.b.dat") and matches("*", ".hidden")
  expect not matches("a*.dat", each("A.dat", "a.dat.bak", "axdat", "ba.dat"))
  expect not matches("ab*ba", "aba")

  literal = each("w?nd", "w[i]nd", `w\ind`, "w%69nd")
  expect matches(literal, literal) and not matches(literal, "wind")
}

test "a byte that isn't UTF-8 matches only itself, and no part of a character" {
  stray = system.decode_file_name([0xa9])
  expect matches("*{stray}", "a{stray}") and not matches("*{stray}", "é")
}

test "a file is chosen if any pattern matches it, or there's none" {
  choice = Choice { patterns: ["a*", "*b"] }
  expect choice.has("ax") and choice.has("xb") and not choice.has("ba")
  expect Choice {}.has("ba")
}

// Tries every run of characters for each star.
fn matches_slowly(pattern: [Char], name: [Char]) -> Bool {
  first = pattern.first() else return name.is_empty()
  if first != '*' {
    return name.first() == first and matches_slowly(pattern[1..], name[1..])
  }

  for skipped in 0..=name.size {
    if matches_slowly(pattern[1..], name[skipped..]) { return true }
  }

  false
}

fn all_words(max_chars: Int) -> List<Text> {
  if max_chars == 0 { return [""] }
  var words: List<Text> = [""]
  for word in all_words(max_chars - 1) {
    for char in "aé*".chars { words.push("{char}{word}") }
  }

  words
}

test "every short pattern matches just the names that a plain search says" {
  names = all_words(5)
  for pattern in all_words(6) {
    for name in names {
      expect matches(pattern, name) == matches_slowly(pattern.char_list(), name.char_list())
    }
  }
}

test "a pattern is unmatched by the last whole listing, until a later page matches it" {
  chosen = Choice { patterns: ["a", "b", "c", "b"] }
  var found = Unmatched.new()
  found.take_page(chosen, Page { after: "a", files: [], has_more: false })  // an earlier run's
  found.take_page(chosen, Page { after: none, files: [:unreadable("a")], has_more: true })
  expect found.in_whole.is_empty()

  found.take_page(chosen, Page { after: "a", files: [], has_more: false })
  expect found.in_whole == ["b", "c"]
  found.take_page(chosen, Page { after: none, files: [:unreadable("b")], has_more: true })
  expect found.in_whole == ["c"]
  found.take_page(chosen, Page { after: "b", files: [], has_more: false })
  expect found.in_whole == ["a", "c"]
}
