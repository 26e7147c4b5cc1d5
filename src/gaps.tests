type Small = Int where 1 <= it <= 12
type Step = grow(by: Small, modified: i8) | fill(start: Small, length: Small)

// The runs of positions whose flag is `wanted`.
fn runs(flags: [Bool], wanted: Bool) -> List<Span> {
  var spans = List<Span>()
  for start in 0..flags.size {
    if flags[start] != wanted or (start > 0 and flags[start - 1] == wanted) { continue }
    length = flags[start..].find(not wanted) else flags.size - start
    spans.push(Span { start, end: start + length })
  }

  spans
}

test "matches a flag for each byte" (steps: List<Step>) {
  var gaps = Gaps.new(12, 0), is_missing = List.filled(12, true)
  for step in steps {
    match step {
      :grow(by, modified) => {
        gaps.grow(gaps.size + by, modified)
        is_missing.grow_by(by, true)
      }
      :fill(start, length) => if gaps.fill(Span { start: start - 1, end: start - 1 + length }) {
        for at in start - 1..start - 1 + length { expect replace(edit is_missing[at], false) }
      }
    }

    expect gaps.missing() == runs(is_missing, true) and gaps.present() == runs(is_missing, false)
    expect gaps.missing_bytes() == is_missing.count(flag => flag)
  }
}

test "a span splits its gap, and can't be filled twice" {
  var gaps = Gaps.new(10, 0)
  expect gaps.fill(Span { start: 3, end: 5 })
  expect gaps.missing() == [Span { start: 0, end: 3 }, Span { start: 5, end: 10 }]
  expect not gaps.fill(Span { start: 4, end: 6 }) and not gaps.fill(Span { start: 9, end: 11 })
}

test "appended bytes are the newest, even after the clock is set back" {
  var gaps = Gaps.new(10, 500)
  gaps.grow(20, 100)
  gaps.grow(30, 900)
  expect gaps.list.map(gap => gap.modified) == [500, 500, 900]
}

expect Gaps.new(0, 0).is_empty()
