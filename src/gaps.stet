// The parts of one file that are still missing.

// The bytes from `start` up to but not including `end`.
pub data Span { start: Size, end: Size } where start < end

// `modified` is the time that the file had when it was first seen to hold these bytes.
pub data Gap { span: Span, modified: Int }

pub type Gaps { pub readonly size: Size, pub readonly list: List<Gap> }
  claim every gap in @list { gap.span.end <= @size }

  // The gaps are in order and don't overlap, and those further into the file are no older.
  claim every j in 0..@list.size {
    every i in 0..j {
      @list[i].span.end <= @list[j].span.start and @list[i].modified <= @list[j].modified
    }
  }

pub fn Span.size(self) -> Size { @end - @start }

pub fn Span.covers(self, other: Span) -> Bool { @start <= other.start and other.end <= @end }

pub spec fn Span.has(self, position: Int) -> Bool { @start <= position < @end }

pub spec fn Gaps.is_missing(self, position: Int) -> Bool {
  any gap in @list { gap.span.has(position) }
}

pub spec fn is_in_any(spans: [Span], position: Int) -> Bool {
  any span in spans { span.has(position) }
}

// Whether the spans are in order, with at least a byte between each and the next.
pub spec fn are_apart(spans: [Span]) -> Bool {
  every i in 1..spans.size { spans[i - 1].end < spans[i].start }
}

// All of a new file is missing.
pub fn Gaps.new(size: Size, modified: Int) -> Gaps {
  claim result.size == size
  claim every position: Int { result.is_missing(position) == (0 <= position < size) }

  var gaps = Gaps { size: 0, list: [] }
  gaps.grow(size, modified)
  gaps
}

pub fn Gaps.is_empty(self) -> Bool { @list.is_empty() }

spec fn Gaps.missing_before(self, end: Int) -> Int {
  range_list(0, end).count(position => @is_missing(position))
}

// A run of bytes that are all missing, or all present, adds its whole size to the count or nothing.
proof fn count_run(gaps: Gaps, start: Int, end: Int, is_missing: Bool) {
  require 0 <= start <= end,
    every position in start..end { gaps.is_missing(position) == is_missing }
  claim gaps.missing_before(end)
    == gaps.missing_before(start) + if is_missing { end - start } else { 0 }
  decreases end - start

  if start < end { count_run(gaps, start, end - 1, is_missing) }
}

// Up to any place between two gaps, the missing bytes are those of the gaps before it.
proof fn count_gaps(gaps: Gaps, count: Int, end: Int) {
  require 0 <= count <= gaps.list.size and 0 <= end
  require count == 0 or gaps.list[count - 1].span.end <= end
  require count == gaps.list.size or end <= gaps.list[count].span.start
  claim gaps.missing_before(end) == gaps.list[..count].sum(gap => gap.span.size())
  decreases count

  if count == 0 {
    count_run(gaps, 0, end, false)  // Nothing is missing before the first gap.
  } else {
    last = gaps.list[count - 1].span
    count_gaps(gaps, count - 1, last.start)
    count_run(gaps, last.start, last.end, true)
    count_run(gaps, last.end, end, false)
  }
}

pub fn Gaps.missing_bytes(self) -> Size {
  claim result == range_list(0, @size).count(position => @is_missing(position))

  proof count_gaps(self, @list.size, @size)
  @list.sum(gap => gap.span.size())
}

pub fn Gaps.grow(edit self, size: Size, modified: Int) {
  require size >= @size
  claim @size == size
  claim every position: Int {
    @is_missing(position) == ((old self).is_missing(position) or old @size <= position < size)
  }

  if size == @size { return }

  // What a logger appends is its newest data, even if its clock has been set back.
  latest = max(modified, @list.last()?.modified else modified)
  @list.push(Gap { span: Span { start: @size, end: size }, modified: latest })
  @size = size
}

// Gives every gap the same time.
pub fn Gaps.set_modified(edit self, modified: Int) {
  claim @size == old @size
  claim every position: Int { @is_missing(position) == (old self).is_missing(position) }

  @list = @list.map(gap => Gap { span: gap.span, modified })
}

// Whether the span lies within one gap.
pub fn Gaps.has_room_for(self, span: Span) -> Bool { @list.any(gap => gap.span.covers(span)) }

// Returns the part of the span that's in the first gap that it meets.
pub fn Gaps.first_within(self, span: Span) -> Span? {
  gap = try @list.first_where(gap => gap.span.start < span.end and span.start < gap.span.end)
  Span { start: max(gap.span.start, span.start), end: min(gap.span.end, span.end) }
}

// Marks a span as present. Returns false, and changes nothing, unless it lies within one gap.
pub fn Gaps.fill(edit self, span: Span) -> Bool {
  claim result == any gap in old @list { gap.span.start <= span.start and span.end <= gap.span.end }
  claim @size == old @size
  claim every position: Int {
    @is_missing(position)
      == ((old self).is_missing(position) and not (result and span.has(position)))
  }

  at = @list.find_last_where(gap => gap.span.covers(span)) else return false
  Gap { span: around, modified } = @list.remove(at)
  if span.end < around.end {
    @list.insert(at, Gap { span: Span { start: span.end, end: around.end }, modified })
  }

  if around.start < span.start {
    @list.insert(at, Gap { span: Span { start: around.start, end: span.start }, modified })
  }

  true
}

// Returns the spans that aren't missing, in order.
pub fn Gaps.present(self) -> List<Span> {
  claim every position: Int {
    is_in_any(result, position) == (0 <= position < @size and not @is_missing(position))
  }

  claim are_apart(result)

  var spans = List<Span>(), start: Size = 0
  for at, gap in @list {
    invariant start == if at == 0 { 0 } else { @list[at - 1].span.end }
    invariant every position: Int {
      is_in_any(spans, position) == (0 <= position < start and not @is_missing(position))
    }

    if start < gap.span.start { spans.push(Span { start, end: gap.span.start }) }
    start = gap.span.end
  }

  if start < @size { spans.push(Span { start, end: @size }) }
  spans
}

// Returns the missing spans in order, with those that touch joined into one.
pub fn Gaps.missing(self) -> List<Span> {
  claim every position: Int { is_in_any(result, position) == @is_missing(position) }
  claim are_apart(result)

  var spans = List<Span>()
  for at, gap in @list {
    invariant if at == 0 {
      spans.is_empty()
    } else {
      spans.last() is some(last) and last.end == @list[at - 1].span.end
    }

    if spans.last() is some(last) and last.end == gap.span.start {
      spans[spans.size - 1] = Span { start: last.start, end: gap.span.end }
    } else {
      spans.push(gap.span)
    }
  }

  spans
}
