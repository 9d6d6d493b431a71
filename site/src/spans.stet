// Runs of whole frames, and the three questions that the page asks about a pile of them: which
// frames are in any, which are in none, and which are in several.

// A span has its start, and stops just short of its end.
pub data Span { start: Int, end: Int } where start <= end

pub fn Span.size(self) -> Int { @end - @start }

pub fn Span.has(self, frame: Int) -> Bool { @start <= frame < @end }

// Whether the two have a frame in common.
pub fn Span.meets(self, other: Span) -> Bool { max(@start, other.start) < min(@end, other.end) }

pub spec fn covers(spans: [Span], frame: Int) -> Bool {
  any span in spans { span.start <= frame < span.end }
}

// The spans are in order, none is empty, and no two could be joined.
pub spec fn are_merged(spans: [Span]) -> Bool {
  (every span in spans { span.start < span.end })
    and (every later in 0..spans.size {
      every earlier in 0..later { spans[earlier].end < spans[later].start }
    })
}

// The fewest spans that have the same frames.
pub fn merge(spans: [Span]) -> List<Span> {
  claim are_merged(result)
  claim every frame: Int { covers(result, frame) == covers(spans, frame) }

  ordered = spans.sorted_by(span => span.start)
  var merged = List<Span>()
  for at, span in ordered {
    invariant every kept in merged {
      every next in ordered[at..] { kept.start <= next.start }
    }

    invariant every frame: Int { covers(merged, frame) == covers(ordered[..at], frame) }

    if span.size() == 0 { continue }
    if merged.last() is some(last) and span.start <= last.end {
      merged[merged.size - 1] = Span { start: last.start, end: max(last.end, span.end) }
    } else {
      merged.push(span)
    }
  }

  merged
}

// The frames of `whole` that are in none of the spans.
pub fn gaps(spans: [Span], whole: Span) -> List<Span> {
  claim are_merged(result)
  claim every frame: Int {
    covers(result, frame) == (whole.start <= frame < whole.end and not covers(spans, frame))
  }

  merged = merge(spans)
  var found = List<Span>(), from = whole.start
  for at, span in merged {
    invariant from == if at == 0 { whole.start } else { max(whole.start, merged[at - 1].end) }
    invariant are_merged(found) and every gap in found { gap.end < from }
    invariant every frame: Int {
      covers(found, frame)
        == (whole.start <= frame < min(from, whole.end) and not covers(merged, frame))
    }

    end = min(span.start, whole.end)
    if from < end { found.push(Span { start: from, end }) }
    from = max(from, span.end)
  }

  if from < whole.end { found.push(Span { start: from, end: whole.end }) }
  found
}

// The frames that are in two or more of the spans.
pub fn overlaps(spans: [Span]) -> List<Span> {
  claim are_merged(result)
  claim every frame: Int {
    covers(result, frame) == (spans.count(span => span.start <= frame < span.end) >= 2)
  }

  ordered = spans.sorted_by(span => span.start)
  var shared = List<Span>(), reach = ordered.first()?.start else 0
  for at, span in ordered {
    invariant every done in ordered[..at] { done.end <= reach }
    invariant if at > 0 {
      any done in ordered[..at] { done.end == reach }
    }

    invariant if at == 0 and ordered.size > 0 { reach == ordered[0].start }
    invariant every frame: Int {
      covers(shared, frame) == (ordered[..at].count(done => done.start <= frame < done.end) >= 2)
    }

    if span.start < reach {
      shared.push(Span { start: span.start, end: min(span.end, reach) })
    }

    reach = max(reach, span.end)
  }

  merge(shared)
}

pub fn total(spans: [Span]) -> Int {
  claim result == spans.sum(span => span.end - span.start)

  spans.sum(span => span.size())
}

// The sizes of merged spans add up to the number of different frames in them.
pub proof fn each_frame_counts_once(spans: [Span], from: Int, to: Int) {
  require are_merged(spans), from <= to
  require every span in spans { from <= span.start and span.end <= to }
  claim spans.sum(span => span.end - span.start)
    == range_list(from, to).count(frame => covers(spans, frame))
  decreases to - from

  if from == to { return }
  if spans.last() is some(last) and last.end == to {
    rest = spans[..spans.size - 1]
    each_frame_counts_once(rest, from, last.start)
    count_same(
      range_list(from, last.start),
      frame => covers(spans, frame),
      frame => covers(rest, frame),
    )
    range_list_join(from, last.start, to)
  } else {
    each_frame_counts_once(spans, from, to - 1)
  }
}
