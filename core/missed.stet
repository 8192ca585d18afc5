// The time when the recorder can't vouch that a channel was quiet.
//
// A stretch may have sound or recycled time inside it, which plays as it would anywhere else. So
// this only says which of a channel's pauses are missed, and it can never hide sound.

import ./time { Span, Tick }
import ./timeline { Timeline }

const stretch_size = 16

pub type Missed {
  pub readonly stretches: List<Span> = [],

  // The latest unbroken sound since the mount, however many writes it took.
  pub readonly burst: Span? = none,
}
  // They're in order, and never touch.
  claim are_apart(@stretches)

pub fn Missed.new() -> Missed { Missed {} }

// How many stretches fit in a record of this many bytes.
pub fn max_stretches(size: Size) -> Size { size / stretch_size }

// Adds a stretch. If that makes more than `limit` that count, two of them are joined.
pub fn Missed.note(edit self, span: Span, timeline: Timeline, limit: Size) {
  proved require 1 <= limit and @stretches.size <= limit
  claim @stretches.size <= limit
  claim @has_noted(old self, span, timeline, limit)

  @add(span)
  if @stretches.size > limit { @drop_recycled(timeline) }
  if @stretches.size > limit { @add(@gap_to_close(timeline)) }
}

// The stretches that it touches or overlaps become one with it.
fn Missed.add(edit self, span: Span) {
  claim every tick: Int { @has(tick) == ((old self).has(tick) or span.has(tick)) }
  claim @stretches.size <= old @stretches.size + 1
  claim if (old self).is_gap(span) { @stretches.size < old @stretches.size }

  first = @stretches.partition_point(stretch => stretch.end < span.start)
  past = @stretches.partition_point(stretch => stretch.start <= span.end)
  joined = if first < past {
    Span {
      start: min(span.start, @stretches[first].start),
      end: max(span.end, @stretches[past - 1].end),
    }
  } else {
    span
  }

  @stretches.remove_range(first, past)
  @stretches.insert(first, joined)
}

// Starts each stretch at its first tick that hasn't been recycled, and drops those that have none.
fn Missed.drop_recycled(edit self, timeline: Timeline) {
  claim every tick: Int {
    if timeline.is_recycled(tick) {
      (old self).has(tick) or not @has(tick)
    } else {
      @has(tick) == (old self).has(tick)
    }
  }

  claim @stretches.size <= old @stretches.size

  @stretches = @stretches.filter_map(stretch => {
    :recycled_until(start) = timeline.locate(stretch.start) else return stretch
    Span.of(start, stretch.end)
  })
}

// The time between the two closest neighbors, or the earlier pair on a tie. A gap that has some
// incident time is only chosen if they all do.
fn Missed.gap_to_close(self, timeline: Timeline) -> Span {
  proved require @stretches.size >= 2
  claim @is_gap(result)
  claim every other: Span {
    if @is_gap(other) and other != result {
      if timeline.is_held(result) == timeline.is_held(other) {
        result.ticks() < other.ticks()
          or (result.ticks() == other.ticks() and result.start < other.start)
      } else {
        timeline.is_held(other)
      }
    }
  }

  gaps = List.filled_by(@stretches.size - 1, i => Span {
    start: @stretches[i].end,
    end: @stretches[i + 1].start,
  })

  gaps.min_by(gap => (timeline.holds.any(hold => hold.overlaps(gap)), gap.ticks())) else never
}

// Takes new sound off the ends of the stretches, so that one that's wholly filled is dropped. Sound
// in the middle of one leaves it as it is, since splitting it could force others to be joined.
pub fn Missed.fill(edit self, span: Span) {
  claim @stretches.size <= old @stretches.size
  claim @has_filled(old self, span)

  start = if @burst is some(last) and last.end == span.start { last.start } else { span.start }
  burst = Span { start, end: span.end }
  @burst = burst
  if (@stretches.last()?.end else 0) <= span.start { return }

  @stretches = @stretches.filter_map(stretch => unfilled_part(stretch, burst))
}

fn unfilled_part(stretch: Span, sound: Span) -> Span? {
  if sound.start <= stretch.start { return Span.of(max(stretch.start, sound.end), stretch.end) }
  if sound.end >= stretch.end { return Span.of(stretch.start, min(stretch.end, sound.start)) }
  stretch
}

// The stretches that share a tick with the span.
pub fn Missed.during(self, span: Span) -> [Span] {
  claim are_apart(result)
  claim every stretch in result { @stretches.has(stretch) and stretch.overlaps(span) }
  claim every stretch in @stretches {
    if stretch.overlaps(span) { result.has(stretch) }
  }

  later = @stretches[@stretches.partition_point(stretch => stretch.end <= span.start)..]
  later[..later.partition_point(stretch => stretch.start < span.end)]
}

pub spec fn Missed.has(self, tick: Int) -> Bool {
  any stretch in @stretches { stretch.start <= tick < stretch.end }
}

// Whether it has this span and all that it had, apart from recycled time. It has nothing else,
// unless it was at its limit.
pub spec fn Missed.has_noted(
  self,
  before: Missed,
  span: Span,
  timeline: Timeline,
  limit: Int,
) -> Bool {
  every tick: Int {
    if before.has(tick) or span.has(tick) {
      @has(tick) or timeline.is_recycled(tick)
    } else {
      not @has(tick) or before.stretches.size >= limit
    }
  }
}

// Whether it has gained no time, and has only lost time in the burst that ends with this sound.
pub spec fn Missed.has_filled(self, before: Missed, sound: Span) -> Bool {
  start = if before.burst is some(last) and last.end == sound.start {
    last.start
  } else {
    sound.start
  }

  (@burst is some(burst) and burst.start == start and burst.end == sound.end) and every tick: Int {
    @has(tick) == before.has(tick) or (before.has(tick) and start <= tick < sound.end)
  }
}

// Whether it's just the time between two neighbors.
spec fn Missed.is_gap(self, span: Span) -> Bool {
  any i in 1..@stretches.size {
    span.start == @stretches[i - 1].end and span.end == @stretches[i].start
  }
}

pub spec fn are_apart(spans: [Span]) -> Bool {
  every i, later in spans {
    every j in 0..i { spans[j].end < later.start }
  }
}
