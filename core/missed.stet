// The time when the recorder can't vouch that a channel was quiet.
//
// A stretch may have sound or recycled time inside it, which plays as it would anywhere else. So
// this only says which of a channel's pauses are missed, and it can never hide sound. stretch.stet
// decides how those shorten it.
//
// Each channel has a record of its stretches:
//
//     for each stretch, start: u64 | end: u64

import ./stretch { after_recycling, after_sound }
import ./time { Span, Tick }
import ./timeline { Timeline }
import ./volume { Volume }

const stretch_size = 16

pub type Missed { pub readonly stretches: List<Span> = [], pub readonly is_saved: Bool = true }
  // They're in order, and never touch.
  claim are_apart(@stretches)

// Whether it can be saved on this disk.
pub spec fn Missed.fits(self, volume: Volume) -> Bool {
  @stretches.size <= max_stretches(volume.payload_limit())
    and (volume.geometry.keeps_missed_time or (@stretches.is_empty() and @is_saved))
}

pub fn Missed.new() -> Missed { Missed {} }

// How many stretches fit in a record of this many bytes.
pub fn max_stretches(size: Size) -> Size { size / stretch_size }

// Adds a stretch. If that makes more than `limit` that count, two of them are joined.
pub fn Missed.note(edit self, span: Span, timeline: Timeline, limit: Size) {
  proved require 1 <= limit and @stretches.size <= limit
  claim @stretches.size <= limit
  claim @has_noted(old self, span, timeline, limit)

  @is_saved = false
  @add(span)
  if @stretches.size > limit { @drop_recycled(timeline) }
  if @stretches.size > limit { @add(@gap_to_close(timeline)) }
}

// The stretches that it touches or overlaps become one with it.
fn Missed.add(edit self, span: Span) {
  claim every tick: Int { @has(tick) == ((old self).has(tick) or span.has(tick)) }
  claim @stretches.size <= old @stretches.size + 1
  claim if (old self).is_gap(span) { @stretches.size < old @stretches.size }

  first = @stretches.partition_point(stretch => stretch.end < span.start)
  past = @stretches.partition_point(stretch => stretch.start <= span.end)
  joined = if first < past {
    Span {
      start: min(span.start, @stretches[first].start),
      end: max(span.end, @stretches[past - 1].end),
    }
  } else {
    span
  }

  @stretches.remove_range(first, past)
  @stretches.insert(first, joined)
}

// Starts each stretch at its first tick that hasn't been recycled, and drops those that have none.
fn Missed.drop_recycled(edit self, timeline: Timeline) {
  claim every tick: Int {
    if timeline.is_recycled(tick) {
      (old self).has(tick) or not @has(tick)
    } else {
      @has(tick) == (old self).has(tick)
    }
  }

  claim @stretches.size <= old @stretches.size

  @stretches = @stretches.filter_map(stretch => after_recycling(stretch, timeline))
}

// The time between the two closest neighbors, or the earlier pair on a tie. A gap that has some
// incident time is only chosen if they all do.
fn Missed.gap_to_close(self, timeline: Timeline) -> Span {
  proved require @stretches.size >= 2
  claim @is_gap(result)
  claim every other: Span {
    if @is_gap(other) and other != result {
      if timeline.is_held(result) == timeline.is_held(other) {
        result.ticks() < other.ticks()
          or (result.ticks() == other.ticks() and result.start < other.start)
      } else {
        timeline.is_held(other)
      }
    }
  }

  gaps = List.filled_by(@stretches.size - 1, i => Span {
    start: @stretches[i].end,
    end: @stretches[i + 1].start,
  })

  is_held = timeline.are_held(gaps)
  ranks = List.filled_by(gaps.size, i => (is_held[i], gaps[i].ticks()))
  gaps[ranks.find_min_by(rank => rank) else never]
}

// Takes new sound off the ends of the stretches, and drops any that's wholly filled.
pub fn Missed.fill(edit self, sound: Span, last_pause_end: Tick?) {
  proved require if last_pause_end is some(tick) { tick < sound.end }
  claim @stretches.size <= old @stretches.size
  claim if (old @stretches).is_empty() { @is_saved == old @is_saved }
  claim @has_filled(old self, last_pause_end, sound.end)

  if (@stretches.last()?.end else 0) <= sound.start { return }

  unfilled = @stretches.filter_map(stretch => after_sound(stretch, sound, last_pause_end))
  if unfilled != @stretches { (@stretches, @is_saved) = (unfilled, false) }
}

// The stretches that share a tick with the span.
pub fn Missed.during(self, span: Span) -> [Span] {
  claim are_apart(result)
  claim every stretch in result { @stretches.has(stretch) and stretch.overlaps(span) }
  claim every stretch in @stretches {
    if stretch.overlaps(span) { result.has(stretch) }
  }

  later = @stretches[@stretches.partition_point(stretch => stretch.end <= span.start)..]
  later[..later.partition_point(stretch => stretch.start < span.end)]
}

// Writes the record of the channel with this number, unless the disk has it already.
pub fn Missed.write(edit self, edit volume: Volume, number: u32) {
  proved require @fits(volume) and number < volume.geometry.layout.max_channels
  claim @stretches == old @stretches and if succeeds { @is_saved }

  if @is_saved { return }
  volume.write_record(volume.geometry.missed_block(number), encode(@stretches))
  @is_saved = true
}

fn encode(stretches: [Span]) -> List<u8> {
  claim result.size == stretch_size * stretches.size
  claim is_encoding(result, stretches)

  var payload = List<u8>()
  for done, stretch in stretches {
    invariant is_encoding(payload, stretches[..done])

    payload.put_le64(u64(stretch.start))
    payload.put_le64(u64(stretch.end))
  }

  payload
}

// Returns none if the record makes no sense.
pub fn decode(payload: [u8]) -> List<Span>? {
  claim every saved: List<Span> {
    if is_encoding(payload, saved) { result == saved }
  }

  if payload.size % stretch_size != 0 { return none }
  var stretches = List<Span>()
  for position in 0..payload.size / stretch_size {
    start = try Tick.of(payload.load_le64(stretch_size * position))
    end = try Tick.of(payload.load_le64(stretch_size * position + 8))
    stretches.push(try Span.of(start, end))
  }

  stretches
}

pub proof fn stretches_read_back(missed: Missed) {
  claim decode(encode(missed.stretches)) == missed.stretches
}

spec fn is_encoding(payload: [u8], stretches: [Span]) -> Bool {
  payload.size == stretch_size * stretches.size and every i, stretch in stretches {
    payload.load_le64(stretch_size * i) == stretch.start
      and payload.load_le64(stretch_size * i + 8) == stretch.end
  }
}

pub spec fn Missed.has(self, tick: Int) -> Bool {
  any stretch in @stretches { stretch.start <= tick < stretch.end }
}

// Whether it has this span and all that it had, apart from recycled time. It has nothing else,
// unless it was at its limit.
pub spec fn Missed.has_noted(
  self,
  before: Missed,
  span: Span,
  timeline: Timeline,
  limit: Int,
) -> Bool {
  every tick: Int {
    if before.has(tick) or span.has(tick) {
      @has(tick) or timeline.is_recycled(tick)
    } else {
      not @has(tick) or before.stretches.size >= limit
    }
  }
}

// Whether it has gained no time, and has only lost time from the last pause, if any, up to `end`.
pub spec fn Missed.has_filled(self, before: Missed, last_pause_end: Tick?, end: Tick) -> Bool {
  every tick: Int {
    is_since_pause = if last_pause_end is some(start) { start <= tick }
    @has(tick) == before.has(tick) or (before.has(tick) and is_since_pause and tick < end)
  }
}

// Whether it's just the time between two neighbors.
spec fn Missed.is_gap(self, span: Span) -> Bool {
  any i in 1..@stretches.size {
    span.start == @stretches[i - 1].end and span.end == @stretches[i].start
  }
}

pub spec fn are_apart(spans: [Span]) -> Bool {
  every i, later in spans {
    every j in 0..i { spans[j].end < later.start }
  }
}
