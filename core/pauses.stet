// Finds a channel's time that has no sound and hasn't been recycled, from its indexes alone.

import ./channel { Channel }
import ./index { Index }
import ./slots
import ./time { Span, Tick }
import ./timeline { Segment }
import ./volume { Volume }

// The pauses that play as missed, within a span.
pub fn missed_during(volume: Volume, channel: Channel, span: Span) -> List<Span> {
  proved require channel.fits(volume) and slots.are_apart(channel.timeline, [])
  claim succeeds or fails :disk_failed or fails :damaged(_)

  var found = List<Span>()
  for stretch in channel.missed.during(span) {
    part = stretch.within(span)
    var at = part.start
    while at < part.end {
      decreases part.end - at

      at = find_some(volume, channel, Span { start: at, end: part.end }, edit found)
    }
  }

  found
}

// Whether any of the span plays as missed.
pub fn has_missed_any(volume: Volume, channel: Channel, span: Span) -> Bool {
  proved require channel.fits(volume) and slots.are_apart(channel.timeline, [])
  claim succeeds or fails :disk_failed or fails :damaged(_)

  for stretch in channel.missed.during(span) {
    if first_during(volume, channel, stretch.within(span)) is not none { return true }
  }

  false
}

// The span's first tick that's in a pause.
pub fn first_during(volume: Volume, channel: Channel, span: Span) -> Tick? {
  proved require channel.fits(volume) and slots.are_apart(channel.timeline, [])
  claim succeeds or fails :disk_failed or fails :damaged(_)

  var found = List<Span>(), at = span.start
  while at < span.end and found.is_empty() {
    decreases span.end - at

    at = find_some(volume, channel, Span { start: at, end: span.end }, edit found)
  }

  found.first()?.start
}

// Adds the pauses at the start of `wanted`, as far as one index or one gap between segments goes,
// and returns where it stopped. An index ends with sound, so no pause is split between two calls.
fn find_some(volume: Volume, channel: Channel, wanted: Span, edit found: List<Span>) -> Tick {
  proved require channel.fits(volume) and slots.are_apart(channel.timeline, [])
  claim succeeds or fails :disk_failed or fails :damaged(_)
  claim if succeeds { wanted.start < result <= wanted.end }

  match channel.timeline.locate(wanted.start) {
    :kept(segment) => {
      index = index_at(volume, channel, segment, wanted.start)
      part = Span { start: wanted.start, end: min(wanted.end, index.end()) }
      add_pauses(index, part, edit found)
      part.end
    }
    :recycled_until(end) => min(wanted.end, end)
    :after_last_sound => {
      found.push(wanted)
      wanted.end
    }
  }
}

inline fn index_at(volume: Volume, channel: Channel, segment: Segment, moment: Tick) -> Index {
  if channel.open is some(open) and open.slot == segment.slot and moment >= open.index.start {
    return open.index
  }

  number = channel.directory_of(segment).partition_point(boundary => boundary.tick <= moment)
  channel.saved_index(volume, segment, number)
}

fn add_pauses(index: Index, span: Span, edit found: List<Span>) {
  var at = span.start
  for run in index.runs_during(span) {
    if Span.of(at, run.span.start) is some(pause) { found.push(pause) }
    at = run.span.end
  }

  if Span.of(at, span.end) is some(pause) { found.push(pause) }
}
