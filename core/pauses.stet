// Finds a channel's time that has no sound and hasn't been recycled, from its indexes alone.

import ./channel { Channel }
import ./index { Index, Run }
import ./slots
import ./tape { Tape }
import ./time { Span, Tick }
import ./volume { Volume }

// The pauses that play as missed, within a span.
pub fn missed_during(volume: Volume, channel: Channel, span: Span) -> List<Span> {
  proved require channel.fits(volume) and slots.are_apart(channel.timeline, [])
  claim succeeds or fails :disk_failed or fails :damaged(_)
  claim every tape: Tape {
    if succeeds and tape.is_stored(channel) {
      every tick: Int {
        has_tick(result, tick) == (span.has(tick) and is_missed(tape, channel, tick))
      }
    }
  }

  stretches = channel.missed.during(span)
  var found = List<Span>()
  for done, stretch in stretches {
    invariant every tape: Tape {
      if tape.is_stored(channel) {
        every tick: Int {
          has_tick(found, tick)
            == (span.has(tick)
              and has_tick(stretches[..done], tick)
              and is_pause(tape, channel, tick))
        }
      }
    }

    find_all(volume, channel, stretch.within(span), edit found)
  }

  found
}

// Whether any of the span plays as missed.
pub fn has_missed_any(volume: Volume, channel: Channel, span: Span) -> Bool {
  proved require channel.fits(volume) and slots.are_apart(channel.timeline, [])
  claim succeeds or fails :disk_failed or fails :damaged(_)
  claim every tape: Tape {
    if succeeds and tape.is_stored(channel) {
      result == any tick in span.start..span.end { is_missed(tape, channel, tick) }
    }
  }

  stretches = channel.missed.during(span)
  for done, stretch in stretches {
    invariant every tape: Tape {
      if tape.is_stored(channel) {
        every tick in span.start..span.end {
          not (has_tick(stretches[..done], tick) and is_pause(tape, channel, tick))
        }
      }
    }

    if first_during(volume, channel, stretch.within(span)) is not none { return true }
  }

  false
}

// The span's first tick that's in a pause.
pub fn first_during(volume: Volume, channel: Channel, span: Span) -> Tick? {
  proved require channel.fits(volume) and slots.are_apart(channel.timeline, [])
  claim succeeds or fails :disk_failed or fails :damaged(_)
  claim if succeeds and result is some(first) { span.has(first) }
  claim every tape: Tape {
    if succeeds and tape.is_stored(channel) {
      (if result is some(first) { is_pause(tape, channel, first) })
        and every tick in span.start..(result else span.end) { not is_pause(tape, channel, tick) }
    }
  }

  var at = span.start
  while at < span.end {
    decreases span.end - at
    invariant span.start <= at and every tape: Tape {
      if tape.is_stored(channel) {
        every tick in span.start..at { not is_pause(tape, channel, tick) }
      }
    }

    var found = List<Span>()
    at = find_some(volume, channel, Span { start: at, end: span.end }, edit found)
    if found.min_by(pause => pause.start) is some(first) { return first.start }
  }

  none
}

// The span's last pause.
pub fn last_during(volume: Volume, channel: Channel, span: Span) -> Span? {
  proved require channel.fits(volume) and slots.are_apart(channel.timeline, [])
  claim if succeeds and result is some(pause) { span.has(pause.start) }

  var at = span.start, last: Span? = none
  while at < span.end {
    decreases span.end - at

    var found = List<Span>()
    at = find_some(volume, channel, Span { start: at, end: span.end }, edit found)
    if found.last() is some(pause) { last = pause }
  }

  last
}

fn find_all(volume: Volume, channel: Channel, span: Span, edit found: List<Span>) {
  proved require channel.fits(volume) and slots.are_apart(channel.timeline, [])
  claim succeeds or fails :disk_failed or fails :damaged(_)
  claim every tape: Tape {
    if succeeds and tape.is_stored(channel) {
      has_gained(found, old found, tape, channel, span.start, span.end)
    }
  }

  var at = span.start
  while at < span.end {
    decreases span.end - at

    at = find_some(volume, channel, Span { start: at, end: span.end }, edit found)
  }
}

// Adds the pauses at the start of `wanted`, as far as one index or one gap between segments goes,
// and returns where it stopped. An index ends with sound, so no pause is split between two calls.
fn find_some(volume: Volume, channel: Channel, wanted: Span, edit found: List<Span>) -> Tick {
  proved require channel.fits(volume) and slots.are_apart(channel.timeline, [])
  claim succeeds or fails :disk_failed or fails :damaged(_)
  claim if succeeds { wanted.start < result <= wanted.end }
  claim every pause in found { (old found).has(pause) or wanted.has(pause.start) }
  claim every tape: Tape {
    if succeeds and tape.is_stored(channel) {
      has_gained(found, old found, tape, channel, wanted.start, result)
    }
  }

  match channel.timeline.locate(wanted.start) {
    :kept(segment) => {
      found_index = channel.index_at(volume, segment, wanted.start)
      index = found_index.index()
      part = Span { start: wanted.start, end: min(wanted.end, min(segment.span.end, index.end())) }
      prove every tape: Tape {
        if tape.is_stored(channel) {
          every tick in part.start..part.end { tape.heard.has(tick) == has_sound(index.runs, tick) }
        }
      }

      add_pauses(index, part, edit found)
      part.end
    }
    :recycled_until(end) => min(wanted.end, end)
    :after_last_sound => {
      found.push(wanted)
      wanted.end
    }
  }
}

fn add_pauses(index: Index, span: Span, edit found: List<Span>) {
  claim every pause in found { (old found).has(pause) or span.has(pause.start) }
  claim every tick: Int {
    has_tick(found, tick)
      == (has_tick(old found, tick) or (span.has(tick) and not has_sound(index.runs, tick)))
  }

  runs = index.runs_during(span)
  var at = span.start
  for done, run in runs {
    invariant at == if done == 0 { span.start } else { runs[done - 1].span.end }
    invariant every tick: Int {
      has_tick(found, tick)
        == (has_tick(old found, tick)
          or (span.has(tick) and tick < at and not has_sound(runs, tick)))
    }

    if Span.of(at, run.span.start) is some(pause) { found.push(pause) }
    at = run.span.end
  }

  if Span.of(at, span.end) is some(pause) { found.push(pause) }
}

// Whether a tick is in a stretch, has no sound, and hasn't been recycled.
pub spec fn is_missed(tape: Tape, channel: Channel, tick: Int) -> Bool {
  channel.missed.has(tick) and is_pause(tape, channel, tick)
}

spec fn is_pause(tape: Tape, channel: Channel, tick: Int) -> Bool {
  not tape.heard.has(tick) and not channel.timeline.is_recycled(tick)
}

// Whether the list has gained just the pauses from `start` up to `end`.
spec fn has_gained(
  after: [Span],
  before: [Span],
  tape: Tape,
  channel: Channel,
  start: Int,
  end: Int,
) -> Bool {
  every tick: Int {
    has_tick(after, tick)
      == (has_tick(before, tick) or (start <= tick < end and is_pause(tape, channel, tick)))
  }
}

pub spec fn has_tick(spans: [Span], tick: Int) -> Bool {
  any span in spans { span.has(tick) }
}

spec fn has_sound(runs: [Run], tick: Int) -> Bool {
  any run in runs { run.span.has(tick) }
}
