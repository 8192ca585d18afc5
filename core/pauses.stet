// Finds a channel's time that has no sound and hasn't been recycled, from its indexes alone.

import ./channel { Channel }
import ./index { Index, Run }
import ./slots
import ./tape { Tape }
import ./time { Span, Tick }
import ./volume { Volume }

// The pauses that play as missed, within a span.
pub fn missed_during(volume: Volume, channel: Channel, span: Span) -> List<Span> {
  proved require channel.fits(volume) and slots.are_apart(channel.timeline, [])
  claim succeeds or fails :disk_failed or fails :damaged(_)
  claim every tape: Tape {
    if succeeds and tape.is_stored(channel) {
      every tick: Int {
        has_tick(result, tick) == (span.has(tick) and is_missed(tape, channel, tick))
      }
    }
  }

  stretches = channel.missed.during(span)
  var found = List<Span>()
  for done, stretch in stretches {
    invariant every tape: Tape {
      if tape.is_stored(channel) {
        every tick: Int {
          has_tick(found, tick)
            == (span.has(tick)
              and has_tick(stretches[..done], tick)
              and is_pause(tape, channel, tick))
        }
      }
    }

    _ = collect_pauses(volume, channel, stretch.within(span), :all, edit found)
  }

  found
}

// Whether any of the span plays as missed.
pub fn has_missed_any(volume: Volume, channel: Channel, span: Span) -> Bool {
  proved require channel.fits(volume) and slots.are_apart(channel.timeline, [])
  claim succeeds or fails :disk_failed or fails :damaged(_)
  claim every tape: Tape {
    if succeeds and tape.is_stored(channel) {
      result == any tick in span.start..span.end { is_missed(tape, channel, tick) }
    }
  }

  stretches = channel.missed.during(span)
  for done, stretch in stretches {
    invariant every tape: Tape {
      if tape.is_stored(channel) {
        every tick in span.start..span.end {
          not (has_tick(stretches[..done], tick) and is_pause(tape, channel, tick))
        }
      }
    }

    if start_of_first_pause(volume, channel, stretch.within(span)) is not none { return true }
  }

  false
}

// The span's first tick that's in a pause. It reads no index after the one that shows it.
pub fn start_of_first_pause(volume: Volume, channel: Channel, span: Span) -> Tick? {
  proved require channel.fits(volume) and slots.are_apart(channel.timeline, [])
  claim succeeds or fails :disk_failed or fails :damaged(_)
  claim if succeeds and result is some(first) { span.has(first) }
  claim every tape: Tape {
    if succeeds and tape.is_stored(channel) {
      (if result is some(first) { is_pause(tape, channel, first) })
        and every tick in span.start..(result else span.end) { not is_pause(tape, channel, tick) }
    }
  }

  var found = List<Span>()
  _ = collect_pauses(volume, channel, span, :until_first, edit found)
  found.min_by(pause => pause.start)?.start
}

// Where the last pause within the span ends.
pub fn end_of_last_pause(volume: Volume, channel: Channel, span: Span) -> Tick? {
  proved require channel.fits(volume) and slots.are_apart(channel.timeline, [])
  claim if succeeds and result is some(end) { end > span.start }

  var found = List<Span>()
  _ = collect_pauses(volume, channel, span, :only_last, edit found)
  found.last()?.end
}

// Which of a span's pauses a caller needs. Stopping at the first saves reads, and keeping only the
// last saves memory.
type Needed = all | until_first | only_last

// Adds the span's pauses to `found`, an index at a time, and returns where it stopped.
fn collect_pauses(
  volume: Volume,
  channel: Channel,
  span: Span,
  needed: Needed,
  edit found: List<Span>,
) -> Tick {
  proved require channel.fits(volume) and slots.are_apart(channel.timeline, [])
  claim succeeds or fails :disk_failed or fails :damaged(_)
  claim if succeeds {
    result == span.end or (result < span.end and needed is :until_first and not found.is_empty())
  }

  claim every pause in found { (old found).has(pause) or span.has(pause.start) }
  claim every tape: Tape {
    if succeeds and tape.is_stored(channel) and needed is not :only_last {
      has_gained(found, old found, tape, channel, span.start, result)
    }
  }

  var at = span.start
  while at < span.end {
    decreases span.end - at

    at = add_next_pauses(volume, channel, Span { start: at, end: span.end }, edit found)
    match needed {
      :all => {}
      :until_first => if not found.is_empty() { break }
      :only_last => if found.size > 1 { found.remove_range(0, found.size - 1) }
    }
  }

  at
}

// Adds the pauses at the start of `wanted`, as far as one index or one gap between segments goes,
// and returns where it stopped. An index ends with sound, so no pause is split between two calls.
fn add_next_pauses(volume: Volume, channel: Channel, wanted: Span, edit found: List<Span>) -> Tick {
  proved require channel.fits(volume) and slots.are_apart(channel.timeline, [])
  claim succeeds or fails :disk_failed or fails :damaged(_)
  claim if succeeds { wanted.start < result <= wanted.end }
  claim every pause in found { (old found).has(pause) or wanted.has(pause.start) }
  claim every tape: Tape {
    if succeeds and tape.is_stored(channel) {
      has_gained(found, old found, tape, channel, wanted.start, result)
    }
  }

  match channel.timeline.locate(wanted.start) {
    :kept(segment) => {
      found_index = channel.index_at(volume, segment, wanted.start)
      index = found_index.index()
      part = Span { start: wanted.start, end: min(wanted.end, min(segment.span.end, index.end())) }
      prove every tape: Tape {
        if tape.is_stored(channel) {
          every tick in part.start..part.end { tape.heard.has(tick) == has_sound(index.runs, tick) }
        }
      }

      add_pauses_around_runs(index, part, edit found)
      part.end
    }
    :recycled_until(end) => min(wanted.end, end)
    :after_last_sound => {
      found.push(wanted)
      wanted.end
    }
  }
}

fn add_pauses_around_runs(index: Index, span: Span, edit found: List<Span>) {
  claim every pause in found { (old found).has(pause) or span.has(pause.start) }
  claim every tick: Int {
    has_tick(found, tick)
      == (has_tick(old found, tick) or (span.has(tick) and not has_sound(index.runs, tick)))
  }

  runs = index.runs_during(span)
  var at = span.start
  for done, run in runs {
    invariant at == if done == 0 { span.start } else { runs[done - 1].span.end }
    invariant every tick: Int {
      has_tick(found, tick)
        == (has_tick(old found, tick)
          or (span.has(tick) and tick < at and not has_sound(runs, tick)))
    }

    if Span.of(at, run.span.start) is some(pause) { found.push(pause) }
    at = run.span.end
  }

  if Span.of(at, span.end) is some(pause) { found.push(pause) }
}

// Whether a tick is in a stretch, has no sound, and hasn't been recycled.
pub spec fn is_missed(tape: Tape, channel: Channel, tick: Int) -> Bool {
  channel.missed.has(tick) and is_pause(tape, channel, tick)
}

spec fn is_pause(tape: Tape, channel: Channel, tick: Int) -> Bool {
  not tape.heard.has(tick) and not channel.timeline.is_recycled(tick)
}

// Whether the list has gained just the pauses from `start` up to `end`.
spec fn has_gained(
  after: [Span],
  before: [Span],
  tape: Tape,
  channel: Channel,
  start: Int,
  end: Int,
) -> Bool {
  every tick: Int {
    has_tick(after, tick)
      == (has_tick(before, tick) or (start <= tick < end and is_pause(tape, channel, tick)))
  }
}

pub spec fn has_tick(spans: [Span], tick: Int) -> Bool {
  any span in spans { span.has(tick) }
}

spec fn has_sound(runs: [Run], tick: Int) -> Bool {
  any run in runs { run.span.has(tick) }
}
