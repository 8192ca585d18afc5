// Where a stretch of missed time starts and ends, once sound or recycling has taken some of it.
//
// - Sound at the start moves the start past it.
// - Sound at the end moves the end back to the last tick that plays as missed.
// - Sound in the middle changes nothing, since splitting a stretch could force others to be joined.
// - Recycling moves a start only when the channel is past its limit, and never moves an end.
//
// A running recorder does this a step at a time, by `after_sound` and `after_recycling`. A mount
// works it out from the indexes, by `after_mount`. They must agree, because the ends decide which
// two stretches a channel joins, and a mount mustn't change that. tests/joining.tests compares
// them.

import ./channel { Channel }
import ./pauses
import ./slots
import ./time { Span, Tick }
import ./timeline { Timeline }
import ./volume { Volume }

// What's left of a stretch after a write. If the sound touches it, it counts as filled back to the
// channel's last pause, however many writes and mounts ago that was, and past any recycled time.
pub fn after_sound(stretch: Span, sound: Span, last_pause_end: Tick?) -> Span? {
  if not stretch.overlaps(sound) { return stretch }
  if last_pause_end is some(pause_end) and stretch.start < pause_end {
    // The stretch has a pause before the sound, so only its end can move.
    if sound.end < stretch.end { return stretch }
    return Span { start: stretch.start, end: min(stretch.end, pause_end) }
  }

  Span.of(sound.end, stretch.end)
}

// What's left of a stretch from its first tick that hasn't been recycled, even if that's sound. A
// channel only asks when it's past its limit.
pub fn after_recycling(stretch: Span, timeline: Timeline) -> Span? {
  :recycled_until(start) = timeline.locate(stretch.start) else return stretch
  Span.of(start, stretch.end)
}

// What's left of a stretch that a mount has found. Sound can reach the disk between syncs, so some
// may fill all of it, or either end.
pub fn after_mount(stretch: Span, volume: Volume, channel: Channel) -> Span? {
  proved require channel.fits(volume) and slots.are_apart(channel.timeline, [])

  first_missed = try pauses.start_of_first_pause(volume, channel, stretch)
  Span {
    start: start_after_mount(stretch, channel, first_missed),
    end: end_after_mount(Span { start: first_missed, end: stretch.end }, volume, channel),
  }
}

// A start that's recycled is left for `after_recycling`. One that follows recycled time may be
// where that put it, and no later write would move it past the sound there.
fn start_after_mount(stretch: Span, channel: Channel, first_missed: Tick) -> Tick {
  is_recycled = channel.has_recycled(stretch.start)
  follows_recycled = channel.has_recycled(stretch.start - 1)
  if is_recycled or follows_recycled { stretch.start } else { first_missed }
}

// Only an end that's sound moves. `rest` is the stretch from its first missed tick.
fn end_after_mount(rest: Span, volume: Volume, channel: Channel) -> Tick {
  proved require channel.fits(volume) and slots.are_apart(channel.timeline, [])
  claim if succeeds { result > rest.start }

  last_tick = Span { start: rest.end - 1, end: rest.end }
  ends_in_sound = not channel.has_recycled(last_tick.start)
    and pauses.start_of_first_pause(volume, channel, last_tick) is none
  if not ends_in_sound { return rest.end }
  pauses.end_of_last_pause(volume, channel, rest) else rest.end
}
