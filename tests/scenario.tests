// Steps that a simulator might take, for the tests that run many of them.

import random
import recorder { ChannelId, Content, Recorder }
import ./helpers { layout }

pub const segment_count = 7

// On the tiny disk, these channels' segments hold 16, 6 and 2 frames.
pub const frame_sizes = [8, 20, 50]
pub const histories = [25, 8, 0]

pub type Three = Int where 0 <= it < 3
pub type Few = Int where 0 <= it < 20

pub data Speech { channel: Three, pause: Few, ticks: Few }

// It starts three ticks before the clock for each of `ago`, and has a channel for each bit.
pub data Mark { name: Three, ago: Few, ticks: Few, channel_bits: u8 }

pub type Step = speak(Speech) | wait(Few) | mark(Mark) | release(Three) | sync | restart(Few)

pub fn new_recorder() -> Recorder {
  var recorder = Recorder.format(layout)
  for channel in 0..3 {
    _ = recorder.add_channel("{channel}", histories[channel], frame_sizes[channel])
  }

  recorder
}

// Each frame is different, so that one from the wrong channel or time is noticed.
pub fn frame(channel: Int, tick: Int) -> List<u8> {
  List.filled_by(frame_sizes[channel], i => u8.wrap((tick >> (i % 2 * 8)) + channel * 85 + i))
}

pub fn frames(channel: Int, start: Int, end: Int) -> List<u8> {
  var sound = List<u8>()
  for tick in start..end { sound.append(frame(channel, tick)) }
  sound
}

pub data Hold { start: Int, end: Int, channels: List<Int> }

pub fn Mark.hold(self, now: Int) -> Hold {
  start = max(now - 3 * @ago, 0)
  channels = [0, 1, 2].filter(channel => ((@channel_bits % 7 + 1) >> channel) & 1 == 1)
  Hold { start, end: start + @ticks + 1, channels }
}

pub fn Hold.ids(self, recorder: Recorder) -> List<ChannelId> {
  @channels.map(channel => recorder.channel_ids()[channel])
}

// Whether an incident or guaranteed history keeps this tick.
pub fn is_protected(holds: Map<Int, Hold>, now: Int, channel: Int, tick: Int) -> Bool {
  tick >= now - histories[channel]
    or holds.any((_, hold) => hold.channels.has(channel) and hold.start <= tick < hold.end)
}

// Plays a channel, checks that the pieces fit together, and returns what each tick had.
pub fn play_ticks(recorder: Recorder, channel: Int, start: Int, end: Int) -> List<Content> {
  pieces = recorder.play(recorder.channel_ids()[channel], start, end)
  var ticks = List<Content>()
  for position, piece in pieces {
    expect piece.span.start == start + ticks.size
    expect position == 0 or kind(piece.content) != kind(pieces[position - 1].content)
    if piece.content is :sound(bytes) {
      for part in bytes.chunks(frame_sizes[channel]) { ticks.push(:sound(copy part)) }
    } else {
      ticks.grow_by(piece.span.ticks(), piece.content)
    }

    expect piece.span.end == start + ticks.size
  }

  expect ticks.size == end - start
  ticks
}

fn kind(content: Content) -> Str {
  match content {
    :sound(_) => "sound"
    :silence => "silence"
    :recycled => "recycled"
  }
}

// Generated lists are short, so these make the long runs that wrap around the disk many times.
pub fn busy_day(seed: Int, count: Size) -> List<Step> {
  var rng = random.new(seed), steps = List<Step>()
  for _ in 0..count {
    (three, few, other) = (rng.below(3), rng.below(20), rng.below(20))
    steps.push(match rng.below(20) {
      0..=11 => :speak(Speech { channel: three, pause: few % 4, ticks: other >> rng.below(4) })
      12..=13 => :wait(few)
      14 => :mark(Mark { name: three, ago: few, ticks: other, channel_bits: u8(rng.below(7)) })
      15..=16 => :release(three)
      17 => :sync
      else => :restart(few)
    })
  }

  steps
}
