// Disks and steps that a simulator might have, for the tests that run many of them. Those count
// ticks from the format, and add the setup's `epoch` to any that they give the recorder.

import random
import recorder { ChannelId, Content, Layout, Marked, Recorder }
import ../disk { SimulatedDisk }
import ./helpers { layout }

pub data Radio { frame_size: Int, history: Int }

pub data Setup {
  block_size: Int,
  layout: Layout,
  segment_count: Int,
  radios: List<Radio>,

  // How many radios have a channel from the start. The others get theirs as they first try to
  // speak.
  first_radios: Int,

  // The clock when the disk is formatted.
  epoch: Int = 0,

  // Blocks at the end of the disk, too few to make a segment.
  spare_blocks: Int = 0,
}

// These channels' segments hold 16, 6 and 2 frames.
pub const tiny = Setup {
  block_size: 64,
  layout,
  segment_count: 7,
  radios: [
    Radio { frame_size: 8, history: 25 },
    Radio { frame_size: 20, history: 8 },
    Radio { frame_size: 50, history: 0 },
  ],
  first_radios: 3,
}

// The later epochs put a carry into the 33rd or 57th bit, or the last tick, close to the run.
const epochs = [0, 1000, (1 << 32) - 50, (1 << 56) - 50, (1 << 62) - 10_000]

pub fn any_setup(seed: Int) -> Setup {
  var rng = random.new(seed)
  (block_size, segment_blocks) = (64 + rng.below(60), 2 + rng.below(4))
  sound_size = block_size * (segment_blocks - 1)
  radios = List.filled_by(1 + rng.below(12), _ => Radio {
    frame_size: max((1 + rng.below(sound_size)) >> rng.below(6), 1),
    history: if rng.below(12) == 0 { 1 << 33 } else { rng.below(3) * rng.below(20) },
  })

  Setup {
    block_size,
    layout: Layout {
      segment_blocks: u32(segment_blocks),
      max_channels: u32(radios.size + rng.below(2) * rng.below(10)),
      max_incidents: u32(1 + rng.below(5)),
    },
    segment_count: 1 + rng.below(8) + rng.below(2 * radios.size),
    radios,
    first_radios: 1 + rng.below(radios.size),
    epoch: epochs[rng.below(epochs.size)],
    spare_blocks: rng.below(segment_blocks),
  }
}

// A few radios with small frames, and few segments, so that each segment gets many bursts.
pub fn chattering_setup(seed: Int) -> Setup {
  var rng = random.new(seed), setup = any_setup(seed)
  setup.layout.segment_blocks = u32(5 + rng.below(6))
  setup.segment_count = 2 + rng.below(3)
  setup.radios.truncate(1 + rng.below(2))
  setup.first_radios = 1
  for edit radio in setup.radios { radio.frame_size = 1 + rng.below(12) }
  setup
}

// Its blocks are large enough that a channel seldom reaches its limit of stretches.
pub fn roomy_setup(seed: Int) -> Setup {
  var setup = any_setup(seed)
  setup.block_size *= 8
  for edit radio in setup.radios { radio.frame_size *= 8 }
  setup
}

pub fn Setup.block_count(self) -> Int {
  tables = 1 + 2 * Int(@layout.max_channels) + @layout.max_incidents
  tables + @segment_count * @layout.segment_blocks + @spare_blocks
}

pub fn Setup.new_disk(self) -> SimulatedDisk { SimulatedDisk(@block_size, @block_count()) }

pub fn Setup.new_recorder(self) -> Recorder {
  var recorder = Recorder.format(@layout, @epoch)
  for channel in 0..@first_radios { @add_channel(edit recorder, channel) }
  recorder
}

pub fn Setup.add_channel(self, edit recorder: Recorder, channel: Int) {
  _ = recorder.add_channel("{channel}", @radios[channel].history, @radios[channel].frame_size)
}

pub type Few = Int where 0 <= it < 20

// A channel or a name that the setup has no room for wraps around to one that it has.
pub data Speech { channel: Few, pause: Few, ticks: Few }

// It starts three ticks before the clock for each of `ago`, and has a channel for each bit.
pub data Mark { name: Few, ago: Few, ticks: Few, channel_bits: u16 }

// It starts eight ticks before the clock for each of `ago`, and lasts seven for each of `length`.
pub data Clearing { channel: Few, ago: Few, length: Few }

pub type Step =
  | speak(Speech)
  | report(Speech)
  | wait(Few)
  | mark(Mark)
  | release(Few)
  | clear(Clearing)
  | sync
  | restart(Few)

pub fn Setup.channel_of(self, speech: Speech) -> Int { speech.channel % @radios.size }

pub fn Setup.name_of(self, name: Few) -> Text { "{name % @layout.max_incidents}" }

// Each frame is different, so that one from the wrong channel or time is noticed.
pub fn Setup.frame(self, channel: Int, tick: Int) -> List<u8> {
  size = @radios[channel].frame_size
  List.filled_by(size, i => u8.wrap((tick >> (i % 2 * 8)) + channel * 85 + i))
}

pub fn Setup.write(self, edit recorder: Recorder, channel: Int, start: Int, end: Int) {
  var sound = List<u8>()
  for tick in start..end { sound.append(@frame(channel, tick)) }
  recorder.write(recorder.channel_ids()[channel], @epoch + start, sound)
}

pub fn Setup.report(self, edit recorder: Recorder, channel: Int, start: Int, end: Int) {
  recorder.report_missed(recorder.channel_ids()[channel], @epoch + start, @epoch + end)
}

// How many stretches of missed time a channel keeps, as README.md gives it.
pub fn Setup.stretch_limit(self) -> Int { (@block_size - 16) / 16 }

pub data Hold { start: Int, end: Int, channels: List<Int> }

pub fn Mark.hold(self, now: Int, channel_count: Size) -> Hold {
  start = max(now - 3 * @ago, 0)
  bits = Int(@channel_bits) % ((1 << channel_count) - 1) + 1
  channels = List.filled_by(channel_count, i => i).filter(channel => (bits >> channel) & 1 == 1)
  Hold { start, end: start + @ticks + 1, channels }
}

pub fn Hold.ids(self, recorder: Recorder) -> List<ChannelId> {
  @channels.map(channel => recorder.channel_ids()[channel])
}

pub fn Setup.mark(self, edit recorder: Recorder, name: Str, hold: Hold) -> Marked {
  recorder.mark_incident(name, @epoch + hold.start, @epoch + hold.end, hold.ids(recorder))
}

// Some time that can be played on one channel.
pub data Unwanted { channel: Int, start: Int, end: Int }

// It's given when each channel was added.
pub fn Clearing.unwanted(self, now: Int, starts: [Int]) -> Unwanted {
  channel = @channel % starts.size
  start = max(now - 8 * @ago, starts[channel])
  Unwanted { channel, start, end: min(start + 7 * @length, now) }
}

pub fn Setup.clear(self, edit recorder: Recorder, unwanted: Unwanted) -> Size {
  id = recorder.channel_ids()[unwanted.channel]
  recorder.clear(id, @epoch + unwanted.start, @epoch + unwanted.end)
}

// Whether an incident or guaranteed history keeps this tick.
pub fn Setup.is_protected(self, holds: Map<Text, Hold>, now: Int, channel: Int, tick: Int) -> Bool {
  tick >= now - @radios[channel].history
    or holds.any((_, hold) => hold.channels.has(channel) and hold.start <= tick < hold.end)
}

// Plays a channel, checks that the pieces fit together and that its list of missed time agrees, and
// returns what each tick had.
pub fn Setup.play_ticks(
  self,
  recorder: Recorder,
  channel: Int,
  start: Int,
  end: Int,
) -> List<Content> {
  id = recorder.channel_ids()[channel]
  pieces = recorder.play(id, @epoch + start, @epoch + end)
  expect recorder.missed(id, @epoch + start, @epoch + end)
    == pieces.filter(piece => piece.content is :missed).map(piece => piece.span)

  var ticks = List<Content>()
  for position, piece in pieces {
    expect piece.span.start == @epoch + start + ticks.size
    expect position == 0 or kind(piece.content) != kind(pieces[position - 1].content)
    if piece.content is :sound(bytes) {
      for part in bytes.chunks(@radios[channel].frame_size) { ticks.push(:sound(copy part)) }
    } else {
      ticks.grow_by(piece.span.ticks(), piece.content)
    }

    expect piece.span.end == @epoch + start + ticks.size
  }

  expect ticks.size == end - start
  ticks
}

fn kind(content: Content) -> Str {
  match content {
    :sound(_) => "sound"
    :silence => "silence"
    :missed => "missed"
    :recycled => "recycled"
  }
}

// Generated lists are short, so these make the long runs that wrap around the disk many times.
pub fn Setup.busy_day(self, seed: Int, count: Size) -> List<Step> {
  var rng = random.new(seed), links = random.new(~seed), steps = List<Step>()
  for _ in 0..count {
    (channel, few, other) = (rng.below(@radios.size), rng.below(20), rng.below(20))
    steps.push(match rng.below(20) {
      0..=11 => :speak(Speech { channel, pause: few % 4, ticks: other >> rng.below(4) })
      12..=13 => :wait(few)
      14 => {
        channel_bits = u16(rng.below((1 << @radios.size) - 1))
        :mark(Mark { name: channel, ago: few, ticks: other, channel_bits })
      }
      15..=16 => :release(channel)
      17 => :sync
      else => :restart(few)
    })

    if links.below(6) == 0 {
      steps.push(:report(Speech { channel, pause: links.below(20), ticks: links.below(6) }))
    }
  }

  steps
}

// A busy day with clears between its steps. They're kept out of other days, to keep the disk full.
pub fn Setup.day_with_clears(self, seed: Int, count: Size) -> List<Step> {
  var rng = random.new(seed +% 1), steps = List<Step>()
  for step in @busy_day(seed, count) {
    steps.push(step)
    if rng.below(4) == 0 {
      (channel, ago, length) = (rng.below(20), rng.below(20), rng.below(20))
      steps.push(:clear(Clearing { channel, ago, length }))
    }
  }

  steps
}
