// A radio whose link drops packets. Its pauses mustn't use up the disk.

import random
import recorder { ChannelId, Content, Layout, Piece, Recorder, Tick, Track }
import ../disk { BlockDevice, SimulatedDisk }
import ./helpers {
  always, blocks_for, chatter, missed, one_radio, radio_disk, radio_frame, silence, sound, speak,
  tone,
}

with BlockDevice = radio_disk()

test "unbroken sound fills every block but each segment's first" {
  var (recorder, radio) = one_radio(history: always)
  for tick in 0..51_608 { speak(edit recorder, radio, tick) }

  before = BlockDevice.counts
  expect speak(edit recorder, radio, 51_608) fails :full
  expect BlockDevice.counts == before
}

test "a radio that drops every 20th frame has all the others taken" {
  var (recorder, radio) = one_radio(history: always)
  var expected = List<Piece>()
  for start in 0..45_000 by 20 {
    var burst = List<u8>()
    for tick in start..start + 19 {
      speak(edit recorder, radio, tick)
      burst.append(radio_frame(tick))
    }

    expected.extend([sound(start, burst, 20), silence(start + 19, start + 20)])
  }

  recorder.advance_to(45_000)
  expect recorder.play(radio, 0, 45_000) == expected
}

test "every other frame is taken, and after a power cut each moment is found in two reads" {
  var (recorder, radio) = one_radio(history: always)
  for tick in 0..50_000 by 2 { speak(edit recorder, radio, tick) }
  recorder.advance_to(50_000)
  recorder.sync()
  BlockDevice.cut_power(1)
  recorder = Recorder.mount()

  for tick in 0..50_000 {
    before = BlockDevice.counts.reads
    expect recorder.seek(radio, tick)
      == if tick % 2 == 0 { Content.sound(radio_frame(tick)) } else { :silence }
    expect BlockDevice.counts.reads - before <= 2
  }
}

// How many segments are free after each of 25,000 frames.
fn free_segments_with(spacing: Tick) -> List<Size> {
  var (recorder, radio) = one_radio(history: always)
  List.filled_by(25_000, count => {
    speak(edit recorder, radio, count * spacing)
    recorder.free_segments()
  })
}

test "a long pause costs the same as a short one" {
  expect free_segments_with(1 << 40) == free_segments_with(2)
}

// With no history, and an incident near the start, it records every even tick before 500,000.
fn long_chatter() -> (Recorder, ChannelId) {
  var (recorder, radio) = one_radio()
  _ = recorder.mark_incident("squelch", 1000, 2000, [radio])
  for tick in 0..500_000 by 2 { speak(edit recorder, radio, tick) }
  recorder.advance_to(500_000)
  (recorder, radio)
}

test "pauses don't get recent sound recycled" {
  (recorder, radio) = long_chatter()
  expect recorder.play_incident("squelch")
    == [Track { channel: radio, pieces: chatter(1000, 2000) }]
  expect recorder.play(radio, 475_000, 500_000) == chatter(475_000, 500_000)
}

// Records 10,000 more frames, unless the disk stops first. Returns where the synced ones end, or
// none if it never stopped.
fn chatter_on(edit recorder: Recorder, radio: ChannelId) -> Tick? {
  var synced_end = 499_999
  for count in 1..=10_000 {
    tick = 499_998 + 2 * count
    speak(edit recorder, radio, tick) catch :disk_failed { return synced_end }
    if count % 300 == 0 {
      recorder.sync() catch :disk_failed { return synced_end }
      synced_end = tick + 1
    }
  }

  none
}

// How a frame at every even tick before `end` plays, with downtime from `synced` to 520,000.
fn interrupted_chatter(end: Tick, synced: Tick) -> List<Piece> {
  var pieces = chatter(499_998, end - 1) + [sound(end - 1, radio_frame(end - 1), 20)]
  for edit piece in pieces {
    if piece.content is :silence and piece.span.start >= synced { piece.content = :missed }
  }

  if end < synced { pieces.push(silence(end, synced)) }
  pieces + [missed(max(end, synced), 520_000)]
}

test "the power can fail at any request while short bursts go into recycled segments" {
  set_time_limit(120s)
  var used_disk = radio_disk(), requests = 0
  radio = with BlockDevice = edit used_disk {
    var (recorder, id) = long_chatter()
    recorder.sync()
    id
  }

  loop {
    with BlockDevice = copy used_disk {
      var recorder = Recorder.mount()
      BlockDevice.fail_after(requests)
      synced_end = chatter_on(edit recorder, radio) else break
      was_syncing = (recorder.now() - 499_999) % 600 == 0
      stopped_at = recorder.now()
      BlockDevice.cut_power(requests)

      recorder = Recorder.mount()
      recorder.advance_to(520_000)
      end = recorder.channel_info(radio).end
      expect end >= synced_end
      expect recorder.play_incident("squelch")[0].pieces == chatter(1000, 2000)

      // A sync that was cut short counts if all of it reached the disk.
      pieces = recorder.play(radio, 499_998, 520_000)
      expect pieces == interrupted_chatter(end, max(synced_end, 500_000))
        or (was_syncing and end == stopped_at and pieces == interrupted_chatter(end, end))
    }

    requests += 1
  }

  expect requests > 150
}

// What a segment held when it closed, and whether the frame that it had no room for followed a
// pause.
data Closed { sound_size: Size = 0, bursts: Size = 0, is_at_pause: Bool = false }

// Writes single frames until one is refused, with pauses that may be rare or come after every one.
fn fill_segments(layout: Layout, frame_size: Size, edit rng: random.Rng) -> List<Closed> {
  var recorder = Recorder.format(layout)
  radio = recorder.add_channel("radio", always, frame_size)
  recorder.advance_to(always)

  (frame, mean_burst) = (tone(frame_size), 1 + rng.below(1 << rng.below(8)))
  var segments = List<Closed>(), open = Closed {}, tick = 0
  loop {
    open.is_at_pause = rng.below(mean_burst) == 0
    tick += if open.is_at_pause { 2 + rng.below(1 << rng.below(40)) } else { 1 }
    were_free = recorder.free_segments()
    recorder.write(radio, tick, frame) catch :full { break }
    if recorder.free_segments() < were_free and open.bursts > 0 {
      segments.push(replace(edit open, Closed {}))
    }

    if open.is_at_pause or open.bursts == 0 { open.bursts += 1 }
    open.sound_size += frame_size
  }

  expect segments.size + 1 == recorder.segment_count()
  segments + [open]
}

test "a segment only closes when the next frame and its index won't fit, in any layout" (
  seed: Int,
) {
  var rng = random.new(seed)
  (block_size, segment_blocks) =
    (64 + rng.below(1 << rng.below(11)), 2 + rng.below(1 << rng.below(9)))
  frame_size = 1 + rng.below(min(1 << rng.below(12), block_size * (segment_blocks - 1)))
  layout = Layout { segment_blocks: u32(segment_blocks), max_channels: 1, max_incidents: 0 }
  with BlockDevice = SimulatedDisk(block_size, 3 + 2 * segment_blocks) {
    for segment in fill_segments(layout, frame_size, edit rng) {
      bursts = segment.bursts + if segment.is_at_pause { 1 } else { 0 }
      expect blocks_for(block_size, segment.sound_size + frame_size, bursts) > segment_blocks
    }
  }
}

test "by default, sound and 16 bytes for each burst come to 90% of a closed segment" (seed: Int) {
  var rng = random.new(seed)
  for segment in fill_segments(Layout {}, 1 + rng.below(1000 >> rng.below(10)), edit rng) {
    expect 10 * (segment.sound_size + 16 * segment.bursts) >= 9 * 64 * 4096
  }
}
