// What a mount brings back after months of recording, and on a disk with many channels.

import random
import recorder { ChannelId, Incident, Layout, Recorder, Span, Tick }
import ../disk { BlockDevice, SimulatedDisk }
import ./helpers {
  layout, missed, recycled, remount, remount_at_once, silence, sound, tiny_disk, tone,
}

const last_tick = 1 << 62

// Every byte of each is needed. At 8,000 ticks a second, the first is about six days.
const long_times = [(1 << 32) + 5, 0x0102_0304_0506, 0x1122_3344_5566_7788]

test "an incident on any channel is still held after a mount" {
  number = each(0, 7, 8, 63, 64, 255, 256, 299)
  with BlockDevice = SimulatedDisk(128, 606) {
    var recorder =
      Recorder.format(Layout { segment_blocks: 2, max_channels: 300, max_incidents: 1 })
    ids = List.filled_by(300, position => recorder.add_channel("{position}", 0))
    (held, other) = (ids[number], ids[1])
    recorder.advance_to(1000)
    recorder.write(held, 0, tone(10))
    _ = recorder.mark_incident("drill", 0, 10, [held])

    recorder = Recorder.mount()
    expect recorder.incidents().map(incident => incident.channels) == [[held]]
    for at in 100..1000 by 100 { recorder.write(other, at, tone(100)) }
    expect recorder.play(held, 0, 10) == [sound(0, tone(10))]
    expect recorder.seek(other, 100) == :recycled
  }
}

test "a long incident is held to its last tick after a mount" with BlockDevice = tiny_disk(1) {
  (start, length) = (each(long_times), each(long_times))
  span = Span { start, end: start + length }
  var recorder = Recorder.format(layout)
  tower = recorder.add_channel("tower", 0)
  _ = recorder.mark_incident("exercise", span.start, span.end, [tower])

  recorder = Recorder.mount()
  expect recorder.incidents() == [Incident { name: "exercise", span, channels: [tower] }]
  recorder.advance_to(last_tick)
  recorder.write(tower, span.end - 128, tone(128))
  expect recorder.write(tower, span.end, tone(1)) fails :full
}

test "a long history is kept to its last tick after a mount" with BlockDevice = tiny_disk(1) {
  (start, history) = (each(long_times), each(long_times))
  var recorder = Recorder.format(layout, now: start)
  tower = recorder.add_channel("tower", history)
  recorder.advance_to(start + 128)
  recorder.write(tower, start, tone(128))
  remount(edit recorder)
  recorder.advance_to(start + 127 + history)
  expect recorder.write(tower, start + 128, tone(1)) fails :full
  recorder.advance_to(start + 128 + history)
  expect recorder.write(tower, start + 128, tone(1)) succeeds
}

test "a long stretch is still recycled after a mount" with BlockDevice = tiny_disk(1) {
  (start, length) = (each(long_times), each(long_times))
  end = start + length
  var recorder = Recorder.format(layout, now: start)
  tower = recorder.add_channel("tower", 0)
  ground = recorder.add_channel("ground", 0)
  recorder.advance_to(last_tick)
  recorder.write(tower, end - 1, tone(1))
  recorder.write(ground, end, tone(1))
  remount(edit recorder)
  expect recorder.play(tower, start, last_tick) == [recycled(start, end), silence(end, last_tick)]
  expect recorder.play(ground, start, end + 1) == [silence(start, end), sound(end, tone(1))]
}

test "large frames, long runs and far slots are mounted"
    with BlockDevice = SimulatedDisk(1024, 70_000) {
  var recorder = Recorder.format(Layout { segment_blocks: 257, max_channels: 2, max_incidents: 0 })
  tower = recorder.add_channel("tower", last_tick)
  video = recorder.add_channel("video", last_tick, frame_size: 200_000)
  recorder.advance_to(last_tick)
  for at in 0..270 { recorder.write(video, at, tone(200_000, u8.wrap(at))) }
  recorder.write(tower, 5, tone(200_000))
  remount(edit recorder)
  expect recorder.free_segments() == 1
  expect recorder.seek(video, 269) == :sound(tone(200_000, 13))
  expect recorder.play(tower, 0, 200_005) == [silence(0, 5), sound(5, tone(200_000))]
}

test "a sync is all or nothing when the channels' ticks are too many to add up"
    with BlockDevice = SimulatedDisk(64, 21) {
  var recorder = Recorder.format(Layout { segment_blocks: 2, max_channels: 5, max_incidents: 0 })
  ids = List.filled_by(5, number => recorder.add_channel("{number}", 0))
  recorder.advance_to(last_tick)
  for id in ids { recorder.write(id, last_tick - 1, tone(1)) }

  BlockDevice.fail_after(each(6..14))
  expect recorder.sync() fails :disk_failed
  BlockDevice.cut_power(each(0..16))
  recorder = Recorder.mount()
  if recorder.now() == 0 { recorder.advance_to(last_tick) }
  for id in ids {
    expect recorder.seek(id, last_tick - 1) is :sound(_) | :missed
  }
}

test "a long stretch is still missed after a mount" with BlockDevice = tiny_disk(1) {
  (start, length) = (each(long_times), each(long_times))
  end = start + length
  var recorder = Recorder.format(layout)
  tower = recorder.add_channel("tower", 0)
  recorder.advance_to(last_tick)
  recorder.report_missed(tower, start, end)
  remount(edit recorder)
  expect recorder.play(tower, 0, last_tick)
    == [silence(0, start), missed(start, end), silence(end, last_tick)]
}

// A length of time that's as likely to have any number of bits as any other.
fn any_length(edit rng: random.Rng) -> Tick { 1 + rng.below(1 << rng.below(55)) }

// Takes a step that depends only on the seed and the recorder, and returns whether it was refused.
fn take_long_step(edit recorder: Recorder, seed: Int) -> Bool {
  var rng = random.new(seed)
  ids = recorder.channel_ids()
  now = recorder.now()
  name = "é{rng.below(4)}"
  {
    match rng.below(8) {
      0 => _ = recorder.add_channel("{ids.size}", any_length(edit rng), 1 + rng.below(64))
      1 => {
        start = max(now - any_length(edit rng), 0)
        chosen = ids.filter(_ => rng.below(2) == 0)
        _ = recorder.mark_incident(name, start, start + any_length(edit rng), chosen)
      }
      2 => recorder.release_incident(name)
      else => {
        id = ids[rng.below(ids.size)]
        (at, ticks) = (now + any_length(edit rng), 1 + rng.below(3))
        recorder.advance_to(at + ticks)
        recorder.write(id, at, rng.bytes(ticks * recorder.channel_info(id).frame_size))
      }
    }

    false
  } catch :full | :name_taken | :no_such_incident | :empty_incident | :too_many_channels {
    true
  }
}

fn describe(recorder: Recorder) -> Text {
  var text = "{recorder.now()} {recorder.free_segments()}"
  for incident in recorder.incidents() {
    places = incident.channels.map(id => recorder.channel_info(id).name)
    text.add(" {incident.name} {incident.span} {places}")
  }

  for id in recorder.channel_ids() {
    info = recorder.channel_info(id)
    text.add(" {info} {recorder.play(id, info.start, recorder.now())}")
  }

  text
}

test "a recorder that's mounted after every step acts like one that never is" (seed: Int) {
  var steady_disk = SimulatedDisk(64, 61)
  var steady = with BlockDevice = edit steady_disk {
    var recorder = Recorder.format(Layout { segment_blocks: 2, max_channels: 16, max_incidents: 4 })
    for number in 0..10 { _ = recorder.add_channel("{number}", 1 << (6 * number), 20) }
    recorder
  }

  var restarted_disk = copy steady_disk, rng = random.new(seed)
  var restarted = with BlockDevice = edit restarted_disk { Recorder.mount() }
  restarted.advance_to(0)
  for _ in 0..60 {
    step = rng.below(1 << 62)
    expected = with BlockDevice = edit steady_disk {
      (take_long_step(edit steady, step), describe(steady))
    }

    with BlockDevice = edit restarted_disk {
      was_refused = take_long_step(edit restarted, step)
      remount_at_once(edit restarted)
      expect (was_refused, describe(restarted)) == expected
    }
  }
}
