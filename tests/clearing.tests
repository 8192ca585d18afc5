// Clearing a stretch that nobody wants. One of these segments holds 12,902 frames.

import recorder { ChannelId, Recorder, Span, Tick }
import ../disk { BlockDevice }
import ./helpers { missed, radio_disk, recycled, remount, silence, speech, talk, two_radios }

with BlockDevice = radio_disk()

// Tower has three full segments, and is filling the fourth.
fn stuck_tower(history: Tick = 0) -> (Recorder, ChannelId, ChannelId) {
  var (recorder, tower, guard) = two_radios(now: 60_000, history: history)
  talk(edit recorder, tower, 0, 40_000)
  (recorder, tower, guard)
}

test "the segments that are wholly in the stretch are freed, and play as recycled" {
  var (recorder, tower, _) = stuck_tower()
  expect recorder.clear(tower, 10_000, 39_000) == 2 and recorder.free_segments() == 2
  expect recorder.play(tower, 0, 60_000) == [
    speech(0, 12_902),
    recycled(12_902, 38_706),
    speech(38_706, 40_000),
    silence(40_000, 60_000),
  ]
  expect recorder.clear(tower, 10_000, 39_000) == 0
  expect recorder.mark_incident("drill", 38_000, 39_000, [tower]) == :partly_recycled
}

test "a segment that's a tick outside the stretch stays whole" {
  var (recorder, tower, guard) = stuck_tower()
  expect recorder.clear(tower, 0, 60_001) fails :not_recorded
  expect recorder.clear(tower, 200, 100) fails :not_recorded
  for (start, end) in [(12_903, 25_804), (12_902, 25_803), (500, 500)] {
    expect recorder.clear(tower, start, end) == 0
  }

  expect recorder.clear(guard, 0, 60_000) == 0
  expect recorder.play(tower, 0, 40_000) == [speech(0, 40_000)]
  expect recorder.clear(tower, 12_902, 25_804) == 1
}

test "a channel that isn't on the disk can't be cleared" {
  (_, _, stranger) = two_radios()
  var recorder = Recorder.format()
  expect recorder.clear(stranger, 0, 0) fails :no_such_channel
}

test "silence and missed time go with their segment, and stay after the last sound" {
  var (recorder, tower, _) = two_radios(now: 1000)
  recorder.report_missed(tower, 50, 80)
  talk(edit recorder, tower, 100, 200)
  recorder.report_missed(tower, 300, 400)
  expect recorder.clear(tower, 100, 1000) == 0
  expect recorder.clear(tower, 0, 1000) == 1 and recorder.free_segments() == 4
  expect talk(edit recorder, tower, 199, 200) fails :out_of_order
  talk(edit recorder, tower, 500, 600)

  if each(false, true) { remount(edit recorder) }

  expect recorder.play(tower, 0, 1000) == [
    recycled(0, 200),
    silence(200, 300),
    missed(300, 400),
    silence(400, 500),
    speech(500, 600),
    silence(600, 1000),
  ]

  expect recorder.missed(tower, 0, 1000) == [Span { start: 300, end: 400 }]
}

test "freed segments are used before another channel's older sound is recycled" {
  var (recorder, tower, guard) = two_radios(now: 60_000)
  talk(edit recorder, guard, 0, 100)
  talk(edit recorder, tower, 1000, 39_706)
  expect recorder.free_segments() == 0
  expect recorder.clear(tower, 13_902, 60_000) == 2

  talk(edit recorder, tower, 40_000, 60_000)
  expect recorder.play(guard, 0, 100) == [speech(0, 100)]
  expect recorder.play(tower, 0, 60_000) == [
    silence(0, 1000),
    speech(1000, 13_902),
    recycled(13_902, 39_706),
    silence(39_706, 40_000),
    speech(40_000, 60_000),
  ]
}

test "another channel can use the freed segments" {
  var (recorder, tower, guard) = stuck_tower()
  expect recorder.clear(tower, 12_902, 60_000) == 3
  talk(edit recorder, guard, 0, 38_706)
  expect recorder.play(guard, 0, 38_706) == [speech(0, 38_706)]
  expect recorder.play(tower, 0, 40_000) == [speech(0, 12_902), recycled(12_902, 40_000)]
}

test "an incident's segment isn't cleared until it's released, and the others are" {
  var (recorder, tower, guard) = stuck_tower()
  _ = recorder.mark_incident("go-around", 25_803, 25_804, [tower])
  _ = recorder.mark_incident("elsewhere", 0, 60_000, [guard])
  expect recorder.clear(tower, 0, 60_000) == 3

  talk(edit recorder, tower, 40_000, 60_000)
  expect recorder.play(tower, 0, 40_000)
    == [recycled(0, 12_902), speech(12_902, 25_804), recycled(25_804, 40_000)]

  recorder.release_incident("go-around")
  expect recorder.clear(tower, 0, 40_000) == 1
}

test "guaranteed history isn't cleared until it has expired, and older segments are" {
  var (recorder, tower, _) = stuck_tower(history: 60_000 - 25_803)
  expect recorder.clear(tower, 0, 60_000) == 1
  expect recorder.play(tower, 0, 40_000) == [recycled(0, 12_902), speech(12_902, 40_000)]

  recorder.advance_to(60_001)
  expect recorder.clear(tower, 0, 60_000) == 1
}

test "a clear outlives a power cut, with no sync after it" {
  var (recorder, tower, _) = stuck_tower()
  recorder.sync()
  expect recorder.clear(tower, 0, 60_000) == 4

  BlockDevice.cut_power(each(0..8))
  recorder = Recorder.mount()
  expect recorder.play(tower, 0, 60_000) == [recycled(0, 40_000), silence(40_000, 60_000)]
  expect recorder.free_segments() == 4
}

test "sound that was never synced is recycled after a clear and a power cut" {
  var (recorder, tower, _) = two_radios(now: 1000)
  talk(edit recorder, tower, 100, 200)
  expect recorder.clear(tower, 0, 1000) == 1

  BlockDevice.cut_power(each(0..8))
  expect Recorder.mount().play(tower, 0, 200) == [recycled(0, 200)]
}

test "cleared time is recycled even if the power cut loses the sound after it" {
  var (recorder, tower, _) = stuck_tower()
  expect recorder.clear(tower, 10_000, 39_000) == 2

  BlockDevice.cut_power(each(0..8))
  expect Recorder.mount().play(tower, 0, 60_000)
    == [speech(0, 12_902), recycled(12_902, 38_706), missed(38_706, 60_000)]
}

test "each segment is whole or recycled, wherever the power fails in a clear" {
  seed = each(0..4)
  var requests = 0
  loop {
    with BlockDevice = radio_disk() {
      var (recorder, tower, _) = stuck_tower()
      recorder.sync()
      BlockDevice.fail_after(requests)
      if (recorder.clear(tower, 0, 60_000) catch :disk_failed { 0 }) == 4 { break }
      expect recorder.clear(tower, 0, 60_000) fails :needs_mount

      BlockDevice.cut_power(4 * requests + seed)
      recorder = Recorder.mount()
      for start in 0..40_000 by 12_902 {
        end = min(start + 12_902, 40_000)
        pieces = recorder.play(tower, start, end)
        expect pieces == [speech(start, end)] or pieces == [recycled(start, end)]
      }

      expect talk(edit recorder, tower, 39_999, 40_000) fails :out_of_order
      left = 4 - recorder.free_segments()
      expect recorder.clear(tower, 0, 60_000) == left
    }

    requests += 1
  }

  expect requests >= 8
}
