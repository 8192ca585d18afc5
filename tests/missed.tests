// Time when the recorder can't vouch that a channel was quiet.

import recorder { ChannelId, Recorder, Span, Tick }
import ../disk { BlockDevice }
import ./helpers {
  add_radio, all_missed, always, missed, radio_disk, radio_frame, recycled, remount, silence,
  speech, talk, two_radios,
}

with BlockDevice = radio_disk()

test "reported time plays as missed, until it's recycled as silence would be" {
  var (recorder, tower, _) = two_radios(now: 100_000)
  recorder.report_missed(tower, 100, 200)
  recorder.report_missed(tower, 200, 250)
  talk(edit recorder, tower, 300, 51_908)
  expect recorder.report_missed(tower, 51_907, 52_000) fails :out_of_order
  expect recorder.report_missed(tower, 99_000, 100_001) fails :in_the_future
  expect recorder.play(tower, 0, 300) == [silence(0, 100), missed(100, 250), silence(250, 300)]
  expect all_missed(recorder, tower) == [(100, 250)]

  talk(edit recorder, tower, 51_908, 51_909)
  expect recorder.play(tower, 0, 100_000)
    == [recycled(0, 13_202), speech(13_202, 51_909), silence(51_909, 100_000)]
  expect all_missed(recorder, tower).is_empty()
}

test "an empty report does nothing, a backward one fails, and a full disk stops neither" {
  var (recorder, tower, guard) = two_radios(now: 60_000, history: always)
  talk(edit recorder, tower, 0, 51_608)
  recorder.report_missed(guard, 10, 10)
  expect recorder.report_missed(guard, 21, 20) fails :backward
  recorder.report_missed(guard, 59_000, 60_000)
  expect recorder.play(guard, 0, 60_000) == [silence(0, 59_000), missed(59_000, 60_000)]
}

test "sound that's written over missed time plays as sound" {
  var (recorder, tower, _) = two_radios(now: 100, history: always)
  recorder.report_missed(tower, 10, 50)
  expect recorder.channel_info(tower).end == 0

  talk(edit recorder, tower, 5, 20)
  talk(edit recorder, tower, 30, 40)
  expect recorder.play(tower, 0, 100) == [
    silence(0, 5),
    speech(5, 20),
    missed(20, 30),
    speech(30, 40),
    missed(40, 50),
    silence(50, 100),
  ]
}

test "the list is cut to the time that's asked for, and reads no sound" {
  var (recorder, tower, _) = two_radios(now: 60_000, history: always)
  recorder.report_missed(tower, 0, 60_000)
  talk(edit recorder, tower, 100, 51_708)

  // Three of the four segments are closed.
  before = BlockDevice.counts.reads
  expect recorder.missed(tower, 50, 52_000)
    == [Span { start: 50, end: 100 }, Span { start: 51_708, end: 52_000 }]
  expect BlockDevice.counts.reads - before == 3
}

test "a mark is partly missed just if some of its time so far plays that way" {
  var (recorder, tower, guard) = two_radios(now: 30_000, history: always)
  recorder.report_missed(guard, 100, 29_000)
  talk(edit recorder, guard, 200, 28_000)

  expect recorder.mark_incident("first tick", 0, 101, [tower, guard]) == :partly_missed
  expect recorder.mark_incident("last tick", 28_999, 99_000, [guard]) == :partly_missed
  expect recorder.mark_incident("after the sound", 200, 28_001, [guard]) == :partly_missed
  expect recorder.mark_incident("before", 0, 100, [guard]) == :whole
  expect recorder.mark_incident("filled", 200, 28_000, [guard]) == :whole
  expect recorder.mark_incident("after", 29_000, 99_000, [guard]) == :whole
  expect recorder.mark_incident("elsewhere", 0, 99_000, [tower]) == :whole
  expect recorder.play_incident("first tick")[1].pieces == [silence(0, 100), missed(100, 101)]
}

test "a mark reads no index after the one that has its first missed tick" {
  var (recorder, tower, _) = two_radios(now: 60_000, history: always)
  recorder.report_missed(tower, 0, 60_000)
  talk(edit recorder, tower, 100, 51_708)

  // Three of the four segments are closed, and the fourth's index is in memory.
  (start, reads) = each((99, 1), (100, 3))
  before = BlockDevice.counts.reads
  expect recorder.mark_incident("drill", start, 60_000, [tower]) == :partly_missed
  expect BlockDevice.counts.reads - before == reads
}

test "a damaged index doesn't stop a mark, and a failed read leaves it unmarked" {
  var (recorder, tower, _) = two_radios(now: 30_000, history: always)
  recorder.report_missed(tower, 0, 30_000)
  talk(edit recorder, tower, 100, 20_000)

  BlockDevice.read.answer_next(:failed)
  expect recorder.mark_incident("drill", 100, 200, [tower]) fails :disk_failed
  expect recorder.incidents().is_empty()

  BlockDevice.damage(1281 * 4096 + 30, 1)
  expect recorder.mark_incident("drill", 100, 200, [tower]) == :partly_missed
}

test "stretches that were filled don't count toward the limit" {
  var (recorder, tower, _) = two_radios(now: 20_000, history: always)
  for start in [0, 2] { recorder.report_missed(tower, start, start + 1) }
  for start in 100..10_000 by 10 {
    recorder.report_missed(tower, start, start + 2)
    for tick in start..start + 2 { talk(edit recorder, tower, tick, tick + 1) }
  }

  expect all_missed(recorder, tower) == [(0, 1), (2, 3)]
}

test "a stretch that's filled with many bursts still counts as one" {
  var (recorder, tower, _) = two_radios(now: 20_000, history: always)
  for (start, end) in [(0, 1), (2, 10_000)] { recorder.report_missed(tower, start, end) }
  for tick in 100..10_000 by 10 { talk(edit recorder, tower, tick, tick + 1) }
  recorder.report_missed(tower, 10_001, 10_002)

  expect all_missed(recorder, tower).size == 993
  expect recorder.seek(tower, each(1, 10_000)) == :silence
}

test "past the limit, no reported tick is lost, and an incident's silence is spared" {
  var (recorder, _, guard) = two_radios(now: 100_000, history: always)
  _ = recorder.mark_incident("quiet", 10, 11, [guard])
  var given: List<(Tick, Tick)> = [(0, 10), (11, 20)]
  for tick in 1000..31_000 by 3 { given.push((tick, tick + 1)) }
  for done, (start, end) in given {
    if done is 100 | 255 { expect all_missed(recorder, guard) == given[..done] }
    recorder.report_missed(guard, start, end)
  }

  if each(false, true) { remount(edit recorder) }

  for (start, end) in given {
    expect recorder.play(guard, start, end) == [missed(start, end)]
  }

  for (start, end) in [(10, 11), (20, 1000), (30_998, 100_000)] {
    expect recorder.play(guard, start, end) == [silence(start, end)]
  }

  expect all_missed(recorder, guard).size == 255 and recorder.free_segments() == 4
}

test "missed time that's being filled is missed or sound, whenever the power fails" {
  var (recorder, tower, _) = two_radios(now: 1000, history: always)
  recorder.report_missed(tower, 100, 200)
  recorder.sync()
  talk(edit recorder, tower, 100, 200)

  BlockDevice.fail_after(each(0..6))
  expect recorder.sync() fails :disk_failed
  BlockDevice.cut_power(each(0..8))
  pieces = Recorder.mount().play(tower, 100, 200)
  expect pieces == [missed(100, 200)] or pieces == [speech(100, 200)]
}

test "a stretch doesn't count if the sound that filled it outlived a power cut without a sync" {
  var (recorder, tower, _) = two_radios(now: 50_000, history: always)
  for tick in 0..510 by 2 { recorder.report_missed(tower, tick, tick + 1) }
  recorder.sync()

  // The first two segments close, and the first one's index is synced as the second closes.
  talk(edit recorder, tower, 4, 30_000)
  BlockDevice.cut_power(0)
  recorder = Recorder.mount()
  recorder.report_missed(tower, 40_000, 40_001)
  expect all_missed(recorder, tower) == [(0, 1), (2, 3), (40_000, 40_001)]
}

test "the time from the last sync to the first setting of the clock is missed on every channel" {
  var (recorder, tower, guard) = two_radios(now: 3000, history: always)
  talk(edit recorder, tower, 0, 2000)
  recorder.sync()
  recorder.advance_to(3100)
  talk(edit recorder, tower, 3000, 3100)

  BlockDevice.cut_power(each(0..4))
  recorder = Recorder.mount()
  expect recorder.advance_to(2999) fails :clock_went_back
  recorder.advance_to(183_000)
  recorder.advance_to(186_000)
  talk(edit recorder, tower, 184_000, 186_000)
  expect recorder.play(tower, 0, 186_000) == [
    speech(0, 2000),
    silence(2000, 3000),
    missed(3000, 183_000),
    silence(183_000, 184_000),
    speech(184_000, 186_000),
  ]

  expect recorder.play(guard, 0, 186_000)
    == [silence(0, 3000), missed(3000, 183_000), silence(183_000, 186_000)]
}

test "downtime ends even if the clock doesn't move, and outlasts syncs and mounts until it's set" {
  var (recorder, tower, guard) = two_radios(now: 1000, history: always)
  remount(edit recorder)
  recorder.advance_to(1000)
  recorder.advance_to(2000)
  expect all_missed(recorder, tower).is_empty() and all_missed(recorder, guard).is_empty()

  for _ in 0..2 { remount(edit recorder) }

  recorder.advance_to(5000)
  apron = add_radio(edit recorder, "apron", always)
  recorder.advance_to(6000)
  for radio in [tower, guard] { expect all_missed(recorder, radio) == [(2000, 5000)] }
  expect all_missed(recorder, apron).is_empty() and recorder.free_segments() == 4
}

test "a clock that was saved without a sync vouches for nothing" {
  var (recorder, tower, _) = two_radios(now: 100, history: always)
  recorder.sync()
  recorder.advance_to(200)
  apron = recorder.add_channel("apron", always)

  recorder = Recorder.mount()
  expect recorder.now() == 200 and all_missed(recorder, tower) == [(100, 200)]
  ground = recorder.add_channel("ground", always)
  recorder.advance_to(300)
  expect all_missed(recorder, tower) == [(100, 300)]
  for radio in [apron, ground] { expect all_missed(recorder, radio) == [(200, 300)] }
}

test "a sync that lost an index doesn't count, even after more sound and another power cut" {
  var (recorder, tower, guard) = two_radios(now: 100, history: always)
  for radio in [tower, guard] { talk(edit recorder, radio, 10, 20) }

  // It writes two blocks of sound, syncs, and writes two indexes and the superblock.
  BlockDevice.fail_after(6)
  expect recorder.sync() fails :disk_failed
  BlockDevice.cut_power(each(0..24))
  recorder = Recorder.mount()
  recorder.advance_to(30_000)
  talk(edit recorder, tower, 100, 30_000)

  BlockDevice.cut_power(0)
  recorder = Recorder.mount()
  for radio in [tower, guard] {
    expect recorder.play(radio, 10, 20) == [speech(10, 20)]
      or recorder.play(radio, 10, 20) == [missed(10, 20)]
  }
}

test "a write that's refused as full is missed, and writes nothing" {
  var (recorder, tower, guard) = two_radios(now: 60_000, history: always)
  talk(edit recorder, tower, 0, 51_608)
  before = BlockDevice.counts
  for start in [52_000, 53_000] {
    expect talk(edit recorder, guard, start, start + 100) fails :full
  }

  expect BlockDevice.counts == before

  played = [
    silence(0, 52_000),
    missed(52_000, 52_100),
    silence(52_100, 53_000),
    missed(53_000, 53_100),
    silence(53_100, 60_000),
  ]

  expect recorder.play(guard, 0, 60_000) == played
  expect all_missed(recorder, guard) == [(52_000, 52_100), (53_000, 53_100)]
  expect all_missed(recorder, tower).is_empty()
  expect recorder.seek(guard, 52_099) == :missed and recorder.seek(guard, 52_100) == :silence
  expect recorder.mark_incident("first call", 51_000, 52_001, [guard]) == :partly_missed
  expect recorder.mark_incident("between", 52_100, 53_000, [guard]) == :whole

  BlockDevice.cut_power(each(0..4))
  expect Recorder.mount().play(guard, 0, 60_000) == played
}

test "a write that's refused for the caller's mistake notes nothing" {
  var (recorder, tower, _) = two_radios(now: 60_000, history: always)
  talk(edit recorder, tower, 0, 51_608)
  expect recorder.write(tower, 52_000, List.filled(21, u8(1))) fails :partial_frame
  expect talk(edit recorder, tower, 51_607, 52_000) fails :out_of_order
  expect talk(edit recorder, tower, 59_000, 60_001) fails :in_the_future
  expect all_missed(recorder, tower).is_empty()
}

test "a refused write can be retried in part, and the rest stays missed" {
  var (recorder, tower, guard) = two_radios(now: 60_000)
  talk(edit recorder, tower, 0, 51_608)
  _ = recorder.mark_incident("stuck microphone", 0, 51_608, [tower])
  expect talk(edit recorder, guard, 52_000, 52_100) fails :full

  recorder.release_incident("stuck microphone")
  talk(edit recorder, guard, 52_020, 52_050)
  expect recorder.play(guard, 52_000, 52_100)
    == [missed(52_000, 52_020), speech(52_020, 52_050), missed(52_050, 52_100)]
  expect recorder.mark_incident("retried", 52_020, 52_050, [guard]) == :whole
  expect recorder.mark_incident("all", 0, 60_000, [tower, guard]) == :partly_recycled
  expect recorder.play(tower, 0, 12_903) == [recycled(0, 12_902), speech(12_902, 12_903)]
}

// Both radios speak at every even tick. Returns the clock at the last sync that finished, or none
// if the disk never stopped.
fn chatter_until_stopped(edit recorder: Recorder) -> Tick? {
  var synced = 0
  for tick in 0..40_000 by 2 {
    recorder.advance_to(tick + 1)
    for radio in recorder.channel_ids() {
      is_taken = {
        talk(edit recorder, radio, tick, tick + 1)
        true
      } catch problem {
        if problem is :disk_failed { return synced }
        expect problem is :full
        false
      }

      expect is_taken == (tick < 32_544)
    }

    if (tick + 2) % 300 == 0 {
      recorder.sync() catch :disk_failed { return synced }
      synced = tick + 1
    }
  }

  none
}

fn expect_no_call_is_silent(recorder: Recorder, radio: ChannelId, synced: Tick) {
  for piece in recorder.play(radio, 0, 40_000) {
    Span { start, end } = piece.span
    match piece.content {
      :sound(bytes) => expect start % 2 == 0 and end == start + 1 and bytes == radio_frame(start)
      :silence => expect start % 2 == 1 and end == start + 1
      :missed => expect start >= min(synced, 32_544)
      :recycled => expect false
    }
  }
}

test "no call plays as silence on a disk that fills, whenever the power fails" {
  set_time_limit(120s)
  (part, parts) = (each(0..8), 8)
  var requests = part
  loop {
    with BlockDevice = radio_disk() {
      var (recorder, _, _) = two_radios(history: always)
      BlockDevice.fail_after(requests)
      synced = chatter_until_stopped(edit recorder) else break
      BlockDevice.cut_power(requests)

      recorder = Recorder.mount()
      recorder.advance_to(40_000)
      for radio in recorder.channel_ids() { expect_no_call_is_silent(recorder, radio, synced) }
    }

    requests += parts
  }

  expect requests > 1000
}
