// A mount mustn't change which silence becomes missed when a channel joins two stretches.

import random
import recorder { ChannelId, Layout, Piece, Recorder, Tick }
import ../disk { BlockDevice, SimulatedDisk }
import ./helpers { all_missed, one_radio, remount_at_once, tone }

// A channel keeps three stretches.
with BlockDevice = SimulatedDisk(64, 100)

fn small_layout(segment_blocks: u32) -> Layout {
  Layout { segment_blocks, max_channels: 1, max_incidents: 1 }
}

// A segment holds 448 of its frames.
fn long_segments(now: Tick) -> (Recorder, ChannelId) {
  one_radio(now, frame_size: 1, disk_layout: small_layout(8))
}

// A segment holds 16 of its frames.
fn short_segments(now: Tick) -> (Recorder, ChannelId) {
  one_radio(now, frame_size: 4, disk_layout: small_layout(2))
}

fn write(edit recorder: Recorder, radio: ChannelId, start: Tick, end: Tick) {
  recorder.write(radio, start, tone((end - start) * recorder.channel_info(radio).frame_size))
}

fn report(edit recorder: Recorder, radio: ChannelId, stretches: [(Tick, Tick)]) {
  for (start, end) in stretches { recorder.report_missed(radio, start, end) }
}

test "sound shortens the end of a stretch, even if a mount comes in the middle of it" {
  var (recorder, radio) = long_segments(now: 1000)
  report(edit recorder, radio, [(100, 200)])
  write(edit recorder, radio, 120, 190)
  if each(false, true) { remount_at_once(edit recorder) }
  write(edit recorder, radio, 190, 200)
  report(edit recorder, radio, [(210, 220), (270, 280), (500, 510)])
  expect all_missed(recorder, radio) == [(100, 120), (210, 280), (500, 510)]
}

test "sound shortens the end of the last of three stretches, mounted or not" {
  var (recorder, radio) = long_segments(now: 200)
  report(edit recorder, radio, [(10, 15), (50, 55), (100, 130)])
  write(edit recorder, radio, 105, 120)
  if each(false, true) { remount_at_once(edit recorder) }
  write(edit recorder, radio, 120, 130)
  report(edit recorder, radio, [(150, 155)])
  expect all_missed(recorder, radio) == [(10, 55), (100, 105), (150, 155)]
}

test "sound over many segments shortens the end of a stretch, even if some of them are cleared" {
  var (recorder, radio) = short_segments(now: 1000)
  report(edit recorder, radio, [(100, 200)])
  write(edit recorder, radio, 120, 190)
  (start, end, freed) = each((0, 0, 0), (136, 152, 1), (136, 190, 4))
  expect recorder.clear(radio, start, end) == freed
  if each(false, true) { remount_at_once(edit recorder) }
  write(edit recorder, radio, 190, 200)
  report(edit recorder, radio, [(210, 220), (270, 280), (500, 510)])
  expect all_missed(recorder, radio) == [(100, 120), (210, 280), (500, 510)]
}

test "if the pause before the sound is cleared, the stretch ends at the last one that's left" {
  var (recorder, radio) = short_segments(now: 1000)
  report(edit recorder, radio, [(100, 200)])
  for (start, end) in [(110, 126), (140, 190)] { write(edit recorder, radio, start, end) }
  expect recorder.clear(radio, 126, 156) == 1
  if each(false, true) { remount_at_once(edit recorder) }
  write(edit recorder, radio, 190, 200)
  report(edit recorder, radio, [(210, 220), (315, 320), (500, 510)])
  expect all_missed(recorder, radio) == [(100, 110), (210, 320), (500, 510)]
}

test "sound from before a mount shortens a stretch that's joined across it afterward" {
  var (recorder, radio) = short_segments(now: 1000)
  report(edit recorder, radio, [(10, 15)])
  write(edit recorder, radio, 20, 60)
  if each(false, true) { remount_at_once(edit recorder) }
  report(edit recorder, radio, [(60, 70), (200, 210), (370, 380)])
  write(edit recorder, radio, 60, 70)
  report(edit recorder, radio, [(600, 610)])
  expect all_missed(recorder, radio) == [(10, 20), (200, 380), (600, 610)]
}

test "a stretch whose start was cleared begins where the cleared time ends, mounted or not" {
  var (recorder, radio) = short_segments(now: 1000)
  report(edit recorder, radio, [(10, 15), (100, 200)])
  for (start, end) in [(20, 36), (110, 160)] { write(edit recorder, radio, start, end) }
  expect recorder.clear(radio, 36, 126) == 1
  if each(false, true) { remount_at_once(edit recorder) }
  report(edit recorder, radio, [(320, 330), (500, 510)])
  expect all_missed(recorder, radio) == [(10, 20), (160, 200), (320, 330), (500, 510)]
}

test "sound that outlives a power cut without a sync shortens the end of a stretch too" {
  var (recorder, radio) = short_segments(now: 1000)
  report(edit recorder, radio, [(100, 200)])
  recorder.sync()
  write(edit recorder, radio, 120, 260)
  BlockDevice.cut_power(each(0..4))
  recorder = Recorder.mount()
  recorder.advance_to(1000)
  report(edit recorder, radio, [(270, 280), (400, 410), (600, 610)])
  expect all_missed(recorder, radio) == [(100, 120), (270, 410), (600, 610)]
}

// Most steps report time just ahead of the sound, or fill some of it, often with no pause.
fn take_step(edit recorder: Recorder, radio: ChannelId, edit rng: random.Rng) {
  end = recorder.channel_info(radio).end
  match rng.below(20) {
    0..=9 => {
      start = end + if rng.below(4) == 0 { rng.below(9) } else { 0 }
      stop = start + 1 + rng.below(5)
      recorder.advance_to(max(recorder.now(), stop))
      write(edit recorder, radio, start, stop) catch :full {}
    }
    10..=16 => {
      start = end + rng.below(1 << rng.below(8))
      stop = start + 1 + rng.below(1 << rng.below(6))
      recorder.advance_to(max(recorder.now(), stop))
      recorder.report_missed(radio, start, stop)
    }
    17..=18 => _ = recorder.clear(radio, max(end - rng.below(30), 0), end)
    else => {
      start = max(end - rng.below(30), 0)
      _ = recorder.mark_incident("drill", start, start + 1 + rng.below(9), [
        radio,
      ]) catch :name_taken {
        recorder.release_incident("drill")
      }
    }
  }
}

// Returns what plays after each step. The first steps are the same either way, with power cuts that
// leave sound which was never synced. Each later one may be followed by a mount.
fn run(seed: Int, has_mounts: Bool) -> List<List<Piece>> {
  var rng = random.new(seed), played = List<List<Piece>>()
  with BlockDevice = SimulatedDisk(64, 4 + 3 * (3 + rng.below(30))) {
    var (recorder, radio) = one_radio(frame_size: 8 + rng.below(30), disk_layout: small_layout(3))
    for _ in 0..rng.below(30) {
      take_step(edit recorder, radio, edit rng)
      if rng.below(8) == 0 {
        BlockDevice.cut_power(rng.below(100))
        recorder = Recorder.mount()
        recorder.advance_to(recorder.now() + rng.below(2) * rng.below(20))
      }
    }

    for _ in 0..50 {
      take_step(edit recorder, radio, edit rng)
      if rng.below(3) == 0 and has_mounts { remount_at_once(edit recorder) }
      played.push(recorder.play(radio, 0, recorder.now()))
    }
  }

  played
}

// NOTES.md lets a stretch count until a mount if it's partly recycled, with sound in all the rest.
// It then starts and ends in recycled time.
fn may_hide_a_stretch(pieces: [Piece]) -> Bool {
  for at in 0..pieces.size {
    if pieces[at..].first_items(3).map(piece => piece.content)
        is [:recycled, :sound(_), :recycled] {
      return true
    }
  }

  false
}

test "mounts don't change what plays, however stretches are filled, recycled and joined" (
  seed: Int,
) {
  (steady, restarted) = (run(seed, false), run(seed, true))
  for step, pieces in steady {
    expect restarted[step] == pieces
    if may_hide_a_stretch(pieces) { return }
  }
}
