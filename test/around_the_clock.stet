// Records 64 radios in 20 ms packets until the disk has wrapped around many times, then cuts the
// power, mounts, seeks and plays. It checks the answers and prints how long each part took.
//
// The arguments are the hours to record and the disk's size in MiB, which are 2 and 256 if they're
// left out.

import random
import recorder { ChannelId, Recorder }
import ../disk { BlockDevice, SimulatedDisk }
import ./harness { Mismatch, Stopwatch, number_argument }

// Sound is 8,000 one-byte frames a second.
const packet = 160
const second = 8000
const minute = 60 * second
const hour = 60 * minute

const channel_count = 64
const history = 10 * minute
const seek_count = 1_000_000

// Each radio talks for 4 seconds in every 16, at its own offset.
fn is_talking(channel: Int, moment: Int) -> Bool { (moment / second + channel) % 16 < 4 }

fn level(channel: Int, moment: Int) -> u8 { u8.wrap(moment / packet + channel) }

// Every channel has an incident in the first second of each hour.
fn is_in_incident(moment: Int) -> Bool { moment % hour < second }

// Returns how many packets were written.
fn record(hours: Int) -> Int {
  var recorder = Recorder.format()
  ids = List.filled_by(channel_count, number => recorder.add_channel("radio {number}", history))

  var sound = [u8(0); packet], packets = 0
  for at in 0..hours * hour by packet {
    recorder.advance_to(at + packet)
    if at % hour == 0 {
      _ = recorder.mark_incident("hour {at / hour}", at, at + second, ids)
    }

    for channel, id in ids {
      if not is_talking(channel, at) { continue }
      sound.fill(level(channel, at))
      recorder.write(id, at, sound)
      packets += 1
    }

    if (at + packet) % (10 * second) == 0 { recorder.sync() }
  }

  if recorder.free_segments() > 0 { fail Mismatch { what: "the disk never filled" } }
  packets
}

fn check_moment(recorder: Recorder, channel: Int, id: ChannelId, moment: Int) {
  is_right = match recorder.seek(id, moment) {
    :sound(bytes) => is_talking(channel, moment) and bytes == [level(channel, moment)]
    :silence => not is_talking(channel, moment)
    :missed => false
    :recycled => moment < recorder.now() - history and not is_in_incident(moment)
  }

  if not is_right {
    fail Mismatch { what: "radio {channel} is wrong at {moment}" }
  }
}

// A third of the seeks go to guaranteed history, a third to incidents, and the rest anywhere.
fn seek_around(recorder: Recorder) {
  var rng = random.new(1)
  ids = recorder.channel_ids()
  now = recorder.now()
  for count in 0..seek_count {
    channel = rng.below(channel_count)
    moment = match count % 3 {
      0 => now - 1 - rng.below(history)
      1 => rng.below(now / hour) * hour + rng.below(second)
      else => rng.below(now)
    }

    check_moment(recorder, channel, ids[channel], moment)
  }
}

// Plays every channel's guaranteed history, and returns how many bytes of sound it had.
fn play_history(recorder: Recorder) -> Int {
  var total = 0
  for id in recorder.channel_ids() {
    for piece in recorder.play(id, recorder.now() - history, recorder.now()) {
      if piece.content is :sound(bytes) { total += bytes.size }
    }
  }

  if total != channel_count * history / 4 { fail Mismatch { what: "the history isn't all there" } }
  total
}

fn main() {
  hours = number_argument(0, default: 2, least: 1)
  mebibytes = number_argument(1, default: 256, least: 1)
  var disk = SimulatedDisk(4096, Int(mebibytes) * 256)

  var watch = Stopwatch.start()
  packets = with BlockDevice = edit disk { record(hours) }
  (recorded, written) = (packets * packet, disk.counts.blocks_written * 4096)
  watch.finish_step("recorded {recorded >> 20} MiB in {packets} packets")
  Console.print("the disk had {written >> 20} MiB of writes, and {disk.counts.reads} reads")

  disk.cut_power(1)
  recorder = with BlockDevice = edit disk { Recorder.mount() }
  watch.finish_step("mounted {recorder.segment_count()} segments")

  before = disk.counts.reads
  with BlockDevice = edit disk { seek_around(recorder) }
  reads = disk.counts.reads - before
  watch.finish_step("made {seek_count} seeks in {reads} reads")

  played = with BlockDevice = edit disk { play_history(recorder) }
  watch.finish_step("played {played >> 20} MiB")
}
