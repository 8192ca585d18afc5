// Fills two large segments with the most pauses that they can have, which is one after each byte.
// Then it cuts the power, mounts, seeks and plays, and prints how long each part took.
//
// The argument is the number of 4 KiB blocks in a segment, which is 8,192 if it's left out.

import random
import recorder { Content, Layout, Recorder }
import ../disk { BlockDevice, SimulatedDisk }
import ./harness { Mismatch, Stopwatch, number_argument }

const seek_count = 200_000

fn content_at(tick: Int) -> Content {
  if tick % 2 == 0 { :sound([u8(tick % 251)]) } else { :silence }
}

// Writes until the disk is full, and returns the tick that was refused.
fn record(segment_blocks: u32) -> Int {
  var recorder = Recorder.format(Layout { segment_blocks, max_channels: 1, max_incidents: 0 })
  radio = recorder.add_channel("radio", history: 1 << 62)
  var tick = 0
  loop {
    recorder.advance_to(tick + 1)
    recorder.write(radio, tick, [u8(tick % 251)]) catch :full { break }
    tick += 2
    if tick % 100_000 == 0 { recorder.sync() }
  }

  recorder.sync()
  tick
}

fn listen(recorder: Recorder, end: Int) {
  var rng = random.new(1)
  radio = recorder.channel_ids()[0]
  for _ in 0..seek_count {
    tick = rng.below(end)
    if recorder.seek(radio, tick) != content_at(tick) { fail Mismatch { what: "{tick} is wrong" } }
  }

  pieces = recorder.play(radio, max(end - 100_000, 0), end)
  if pieces.any(piece => piece.span.ticks() != 1 or piece.content != content_at(piece.span.start)) {
    fail Mismatch { what: "the end doesn't play" }
  }
}

fn main() {
  segment_blocks = number_argument(0, default: 8192, least: 2)
  var disk = SimulatedDisk(4096, 3 + 2 * Int(segment_blocks)), watch = Stopwatch.start()
  end = with BlockDevice = edit disk { record(segment_blocks) }
  watch.finish_step("recorded {end / 2} bursts")
  if end / 2 * 14 < disk.bytes.size { fail Mismatch { what: "a burst took more than 14 bytes" } }

  disk.cut_power(1)
  recorder = with BlockDevice = edit disk { Recorder.mount() }
  watch.finish_step("mounted in {disk.counts.reads} reads")

  with BlockDevice = edit disk { listen(recorder, end) }
  watch.finish_step("made {seek_count} seeks, and played the end")
}
