// A timetable of exercises is marked on every channel, and recorded until the disk is full. The
// next exercise has to be refused about as fast as it is after a mount.

import recorder { Layout, Recorder, Span }
import ../disk { BlockDevice, SimulatedDisk }
import ./harness { Mismatch, Stopwatch }

const layout = Layout { segment_blocks: 2, max_channels: 64 }
const exercises = 1000

// Each takes one segment on every channel, and this many fill the disk.
const recorded = 500

fn exercise(number: Int) -> Span { Span { start: 1000 * number, end: 1000 * number + 512 } }

fn mark(edit recorder: Recorder, number: Int) {
  span = exercise(number)
  _ = recorder.mark_incident("{number}", span.start, span.end, recorder.channel_ids())
}

fn record(edit recorder: Recorder, number: Int) {
  span = exercise(number)
  recorder.advance_to(span.end)
  hum = List.filled(span.ticks(), u8(1))
  for id in recorder.channel_ids() { recorder.write(id, span.start, hum) }
}

fn full_recorder() -> Recorder {
  var recorder = Recorder.format(layout)
  for number in 0..layout.max_channels { _ = recorder.add_channel("{number}", history: 0) }
  for number in 0..exercises { mark(edit recorder, number) }
  for number in 0..recorded { record(edit recorder, number) }
  recorder.sync()
  recorder
}

// Offers the next exercise a frame at a time, and returns how long that took.
fn refuse(edit recorder: Recorder) -> Duration {
  (span, ids, watch) = (exercise(recorded), recorder.channel_ids(), Stopwatch.start())
  for tick in span.start..span.end {
    recorder.advance_to(tick + 1)
    for id in ids {
      recorder.write(id, tick, [1]) catch :full { continue }
      fail Mismatch { what: "a full disk took a write" }
    }
  }

  took = watch.elapsed()
  for id in ids {
    if recorder.missed(id, 0, span.end) != [span] { fail Mismatch { what: "wrong missed time" } }
  }

  took
}

fn expect_release_makes_room(edit recorder: Recorder) {
  (ids, at) = (recorder.channel_ids(), exercise(recorded).end)
  recorder.release_incident("7")
  recorder.advance_to(at + 1)
  recorder.write(ids[ids.size - 1], at, [1])

  pieces = recorder.play(ids[0], 6000, 8512)
  if pieces.map(piece => piece.span.end) != [6512, 7512, 8000, 8512]
      or pieces.map(piece => piece.content) is not [:sound(_), :recycled, :silence, :sound(_)] {
    fail Mismatch { what: "the first channel should have lost exercise 7" }
  }

  for id in ids[1..] {
    if recorder.play(id, 7000, 7512).map(piece => piece.content) is not [:sound(_)] {
      fail Mismatch { what: "another channel lost exercise 7" }
    }
  }
}

fn refuse_after_mount() -> Duration {
  var recorder = Recorder.mount()
  recorder.advance_to(recorder.now())
  refuse(edit recorder)
}

fn main() {
  var disk = SimulatedDisk(512, 1 + 2 * 64 + 1024 + 2 * 64 * recorded)
  var recorder = with BlockDevice = edit disk { full_recorder() }
  usual = with BlockDevice = copy disk { refuse_after_mount() }
  took = with BlockDevice = edit disk { refuse(edit recorder) }
  Console.print("refused in {took}, and in {usual} after a mount")

  // The margin is for a busy machine.
  if took > usual * 5 + 500ms { fail Mismatch { what: "the refusals were too slow" } }
  with BlockDevice = edit disk { expect_release_makes_room(edit recorder) }
}
