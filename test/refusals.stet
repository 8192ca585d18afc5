// The worst case for missed time. Every channel of a full disk is refused at every other tick, past
// its limit of stretches, and every incident names every channel. Then it cuts the power, mounts,
// lists and seeks, and prints how long each part took.
//
// The argument is how many times each channel is refused, which is 1,000 if it's left out.

import recorder { Layout, Recorder }
import ../disk { BlockDevice, SimulatedDisk }
import ./harness { Mismatch, Stopwatch, number_argument }

const layout = Layout { segment_blocks: 2 }
const stretch_limit = 255

// The incidents come first, so each has to be ruled out for every pair of stretches.
const first_call = 10_000

fn full_recorder() -> Recorder {
  var recorder = Recorder.format(layout)
  ids = List.filled_by(layout.max_channels, number => recorder.add_channel("{number}", 1 << 62))
  recorder.advance_to(first_call)
  recorder.write(ids[0], 0, List.filled(4096, u8(1)))
  for at in 0..layout.max_incidents { _ = recorder.mark_incident("{at}", at, at + 1, ids) }
  recorder
}

fn call_until(edit recorder: Recorder, end: Int) {
  ids = recorder.channel_ids()
  for tick in first_call..end by 2 {
    recorder.advance_to(tick + 2)
    for id in ids {
      recorder.write(id, tick, [1]) catch :full { continue }
      fail Mismatch { what: "a full disk took a write" }
    }
  }

  recorder.sync()
}

fn listen(recorder: Recorder, end: Int) {
  for id in recorder.channel_ids() {
    if recorder.missed(id, 0, recorder.now()).size > stretch_limit {
      fail Mismatch { what: "a channel is past its limit" }
    }

    for tick in first_call..end by 2 {
      if recorder.seek(id, tick) is not :missed { fail Mismatch { what: "{tick} isn't missed" } }
    }

    if recorder.seek(id, first_call - 1) is not :silence {
      fail Mismatch { what: "silence was lost" }
    }
  }
}

fn main() {
  calls = number_argument(0, default: 1000, least: 0)
  end = first_call + 2 * Int(calls)
  var disk = SimulatedDisk(4096, 1539)
  var recorder = with BlockDevice = edit disk { full_recorder() }

  var watch = Stopwatch.start()
  with BlockDevice = edit disk { call_until(edit recorder, end) }
  watch.finish_step("refused {Int(calls) * layout.max_channels} writes")

  disk.cut_power(1)
  recorder = with BlockDevice = edit disk { Recorder.mount() }
  recorder.advance_to(end + 1000)
  watch.finish_step("mounted, and set the clock")

  with BlockDevice = edit disk { listen(recorder, end) }
  watch.finish_step("listed and sought every call")
}
