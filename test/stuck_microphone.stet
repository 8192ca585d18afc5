// The worst case for a clear. One channel fills a disk of the smallest segments, and has every
// incident that the disk can hold. It's all cleared in one call. Then it cuts the power, mounts and
// plays, and prints how long each part took.
//
// The argument is how many segments there are, which is 32,768 if it's left out.

import recorder { Layout, Recorder }
import ../disk { BlockDevice, SimulatedDisk }
import ./harness { Mismatch, Stopwatch, number_argument }

const layout = Layout { segment_blocks: 2, max_channels: 1 }
const segment_ticks = 4096
const held = Int(layout.max_incidents)

// The incidents hold the last segments, so each has to be ruled out for every other segment.
fn full_recorder(segments: Int) -> Recorder {
  var recorder = Recorder.format(layout)
  radio = recorder.add_channel("radio", history: 0)
  recorder.advance_to(segments * segment_ticks)
  hum = List.filled(segment_ticks, u8(1))
  for number in 0..segments {
    at = number * segment_ticks
    recorder.write(radio, at, hum)
    if number >= segments - held { _ = recorder.mark_incident("{number}", at, at + 1, [radio]) }
  }

  recorder
}

fn listen(recorder: Recorder, freed: Int) {
  if recorder.play(recorder.channel_ids()[0], 0, recorder.now()) is [gone, kept]
      and gone.content is :recycled
      and gone.span.end == freed * segment_ticks
      and kept.content is :sound(_)
      and recorder.free_segments() == freed {
    return
  }

  fail Mismatch { what: "the wrong time was cleared" }
}

fn main() {
  segments = Int(number_argument(0, default: 32_768, least: layout.max_incidents + 1))
  var disk = SimulatedDisk(4096, 3 + held + 2 * segments)
  var recorder = with BlockDevice = edit disk { full_recorder(segments) }

  before = disk.counts
  var watch = Stopwatch.start()
  freed = with BlockDevice = edit disk {
    recorder.clear(recorder.channel_ids()[0], 0, recorder.now())
  }

  (writes, syncs) = (disk.counts.writes - before.writes, disk.counts.syncs - before.syncs)
  watch.finish_step("freed {freed} in {writes} writes and {syncs} syncs")
  if freed != segments - held { fail Mismatch { what: "it freed too many or too few" } }
  if max(writes, syncs) > freed + 3 { fail Mismatch { what: "it asked too much of the disk" } }

  disk.cut_power(1)
  with BlockDevice = edit disk { listen(Recorder.mount(), freed) }
  watch.finish_step("mounted and played")
}
