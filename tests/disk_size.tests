// README.md says how to work out the disk that a history needs. These follow it.

import random
import recorder { Layout, Recorder }
import ../disk { BlockDevice, SimulatedDisk }
import ./helpers { tone }

data Plan { block_size: Size, segment_blocks: Size, frame_size: Size }

// The segments that this many ticks need, however the radio pauses.
fn Plan.segments_for(self, ticks: Size) -> Int {
  burst_size = @block_size.ceil_div((@block_size - 28) / 12)
  bytes = max(ticks * @frame_size, ticks.ceil_div(2) * (@frame_size + burst_size))
  bytes.ceil_div((@segment_blocks - 1) * @block_size - @frame_size - burst_size) + 2
}

expect Plan { block_size: 4096, segment_blocks: 64, frame_size: 20 }.segments_for(180_000) == 16

test "a disk of the size that the README gives refuses no write" (seed: Int) {
  var rng = random.new(seed)
  (block_size, segment_blocks) = (64 + rng.below(200), 2 + rng.below(10))
  frame_size = 1 + rng.below((block_size * (segment_blocks - 1)) >> (1 + rng.below(5)))
  plan = Plan { block_size, segment_blocks, frame_size }
  (history, incident) = (1 + rng.below(1500), 1 + rng.below(500))
  segments = plan.segments_for(history) + plan.segments_for(incident)

  with BlockDevice = SimulatedDisk(block_size, 4 + segments * segment_blocks) {
    var recorder = Recorder.format(Layout {
      segment_blocks: u32(segment_blocks),
      max_channels: 1,
      max_incidents: 1,
    })

    radio = recorder.add_channel("radio", history, frame_size)
    _ = recorder.mark_incident("drill", 300, 300 + incident, [radio])

    // It drops one frame in every `period`, or none if that's longer than the run.
    period = 2 + rng.below(1 << rng.below(16))
    for tick in 1..6000 {
      recorder.advance_to(tick + 1)
      if tick % period != 0 { recorder.write(radio, tick, tone(frame_size)) }
    }
  }
}
