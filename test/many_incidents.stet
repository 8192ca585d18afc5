// A mount's time has to grow about in step with the number of incidents.

import recorder { Layout, Recorder }
import ../disk { BlockDevice, SimulatedDisk }

data Mismatch { what: Text }

// The best of a few tries, since the machine may be busy.
fn mount_time() -> Duration {
  var best = 1h
  for _ in 0..3 {
    start = Clock.monotonic()
    _ = Recorder.mount()
    best = min(best, Clock.monotonic() - start)
  }

  best
}

fn mark_every_tick(ticks: Size) {
  var recorder =
    Recorder.format(Layout { segment_blocks: 2, max_channels: 64, max_incidents: 50_000 })
  ids = List.filled_by(64, number => recorder.add_channel("{number}", history: 0))
  for tick in 0..ticks {
    recorder.advance_to(tick + 1)
    for id in ids { recorder.write(id, tick, [1]) }
    _ = recorder.mark_incident("{tick}", tick, tick + 1, ids)
  }
}

fn expect_a_wide_disk_mounts_quickly() {
  with BlockDevice = SimulatedDisk(512, 1 + 2 * 64 + 50_000 + 2 * 12_800) {
    mark_every_tick(20_000)
    took = mount_time()
    Console.print("mounted 20,000 incidents of 64 channels: {took}")
    if took > 2s { fail Mismatch { what: "the mount was too slow" } }

    var recorder = Recorder.mount()
    if recorder.incidents().size != 20_000 { fail Mismatch { what: "an incident was lost" } }
    if recorder.clear(recorder.channel_ids()[0], 0, 20_000) != 0 {
      fail Mismatch { what: "an incident was cleared" }
    }
  }
}

fn main() { expect_a_wide_disk_mounts_quickly() }
