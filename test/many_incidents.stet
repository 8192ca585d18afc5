// A mount's time has to grow about in step with the number of incidents, in whatever order they
// were marked and however they overlap.

import random
import recorder { Layout, Recorder, Span }
import ../disk { BlockDevice, SimulatedDisk }
import ./harness { Mismatch, Stopwatch }

type Order = forward | backward | shuffled
type Overlap = apart | same | nested | staggered | scattered

// The best of a few tries, since the machine may be busy.
fn mount_time() -> Duration {
  var best = 1h
  for _ in 0..3 {
    watch = Stopwatch.start()
    _ = Recorder.mount()
    best = min(best, watch.elapsed())
  }

  best
}

fn mark_every_tick(ticks: Size) {
  var recorder =
    Recorder.format(Layout { segment_blocks: 2, max_channels: 64, max_incidents: 50_000 })
  ids = List.filled_by(64, number => recorder.add_channel("{number}", history: 0))
  for tick in 0..ticks {
    recorder.advance_to(tick + 1)
    for id in ids { recorder.write(id, tick, [1]) }
    _ = recorder.mark_incident("{tick}", tick, tick + 1, ids)
  }
}

fn expect_a_wide_disk_mounts_quickly() {
  with BlockDevice = SimulatedDisk(512, 1 + 2 * 64 + 50_000 + 2 * 12_800) {
    mark_every_tick(20_000)
    took = mount_time()
    Console.print("mounted 20,000 incidents of 64 channels: {took}")
    if took > 2s { fail Mismatch { what: "the mount was too slow" } }

    var recorder = Recorder.mount()
    if recorder.incidents().size != 20_000 { fail Mismatch { what: "an incident was lost" } }
    if recorder.clear(recorder.channel_ids()[0], 0, 20_000) != 0 {
      fail Mismatch { what: "an incident was cleared" }
    }
  }
}

fn draw_spans(count: Size, order: Order, overlap: Overlap) -> List<Span> {
  var rng = random.new(count)
  var spans = List.filled_by(count, i => match overlap {
    :apart => Span { start: 2 * i, end: 2 * i + 1 }
    :same => Span { start: 0, end: count }
    :nested => Span { start: i, end: 2 * count - i }
    :staggered => Span { start: i, end: i + count }
    :scattered => Span { start: i, end: i + 1 + rng.below(1 << rng.below(12)) }
  })

  match order {
    :forward => {}
    :backward => spans.reverse()
    :shuffled => rng.shuffle(edit spans)
  }

  spans
}

// Two channels have sound all through the incidents, and a third has none.
fn mount_time_with(spans: [Span]) -> Duration {
  layout = Layout { segment_blocks: 2, max_channels: 3, max_incidents: u32(spans.size) }
  with BlockDevice = SimulatedDisk(64, 2 * spans.size) {
    var recorder = Recorder.format(layout)
    ids = List.filled_by(3, number => recorder.add_channel("{number}", history: 0))
    recorder.advance_to(2 * spans.size)
    for id in ids[..2] { recorder.write(id, 0, List.filled(2 * spans.size, u8(1))) }
    for number, span in spans {
      _ = recorder.mark_incident("{number}", span.start, span.end, ids)
    }

    mount_time()
  }
}

// Sixteen times the incidents would take 256 times as long if the time grew with their square.
fn expect_growth_in_step(order: Order, overlap: Overlap) {
  few = mount_time_with(draw_spans(1000, order, overlap))
  many = mount_time_with(draw_spans(16_000, order, overlap))
  Console.print("mounted 1,000 and 16,000, {order.name} and {overlap.name}: {few} and {many}")
  if many > few * 48 + 20ms { fail Mismatch { what: "a mount's time grows too fast" } }
}

fn main() {
  for order in Order.all {
    for overlap in Overlap.all { expect_growth_in_step(order, overlap) }
  }

  expect_a_wide_disk_mounts_quickly()
}
