// A mount mustn't change which silence becomes missed when a channel joins two stretches.

import recorder { ChannelId, Layout, Recorder, Tick }
import ../disk { BlockDevice, SimulatedDisk }
import ./helpers { tone }

// A channel keeps three stretches.
with BlockDevice = SimulatedDisk(64, 100)

fn new_radio(now: Tick, segment_blocks: u32 = 8, frame_size: Size = 1) -> (Recorder, ChannelId) {
  var recorder = Recorder.format(Layout { segment_blocks, max_channels: 1, max_incidents: 1 })
  radio = recorder.add_channel("radio", 0, frame_size)
  recorder.advance_to(now)
  (recorder, radio)
}

fn write(edit recorder: Recorder, radio: ChannelId, start: Tick, end: Tick) {
  recorder.write(radio, start, tone((end - start) * recorder.channel_info(radio).frame_size))
}

fn report(edit recorder: Recorder, radio: ChannelId, stretches: [(Tick, Tick)]) {
  for (start, end) in stretches { recorder.report_missed(radio, start, end) }
}

fn listed(recorder: Recorder, radio: ChannelId) -> List<(Tick, Tick)> {
  recorder.missed(radio, 0, recorder.now()).map(span => (span.start, span.end))
}

fn remount(edit recorder: Recorder) {
  now = recorder.now()
  recorder.sync()
  recorder = Recorder.mount()
  recorder.advance_to(now)
}

test "sound shortens the end of a stretch, even if a mount comes in the middle of it" {
  var (recorder, radio) = new_radio(1000)
  report(edit recorder, radio, [(100, 200)])
  write(edit recorder, radio, 120, 190)
  if each(false, true) { remount(edit recorder) }
  write(edit recorder, radio, 190, 200)
  report(edit recorder, radio, [(210, 220), (270, 280), (500, 510)])
  expect listed(recorder, radio) == [(100, 120), (210, 280), (500, 510)]
}

test "so it does when that's the last of three stretches" {
  var (recorder, radio) = new_radio(200)
  report(edit recorder, radio, [(10, 15), (50, 55), (100, 130)])
  write(edit recorder, radio, 105, 120)
  if each(false, true) { remount(edit recorder) }
  write(edit recorder, radio, 120, 130)
  report(edit recorder, radio, [(150, 155)])
  expect listed(recorder, radio) == [(10, 55), (100, 105), (150, 155)]
}
