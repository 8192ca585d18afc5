// A radio whose link drops packets. Its pauses mustn't use up the disk.

import recorder { ChannelId, Recorder, Tick }
import ../disk { BlockDevice }
import ./helpers { radio_disk, speak }

const always = 1 << 62

with BlockDevice = radio_disk()

fn new_radio(history: Tick) -> (Recorder, ChannelId) {
  var recorder = Recorder.format()
  radio = recorder.add_channel("radio", history, frame_size: 20)
  (recorder, radio)
}

test "unbroken sound fills every block but each segment's first" {
  var (recorder, radio) = new_radio(always)
  for tick in 0..51_608 { speak(edit recorder, radio, tick) }

  before = BlockDevice.counts
  expect speak(edit recorder, radio, 51_608) fails :full
  expect BlockDevice.counts == before
}
