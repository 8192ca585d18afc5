import recorder { Recorder }
import ../disk { BlockDevice }
import ./helpers {
  layout, missed, one_radio, radio_disk, recycled, remount, silence, sound, talk, tiny_disk, tone,
}

with BlockDevice = tiny_disk(3)

test "a mount finds the channels, the clock and the synced sound, and carries on in mid-block" {
  expect Recorder.mount() fails :not_formatted
  var recorder = Recorder.format(layout, now: 5)
  tower = recorder.add_channel("tower", history: 77, frame_size: 2)
  recorder.advance_to(100)
  recorder.write(tower, 10, tone(140))
  recorder.sync()
  recorder.advance_to(200)
  recorder.sync()
  info = recorder.channel_info(tower)

  BlockDevice.cut_power(each(0..4))
  recorder = Recorder.mount()
  expect recorder.now() == 200 and recorder.channel_info(tower) == info

  recorder.write(tower, 80, tone(60))
  expect recorder.play(tower, 5, 200)
    == [silence(5, 10), sound(10, tone(200), 2), silence(110, 200)]
  expect recorder.free_segments() == 1
}

test "a channel whose segments have all been recycled still knows it after a mount" {
  var recorder = Recorder.format(layout)
  tower = recorder.add_channel("tower", 0)
  ground = recorder.add_channel("ground", 0)
  recorder.advance_to(1000)
  recorder.write(tower, 10, tone(5))
  recorder.write(ground, 20, tone(384))

  BlockDevice.cut_power(each(0..4))
  recorder = Recorder.mount()
  expect recorder.play(tower, 0, 1000) == [recycled(0, 15), missed(15, 1000)]
}

test "a mount finds no sound, missed time or incident from before a format"
    with BlockDevice = radio_disk() {
  var (earlier, old_tower) = one_radio(now: 1000)
  talk(edit earlier, old_tower, 100, 200)
  earlier.report_missed(old_tower, 300, 400)
  _ = earlier.mark_incident("drill", 0, 1000, [old_tower])

  var (recorder, tower) = one_radio(now: 1000)
  remount(edit recorder)
  expect recorder.incidents().is_empty() and recorder.free_segments() == 4
  expect recorder.play(tower, 0, 1000) == [silence(0, 1000)]
}

test "a sync with nothing new to save leaves the disk alone" {
  var recorder = Recorder.format(layout)
  tower = recorder.add_channel("tower", 0)
  recorder.advance_to(10)
  recorder.write(tower, 0, tone(5))
  recorder.sync()
  before = BlockDevice.counts
  recorder.sync()
  expect BlockDevice.counts == before
}

test "with nothing missed, a sync waits for the disk twice, and a mount after it writes nothing" {
  var recorder = Recorder.format(layout)
  ids = ["tower", "ground"].map(name => recorder.add_channel(name, 0))
  recorder.advance_to(10)
  for id in ids { recorder.write(id, 0, tone(5)) }
  before = BlockDevice.counts
  recorder.sync()
  expect BlockDevice.counts.syncs - before.syncs == 2

  _ = Recorder.mount()
  expect BlockDevice.counts.writes - before.writes == 2 * ids.size + 1
}

test "a mount names a damaged record, and doesn't guess what it held" {
  var recorder = Recorder.format(layout)
  tower = recorder.add_channel("tower", 0)
  recorder.advance_to(10)
  recorder.write(tower, 0, tone(5))
  recorder.sync()

  block = each(0, 1, 2, 7, 10)
  BlockDevice.damage(block * 64 + 9, 4)
  expect Recorder.mount() fails :damaged(block)
}

test "one flipped bit doesn't make a disk of incidents look unformatted" {
  var recorder = Recorder.format(layout)
  tower = recorder.add_channel("tower", 0)
  _ = recorder.mark_incident("go-around", 0, 10, [tower])

  // This byte is in the format's name.
  BlockDevice.damage(16, 1)
  expect Recorder.mount() fails :damaged(0)
}
