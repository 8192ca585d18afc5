import recorder { ChannelInfo, Layout, Recorder }
import ../disk { BlockDevice, SimulatedDisk }
import ./helpers { layout, one_radio, radio_disk, silence, speech, talk, tiny_disk, tone }

with BlockDevice = tiny_disk(4)

test "channels are found by name, and start when they're added" {
  var recorder = Recorder.format(layout, now: 50)
  tower = recorder.add_channel("tower", history: 900)
  recorder.advance_to(60)
  ground = recorder.add_channel("ground", history: 0, frame_size: 2)
  recorder.advance_to(70)
  recorder.write(ground, 62, tone(6))

  expect recorder.channel_ids() == [tower, ground]
  expect recorder.find_channel("ground") == ground and recorder.find_channel("apron") is none
  expect recorder.channel_info(ground)
    == ChannelInfo { name: "ground", frame_size: 2, history: 0, start: 60, end: 65 }
}

test "a channel needs a new name, a block to keep it in, and frames that fit a segment" {
  var recorder = Recorder.format(layout)
  _ = recorder.add_channel("tower", 0, frame_size: 128)
  expect recorder.add_channel("tower", 0) fails :name_taken
  expect recorder.add_channel("x".repeat(21), 0) fails :name_too_long(20)
  expect recorder.add_channel("video", 0, frame_size: 129) fails :frame_too_large

  _ = recorder.add_channel("x".repeat(20), 0)
  third = recorder.add_channel("ground", 0)
  expect recorder.add_channel("apron", 0) fails :too_many_channels
  expect Recorder.format(layout).channel_info(third) fails :no_such_channel
}

test "sound has to be whole frames, in order, and not ahead of the clock" {
  var recorder = Recorder.format(layout, now: 10)
  tower = recorder.add_channel("tower", 0, frame_size: 2)
  recorder.advance_to(20)
  expect recorder.advance_to(19) fails :clock_went_back
  expect recorder.write(tower, 9, tone(2)) fails :out_of_order
  expect recorder.write(tower, 10, tone(3)) fails :partial_frame
  expect recorder.write(tower, 16, tone(10)) fails :in_the_future
  expect recorder.write(tower, 1 << 62, tone(2)) fails :in_the_future

  recorder.write(tower, 18, [])
  recorder.write(tower, 15, tone(10))
  expect recorder.write(tower, 19, tone(2)) fails :out_of_order
}

test "an empty write or report is checked like any other, and then changes nothing"
    with BlockDevice = radio_disk() {
  var (recorder, tower) = one_radio(now: 1000)
  talk(edit recorder, tower, 100, 200)
  expect recorder.write(tower, 199, []) fails :out_of_order
  expect recorder.report_missed(tower, 199, 199) fails :out_of_order
  expect recorder.write(tower, 1001, []) fails :in_the_future
  expect recorder.report_missed(tower, 1001, 1001) fails :in_the_future
  for at in [200, 1000] {
    expect recorder.write(tower, at, []) succeeds
    expect recorder.report_missed(tower, at, at) succeeds
  }

  talk(edit recorder, tower, 200, 201)
  expect recorder.play(tower, 0, 1000) == [silence(0, 100), speech(100, 201), silence(201, 1000)]
}

test "silence takes no space, however long it is" {
  var recorder = Recorder.format(layout)
  tower = recorder.add_channel("tower", 0)
  recorder.advance_to(1 << 62)
  expect recorder.free_segments() == 4

  recorder.write(tower, 1 << 40, tone(64))
  recorder.write(tower, (1 << 62) - 64, tone(64))
  expect recorder.free_segments() == 3
}

test "a segment of 64 blocks holds 339 bursts beside 63 blocks of sound, and more beside less" {
  (burst, count) = each((761, 339), (20, 8136), (1, 20_001))
  pause = each(1, 1 << 40)
  with BlockDevice = SimulatedDisk(4096, 67) {
    var recorder = Recorder.format(Layout { max_channels: 1, max_incidents: 0 })
    tower = recorder.add_channel("tower", history: 1 << 62)
    recorder.advance_to(1 << 62)
    for done in 0..count { recorder.write(tower, done * (burst + pause), tone(burst)) }
    expect recorder.write(tower, count * (burst + pause), tone(burst)) fails :full
  }
}

test "a write can use every byte of the disk, and no more" {
  var recorder = Recorder.format(layout)
  tower = recorder.add_channel("tower", history: 1000)
  recorder.advance_to(1000)
  recorder.write(tower, 0, tone(1))
  expect recorder.write(tower, 1, tone(512)) fails :full
  recorder.write(tower, 1, tone(511))
  expect recorder.segment_count() == 4 and recorder.free_segments() == 0
}

test "after a failed write, the recorder touches the disk no more" {
  var recorder = Recorder.format(layout)
  tower = recorder.add_channel("tower", 0)
  recorder.advance_to(1000)
  BlockDevice.fail_after(0)
  expect recorder.write(tower, 0, tone(64)) fails :disk_failed

  BlockDevice.repair()
  expect recorder.write(tower, 64, tone(64)) fails :needs_mount
  expect recorder.add_channel("ground", 0) fails :needs_mount
}

test "after a failed write or sync, every call that uses the disk needs a mount" {
  var recorder = Recorder.format(layout)
  tower = recorder.add_channel("tower", 0)
  _ = recorder.mark_incident("drill", 500, 600, [tower])
  recorder.advance_to(10)
  recorder.write(tower, 0, tone(5))

  // It writes the sound, syncs, writes the index and the clock, and syncs again.
  BlockDevice.fail_after(each(0..5))
  expect recorder.sync() fails :disk_failed
  BlockDevice.repair()

  before = BlockDevice.counts
  expect recorder.sync() fails :needs_mount
  expect recorder.add_channel("ground", 0) fails :needs_mount
  expect recorder.write(tower, 5, tone(5)) fails :needs_mount
  expect recorder.report_missed(tower, 5, 10) fails :needs_mount
  expect recorder.play(tower, 0, 10) fails :needs_mount
  expect recorder.seek(tower, 0) fails :needs_mount
  expect recorder.missed(tower, 0, 10) fails :needs_mount
  expect recorder.mark_incident("late", 0, 5, [tower]) fails :needs_mount
  expect recorder.play_incident("drill") fails :needs_mount
  expect recorder.release_incident("drill") fails :needs_mount
  expect BlockDevice.counts == before
}

test "after a failed sync, the clock and the lists still work, and a clear needs a mount"
    with BlockDevice = radio_disk() {
  var (recorder, tower) = one_radio(now: 1000)
  talk(edit recorder, tower, 100, 200)
  _ = recorder.mark_incident("drill", 500, 600, [tower])
  recorder.advance_to(1100)
  BlockDevice.fail_after(0)
  expect recorder.sync() fails :disk_failed

  BlockDevice.repair()
  expect recorder.clear(tower, 0, 1000) fails :needs_mount
  expect recorder.advance_to(2000) succeeds
  expect recorder.incidents().map(incident => incident.name) == ["drill"]
  expect recorder.channel_info(tower).end == 200

  recorder = Recorder.mount()
  expect recorder.now() == 1000 and recorder.clear(tower, 0, 1000) == 1
}
