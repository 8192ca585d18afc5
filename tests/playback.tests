import recorder { Recorder }
import ../disk { BlockDevice }
import ./helpers { layout, silence, sound, tiny_disk, tone }

with BlockDevice = tiny_disk(40)

test "sound and silence play back as they were recorded, and zeros are sound" {
  var recorder = Recorder.format(layout)
  tower = recorder.add_channel("tower", 0, frame_size: 2)
  recorder.advance_to(100)
  expect recorder.play(tower, 0, 100) == [silence(0, 100)]

  recorder.write(tower, 10, "aabb")
  recorder.write(tower, 12, "cc")
  recorder.write(tower, 20, [0, 0])
  expect recorder.play(tower, 0, 100) == [
    silence(0, 10),
    sound(10, "aabbcc", 2),
    silence(13, 20),
    sound(20, [0, 0], 2),
    silence(21, 100),
  ]

  expect recorder.play(tower, 11, 12) == [sound(11, "bb", 2)]
  expect recorder.play(tower, 14, 16) == [silence(14, 16)]
  expect recorder.play(tower, 11, 11).is_empty()
  expect recorder.seek(tower, 12) == :sound(copy "cc".bytes)
    and recorder.seek(tower, 13) == :silence
}

test "sound that crosses segments is one piece" {
  var recorder = Recorder.format(layout)
  tower = recorder.add_channel("tower", 0)
  recorder.advance_to(1000)
  bytes = List.filled_by(700, i => u8(i % 251))
  recorder.write(tower, 5, bytes)
  expect recorder.play(tower, 100, 800) == [sound(100, bytes[95..]), silence(705, 800)]
}

test "time before the channel or after the clock isn't passed off as silence" {
  var recorder = Recorder.format(layout, now: 10)
  tower = recorder.add_channel("tower", 0)
  recorder.advance_to(20)
  expect recorder.play(tower, 9, 20) fails :not_recorded
  expect recorder.play(tower, 10, 21) fails :not_recorded
  expect recorder.seek(tower, each(9, 20)) fails :not_recorded
}

test "a seek reads one index and one stretch of sound, at most" {
  var recorder = Recorder.format(layout)
  tower = recorder.add_channel("tower", 0, frame_size: 3)
  recorder.advance_to(3000)
  for at in 0..3000 by 50 { recorder.write(tower, at, tone(60, u8(at / 50))) }

  for moment in 0..3000 {
    before = BlockDevice.counts.reads
    content = recorder.seek(tower, moment)
    expect content == if moment % 50 < 20 { :sound(tone(3, u8(moment / 50))) } else { :silence }
    expect BlockDevice.counts.reads - before <= if content is :silence { 1 } else { 2 }
  }
}

test "a damaged index or a failed read is reported, and the rest still plays" {
  var recorder = Recorder.format(layout)
  tower = recorder.add_channel("tower", 0)
  recorder.advance_to(300)
  recorder.write(tower, 0, tone(300))

  BlockDevice.fail_after(each(0, 1))
  expect recorder.seek(tower, 0) fails :disk_failed
  BlockDevice.repair()

  BlockDevice.damage(7 * 64 + 30, 1)
  expect recorder.seek(tower, 0) fails :damaged(7)
  expect recorder.play(tower, 128, 300) == [sound(128, tone(172))]
}

test "a listener who has got ahead of the clock is refused, when a power cut sets it back" {
  var recorder = Recorder.format(layout)
  tower = recorder.add_channel("tower", 0)
  recorder.advance_to(150)
  heard_until = recorder.now()

  BlockDevice.cut_power(0)
  recorder = Recorder.mount()
  expect recorder.play(tower, heard_until, recorder.now()) fails :not_recorded
}
