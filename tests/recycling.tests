import recorder { Recorder }
import ../disk { BlockDevice }
import ./helpers { layout, recycled, silence, sound, tiny_disk, tone }

with BlockDevice = tiny_disk(3)

test "the oldest segment goes, whichever channel it's on" {
  var recorder = Recorder.format(layout)
  tower = recorder.add_channel("tower", 0)
  ground = recorder.add_channel("ground", 0)
  recorder.advance_to(1000)
  recorder.write(tower, 100, tone(256))
  recorder.write(ground, 50, tone(10))

  recorder.write(tower, 400, tone(1, 2))
  expect recorder.play(ground, 0, 1000) == [recycled(0, 60), silence(60, 1000)]

  recorder.write(ground, 500, tone(1, 3))
  expect recorder.play(ground, 0, 501) == [recycled(0, 60), silence(60, 500), sound(500, [3])]
  expect recorder.play(tower, 0, 401)
    == [recycled(0, 228), sound(228, tone(128)), silence(356, 400), sound(400, [2])]
}

test "on a tie, the channel that was added first gives way" {
  var recorder = Recorder.format(layout)
  ids = ["a", "b", "c"].map(name => recorder.add_channel(name, 0))
  recorder.advance_to(1000)
  for id in reverse ids { recorder.write(id, 0, tone(128)) }
  recorder.write(ids[2], 128, tone(1))
  expect ids.map(id => recorder.seek(id, 0) is :recycled) == [true, false, false]
}

test "guaranteed history outlasts newer sound on another channel" {
  var recorder = Recorder.format(layout)
  tower = recorder.add_channel("tower", history: 1000)
  ground = recorder.add_channel("ground", history: 0)
  recorder.advance_to(1000)
  recorder.write(tower, 0, tone(10))
  for at in 100..1000 by 100 { recorder.write(ground, at, tone(100)) }

  expect recorder.play(tower, 0, 10) == [sound(0, tone(10))]
  expect recorder.seek(ground, 100) == :recycled
}

test "a refused write changes no sound, and is taken once enough history has expired" {
  var recorder = Recorder.format(layout)
  tower = recorder.add_channel("tower", history: 1000)
  recorder.advance_to(1255)
  recorder.write(tower, 0, tone(384))

  // One segment qualifies, but the write needs two.
  before = copy BlockDevice.bytes
  expect recorder.write(tower, 500, tone(129)) fails :full
  expect BlockDevice.bytes == before and recorder.play(tower, 0, 384) == [sound(0, tone(384))]

  recorder.advance_to(1256)
  recorder.write(tower, 500, tone(129))
  expect recorder.play(tower, 0, 384) == [recycled(0, 256), sound(256, tone(128))]
}

test "a write can recycle its channel's open segment, but never its own beginning" {
  var recorder = Recorder.format(layout)
  tower = recorder.add_channel("tower", history: 0)
  recorder.advance_to(1000)
  recorder.write(tower, 0, tone(10))
  expect recorder.write(tower, 10, tone(385, 2)) fails :full

  recorder.write(tower, 10, tone(384, 2))
  expect recorder.play(tower, 0, 394) == [recycled(0, 10), sound(10, tone(384, 2))]
}

test "recording goes on without end, and never reads or moves old sound" {
  var recorder = Recorder.format(layout)
  tower = recorder.add_channel("tower", history: 256)
  formatted = BlockDevice.counts
  for at in 0..128_000 by 32 {
    recorder.advance_to(at + 32)
    before = BlockDevice.counts.blocks_written
    recorder.write(tower, at, tone(32))
    expect BlockDevice.counts.blocks_written - before <= 2
  }

  expect BlockDevice.counts.reads == formatted.reads
  expect recorder.play(tower, 0, 128_000) == [recycled(0, 127_616), sound(127_616, tone(384))]
}
