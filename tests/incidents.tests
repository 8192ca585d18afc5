import recorder { ChannelId, Incident, Recorder, Span, Track }
import ../disk { BlockDevice }
import ./helpers {
  add_radio, layout, missed, one_radio, radio_disk, recycled, silence, sound, speech, talk,
  tiny_disk, tone,
}

with BlockDevice = tiny_disk(3)

test "an incident outlives everything around it, and a power cut" {
  var recorder = Recorder.format(layout)
  tower = recorder.add_channel("tower", 0)
  recorder.advance_to(9000)
  recorder.write(tower, 0, tone(150, 7))
  expect recorder.mark_incident("go-around", 130, 140, [tower]) == :whole

  BlockDevice.cut_power(each(0..4))
  recorder = Recorder.mount()
  for at in 1000..9000 by 100 { recorder.write(tower, at, tone(100)) }

  expect recorder.play(tower, 0, 150) == [recycled(0, 128), sound(128, tone(22, 7))]
  expect recorder.play_incident("go-around")
    == [Track { channel: tower, pieces: [sound(130, tone(10, 7))] }]
}

test "a disk that's all incidents refuses sound, until the last one on a segment is released" {
  var recorder = Recorder.format(layout)
  tower = recorder.add_channel("tower", 0)
  recorder.advance_to(1000)
  recorder.write(tower, 0, tone(384))
  for name in ["first", "second"] { _ = recorder.mark_incident(name, 127, 257, [tower]) }
  expect recorder.write(tower, 384, tone(1)) fails :full

  recorder.release_incident("first")
  expect recorder.write(tower, 384, tone(1)) fails :full

  recorder.release_incident("second")
  if each(false, true) { recorder = Recorder.mount() }
  recorder.write(tower, 384, tone(1))
  expect recorder.play(tower, 0, 385) == [recycled(0, 128), sound(128, tone(257))]
}

test "an incident holds only its own channels, and sound that hasn't happened yet" {
  var recorder = Recorder.format(layout)
  tower = recorder.add_channel("tower", 0)
  ground = recorder.add_channel("ground", 0)
  expect recorder.mark_incident("drill", 10, 5000, [ground, ground]) == :whole
  expect recorder.play_incident("drill") == [Track { channel: ground, pieces: [] }]

  recorder.advance_to(1000)
  recorder.write(ground, 20, tone(5))
  for at in 0..1000 by 100 { recorder.write(tower, at, tone(100)) }
  expect recorder.seek(tower, 20) == :recycled
  expect recorder.play_incident("drill")[0].pieces
    == [silence(10, 20), sound(20, tone(5)), silence(25, 1000)]
}

test "marking too late says so, and keeps what's left" {
  var recorder = Recorder.format(layout)
  tower = recorder.add_channel("tower", 0)
  recorder.advance_to(1000)
  recorder.write(tower, 0, tone(384))
  recorder.write(tower, 384, tone(1))
  expect recorder.mark_incident("in time", 128, 130, [tower]) == :whole
  expect recorder.mark_incident("late", 127, 130, [tower]) == :partly_recycled
  expect recorder.play_incident("late")[0].pieces == [recycled(127, 128), sound(128, tone(2))]
}

test "a mark on time before a channel was added is taken, as partly missed"
    with BlockDevice = radio_disk() {
  var (recorder, tower) = one_radio(now: 1000)
  talk(edit recorder, tower, 100, 200)
  guard = add_radio(edit recorder, "guard")
  expect recorder.mark_incident("slip", 100, 200, [guard]) == :partly_missed
  expect recorder.play_incident("slip") == [Track { channel: guard, pieces: [] }]
  expect recorder.mark_incident("a tick early", 999, 1100, [tower, guard]) == :partly_missed
  expect recorder.mark_incident("to come", 1000, 1100, [tower, guard]) == :whole
  expect recorder.mark_incident("tower alone", 100, 200, [tower]) == :whole
  expect recorder.incidents().size == 4 and recorder.missed(guard, 1000, 1000).is_empty()
}

test "a mark on time before a channel was added is partly recycled if another of its channels is"
    with BlockDevice = radio_disk() {
  var (recorder, tower) = one_radio(now: 1000)
  talk(edit recorder, tower, 100, 200)
  guard = add_radio(edit recorder, "guard")
  expect recorder.clear(tower, 0, 1000) == 1
  expect recorder.mark_incident("slip", 100, 200, [guard, tower]) == :partly_recycled
}

test "an incident plays its channels in the order that they were added, each from its own start"
    with BlockDevice = radio_disk() {
  var (recorder, tower) = one_radio(now: 1000)
  guard = add_radio(edit recorder, "guard")
  expect recorder.mark_incident("drill", 900, 1100, [guard, tower]) == :partly_missed

  recorder.advance_to(1050)
  talk(edit recorder, guard, 1010, 1020)
  expect recorder.play_incident("drill") == [
    Track { channel: tower, pieces: [silence(900, 1050)] },
    Track {
      channel: guard,
      pieces: [silence(1000, 1010), speech(1010, 1020), silence(1020, 1050)],
    },
  ]
}

test "an incident doesn't hold a channel that's added after it" with BlockDevice = radio_disk() {
  var (recorder, tower) = one_radio()
  _ = recorder.mark_incident("exercise", 0, 60_000, [tower])
  guard = add_radio(edit recorder, "guard")
  recorder.advance_to(60_000)
  talk(edit recorder, guard, 0, 100)
  talk(edit recorder, tower, 0, 51_608)

  expect talk(edit recorder, guard, 200, 300) fails :full
  expect recorder.play(guard, 0, 60_000)
    == [recycled(0, 100), silence(100, 200), missed(200, 300), silence(300, 60_000)]
  expect recorder.incidents().map(incident => incident.channels) == [[tower]]
}

test "a release outlives a power cut, and isn't a sync" with BlockDevice = radio_disk() {
  var (recorder, tower) = one_radio(now: 100)
  _ = recorder.mark_incident("drill", 0, 50, [tower])
  recorder.advance_to(200)
  recorder.release_incident("drill")

  BlockDevice.cut_power(each(0..4))
  recorder = Recorder.mount()
  expect recorder.now() == 200 and recorder.incidents().is_empty()
  expect recorder.play(tower, 0, 200) == [silence(0, 100), missed(100, 200)]
}

test "a mark is a sync, so sound up to the clock is only safe if it's written first"
    with BlockDevice = radio_disk() {
  var (recorder, tower) = one_radio(now: 1000)
  written = each(900, 1000)
  talk(edit recorder, tower, 0, written)
  expect recorder.mark_incident("go-around", 800, 1000, [tower]) == :whole
  talk(edit recorder, tower, written, 1000)

  BlockDevice.cut_power(each(0..4))
  expect Recorder.mount().play_incident("go-around")[0].pieces
    == if written == 900 { [speech(800, 900), silence(900, 1000)] } else { [speech(800, 1000)] }
}

test "an incident needs some time, a channel, a new name and a block to keep it in" {
  var recorder = Recorder.format(layout)
  tower = recorder.add_channel("tower", 0)
  expect recorder.mark_incident("a", 5, 5, [tower]) fails :empty_incident
  expect recorder.mark_incident("a", 5, 6, []) fails :empty_incident
  expect recorder.mark_incident("x".repeat(32), 5, 6, [tower]) fails :name_too_long(31)
  expect recorder.release_incident("a") fails :no_such_incident
  expect recorder.play_incident("a") fails :no_such_incident

  for name in ["x".repeat(31), "b", "c"] { _ = recorder.mark_incident(name, 5, 6, [tower]) }
  expect recorder.mark_incident("b", 7, 8, [tower]) fails :name_taken
  expect recorder.mark_incident("d", 7, 8, [tower]) fails :too_many_incidents

  recorder.release_incident("b")
  _ = recorder.mark_incident("d", 1, 8, [tower])
  incidents = Recorder.mount().incidents()
  expect incidents.map(incident => incident.name) == ["d", "c", "x".repeat(31)]
  expect incidents[0] == Incident { name: "d", span: Span { start: 1, end: 8 }, channels: [tower] }
}
