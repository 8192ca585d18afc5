// Compares the recorder with a plain version that works one tick at a time, and has no disk.

import recorder { Content, Recorder }
import ../disk { BlockDevice }
import ./helpers { blocks_for }
import ./scenario { Hold, Setup, Step, any_setup, chattering_setup, tiny }

data PlainSegment { channel: Int, start: Int, end: Int, frames: Int = 0, runs: Int = 0 }

data Model {
  setup: Setup,
  now: Int = 0,
  segments: List<PlainSegment> = [],
  holds: Map<Text, Hold> = Map(),

  // For each channel, when it was added, and what every tick plays as, up to the end of its last
  // sound.
  starts: List<Int> = [],
  tapes: List<List<Content>> = [],
}

fn Model.add_channel(edit self) {
  @starts.push(@now)
  @tapes.push(List.filled(@now, Content.silence))
}

// Adds as many segments as it takes, whether or not the disk has them.
fn Model.add_frame(edit self, channel: Int, tick: Int) {
  end = @tapes[channel].size
  position = @segments.find_where(segment => {
    size = (segment.frames + 1) * @setup.radios[channel].frame_size
    runs = segment.runs + if tick > end { 1 } else { 0 }
    segment.channel == channel
      and segment.end == end
      and blocks_for(@setup.block_size, size, runs) <= @setup.layout.segment_blocks
  }) else @segments.size

  if position == @segments.size { @segments.push(PlainSegment { channel, start: end, end }) }
  edit segment = @segments[position]
  if segment.frames == 0 or tick > end { segment.runs += 1 }
  segment.frames += 1
  segment.end = tick + 1
  @tapes[channel].grow_to(tick, :silence)
  @tapes[channel].push(:sound(@setup.frame(channel, tick)))
}

fn Model.qualifies(self, segment: PlainSegment) -> Bool {
  for tick in segment.start..segment.end {
    if @setup.is_protected(@holds, @now, segment.channel, tick) { return false }
  }

  true
}

// Returns the model after a write, or none if it's refused.
fn Model.after_write(self, channel: Int, start: Int, end: Int) -> Model? {
  var before = copy self
  loop {
    var after = copy before
    for tick in start..end { after.add_frame(channel, tick) }
    if after.segments.size <= @setup.segment_count { return after }

    candidates = before.segments.filter(segment => before.qualifies(segment))
    oldest = try candidates.min_by(segment => (segment.end, segment.channel))
    before.segments.retain(segment => segment != oldest)
    before.tapes[oldest.channel][oldest.start..oldest.end].fill(:recycled)
  }
}

fn Model.ticks(self, channel: Int, start: Int, end: Int) -> List<Content> {
  List.filled_by(end - start, i => @tapes[channel].get(start + i) else Content.silence)
}

fn take_step(setup: Setup, edit recorder: Recorder, edit model: Model, step: Step) {
  match step {
    :speak(speech) if setup.channel_of(speech) >= model.tapes.size => {
      setup.add_channel(edit recorder, model.tapes.size)
      model.add_channel()
    }
    :speak(speech) => {
      // Sound arrives a little late, so that it's sometimes out of its history already.
      channel = setup.channel_of(speech)
      start = max(model.tapes[channel].size, model.now - 12) + speech.pause
      end = start + speech.ticks
      model.now = max(model.now, end)
      recorder.advance_to(setup.epoch + model.now)

      if model.after_write(channel, start, end) is some(after) {
        setup.write(edit recorder, channel, start, end)
        model = after
      } else {
        expect setup.write(edit recorder, channel, start, end) fails :full
      }
    }
    :wait(ticks) => {
      model.now += ticks
      recorder.advance_to(setup.epoch + model.now)
    }
    :mark(mark) => if not model.holds.has(setup.name_of(mark.name)) {
      (name, hold) = (setup.name_of(mark.name), mark.hold(model.now, model.tapes.size))
      marked = setup.mark(edit recorder, name, hold)
      is_late = hold.channels.any(each => model.ticks(each, hold.start, hold.end).has(:recycled))
      expect marked == if is_late { :partly_recycled } else { :whole }
      model.holds[name] = hold
    }
    :release(name) => if model.holds.swap_remove(setup.name_of(name)) is not none {
      recorder.release_incident(setup.name_of(name))
    }
    :sync | :restart(_) => recorder.sync()
  }
}

fn expect_same_playback(setup: Setup, recorder: Recorder, model: Model, count: Size) {
  expect recorder.now() == setup.epoch + model.now
  expect recorder.free_segments() == setup.segment_count - model.segments.size
  expect recorder.channel_ids().size == model.starts.size

  for channel, added in model.starts {
    id = recorder.channel_ids()[channel]
    expect recorder.channel_info(id).start == setup.epoch + added
    expect setup.play_ticks(recorder, channel, added, model.now)
      == model.ticks(channel, added, model.now)

    // A short stretch starts and ends inside runs and pauses.
    start = max(model.now - count % 37, added)
    end = min(start + count % 5, model.now)
    ticks = model.ticks(channel, start, end)
    expect setup.play_ticks(recorder, channel, start, end) == ticks
    if ticks.first() is some(first) { expect recorder.seek(id, setup.epoch + start) == first }
  }
}

fn expect_agreement(setup: Setup, steps: [Step]) {
  var disk = setup.new_disk(), model = Model { setup }
  var recorder = with BlockDevice = edit disk { setup.new_recorder() }
  for _ in 0..setup.first_radios { model.add_channel() }

  for count, step in steps {
    with BlockDevice = edit disk { take_step(setup, edit recorder, edit model, step) }
    if step is :restart(seed) {
      disk.cut_power(seed)
      recorder = with BlockDevice = edit disk { Recorder.mount() }
    }

    with BlockDevice = edit disk { expect_same_playback(setup, recorder, model, count) }
  }
}

test "the recorder agrees with the plain version" (steps: List<Step>) {
  expect_agreement(tiny, steps)
}

test "they agree through a busy day" (seed: Int) {
  expect_agreement(tiny, tiny.busy_day(seed, 150))
}

test "they agree on any disk" (seed: Int, steps: List<Step>) {
  expect_agreement(any_setup(seed), steps)
}

test "they agree through a busy day on any disk" (setup_seed: Int, seed: Int) {
  setup = any_setup(setup_seed)
  expect_agreement(setup, setup.busy_day(seed, 120))
}

test "they agree when segments have many bursts" (setup_seed: Int, seed: Int) {
  setup = chattering_setup(setup_seed)
  expect_agreement(setup, setup.busy_day(seed, 150))
}
