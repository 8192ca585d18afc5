// Compares the recorder with a plain version that works one tick at a time, and has no disk.

import recorder { Content, Recorder }
import ../disk { BlockDevice }
import ./helpers { tiny_disk }
import ./scenario {
  Hold, Step, busy_day, frame, frame_sizes, frames, is_protected, new_recorder, play_ticks,
  segment_count,
}

data PlainSegment { channel: Int, start: Int, end: Int, frames: Int = 0, runs: Int = 0 }

data Model {
  now: Int = 0,
  segments: List<PlainSegment> = [],
  holds: Map<Int, Hold> = Map(),

  // For each channel, what every tick plays as, up to the end of its last sound.
  tapes: List<List<Content>> = [[], [], []],
}

// Adds as many segments as it takes, whether or not the disk has them.
fn Model.add_frame(edit self, channel: Int, tick: Int) {
  end = @tapes[channel].size
  position = @segments.find_where(segment => {
    segment.channel == channel
      and segment.end == end
      and (segment.frames + 1) * frame_sizes[channel] <= 128
      and (tick == end or segment.runs < 3)
  }) else @segments.size

  if position == @segments.size { @segments.push(PlainSegment { channel, start: end, end }) }
  edit segment = @segments[position]
  if segment.frames == 0 or tick > end { segment.runs += 1 }
  segment.frames += 1
  segment.end = tick + 1
  @tapes[channel].grow_to(tick, :silence)
  @tapes[channel].push(:sound(frame(channel, tick)))
}

fn Model.qualifies(self, segment: PlainSegment) -> Bool {
  for tick in segment.start..segment.end {
    if is_protected(@holds, @now, segment.channel, tick) { return false }
  }

  true
}

// Returns the model after a write, or none if it's refused.
fn Model.after_write(self, channel: Int, start: Int, end: Int) -> Model? {
  var before = copy self
  loop {
    var after = copy before
    for tick in start..end { after.add_frame(channel, tick) }
    if after.segments.size <= segment_count { return after }

    candidates = before.segments.filter(segment => before.qualifies(segment))
    oldest = try candidates.min_by(segment => (segment.end, segment.channel))
    before.segments.retain(segment => segment != oldest)
    before.tapes[oldest.channel][oldest.start..oldest.end].fill(:recycled)
  }
}

fn Model.ticks(self, channel: Int, start: Int, end: Int) -> List<Content> {
  List.filled_by(end - start, i => @tapes[channel].get(start + i) else Content.silence)
}

fn take_step(edit recorder: Recorder, edit model: Model, step: Step) {
  match step {
    :speak(speech) => {
      // Sound arrives a little late, so that it's sometimes out of its history already.
      start = max(model.tapes[speech.channel].size, model.now - 12) + speech.pause
      end = start + speech.ticks
      model.now = max(model.now, end)
      recorder.advance_to(model.now)

      id = recorder.channel_ids()[speech.channel]
      sound = frames(speech.channel, start, end)
      if model.after_write(speech.channel, start, end) is some(after) {
        recorder.write(id, start, sound)
        model = after
      } else {
        expect recorder.write(id, start, sound) fails :full
      }
    }
    :wait(ticks) => {
      model.now += ticks
      recorder.advance_to(model.now)
    }
    :mark(mark) => if not model.holds.has(mark.name) {
      hold = mark.hold(model.now)
      marked = recorder.mark_incident("{mark.name}", hold.start, hold.end, hold.ids(recorder))
      is_late = hold.channels.any(each => model.ticks(each, hold.start, hold.end).has(:recycled))
      expect marked == if is_late { :partly_recycled } else { :whole }
      model.holds[mark.name] = hold
    }
    :release(name) => if model.holds.swap_remove(name) is not none {
      recorder.release_incident("{name}")
    }
    :sync | :restart(_) => recorder.sync()
  }
}

fn expect_same_playback(recorder: Recorder, model: Model, count: Size) {
  expect recorder.now() == model.now
  expect recorder.free_segments() == segment_count - model.segments.size

  for channel in 0..3 {
    expect play_ticks(recorder, channel, 0, model.now) == model.ticks(channel, 0, model.now)

    // A short stretch starts and ends inside runs and pauses.
    start = max(model.now - count % 37, 0)
    end = min(start + count % 5, model.now)
    expect play_ticks(recorder, channel, start, end) == model.ticks(channel, start, end)
  }
}

fn expect_agreement(steps: [Step]) {
  var disk = tiny_disk(segment_count), model = Model {}
  var recorder = with BlockDevice = edit disk { new_recorder() }
  for count, step in steps {
    with BlockDevice = edit disk { take_step(edit recorder, edit model, step) }
    if step is :restart(seed) {
      disk.cut_power(seed)
      recorder = with BlockDevice = edit disk { Recorder.mount() }
    }

    with BlockDevice = edit disk { expect_same_playback(recorder, model, count) }
  }
}

test "the recorder agrees with the plain version" (steps: List<Step>) { expect_agreement(steps) }

test "they agree through a busy day" (seed: Int) { expect_agreement(busy_day(seed, 150)) }
