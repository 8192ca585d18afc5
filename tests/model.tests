// Compares the recorder with a plain version that works one tick at a time, and has no disk.

import recorder { Content, Recorder }
import ../disk { BlockDevice }
import ./helpers { blocks_for }
import ./scenario { Hold, Setup, Step, Unwanted, any_setup, chattering_setup, tiny }

data PlainSegment { channel: Int, start: Int, end: Int, frames: Int = 0, runs: Int = 0 }

// Its ticks are missed, unless they have sound or are recycled.
data Stretch { start: Int, end: Int }

data Model {
  setup: Setup,
  now: Int = 0,
  is_down: Bool = false,
  segments: List<PlainSegment> = [],
  holds: Map<Text, Hold> = Map(),

  // For each channel, when it was added, and what every tick plays as, up to the end of its last
  // sound.
  starts: List<Int> = [],
  tapes: List<List<Content>> = [],

  // For each channel, the ticks that are in stretches.
  missed: List<Set<Int>> = [],
}

fn Model.add_channel(edit self) {
  @starts.push(@now)
  @tapes.push(List.filled(@now, Content.silence))
  @missed.push(Set())
}

fn Model.stretches(self, channel: Int) -> List<Stretch> {
  var stretches = List<Stretch>()
  for tick in @missed[channel].keys().sorted() {
    if stretches.last()?.end != tick { stretches.push(Stretch { start: tick, end: tick }) }
    stretches[stretches.size - 1].end += 1
  }

  stretches
}

// Takes recycled ticks off the start of each stretch.
fn Model.trim_starts(edit self, channel: Int) {
  for stretch in @stretches(channel) {
    for tick in stretch.start..stretch.end {
      if @content(channel, tick) is not :recycled { break }
      @missed[channel].swap_remove(tick)
    }
  }
}

fn Model.miss(edit self, channel: Int, start: Int, end: Int) {
  for tick in start..end { @missed[channel].add(tick) }
  if @stretches(channel).size <= @setup.stretch_limit() { return }

  @trim_starts(channel)
  stretches = @stretches(channel)
  if stretches.size <= @setup.stretch_limit() { return }

  gaps = List.filled_by(stretches.size - 1, i => Stretch {
    start: stretches[i].end,
    end: stretches[i + 1].start,
  })

  unheld = gaps.filter(gap => not @holds.any((_, hold) => {
    hold.channels.has(channel) and hold.start < gap.end and gap.start < hold.end
  }))

  candidates = if unheld.is_empty() { gaps } else { unheld }
  gap = candidates.sorted_by(each => (each.end - each.start, each.start))[0]
  for tick in gap.start..gap.end { @missed[channel].add(tick) }
}

// Sound shortens a stretch that it touches, if nothing before it there is missed, or nothing after.
fn Model.fill(edit self, channel: Int, start: Int, end: Int) {
  for stretch in @stretches(channel) {
    if stretch.end <= start or end <= stretch.start { continue }
    stop = min(end, stretch.end)
    last_missed =
      @ticks(channel, stretch.start, stop).find_last_where(content => content is :missed)
    if last_missed is none or stop == stretch.end {
      for tick in stretch.start + (last_missed else -1) + 1..stop {
        @missed[channel].swap_remove(tick)
      }
    }
  }
}

// A mount changes no stretch, except that one with nothing missed left in it stops counting.
fn Model.mount(edit self) {
  @is_down = true
  for channel in 0..@tapes.size {
    for stretch in @stretches(channel) {
      if @ticks(channel, stretch.start, stretch.end).has(:missed) { continue }
      for tick in stretch.start..stretch.end { @missed[channel].swap_remove(tick) }
    }
  }
}

// Adds as many segments as it takes, whether or not the disk has them.
fn Model.add_frame(edit self, channel: Int, tick: Int) {
  end = @tapes[channel].size
  position = @segments.find_where(segment => {
    size = (segment.frames + 1) * @setup.radios[channel].frame_size
    runs = segment.runs + if tick > end { 1 } else { 0 }
    segment.channel == channel
      and segment.end == end
      and blocks_for(@setup.block_size, size, runs) <= @setup.layout.segment_blocks
  }) else @segments.size

  if position == @segments.size { @segments.push(PlainSegment { channel, start: end, end }) }
  edit segment = @segments[position]
  if segment.frames == 0 or tick > end { segment.runs += 1 }
  segment.frames += 1
  segment.end = tick + 1
  @tapes[channel].grow_to(tick, :silence)
  @tapes[channel].push(:sound(@setup.frame(channel, tick)))
}

fn Model.qualifies(self, segment: PlainSegment) -> Bool {
  for tick in segment.start..segment.end {
    if @setup.is_protected(@holds, @now, segment.channel, tick) { return false }
  }

  true
}

// Returns the model after a write, or none if it's refused.
fn Model.after_write(self, channel: Int, start: Int, end: Int) -> Model? {
  var before = copy self
  loop {
    var after = copy before
    for tick in start..end { after.add_frame(channel, tick) }
    if after.segments.size <= @setup.segment_count { return after }

    candidates = before.segments.filter(segment => before.qualifies(segment))
    oldest = try candidates.min_by(segment => (segment.end, segment.channel))
    before.recycle(oldest)
  }
}

fn Model.recycle(edit self, freed: PlainSegment) {
  @segments.retain(segment => segment != freed)
  @tapes[freed.channel][freed.start..freed.end].fill(:recycled)
}

// Returns how many segments it freed.
fn Model.clear(edit self, unwanted: Unwanted) -> Size {
  freed = @segments.filter(segment => {
    segment.channel == unwanted.channel
      and unwanted.start <= segment.start
      and segment.end <= unwanted.end
      and @qualifies(segment)
  })

  for segment in freed { @recycle(segment) }
  freed.size
}

fn Model.content(self, channel: Int, tick: Int) -> Content {
  content = @tapes[channel].get(tick) else Content.silence
  if content is :silence and @missed[channel].has(tick) { :missed } else { content }
}

fn Model.ticks(self, channel: Int, start: Int, end: Int) -> List<Content> {
  List.filled_by(end - start, i => @content(channel, start + i))
}

fn advance(edit recorder: Recorder, edit model: Model, now: Int) {
  if model.is_down {
    for channel in 0..model.tapes.size { model.miss(channel, model.now, now) }
  }

  (model.now, model.is_down) = (now, false)
  recorder.advance_to(model.setup.epoch + now)
}

fn take_step(setup: Setup, edit recorder: Recorder, edit model: Model, step: Step) {
  match step {
    :speak(speech) | :report(speech) if setup.channel_of(speech) >= model.tapes.size => {
      setup.add_channel(edit recorder, model.tapes.size)
      model.add_channel()
    }
    :speak(speech) => {
      // Sound arrives a little late, so that it's sometimes out of its history already.
      channel = setup.channel_of(speech)
      start = max(model.tapes[channel].size, model.now - 12) + speech.pause
      end = start + speech.ticks
      advance(edit recorder, edit model, max(model.now, end))

      if model.after_write(channel, start, end) is some(after) {
        setup.write(edit recorder, channel, start, end)
        model = after
        if start < end { model.fill(channel, start, end) }
      } else {
        expect setup.write(edit recorder, channel, start, end) fails :full
        model.miss(channel, start, end)
      }
    }
    :report(speech) => {
      channel = setup.channel_of(speech)
      start = max(model.tapes[channel].size, model.now - 30) + speech.pause
      end = start + speech.ticks
      if end > model.now { advance(edit recorder, edit model, end) }
      setup.report(edit recorder, channel, start, end)
      model.miss(channel, start, end)
    }
    :wait(ticks) => advance(edit recorder, edit model, model.now + ticks)
    :mark(mark) => if not model.holds.has(setup.name_of(mark.name)) {
      (name, hold) = (setup.name_of(mark.name), mark.hold(model.now, model.tapes.size))
      marked = setup.mark(edit recorder, name, hold)
      ticks = hold.channels.flat_map(each => model.ticks(each, hold.start, hold.end))
      expect marked
        == if ticks.has(:recycled) {
          :partly_recycled
        } else if ticks.has(:missed) or hold.channels.any(each => hold.start < model.starts[each]) {
          :partly_missed
        } else {
          :whole
        }

      model.holds[name] = hold
    }
    :release(name) => if model.holds.swap_remove(setup.name_of(name)) is not none {
      recorder.release_incident(setup.name_of(name))
    }
    :clear(clearing) => {
      unwanted = clearing.unwanted(model.now, model.starts)
      expect setup.clear(edit recorder, unwanted) == model.clear(unwanted)
    }
    :sync | :restart(_) => recorder.sync()
  }
}

fn expect_same_playback(setup: Setup, recorder: Recorder, model: Model, count: Size) {
  expect recorder.now() == setup.epoch + model.now
  expect recorder.free_segments() == setup.segment_count - model.segments.size
  expect recorder.channel_ids().size == model.starts.size

  for channel, added in model.starts {
    id = recorder.channel_ids()[channel]
    expect recorder.channel_info(id).start == setup.epoch + added
    expect setup.play_ticks(recorder, channel, added, model.now)
      == model.ticks(channel, added, model.now)

    // A short stretch starts and ends inside runs and pauses.
    start = max(model.now - count % 37, added)
    end = min(start + count % 5, model.now)
    ticks = model.ticks(channel, start, end)
    expect setup.play_ticks(recorder, channel, start, end) == ticks
    if ticks.first() is some(first) { expect recorder.seek(id, setup.epoch + start) == first }
  }
}

fn expect_agreement(setup: Setup, steps: [Step]) {
  var disk = setup.new_disk(), model = Model { setup }
  var recorder = with BlockDevice = edit disk { setup.new_recorder() }
  for _ in 0..setup.first_radios { model.add_channel() }

  for count, step in steps {
    with BlockDevice = edit disk { take_step(setup, edit recorder, edit model, step) }
    if step is :restart(seed) {
      disk.cut_power(seed)
      recorder = with BlockDevice = edit disk { Recorder.mount() }
      model.mount()
    }

    with BlockDevice = edit disk { expect_same_playback(setup, recorder, model, count) }
  }
}

test "the recorder agrees with the plain version" (steps: List<Step>) {
  expect_agreement(tiny, steps)
}

test "the recorder agrees with the plain version through a busy day" (seed: Int) {
  expect_agreement(tiny, tiny.busy_day(seed, 150))
}

test "the recorder agrees with the plain version on any disk" (seed: Int, steps: List<Step>) {
  expect_agreement(any_setup(seed), steps)
}

test "the recorder agrees with the plain version through a busy day on any disk" (
  setup_seed: Int,
  seed: Int,
) {
  setup = any_setup(setup_seed)
  expect_agreement(setup, setup.busy_day(seed, 120))
}

test "the recorder agrees with the plain version when segments have many bursts" (
  setup_seed: Int,
  seed: Int,
) {
  setup = chattering_setup(setup_seed)
  expect_agreement(setup, setup.busy_day(seed, 150))
}

test "the recorder agrees with the plain version when stretches are cleared" (
  setup_seed: Int,
  seed: Int,
) {
  setup = each(tiny, any_setup(setup_seed), chattering_setup(setup_seed))
  expect_agreement(setup, setup.day_with_clears(seed, 100))
}
