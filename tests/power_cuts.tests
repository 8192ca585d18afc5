// Stops the disk in the middle of the recorder's work, and looks for harm. Unlike the model, this
// knows nothing about segments, or about which one should be recycled.

import random
import recorder { Problem, Recorder }
import ../disk { BlockDevice }
import ./scenario { Hold, Setup, Step, Unwanted, any_setup, chattering_setup, roomy_setup, tiny }

data Tape {
  // When the channel was added.
  start: Size = 0,

  // Whether each tick had sound, up to the end of the last that was offered to the recorder.
  was_heard: List<Bool> = [],
  synced_ticks: Size = 0,
  recycled: Set<Int> = Set(),

  // The ticks that must never play as silence. Those that were dated before the last sync only join
  // them at the next.
  never_silent: Set<Int> = Set(),
  late: Set<Int> = Set(),

  // The ticks that have a reason to play as missed, and how many stretches they came in.
  doubted: Set<Int> = Set(),
  stretch_count: Int = 0,
}

fn Tape.doubt(edit self, start: Int, end: Int) {
  for tick in start..end { @doubted.add(tick) }
  if start < end { @stretch_count += 1 }
}

// Past its limit, a channel may also give up the silence between two stretches.
fn Tape.may_miss(self, setup: Setup, tick: Int) -> Bool {
  @doubted.has(tick)
    or (@stretch_count > setup.stretch_limit()
      and @doubted.any(other => other < tick)
      and @doubted.any(other => other > tick))
}

// What the user knows.
data Witness {
  tapes: List<Tape>,
  holds: Map<Text, Hold> = Map(),
  synced_now: Int = 0,

  // The clock at the last sync that finished, and at the last that was started.
  finished_sync: Int = 0,
  started_sync: Int = 0,
  is_down: Bool = false,

  // An incident that was being marked or released when the disk stopped may or may not be there.
  undecided: (Text, Hold)? = none,

  // So may a channel that was being added.
  undecided_tape: Tape? = none,

  // If the latest step was a clear, no other time may have been recycled by it.
  unwanted: Unwanted? = none,
}

fn Witness.note_sync(edit self, now: Int) {
  @synced_now = now
  for edit tape in @tapes { tape.synced_ticks = tape.was_heard.size }
}

fn Witness.sync_by(edit self, now: Int, sync: fn() fails Problem) {
  @started_sync = now
  sync()
  @finished_sync = now
  @note_sync(now)
  for edit tape in @tapes { tape.never_silent.add_all(replace(edit tape.late, Set())) }
}

fn Witness.miss(edit self, channel: Int, start: Int, end: Int) {
  edit tape = @tapes[channel]
  tape.doubt(start, end)
  for tick in start..end {
    if tick < @started_sync { tape.late.add(tick) } else { tape.never_silent.add(tick) }
  }
}

fn advance(setup: Setup, edit recorder: Recorder, edit witness: Witness, to: Int) {
  if replace(edit witness.is_down, false) {
    for channel in 0..witness.tapes.size { witness.miss(channel, recorder.now() - setup.epoch, to) }
  }

  recorder.advance_to(setup.epoch + to)
}

fn take_step(setup: Setup, edit recorder: Recorder, edit witness: Witness, step: Step) {
  now = recorder.now() - setup.epoch
  witness.unwanted = none
  match step {
    :speak(speech) | :report(speech) if setup.channel_of(speech) >= witness.tapes.size => {
      tape = Tape { start: now, was_heard: List.filled(now, false), synced_ticks: now }
      witness.undecided_tape = tape
      setup.add_channel(edit recorder, witness.tapes.size)
      witness.tapes.push(tape)
    }
    :speak(speech) => {
      channel = setup.channel_of(speech)
      edit was_heard = witness.tapes[channel].was_heard
      before = was_heard.size
      start = max(before, now - 12) + speech.pause
      end = start + speech.ticks + 1
      was_heard.grow_to(start, false)
      was_heard.grow_to(end, true)

      advance(setup, edit recorder, edit witness, max(now, end))
      edit tape = witness.tapes[channel]
      for tick in max(start, witness.started_sync)..end { tape.never_silent.add(tick) }
      setup.write(edit recorder, channel, start, end) catch :full {
        tape.was_heard.truncate(before)
        witness.miss(channel, start, end)
      }
    }
    :report(speech) => {
      channel = setup.channel_of(speech)
      start = max(witness.tapes[channel].was_heard.size, now - 30) + speech.pause
      end = start + speech.ticks
      if end > now { advance(setup, edit recorder, edit witness, end) }
      setup.report(edit recorder, channel, start, end)
      witness.miss(channel, start, end)
    }
    :wait(ticks) | :restart(ticks) => advance(setup, edit recorder, edit witness, now + ticks)
    :mark(mark) => if not witness.holds.has(setup.name_of(mark.name)) {
      (name, hold) = (setup.name_of(mark.name), mark.hold(now, witness.tapes.size))
      witness.undecided = (name, hold)
      witness.sync_by(now, () => { _ = setup.mark(edit recorder, name, hold) })
      witness.holds[name] = hold
    }
    :release(name) => if witness.holds.swap_remove(setup.name_of(name)) is some(hold) {
      witness.undecided = (setup.name_of(name), hold)
      recorder.release_incident(setup.name_of(name))
    }
    :clear(clearing) => {
      unwanted = clearing.unwanted(now, witness.tapes.map(tape => tape.start))
      witness.unwanted = unwanted
      _ = setup.clear(edit recorder, unwanted)
    }
    :sync => witness.sync_by(now, () => recorder.sync())
  }

  witness.undecided_tape = none
  witness.undecided = none
}

// A channel may lose its latest sound, but only since the last sync, and with no holes. What it
// loses is missed, unless it was dated before that sync.
fn Witness.accept_losses(edit self, setup: Setup, recorder: Recorder) {
  (now, ids) = (recorder.now() - setup.epoch, recorder.channel_ids())
  if @undecided_tape.take() is some(tape) and ids.size > @tapes.size { @tapes.push(tape) }
  expect now >= @synced_now and ids.size == @tapes.size

  for channel, id in ids {
    edit tape = @tapes[channel]
    info = recorder.channel_info(id)
    expect info.start == setup.epoch + tape.start and info.history == setup.radios[channel].history
    end = info.end - setup.epoch
    expect tape.synced_ticks <= end <= min(tape.was_heard.size, now)
    tape.was_heard.truncate(end)

    // The time after the clock is going to happen again.
    tape.never_silent.retain(tick => tick < now)
    tape.doubted.retain(tick => tick < now)
    tape.late = Set()
    tape.doubt(max(@finished_sync, tape.start), now)
    for tick in max(@started_sync, tape.start)..now { tape.never_silent.add(tick) }
  }

  (@started_sync, @is_down) = (min(@started_sync, now), true)

  if @undecided.take() is some((name, hold)) {
    if recorder.incidents().any(incident => incident.name == name) { @holds[name] = hold }
  }

  @note_sync(now)
}

fn Witness.expect_no_harm(edit self, setup: Setup, recorder: Recorder) {
  incidents = recorder.incidents()
  expect incidents.size == @holds.size
  for name, hold in @holds {
    expect incidents.first_where(incident => incident.name == name) is some(found)
      and (found.span.start - setup.epoch, found.span.end - setup.epoch) == (hold.start, hold.end)
      and found.channels == hold.ids(recorder)
  }

  now = recorder.now() - setup.epoch
  for channel in 0..@tapes.size {
    edit tape = @tapes[channel]
    ticks = setup.play_ticks(recorder, channel, tape.start, now)
    expect tape.recycled.all(tick => ticks.get(tick - tape.start) == :recycled)

    for position, content in ticks {
      tick = tape.start + position
      if content is :recycled {
        if not tape.recycled.add(tick) { continue }
        expect not setup.is_protected(@holds, now, channel, tick)
        if @unwanted is some(unwanted) {
          expect channel == unwanted.channel and unwanted.start <= tick < unwanted.end
        }
      } else if tape.was_heard.get(tick) == true {
        expect content == :sound(setup.frame(channel, tick))
      } else if content is :missed {
        expect tape.may_miss(setup, tick)
      } else {
        expect content == :silence and not tape.never_silent.has(tick)
      }
    }
  }
}

// Runs the steps. Each of `failures` is how many requests the disk answers before it next stops.
// Returns whether it ever did.
fn survive(setup: Setup, steps: [Step], failures: [Size], seed: Int) -> Bool {
  var disk = setup.new_disk(), stops = 0
  var witness = Witness { tapes: List.filled(setup.first_radios, Tape {}) }
  var recorder = with BlockDevice = edit disk { setup.new_recorder() }
  disk.fail_after(failures[0])

  for step in steps {
    has_stopped = with BlockDevice = edit disk {
      {
        take_step(setup, edit recorder, edit witness, step)
        false
      } catch :disk_failed {
        true
      }
    }

    if has_stopped {
      // Sometimes only the program stops, and the disk keeps its cache for a later cut to lose.
      stops += 1
      if (seed +% stops) % 4 == 0 { disk.repair() } else { disk.cut_power(seed +% stops) }
      recorder = with BlockDevice = edit disk { Recorder.mount() }
      witness.accept_losses(setup, recorder)
      if failures.get(stops) is some(requests) { disk.fail_after(requests) }
    }

    // A copy of the disk answers these reads, so that they don't count toward the next failure.
    var spare = copy disk
    spare.repair()
    with BlockDevice = edit spare { witness.expect_no_harm(setup, recorder) }
  }

  stops > 0
}

test "the power can fail at any request" {
  steps = tiny.busy_day(each(0..6), 40)
  var requests = 0
  while survive(tiny, steps, [requests], requests) { requests += 1 }
  expect requests > 50
}

test "the power can fail again and again" (seed: Int) {
  var rng = random.new(seed)
  expect survive(tiny, tiny.busy_day(seed, 120), List.filled_by(120, _ => rng.below(30)), seed)
}

test "the power can fail at any request, on other disks" {
  var total = 0
  for seed in 0..10 {
    setup = any_setup(seed)
    steps = setup.busy_day(seed, 30)
    var requests = 0
    while survive(setup, steps, [requests], requests) { requests += 1 }
    total += requests
  }

  expect total > 500
}

test "the power can fail again and again, on any disk" (setup_seed: Int, seed: Int) {
  var rng = random.new(seed)
  setup = any_setup(setup_seed)
  failures: List<Size> = List.filled_by(100, stop => rng.below(if stop == 0 { 10 } else { 30 }))
  expect survive(setup, setup.busy_day(seed, 100), failures, seed)
}

test "the power can fail at any request, when segments have many bursts" {
  seed = each(0..6)
  setup = chattering_setup(seed)
  steps = setup.busy_day(seed, 70)
  var requests = 0
  while survive(setup, steps, [requests], requests) { requests += 1 }
  expect requests > 50
}

test "the power can fail again and again, when segments have many bursts" (
  setup_seed: Int,
  seed: Int,
) {
  var rng = random.new(seed)
  setup = chattering_setup(setup_seed)
  failures: List<Size> = List.filled_by(150, stop => rng.below(if stop == 0 { 10 } else { 40 }))
  expect survive(setup, setup.busy_day(seed, 150), failures, seed)
}

test "the power can fail again and again, when stretches are seldom joined" (
  setup_seed: Int,
  seed: Int,
) {
  var rng = random.new(seed)
  setup = roomy_setup(setup_seed)
  failures: List<Size> = List.filled_by(60, stop => rng.below(if stop == 0 { 10 } else { 40 }))
  expect survive(setup, setup.busy_day(seed, 60), failures, seed)
}

test "the power can fail at any request, when stretches are cleared" {
  seed = each(0..4)
  setup = each(tiny, chattering_setup(seed))
  steps = setup.day_with_clears(seed, 50)
  var requests = 0
  while survive(setup, steps, [requests], requests) { requests += 1 }
  expect requests > 50
}

test "the power can fail again and again, when stretches are cleared" (setup_seed: Int, seed: Int) {
  var rng = random.new(seed)
  setup = each(any_setup(setup_seed), chattering_setup(setup_seed))
  failures: List<Size> = List.filled_by(100, stop => rng.below(if stop == 0 { 10 } else { 30 }))
  expect survive(setup, setup.day_with_clears(seed, 80), failures, seed)
}
