// Stops the disk in the middle of the recorder's work, and looks for harm. Unlike the model, this
// knows nothing about segments, or about which one should be recycled.

import random
import recorder { Recorder }
import ../disk { BlockDevice }
import ./helpers { tiny_disk }
import ./scenario {
  Hold, Step, busy_day, frame, frames, is_protected, new_recorder, play_ticks, segment_count,
}

data Tape {
  // Whether each tick had sound, up to the end of the last that was offered to the recorder.
  was_heard: List<Bool> = [],
  synced_ticks: Size = 0,
  recycled: Set<Int> = Set(),
}

// What the user knows.
data Witness {
  tapes: List<Tape> = [Tape {}, Tape {}, Tape {}],
  holds: Map<Int, Hold> = Map(),
  synced_now: Int = 0,

  // An incident that was being marked or released when the disk stopped may or may not be there.
  undecided: (Int, Hold)? = none,
}

fn Witness.note_sync(edit self, now: Int) {
  @synced_now = now
  for edit tape in @tapes { tape.synced_ticks = tape.was_heard.size }
}

fn take_step(edit recorder: Recorder, edit witness: Witness, step: Step) {
  match step {
    :speak(speech) => {
      edit was_heard = witness.tapes[speech.channel].was_heard
      before = was_heard.size
      start = max(before, recorder.now() - 12) + speech.pause
      end = start + speech.ticks + 1
      was_heard.grow_to(start, false)
      was_heard.grow_to(end, true)

      recorder.advance_to(max(recorder.now(), end))
      id = recorder.channel_ids()[speech.channel]
      recorder.write(id, start, frames(speech.channel, start, end)) catch :full {
        was_heard.truncate(before)
      }
    }
    :wait(ticks) | :restart(ticks) => recorder.advance_to(recorder.now() + ticks)
    :mark(mark) => if not witness.holds.has(mark.name) {
      hold = mark.hold(recorder.now())
      witness.undecided = (mark.name, hold)
      _ = recorder.mark_incident("{mark.name}", hold.start, hold.end, hold.ids(recorder))
      witness.holds[mark.name] = hold
      witness.note_sync(recorder.now())
    }
    :release(name) => if witness.holds.swap_remove(name) is some(hold) {
      witness.undecided = (name, hold)
      recorder.release_incident("{name}")
    }
    :sync => {
      recorder.sync()
      witness.note_sync(recorder.now())
    }
  }

  witness.undecided = none
}

// A channel may lose its latest sound, but only since the last sync, and with no holes.
fn Witness.accept_losses(edit self, recorder: Recorder) {
  expect recorder.now() >= @synced_now
  for channel, id in recorder.channel_ids() {
    edit tape = @tapes[channel]
    end = recorder.channel_info(id).end
    expect tape.synced_ticks <= end <= min(tape.was_heard.size, recorder.now())
    tape.was_heard.truncate(end)
  }

  if @undecided.take() is some((name, hold)) {
    if recorder.incidents().any(incident => incident.name == "{name}") { @holds[name] = hold }
  }

  @note_sync(recorder.now())
}

fn Witness.expect_no_harm(edit self, recorder: Recorder) {
  incidents = recorder.incidents()
  expect incidents.size == @holds.size
  for name, hold in @holds {
    expect incidents.first_where(incident => incident.name == "{name}") is some(found)
      and (found.span.start, found.span.end) == (hold.start, hold.end)
      and found.channels == hold.ids(recorder)
  }

  now = recorder.now()
  for channel in 0..3 {
    edit tape = @tapes[channel]
    ticks = play_ticks(recorder, channel, 0, now)
    expect tape.recycled.all(tick => ticks.get(tick) == :recycled)

    for tick, content in ticks {
      if content is :recycled {
        if tape.recycled.add(tick) { expect not is_protected(@holds, now, channel, tick) }
      } else if tape.was_heard.get(tick) == true {
        expect content == :sound(frame(channel, tick))
      } else {
        expect content == :silence
      }
    }
  }
}

// Runs the steps. Each of `failures` is how many requests the disk answers before it next stops.
// Returns whether it ever did.
fn survive(steps: [Step], failures: [Size], seed: Int) -> Bool {
  var disk = tiny_disk(segment_count), witness = Witness {}, stops = 0
  var recorder = with BlockDevice = edit disk { new_recorder() }
  disk.fail_after(failures[0])

  for step in steps {
    has_stopped = with BlockDevice = edit disk {
      {
        take_step(edit recorder, edit witness, step)
        false
      } catch :disk_failed {
        true
      }
    }

    if has_stopped {
      // Sometimes only the program stops, and the disk keeps its cache for a later cut to lose.
      stops += 1
      if (seed +% stops) % 4 == 0 { disk.repair() } else { disk.cut_power(seed +% stops) }
      recorder = with BlockDevice = edit disk { Recorder.mount() }
      witness.accept_losses(recorder)
      if failures.get(stops) is some(requests) { disk.fail_after(requests) }
    }

    // A copy of the disk answers these reads, so that they don't count toward the next failure.
    var spare = copy disk
    spare.repair()
    with BlockDevice = edit spare { witness.expect_no_harm(recorder) }
  }

  stops > 0
}

test "the power can fail at any request" {
  steps = busy_day(each(0..6), 40)
  var requests = 0
  while survive(steps, [requests], requests) { requests += 1 }
  expect requests > 50
}

test "the power can fail again and again" (seed: Int) {
  var rng = random.new(seed)
  expect survive(busy_day(seed, 120), List.filled_by(120, _ => rng.below(30)), seed)
}
