// A day in a control tower, on a disk that holds only a few hours of talk.

import random
import recorder { ChannelId, Content, Layout, Recorder }
import ../disk { BlockDevice, SimulatedDisk }

// A tick is a 20 ms frame from a voice codec.
const frame_size = 20
const second = 50
const minute = 60 * second
const hour = 60 * minute

// A radio is in use for this many minutes in a hundred, between its opening and closing hours.
data Radio { name: Text, history: Int, percent_busy: Int, opens: Int = 0, closes: Int = 24 }

const radios: List<Radio> = [
  Radio { name: "tower", history: 8 * hour, percent_busy: 40 },
  Radio { name: "ground", history: 1 * hour, percent_busy: 30 },
  Radio { name: "apron", history: 1 * hour, percent_busy: 30, opens: 6, closes: 22 },
  Radio { name: "emergency", history: 24 * hour, percent_busy: 50, opens: 9, closes: 10 },
]

fn record(edit recorder: Recorder, edit rng: random.Rng, until: Int) {
  ids = recorder.channel_ids()
  for at in recorder.now()..until by minute {
    recorder.advance_to(at + minute)
    for position, radio in radios {
      is_open = radio.opens * hour <= at < radio.closes * hour
      if is_open and rng.below(100) < radio.percent_busy {
        recorder.write(ids[position], at, rng.bytes(rng.between(5, 40) * second * frame_size))
      }
    }

    // The emergency radio's link was down for the last 40 minutes.
    if at + minute == 3 * hour { recorder.report_missed(ids[3], 140 * minute, 3 * hour) }

    if at == 10 * hour {
      match recorder.mark_incident("bird strike", 9 * hour, 10 * hour, ids) {
        :whole => {}
        :partly_missed => Console.print("Some of the incident was missed.")
        :partly_recycled => Console.print("Some of the incident was already gone.")
      }
    }

    recorder.sync()
  }
}

// One character for each twenty minutes.
fn chart(recorder: Recorder, id: ChannelId) -> Text {
  var line = ""
  for at in 0..24 * hour by 20 * minute {
    pieces = recorder.play(id, at, at + 20 * minute)
    has_sound = pieces.any(piece => piece.content is :sound(_))
    has_recycled = pieces.any(piece => piece.content is :recycled)
    has_missed = pieces.any(piece => piece.content is :missed)
    line.add(
      if has_sound { "#" } else if has_missed { "?" } else if has_recycled { "x" } else { "." }
    )
  }

  line
}

fn describe(content: Content) -> Text {
  match content {
    :sound(bytes) => "{bytes.size} bytes of sound"
    :silence => "silence"
    :missed => "missed"
    :recycled => "recycled"
  }
}

fn time_of_day(tick: Int) -> Text {
  "{(tick / hour).zero_pad(2)}:{(tick % hour / minute).zero_pad(2)}"
}

fn main() {
  var disk = SimulatedDisk(4096, 2508), rng = random.new(7)
  with BlockDevice = edit disk {
    var recorder = Recorder.format(Layout { segment_blocks: 16, max_channels: 8, max_incidents: 8 })
    for radio in radios {
      _ = recorder.add_channel(radio.name, radio.history, frame_size)
    }

    record(edit recorder, edit rng, until: 20 * hour)
  }

  // The power is off for an hour.
  disk.cut_power(1)
  with BlockDevice = edit disk {
    var recorder = Recorder.mount()
    recorder.advance_to(21 * hour)
    record(edit recorder, edit rng, until: 24 * hour)

    Console.print("A day with a power cut (# sound, . silence, ? missed, x recycled):")
    Console.print("          00:00             06:00             12:00             18:00")
    for id in recorder.channel_ids() {
      Console.print("{recorder.channel_info(id).name.pad_end(10)}{chart(recorder, id)}")
    }

    Console.print("\nMissed time:")
    for id in recorder.channel_ids() {
      spans = recorder.missed(id, 0, recorder.now())
        .map(span => "{time_of_day(span.start)} to {time_of_day(span.end)}")
      Console.print("{recorder.channel_info(id).name.pad_end(10)}{spans.join(", ")}")
    }

    Console.print("\nThe bird strike, from 09:00 to 10:00:")
    for track in recorder.play_incident("bird strike") {
      name = recorder.channel_info(track.channel).name
      calls = track.pieces.count(piece => piece.content is :sound(_))
      Console.print(
        "{name.pad_end(10)}{calls} calls, and at 09:30: {describe(recorder.seek(track.channel, 570 * minute))}"
      )
    }
  }
}
