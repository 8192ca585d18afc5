// The proof that nothing panics takes a public function's `require` as given. This makes every call
// with any arguments that its types allow, since a panic would stop the recording of every channel.

import recorder { ChannelId, FrameSize, Recorder, Tick }
import ../disk { BlockDevice }
import ./helpers { layout, remount, tiny_disk, tone }

type Call =
  | advance_to(Tick)
  | add_channel((Text, Tick, FrameSize))
  | channel_info(ChannelId)
  | write((ChannelId, Tick, List<u8>))
  | report_missed((ChannelId, Tick, Tick))
  | clear((ChannelId, Tick, Tick))
  | play((ChannelId, Tick, Tick))
  | seek((ChannelId, Tick))
  | missed((ChannelId, Tick, Tick))
  | mark_incident((Text, Tick, Tick, List<ChannelId>))
  | play_incident(Text)
  | release_incident(Text)
  | sync

with BlockDevice = tiny_disk(3)

fn used_recorder() -> Recorder {
  var recorder = Recorder.format(layout, now: 2)
  tower = recorder.add_channel("tower", 0)
  recorder.advance_to(500)
  for at in [5, 200] { recorder.write(tower, at, tone(150)) }
  _ = recorder.mark_incident("", 0, 10, [tower])
  recorder
}

fn make(edit recorder: Recorder, call: Call) {
  match call {
    :advance_to(now) => recorder.advance_to(now)
    :add_channel((name, history, frame_size)) => _ = recorder.add_channel(name, history, frame_size)
    :channel_info(id) => _ = recorder.channel_info(id)
    :write((id, at, bytes)) => recorder.write(id, at, bytes)
    :report_missed((id, start, end)) => recorder.report_missed(id, start, end)
    :clear((id, start, end)) => _ = recorder.clear(id, start, end)
    :play((id, start, end)) => _ = recorder.play(id, start, end)
    :seek((id, moment)) => _ = recorder.seek(id, moment)
    :missed((id, start, end)) => _ = recorder.missed(id, start, end)
    :mark_incident((name, start, end, ids)) => _ = recorder.mark_incident(name, start, end, ids)
    :play_incident(name) => _ = recorder.play_incident(name)
    :release_incident(name) => recorder.release_incident(name)
    :sync => recorder.sync()
  }
}

test "no call panics or blames a good disk, whatever its arguments" (calls: List<Call>) {
  var recorder = used_recorder()
  for call in calls {
    make(edit recorder, call) catch problem {
      expect problem is not :disk_failed | :needs_mount | :damaged(_)
    }
  }

  incidents = recorder.incidents()
  remount(edit recorder)
  expect recorder.incidents() == incidents
}

test "just the time from a channel's start to the clock can be played or listed" {
  recorder = used_recorder()
  edges = [0, 1, 2, 3, 499, 500, 501, 1 << 62]
  (tower, start, end) = (recorder.channel_ids()[0], each(edges), each(edges))
  if 2 <= start <= end <= 500 {
    expect recorder.play(tower, start, end).sum(piece => piece.span.ticks()) == end - start
    expect recorder.missed(tower, start, end).is_empty()
  } else {
    expect recorder.play(tower, start, end) fails :not_recorded
    expect recorder.missed(tower, start, end) fails :not_recorded
  }
}

test "just the time that can be played can be cleared, and a refusal changes nothing" {
  var recorder = used_recorder()
  edges = [0, 1, 2, 3, 499, 500, 501, 1 << 62]
  (tower, start, end) = (recorder.channel_ids()[0], each(edges), each(edges))
  if 2 <= start <= end <= 500 {
    expect recorder.clear(tower, start, end) == if start <= 3 and end >= 499 { 2 } else { 0 }
  } else {
    (played, counts) = (recorder.play(tower, 2, 500), BlockDevice.counts)
    expect recorder.clear(tower, start, end) fails :not_recorded
    expect BlockDevice.counts == counts and recorder.play(tower, 2, 500) == played
  }
}
