import recorder { ChannelId, Layout, Piece, Recorder, Span, Tick }
import ../disk { SimulatedDisk }

// A tiny disk, so that a few writes fill it. A segment holds 128 bytes in three runs, or 64 in six.
pub const layout = Layout { segment_blocks: 3, max_channels: 3, max_incidents: 3 }

pub fn tiny_disk(segments: Size) -> SimulatedDisk { SimulatedDisk(64, 10 + 3 * segments) }

// The whole blocks that this much sound takes, and those that index its bursts.
pub fn blocks_for(block_size: Size, sound_size: Size, bursts: Size) -> Int {
  sound_size.ceil_div(block_size) + bursts.ceil_div((block_size - 28) / 12)
}

pub fn tone(size: Size, level: u8 = 1) -> List<u8> { List.filled(size, level) }

pub fn sound(start: Tick, bytes: [u8], frame_size: Size = 1) -> Piece {
  Piece { span: Span { start, end: start + bytes.size / frame_size }, content: :sound(copy bytes) }
}

pub fn silence(start: Tick, end: Tick) -> Piece {
  Piece { span: Span { start, end }, content: :silence }
}

pub fn missed(start: Tick, end: Tick) -> Piece {
  Piece { span: Span { start, end }, content: :missed }
}

pub fn recycled(start: Tick, end: Tick) -> Piece {
  Piece { span: Span { start, end }, content: :recycled }
}

// The disk on which pauses were found to waste space. The default layout gives it four segments.
pub fn radio_disk() -> SimulatedDisk { SimulatedDisk(4096, 1793) }

// A history that never expires, and the last tick that there is.
pub const always = 1 << 62

// Formats the disk, adds tower, and then sets the clock.
pub fn one_radio(
  now: Tick = 0,
  history: Tick = 0,
  frame_size: Size = 20,
  disk_layout: Layout = Layout {},
) -> (Recorder, ChannelId) {
  var recorder = Recorder.format(disk_layout)
  tower = recorder.add_channel("tower", history, frame_size)
  recorder.advance_to(now)
  (recorder, tower)
}

// Formats the disk, adds tower and guard with the same history, and then sets the clock.
pub fn two_radios(now: Tick = 0, history: Tick = 0) -> (Recorder, ChannelId, ChannelId) {
  var (recorder, tower) = one_radio(history: history)
  guard = add_radio(edit recorder, "guard", history)
  recorder.advance_to(now)
  (recorder, tower, guard)
}

pub fn add_radio(edit recorder: Recorder, name: Str, history: Tick = 0) -> ChannelId {
  recorder.add_channel(name, history, frame_size: 20)
}

// Syncs and mounts. The recorder is then down until its clock is set.
pub fn remount(edit recorder: Recorder) {
  recorder.sync()
  recorder = Recorder.mount()
}

// The same, with no downtime.
pub fn remount_at_once(edit recorder: Recorder) {
  now = recorder.now()
  remount(edit recorder)
  expect recorder.now() == now
  recorder.advance_to(now)
}

// The start and end of each span that the channel has missed so far.
pub fn all_missed(recorder: Recorder, radio: ChannelId) -> List<(Tick, Tick)> {
  recorder.missed(radio, recorder.channel_info(radio).start, recorder.now())
    .map(span => (span.start, span.end))
}

// A radio's 20-byte frame, which is different at every tick.
pub fn radio_frame(tick: Tick) -> List<u8> {
  var frame = List<u8>()
  frame.put_le64(u64(tick))
  frame.put_le64(~u64(tick))
  frame.put_le32(u32.wrap(tick))
  frame
}

pub fn radio_frames(start: Tick, end: Tick) -> List<u8> {
  var frames = List<u8>()
  for tick in start..end { frames.append(radio_frame(tick)) }
  frames
}

pub fn talk(edit recorder: Recorder, radio: ChannelId, start: Tick, end: Tick) {
  recorder.write(radio, start, radio_frames(start, end))
}

pub fn speech(start: Tick, end: Tick) -> Piece { sound(start, radio_frames(start, end), 20) }

// Moves the clock up, and writes one frame.
pub fn speak(edit recorder: Recorder, radio: ChannelId, tick: Tick) {
  recorder.advance_to(tick + 1)
  recorder.write(radio, tick, radio_frame(tick))
}

// How it plays if the radio spoke at every even tick. Both ends are even.
pub fn chatter(start: Tick, end: Tick) -> List<Piece> {
  var pieces = List<Piece>()
  for tick in start..end by 2 {
    pieces.extend([sound(tick, radio_frame(tick), 20), silence(tick + 1, tick + 2)])
  }

  pieces
}
