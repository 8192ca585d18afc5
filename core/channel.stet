// A channel, which is a file that's addressed by time. Its record is:
//
//     frame size: u32 | history: u64 | start: u64 | name

import ./problem { Problem }
import ./segment { FrameSize, OpenSegment }
import ./time { Span, Tick }
import ./timeline { Segment, Timeline }
import ./volume { Volume }

const size_before_name = 20

pub type Channel {
  pub readonly number: u32,
  pub readonly name: Text,
  pub readonly frame_size: FrameSize,

  // The clock when the channel was added.
  pub readonly start: Tick,
  pub timeline: Timeline,
  pub readonly open: OpenSegment? = none,
}

// Makes a channel that starts now, and saves it.
pub fn Channel.create(
  edit volume: Volume,
  number: u32,
  name: Str,
  frame_size: FrameSize,
  history: Tick,
) -> Channel {
  name_limit = volume.payload_limit() - size_before_name
  if name.size > name_limit { fail Problem.name_too_long(name_limit) }
  if frame_size > volume.geometry.sound_size() { fail Problem.frame_too_large }

  start = volume.now
  channel = Channel { number, name, frame_size, start, timeline: Timeline.new(start, history) }
  channel.save(edit volume)
  channel
}

pub fn Channel.save(self, edit volume: Volume) {
  var payload = List<u8>()
  payload.put_le32(u32(@frame_size))
  payload.put_le64(u64(@timeline.history))
  payload.put_le64(u64(@start))
  payload.extend(@name)
  volume.write_record(volume.geometry.channel_block(@number), payload)
  volume.sync()
}

pub fn Channel.frames_per_segment(self, volume: Volume) -> Size {
  volume.geometry.sound_size() / @frame_size
}

// How many frames, starting at this moment, fit without another segment.
pub fn Channel.room_at(self, volume: Volume, moment: Tick) -> Size {
  if @open is some(open) { open.room_at(volume, moment) } else { 0 }
}

pub fn Channel.is_open(self, segment: Segment) -> Bool { @open?.slot == segment.slot }

// Frees a segment. Its index is safely erased before any new sound can land under it.
pub fn Channel.recycle(edit self, edit volume: Volume, segment: Segment) {
  @timeline.recycle(segment, volume.now)
  if @is_open(segment) { @open = none }

  volume.write_record(volume.geometry.index_block(segment.slot), [])
  volume.sync()
}

// The caller has made sure that there are enough free slots.
pub fn Channel.append(
  edit self,
  edit volume: Volume,
  edit free_slots: List<Size>,
  span: Span,
  sound: [u8],
) {
  var at = span.start
  while at < span.end {
    if @room_at(volume, at) == 0 {
      @start_segment(edit volume, free_slots.pop() else panic("room is made before a write"))
    }

    edit open = @open else panic("a channel with room has an open segment")
    end = min(span.end, at + open.room_at(volume, at))
    part = sound[(at - span.start) * @frame_size..(end - span.start) * @frame_size]
    open.append(edit volume, Span { start: at, end }, part)
    @timeline.cover(Segment { slot: open.slot, span: Span { start: open.index.start, end } })
    at = end
  }
}

// The old segment's index needs no sync after it. The new one's is only written after a sync, so it
// can't reach the disk first and leave a gap that would look recycled.
fn Channel.start_segment(edit self, edit volume: Volume, slot: Size) {
  if edit @open is some(finished) {
    finished.write_partial_block(edit volume)
    volume.sync()
    finished.write_index(edit volume)
  }

  @open = OpenSegment.new(slot, @number, @frame_size, @timeline.end)
}
