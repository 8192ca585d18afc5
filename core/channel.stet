// A channel, which is a file that's addressed by time. Its record is:
//
//     frame size: u32 | history: u64 | start: u64 | recycled until: u64 | name

import ./index { Index }
import ./problem { Problem }
import ./segment { FrameSize, OpenSegment, read_index }
import ./time { Span, Tick }
import ./timeline { Segment, Timeline }
import ./volume { Volume }

const size_before_name = 28

pub type Channel {
  pub readonly number: u32,
  pub readonly name: Text,
  pub readonly frame_size: FrameSize,

  // The clock when the channel was added.
  pub readonly start: Tick,
  pub timeline: Timeline,

  // The channel's recording reached at least this far, even if no segment is left to show it.
  recycled_until: Tick,
  pub readonly open: OpenSegment? = none,
}

// Makes a channel that starts now, and saves it.
pub fn Channel.create(
  edit volume: Volume,
  number: u32,
  name: Str,
  frame_size: FrameSize,
  history: Tick,
) -> Channel {
  name_limit = volume.payload_limit() - size_before_name
  if name.size > name_limit { fail Problem.name_too_long(name_limit) }
  if frame_size > volume.geometry.sound_size() { fail Problem.frame_too_large }

  start = volume.now
  timeline = Timeline.new(start, history)
  channel = Channel { number, name, frame_size, start, timeline, recycled_until: start }
  channel.save(edit volume)
  channel
}

pub fn Channel.save(self, edit volume: Volume) {
  var payload = List<u8>()
  payload.put_le32(u32(@frame_size))
  payload.put_le64(u64(@timeline.history))
  payload.put_le64(u64(@start))
  payload.put_le64(u64(@recycled_until))
  payload.extend(@name)
  volume.write_record(volume.geometry.channel_block(@number), payload)
  volume.sync()
}

// Returns the channel without its segments, or none if the record makes no sense.
pub fn Channel.decode(volume: Volume, number: u32, payload: [u8]) -> Channel? {
  frame_size = try FrameSize.of(try payload.le32(0))
  history = try Tick.of(try payload.le_i64(4))
  start = try Tick.of(try payload.le_i64(12))
  recycled_until = try Tick.of(try payload.le_i64(20))
  name = try payload[size_before_name..].utf8()
  if frame_size > volume.geometry.sound_size() { return none }
  if not start <= recycled_until <= volume.now { return none }

  timeline = Timeline.new(start, history)
  Channel { number, name, frame_size, start, timeline, recycled_until }
}

// Gives a decoded channel the segments that a mount found for it, in order of their starts.
pub fn Channel.restore(edit self, volume: Volume, segments: [Segment]) {
  claim @timeline.has_rules_of(old @timeline)

  for segment in segments {
    if segment.span.start < @timeline.end {
      fail Problem.damaged(volume.geometry.index_block(segment.slot))
    }

    @timeline.add(segment)
  }

  // If later time has been recycled, the last segment stays closed. Adding to it would turn that
  // time into silence.
  if @recycled_until > @timeline.end {
    @timeline.skip_to(@recycled_until)
  } else if segments.last() is some(last) {
    @open = OpenSegment.resume(volume, last.slot, @saved_index(volume, last), @frame_size)
  }
}

// Reads a segment's index. One that isn't this segment's is damage, since it would play the wrong
// sound or hide some as silence.
pub fn Channel.saved_index(self, volume: Volume, segment: Segment) -> Index {
  if read_index(volume, segment.slot) is some(index)
      and index.channel == @number
      and index.start == segment.span.start
      and index.end() == segment.span.end
      and index.frames() <= @frames_per_segment(volume) {
    return index
  }

  fail Problem.damaged(volume.geometry.index_block(segment.slot))
}

// Saves what every channel has recorded, and the clock.
pub fn sync_all(edit volume: Volume, edit channels: [Channel]) {
  for channel in channels {
    if channel.open is some(open) { open.write_partial_block(edit volume) }
  }

  volume.sync()
  for edit channel in channels {
    if edit channel.open is some(open) { open.write_index(edit volume) }
  }

  volume.write_clock()
  volume.sync()
}

pub fn Channel.frames_per_segment(self, volume: Volume) -> Size {
  volume.geometry.sound_size() / @frame_size
}

// How many frames, starting at this moment, fit without another segment.
pub fn Channel.room_at(self, volume: Volume, moment: Tick) -> Size {
  if @open is some(open) { open.room_at(volume, moment) } else { 0 }
}

// The part of a span that's between the channel's start and the clock.
pub fn Channel.recorded_part(self, span: Span, now: Tick) -> Span? {
  (start, end) = (max(span.start, @start), min(span.end, now))
  if start < end { Span { start, end } } else { none }
}

pub fn Channel.is_open(self, segment: Segment) -> Bool { @open?.slot == segment.slot }

// Frees a segment. Its index is safely erased before any new sound can land under it.
pub fn Channel.recycle(edit self, edit volume: Volume, segment: Segment) {
  proved require @timeline.may_recycle(segment.span, volume.now)
  claim @timeline.has_rules_of(old @timeline)
  claim every start: Tick {
    start == segment.span.start
      or @timeline.starting_at(start) == (old @timeline).starting_at(start)
  }

  @timeline.recycle(segment, volume.now)
  if @is_open(segment) { @open = none }

  // A mount has to find that the recording went on past this segment, or it would take the time for
  // silence. A later index shows that, once it's synced. An open segment may not have one yet.
  volume.sync()
  next = @timeline.first_starting_from(segment.span.end)
  if next is none or (next is some(later) and @is_open(later)) {
    @recycled_until = max(@recycled_until, segment.span.end)
    @save(edit volume)
  }

  volume.write_record(volume.geometry.index_block(segment.slot), [])
  volume.sync()
}

// The caller has made sure that there are enough free slots.
pub fn Channel.append(
  edit self,
  edit volume: Volume,
  edit free_slots: List<Size>,
  span: Span,
  sound: [u8],
) {
  claim @timeline.keeps_all_of(old @timeline)

  var at = span.start
  while at < span.end {
    invariant @timeline.keeps_all_of(old @timeline)

    if @room_at(volume, at) == 0 {
      @start_segment(edit volume, free_slots.pop() else panic("room is made before a write"))
    }

    edit open = @open else panic("a channel with room has an open segment")
    end = min(span.end, at + open.room_at(volume, at))
    part = sound[(at - span.start) * @frame_size..(end - span.start) * @frame_size]
    if open.index.runs.is_empty() {
      @timeline.add(Segment { slot: open.slot, span: Span { start: open.index.start, end } })
    } else {
      @timeline.grow_to(end)
    }

    open.append(edit volume, Span { start: at, end }, part)
    at = end
  }
}

// The old segment's index needs no sync after it. The new one's is only written after a sync, so it
// can't reach the disk first and leave a gap that would look recycled.
fn Channel.start_segment(edit self, edit volume: Volume, slot: Size) {
  if edit @open is some(finished) {
    finished.write_partial_block(edit volume)
    volume.sync()
    finished.write_index(edit volume)
  }

  @open = OpenSegment.new(slot, @number, @frame_size, @timeline.end)
}

pub spec fn Channel.differs_only_in_holds(self, before: Channel) -> Bool {
  identical(self, Channel { ..before, timeline: @timeline })
    and @timeline.has_segments_of(before.timeline)
    and @timeline.history == before.timeline.history
}

pub spec fn holds_nothing(channels: [Channel]) -> Bool {
  every channel in channels { channel.timeline.holds.is_empty() }
}
