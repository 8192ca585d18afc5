// A channel, which is a file that's addressed by time. Its record is:
//
//     frame size: u32 | history: u64 | start: u64 | recycled until: u64 | name

import ../disk { BlockDevice }
import ./directory { Boundary, are_valid, is_valid, read_index }
import ./index { Index, max_runs }
import ./missed { Missed, max_stretches }
import ./problem { Problem }
import ./segment { FrameSize, OpenSegment }
import ./slots
import ./time { Span, Tick }
import ./timeline { Segment, Timeline }
import ./volume { Volume }

const size_before_name = 28

pub type Channel {
  pub readonly number: u32,
  pub readonly name: Text,
  pub readonly frame_size: FrameSize,

  // The clock when the channel was added.
  pub readonly start: Tick,
  pub timeline: Timeline,
  pub readonly missed: Missed = Missed.new(),

  // The channel's recording reached at least this far, even if no segment is left to show it.
  recycled_until: Tick,
  pub readonly open: OpenSegment? = none,

  // The directory of each closed segment that has full indexes, by its slot.
  directories: Map<Size, List<Boundary>> = Map(),
}

// Whether it can be saved on this disk, and its timeline agrees with its open segment.
pub spec fn Channel.fits(self, volume: Volume) -> Bool {
  @record_fits(volume)
    and @recycled_until <= @timeline.end <= volume.now
    and are_valid(@directories, volume.geometry)
    and @missed.fits(volume)
    and (every segment: Segment {
      if @timeline.has(segment) { segment.slot < volume.geometry.segment_count }
    })
    and if @open is some(open) {
      open.fits(volume)
        and open.frame_size == @frame_size
        and open.index.channel == @number
        and not open.index.runs.is_empty()
        and @timeline.newest is some(newest)
        and newest.slot == open.slot
        and open.index.start == (open.directory.last()?.tick else newest.span.start)
        and newest.span.end == open.index.end()
    }
}

spec fn Channel.record_fits(self, volume: Volume) -> Bool {
  @number < volume.geometry.layout.max_channels
    and size_before_name + @name.size <= volume.payload_limit()
    and @frame_size <= volume.geometry.sound_size()
    and @start <= @recycled_until <= volume.now
}

pub spec fn all_fit(channels: [Channel], volume: Volume) -> Bool {
  every position, channel in channels { channel.number == position and channel.fits(volume) }
}

// Makes a channel that starts now, and saves it.
pub fn Channel.create(
  edit volume: Volume,
  number: u32,
  name: Str,
  frame_size: FrameSize,
  history: Tick,
) -> Channel {
  proved require number < volume.geometry.layout.max_channels

  name_limit = volume.payload_limit() - size_before_name
  if name.size > name_limit { fail Problem.name_too_long(name_limit) }
  if frame_size > volume.geometry.sound_size() { fail Problem.frame_too_large }

  start = volume.now
  timeline = Timeline.new(start, history)
  channel = Channel { number, name, frame_size, start, timeline, recycled_until: start }
  channel.save(edit volume)
  channel
}

pub fn Channel.save(self, edit volume: Volume) {
  proved require @record_fits(volume)
  claim if succeeds {
    any Volume.write_record(_, block, payload) returned _ {
      block == volume.geometry.channel_block(@number) and payload == @encode()
    }
  }

  volume.write_record(volume.geometry.channel_block(@number), @encode())
  volume.sync()
}

fn Channel.encode(self) -> List<u8> {
  claim result.size == size_before_name + @name.size

  // Every field of the record reads back.
  claim every volume: Volume {
    if @record_fits(volume) {
      Channel.decode(volume, @number, result) is some(loaded)
        and (loaded.name, loaded.frame_size, loaded.start) == (@name, @frame_size, @start)
        and loaded.timeline.history == @timeline.history
        and loaded.recycled_until == @recycled_until
    }
  }

  var payload = List<u8>()
  payload.put_le32(u32(@frame_size))
  payload.put_le64(u64(@timeline.history))
  payload.put_le64(u64(@start))
  payload.put_le64(u64(@recycled_until))
  payload.extend(@name)
  payload
}

// Whether it has been decoded, and not yet given its segments.
pub spec fn Channel.is_decoded(self, volume: Volume) -> Bool {
  @record_fits(volume)
    and @open is none
    and @missed.fits(volume)
    and @timeline.end == @start
    and @timeline.segment_count() == 0
    and every segment: Segment { not @timeline.has(segment) }
}

// Returns the channel without its segments, or none if the record makes no sense.
pub fn Channel.decode(volume: Volume, number: u32, payload: [u8]) -> Channel? {
  frame_size = try FrameSize.of(try payload.le32(0))
  history = try Tick.of(try payload.le_i64(4))
  start = try Tick.of(try payload.le_i64(12))
  recycled_until = try Tick.of(try payload.le_i64(20))
  name = try payload[size_before_name..].utf8()
  if frame_size > volume.geometry.sound_size() { return none }
  if not start <= recycled_until <= volume.now { return none }

  timeline = Timeline.new(start, history)
  Channel { number, name, frame_size, start, timeline, recycled_until }
}

// Gives a decoded channel the segments that a mount found for it, in order of their starts.
pub fn Channel.restore(
  edit self,
  volume: Volume,
  segments: [Segment],
  take directories: Map<Size, List<Boundary>>,
) {
  proved require @is_decoded(volume) and are_valid(directories, volume.geometry)
  proved require every segment in segments {
    segment.slot < volume.geometry.segment_count and segment.span.end <= volume.now
  }

  claim @timeline.has_rules_of(old @timeline)
  claim if succeeds { @timeline.segment_count() == segments.size }
  claim if succeeds {
    @fits(volume) and every segment: Segment { @timeline.has(segment) == segments.has(segment) }
  }

  @directories = directories
  for done, segment in segments {
    invariant if done > 0 { @timeline.newest == segments[done - 1] }
    invariant every other: Segment { @timeline.has(other) == segments[..done].has(other) }

    if segment.span.start < @timeline.end {
      fail Problem.damaged(volume.geometry.index_block(segment.slot))
    }

    @timeline.add(segment)
  }

  // If later time has been recycled, the last segment stays closed. Adding to it would turn that
  // time into silence.
  if @recycled_until > @timeline.end {
    @timeline.skip_to(@recycled_until)
  } else if segments.last() is some(last) {
    index = @saved_index(volume, last, @directory_of(last).size)
    directory = @directories.swap_remove(last.slot) else []
    @open = OpenSegment.resume(volume, last.slot, index, directory, @frame_size)
  }
}

// Where the segment's full indexes end. It's empty unless the segment has had many pauses.
pub fn Channel.directory_of(self, segment: Segment) -> [Boundary] {
  if @open is some(open) and open.slot == segment.slot { return open.directory }
  if @directories.get(segment.slot) is some(directory) { directory } else { [] }
}

// The open segment's latest index is borrowed, since a copy for every seek would be slow.
pub type FoundIndex = in_memory(read Index) | from_disk(Index)

pub inline fn FoundIndex.index(self) -> read Index {
  match self {
    :in_memory(index) => index
    :from_disk(index) => index
  }
}

// Finds the segment's index that has this moment, in at most one read.
pub inline fn Channel.index_at(self, volume: Volume, segment: Segment, moment: Tick) -> FoundIndex {
  proved require @fits(volume) and @timeline.has(segment)

  if @open is some(open) and open.slot == segment.slot and moment >= open.index.start {
    return :in_memory(open.index)
  }

  number = @directory_of(segment).partition_point(boundary => boundary.tick <= moment)
  :from_disk(@saved_index(volume, segment, number))
}

// Reads the index that follows `number` others in a segment. One that doesn't belong there is
// damage, since it would play the wrong sound or hide some as silence.
pub fn Channel.saved_index(self, volume: Volume, segment: Segment, number: Size) -> Index {
  require segment.slot < volume.geometry.segment_count
  proved require is_valid(@directory_of(segment), volume.geometry)
  claim succeeds or fails :disk_failed or fails :damaged(_)
  claim if succeeds {
    listed = @directory_of(segment)
    result.channel == @number
      and result.start == (listed.get(number - 1)?.tick else segment.span.start)
      and result.end() == (listed.get(number)?.tick else segment.span.end)
      and result.first_frame == (listed.get(number - 1)?.frames else 0)
      and (if listed.get(number) is some(boundary) { result.frames() == boundary.frames })
      and result.frames() * @frame_size <= volume.geometry.sound_size_with(listed.size)
      and 1 <= result.runs.size <= max_runs(volume.payload_limit())
  }

  directory = @directory_of(segment)
  (before, after) = (directory.get(number - 1), directory.get(number))
  block = if after is none {
    volume.geometry.index_block(segment.slot)
  } else {
    volume.geometry.full_index_block(segment.slot, number)
  }

  index = read_index(volume, block, before?.frames else 0)
  if index.channel == @number
      and index.start == (before?.tick else segment.span.start)
      and index.end() == (after?.tick else segment.span.end)
      and (after is none or after?.frames == index.frames())
      and index.frames() <= volume.geometry.sound_size_with(directory.size) / @frame_size {
    return index
  }

  fail Problem.damaged(block)
}

// Saves what every channel has recorded and missed, and the clock.
pub fn sync_all(edit volume: Volume, edit channels: [Channel]) {
  proved require all_fit(channels, volume)
  claim if succeeds { all_fit(channels, volume) } else { fails :disk_failed and volume.has_failed }
  claim slots.used_count(channels) == slots.used_count(old channels)
  claim every position, channel in channels {
    was = (old channels)[position]
    identical(channel.timeline, was.timeline) and channel.missed.stretches == was.missed.stretches
  }

  for channel in channels {
    if channel.open is some(open) { open.write_partial_block(edit volume) }
  }

  volume.sync()
  for edit channel in channels {
    if edit channel.open is some(open) { open.write_index(edit volume) }
  }

  // Sound that filled a stretch has to be safe before the stretch goes, or both could be lost. And
  // a new stretch has to be safe before the clock vouches for its time.
  if channels.any(channel => not channel.missed.is_saved) {
    volume.sync()
    for edit channel in channels { channel.missed.write(edit volume, channel.number) }
    volume.sync()
  }

  volume.write_clock(recorded_ticks(channels))
  volume.sync()
}

// The time from each channel's start to the end of its sound, added up, or none if that overflows.
// Recycling doesn't lower it.
pub fn recorded_ticks(channels: [Channel]) -> u64? {
  var total = u64(0)
  for channel in channels {
    total = try total.checked_add(try u64.of(channel.timeline.end - channel.start))
  }

  total
}

// It does nothing on a disk in an older format, which has nowhere to save it.
pub fn Channel.note_missed(edit self, volume: Volume, span: Span) {
  proved require @fits(volume)
  claim @fits(volume) and @has_noted(old self, volume, span)

  if not volume.geometry.keeps_missed_time { return }
  @missed.note(span, @timeline, max_stretches(volume.payload_limit()))
}

// Whether the only change is that it has missed this span, if the disk keeps missed time.
pub spec fn Channel.has_noted(self, before: Channel, volume: Volume, span: Span) -> Bool {
  @differs_only_in_missed(before)
    and if volume.geometry.keeps_missed_time {
      @missed.has_noted(before.missed, span, @timeline, (volume.geometry.block_size - 16) / 16)
    } else {
      identical(@missed, before.missed)
    }
}

pub fn Channel.frames_per_segment(self, volume: Volume) -> Size {
  claim result == @segment_frames(volume)

  volume.geometry.sound_size() / @frame_size
}

// How many frames, starting at this moment, fit without another segment.
pub fn Channel.room_at(self, volume: Volume, moment: Tick) -> Size {
  proved require if @open is some(open) { open.fits(volume) and open.frame_size == @frame_size }
  claim result == @spare_frames(volume, moment)

  if @open is some(open) { open.room_at(volume, moment) } else { 0 }
}

// The part of a span that's between the channel's start and the clock.
pub fn Channel.recorded_part(self, span: Span, now: Tick) -> Span? {
  (start, end) = (max(span.start, @start), min(span.end, now))
  if start < end { Span { start, end } } else { none }
}

pub fn Channel.has_recycled_any(self, volume: Volume, span: Span) -> Bool {
  proved require @timeline.end <= volume.now
  claim result == any tick in max(span.start, @start)..span.end { @timeline.is_recycled(tick) }

  @recorded_part(span, volume.now) is some(part) and @timeline.has_recycled_any(part)
}

// Time from before the channel was added doesn't count.
pub fn Channel.has_recycled(self, tick: Int) -> Bool {
  claim result == (tick >= @start and @timeline.is_recycled(tick))

  @start <= tick < @timeline.end and @timeline.locate(tick) is :recycled_until(_)
}

pub fn Channel.is_open(self, segment: Segment) -> Bool { @open?.slot == segment.slot }

// Frees a segment. Its index is safely erased before any new sound can land under it.
pub fn Channel.recycle(edit self, edit volume: Volume, segment: Segment) {
  proved require @fits(volume)
  proved require @timeline.has(segment) and @timeline.may_recycle(segment.span, volume.now)
  claim if succeeds {
    @fits(volume) and volume.has_failed == old volume.has_failed
  } else {
    fails :disk_failed and volume.has_failed
  }

  claim @timeline.has_rules_of(old @timeline) and @timeline.end == old @timeline.end
  claim identical(@missed, old @missed)
  claim @open == if (old self).is_open(segment) { none } else { old @open }
  claim @timeline.starting_at(segment.span.start) is none
  claim before BlockDevice.write(block, bytes) {
    (old volume.geometry).stays_in(block, bytes.size, segment.slot)
  }

  claim @timeline.segment_count() == (old @timeline).segment_count() - 1
  claim every start: Tick {
    start == segment.span.start
      or @timeline.starting_at(start) == (old @timeline).starting_at(start)
  }

  @timeline.recycle(segment, volume.now)
  if @is_open(segment) { @open = none }
  @directories.swap_remove(segment.slot)

  // A mount has to find that the recording went on past this segment, or it would take the time for
  // silence. A later index shows that, once it's synced. An open segment may not have one yet.
  volume.sync()
  next = @timeline.first_starting_from(segment.span.end)
  if next is none or (next is some(later) and @is_open(later)) {
    @recycled_until = max(@recycled_until, segment.span.end)
    @save(edit volume)
  }

  volume.write_record(volume.geometry.index_block(segment.slot), [])
  volume.sync()
}

// The caller has made sure that there are enough free slots.
pub fn Channel.append(
  edit self,
  edit volume: Volume,
  edit free_slots: List<Size>,
  span: Span,
  sound: [u8],
) {
  proved require @is_ready(volume, free_slots, span, sound.size)
  claim @timeline.has_grown_from(old @timeline) and free_slots.is_prefix_of(old free_slots)
  claim if succeeds {
    @fits(volume)
      and @timeline.end == span.end
      and slots.has_taken(@timeline, old @timeline, free_slots, old free_slots)
  } else {
    fails :disk_failed and volume.has_failed
  }

  claim if succeeds { @has_filled(old self, span) }

  // It only writes to its open segment, and to slots that were free.
  claim before BlockDevice.write(block, bytes) {
    not (old volume.geometry).touches_incidents(block, bytes.size) and every slot: Size {
      if (old volume.geometry).touches(block, bytes.size, slot) {
        (old @open)?.slot == slot or (old free_slots).has(slot)
      }
    }
  }

  // It only takes a slot for sound that the others have no room for.
  claim if succeeds and free_slots.size < old free_slots.size {
    (old self).capacity(volume, old free_slots.size - free_slots.size - 1, span.start)
      < span.ticks()
  }

  var at = span.start
  while at < span.end {
    decreases span.end - at
    invariant span.start <= at <= span.end and @timeline.end <= at
    invariant at == span.start or at == @timeline.end
    invariant if at == span.start { @timeline.end == old @timeline.end }
    invariant @timeline.last_pause_end
      == if at > span.start > old @timeline.end { span.start } else { old @timeline.last_pause_end }

    invariant @fits(volume) and @timeline.has_grown_from(old @timeline)
    invariant slots.has_taken(@timeline, old @timeline, free_slots, old free_slots)
    invariant @fills_one_of(old self, old free_slots)
    invariant at - span.start + @capacity(volume, free_slots.size, at)
      == (old self).capacity(volume, old free_slots.size, span.start)
    invariant if free_slots.size < old free_slots.size {
      @spare_frames(volume, at) < @segment_frames(volume)
    }

    rest = sound[(at - span.start) * @frame_size..]
    at = @append_some(edit volume, edit free_slots, Span { start: at, end: span.end }, rest)
  }

  @missed.fill(span, @timeline.last_pause_end)
}

// Appends as much as one segment takes, and returns where it stopped.
inline fn Channel.append_some(
  edit self,
  edit volume: Volume,
  edit free_slots: List<Size>,
  span: Span,
  sound: [u8],
) -> Tick {
  proved require @is_ready(volume, free_slots, span, sound.size)
  claim @timeline.has_grown_from(old @timeline) and free_slots.is_prefix_of(old free_slots)
  claim if fails { fails :disk_failed and volume.has_failed }
  claim if succeeds { span.start < result <= span.end }
  claim if succeeds {
    @timeline.last_pause_end
      == if span.start > old @timeline.end { span.start } else { old @timeline.last_pause_end }
  }

  claim if succeeds {
    @fits(volume)
      and @timeline.end == result
      and slots.has_taken(@timeline, old @timeline, free_slots, old free_slots)
      and @fills_one_of(old self, old free_slots)
      and @spare_frames(volume, result) < @segment_frames(volume)
      and result - span.start + @capacity(volume, free_slots.size, result)
        == (old self).capacity(volume, old free_slots.size, span.start)
  }

  claim before BlockDevice.write(block, bytes) {
    not (old volume.geometry).touches_incidents(block, bytes.size) and every slot: Size {
      if (old volume.geometry).touches(block, bytes.size, slot) {
        (old @open)?.slot == slot or (old free_slots).has(slot)
      }
    }
  }

  at = span.start
  if @room_at(volume, at) == 0 { @start_segment(edit volume, free_slots.pop() else never) }

  edit open = @open else never
  end = min(span.end, at + open.room_at(volume, at))
  part = Span { start: at, end }
  if open.index.runs.is_empty() {
    @timeline.add(Segment(open.slot, open.index.start, part))
  } else {
    @timeline.grow(part)
  }

  open.append(edit volume, part, sound[..(end - at) * @frame_size])
  end
}

// The old segment's index needs no sync after it. The new one's is only written after a sync, so it
// can't reach the disk first and leave a gap that would look recycled.
fn Channel.start_segment(edit self, edit volume: Volume, slot: Size) {
  proved require @fits(volume)
  claim before BlockDevice.write(block, bytes) {
    old @open is some(open) and (old volume.geometry).stays_in(block, bytes.size, open.slot)
  }

  if edit @open is some(finished) {
    finished.write_partial_block(edit volume)
    volume.sync()
    finished.write_index(edit volume)
    if not finished.directory.is_empty() { @directories[finished.slot] = finished.directory }
  }

  @open = OpenSegment.new(slot, @number, @frame_size, @timeline.end)
}

// Whether it can record this many bytes at this time, with no more than these slots.
spec fn Channel.is_ready(self, volume: Volume, free_slots: [Size], span: Span, size: Int) -> Bool {
  @fits(volume)
    and @timeline.end <= span.start
    and span.end <= volume.now
    and size == span.ticks() * @frame_size
    and span.ticks() <= @capacity(volume, free_slots.size, span.start)
    and slots.are_distinct(free_slots)
    and slots.are_apart(@timeline, free_slots)
    and every slot in free_slots { slot < volume.geometry.segment_count }
}

// Whether any open segment is the one that it had before, or is in a slot that was free.
spec fn Channel.fills_one_of(self, before: Channel, were_free: [Size]) -> Bool {
  if @open is some(open) { before.open?.slot == open.slot or were_free.has(open.slot) }
}

// How many frames, starting at this moment, fit in its open segment and this many empty ones.
pub spec fn Channel.capacity(self, volume: Volume, empty_segments: Int, moment: Tick) -> Int {
  @spare_frames(volume, moment) + empty_segments * @segment_frames(volume)
}

// How many whole frames fit in the blocks after a segment's index.
pub spec fn Channel.segment_frames(self, volume: Volume) -> Int {
  (volume.geometry.layout.segment_blocks - 1) * volume.geometry.block_size / @frame_size
}

// How many more fit in the open segment, beside the index that they would need. Only that can close
// a segment, however many pauses it has.
pub spec fn Channel.spare_frames(self, volume: Volume, moment: Tick) -> Int {
  open = @open else return 0
  is_unbroken = not open.index.runs.is_empty() and moment == open.index.end()
  bursts = open.bursts(volume) + if is_unbroken { 0 } else { 1 }
  max(volume.geometry.sound_beside(bursts) / @frame_size - open.index.frames(), 0)
}

// With 4 KiB blocks, 64 to a segment, and frames of up to 1,000 bytes, a segment that has no room
// is at least 90% used, if each burst is counted as 16 bytes.
pub proof fn a_full_segment_is_well_used(channel: Channel, volume: Volume, moment: Tick) {
  require volume.geometry.block_size == 4096 and volume.geometry.layout.segment_blocks == 64
  require channel.frame_size <= 1000 and channel.spare_frames(volume, moment) == 0
  claim if channel.open is some(open) {
    used = open.index.frames() * channel.frame_size + 16 * open.bursts(volume)
    10 * used >= 9 * 64 * 4096
  }
}

// Whether it has gained no missed time, and has only lost some since its last pause. If this sound
// came after a pause, that's the one. Otherwise it's the same as before, unless a segment has gone.
pub spec fn Channel.has_filled(self, before: Channel, sound: Span) -> Bool {
  @missed.has_filled(before.missed, @timeline.last_pause_end, sound.end)
    and if sound.start > before.timeline.end {
      @timeline.last_pause_end == sound.start
    } else if @timeline.keeps_all_of(before.timeline) {
      @timeline.last_pause_end == before.timeline.last_pause_end
    }
}

pub spec fn Channel.differs_only_in_holds(self, before: Channel) -> Bool {
  identical(self, Channel { ..before, timeline: @timeline })
    and @timeline.has_segments_of(before.timeline)
    and @timeline.history == before.timeline.history
}

pub spec fn Channel.differs_only_in_missed(self, before: Channel) -> Bool {
  identical(self, Channel { ..before, missed: @missed })
}

pub spec fn holds_nothing(channels: [Channel]) -> Bool {
  every channel in channels { channel.timeline.holds.is_empty() }
}
