// Writing sound into a segment, and reading it back.

import ../disk { BlockDevice }
import ./index { Index, max_runs }
import ./problem { Problem }
import ./tape { Tape }
import ./time { Span, Tick }
import ./volume { Volume }
import ./index as indexes

// How many bytes of sound make one tick.
pub type FrameSize = Int where 1 <= it < 1 << 32

// The segment that a channel is filling.
pub type OpenSegment {
  pub readonly slot: Size,
  pub readonly index: Index,
  pub readonly frame_size: FrameSize,

  // The sound after the last whole block. Small writes gather here.
  partial_block: List<u8> = [],

  // Whether the disk has been given all of the sound and the index.
  is_saved: Bool = true,
}

// Whether its sound and its index fit in their blocks, and only its partial block is in memory.
pub spec fn OpenSegment.fits(self, volume: Volume) -> Bool {
  size = @index.frames() * @frame_size
  @slot < volume.geometry.segment_count
    and @index.runs.size <= max_runs(volume.payload_limit())
    and size <= volume.geometry.sound_size()
    and @partial_block.size == size % volume.geometry.block_size
}

pub spec fn OpenSegment.bursts(self, _volume: Volume) -> Int { @index.runs.size }

// Whether the part of its sound that's in memory is the same as in `sound`.
pub spec fn OpenSegment.ends_with(self, sound: [u8]) -> Bool {
  appears_at(sound, @partial_block, @index.frames() * @frame_size - @partial_block.size)
}

pub fn OpenSegment.new(
  slot: Size,
  channel: u32,
  frame_size: FrameSize,
  start: Tick,
) -> OpenSegment {
  OpenSegment { slot, index: Index.new(channel, start), frame_size }
}

// Carries on with a segment that's on the disk.
pub fn OpenSegment.resume(
  volume: Volume,
  slot: Size,
  take index: Index,
  frame_size: FrameSize,
) -> OpenSegment {
  proved require slot < volume.geometry.segment_count
  proved require index.runs.size <= max_runs(volume.payload_limit())
  proved require index.frames() * frame_size <= volume.geometry.sound_size()
  claim if succeeds {
    result.fits(volume)
      and result.slot == slot
      and result.index == old index
      and result.frame_size == frame_size
  }

  size = index.frames() * frame_size
  whole = size - size % volume.geometry.block_size
  partial_block = if whole < size { read_saved_sound(volume, slot, whole, size) } else { [] }
  OpenSegment { slot, index, frame_size, partial_block }
}

// How many more frames it can take, if they start at this moment.
pub fn OpenSegment.room_at(self, volume: Volume, moment: Tick) -> Size {
  proved require @fits(volume)

  is_index_full = @index.runs.size >= max_runs(volume.payload_limit())
  if is_index_full and not @index.is_continued_at(moment) { return 0 }
  volume.geometry.sound_size() / @frame_size - @index.frames()
}

pub fn OpenSegment.append(edit self, edit volume: Volume, span: Span, sound: [u8]) {
  require sound.size == span.ticks() * @frame_size
  proved require @fits(volume) and span.start >= @index.end()
  proved require span.ticks() <= @room_at(volume, span.start)
  claim if succeeds { @fits(volume) } else { fails :disk_failed and volume.has_failed }
  claim @index.start == old @index.start and @index.channel == old @index.channel
  claim @index.end() == span.end and @index.frames() == old @index.frames() + span.ticks()
  claim not @index.runs.is_empty()
  claim if succeeds {
    is_new_burst = not (old @index).is_continued_at(span.start)
    @bursts(volume) == (old self).bursts(volume) + if is_new_burst { 1 } else { 0 }
  }

  claim before BlockDevice.write(block, bytes) {
    (old volume.geometry).stays_in(block, bytes.size, old @slot)
  }

  block_size = volume.geometry.block_size
  var rest = sound, offset = @whole_blocks_size()
  @index.add(span)
  @is_saved = false

  if not @partial_block.is_empty() {
    head = rest.first_items(block_size - @partial_block.size)
    @partial_block.extend(head)
    if @partial_block.size < block_size { return }

    volume.write_blocks(volume.geometry.sound_block(@slot, offset), @partial_block)
    @partial_block.clear()
    rest = rest[head.size..]
    offset += block_size
  }

  // Whole blocks go straight from the caller's memory to the disk.
  whole = rest.size - rest.size % block_size
  if whole > 0 {
    volume.write_blocks(volume.geometry.sound_block(@slot, offset), rest[..whole])
  }

  @partial_block.extend(rest[whole..])
}

// Saving takes two steps with a sync between them, so that an index never lists sound that the
// disk may lose. This is the first.
pub fn OpenSegment.write_partial_block(self, edit volume: Volume) {
  proved require @fits(volume)
  claim before BlockDevice.write(block, bytes) {
    (old volume.geometry).stays_in(block, bytes.size, old @slot)
  }

  if @is_saved or @partial_block.is_empty() { return }
  var block = copy @partial_block
  block.grow_to(volume.geometry.block_size, 0)
  volume.write_blocks(volume.geometry.sound_block(@slot, @whole_blocks_size()), block)
}

pub fn OpenSegment.write_index(edit self, edit volume: Volume) {
  proved require @fits(volume)
  claim before BlockDevice.write(block, bytes) {
    (old volume.geometry).stays_in(block, bytes.size, old @slot)
  }

  if @is_saved { return }
  volume.write_record(volume.geometry.index_block(@slot), @index.encode())
  @is_saved = true
}

// Returns the bytes of its sound from `start` up to `end`, in at most one read.
pub fn OpenSegment.read_sound(self, volume: Volume, start: Size, end: Size) -> List<u8> {
  proved require @fits(volume) and start < end <= @index.frames() * @frame_size
  claim if succeeds { result.size == end - start }
  claim every tape: Tape {
    if succeeds
        and tape.is_read_back()
        and @slot < tape.slots.size
        and @ends_with(tape.slots[@slot]) {
      appears_at(tape.slots[@slot], result, start)
    }
  }

  on_disk = @whole_blocks_size()
  if start >= on_disk { return copy @partial_block[start - on_disk..end - on_disk] }

  var sound = read_saved_sound(volume, @slot, start, min(end, on_disk))
  if end > on_disk { sound.extend(@partial_block[..end - on_disk]) }
  sound
}

fn OpenSegment.whole_blocks_size(self) -> Size {
  proved require @partial_block.size <= @index.frames() * @frame_size < 1 << 32

  @index.frames() * @frame_size - @partial_block.size
}

// Returns the bytes of a segment's sound from `start` up to `end`, in one read.
pub fn read_saved_sound(volume: Volume, slot: Size, start: Size, end: Size) -> List<u8> {
  require slot < volume.geometry.segment_count and start < end <= volume.geometry.sound_size()
  claim if succeeds { result.size == end - start }

  block_size = volume.geometry.block_size
  skipped = start % block_size
  var bytes = List.filled((skipped + end - start).round_up(block_size), u8(0))
  volume.read_blocks(volume.geometry.sound_block(slot, start), edit bytes)
  bytes.truncate(skipped + end - start)
  bytes.remove_range(0, skipped)
  bytes
}

// Returns none if the segment is free.
pub fn read_index(volume: Volume, slot: Size) -> Index? {
  require slot < volume.geometry.segment_count
  claim if succeeds and result is some(index) {
    1 <= index.runs.size <= max_runs(volume.payload_limit())
  }

  block = volume.geometry.index_block(slot)
  payload = volume.read_record(block).payload
  if payload.is_empty() { return none }
  indexes.decode(payload) else fail Problem.damaged(block)
}
