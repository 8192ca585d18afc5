// Writing sound into a segment, and reading it back.

import ../disk { BlockDevice }
import ./directory { Boundary, is_valid }
import ./index { Index, max_runs }
import ./tape { Tape }
import ./time { Span, Tick }
import ./volume { Volume }

// How many bytes of sound make one tick.
pub type FrameSize = Int where 1 <= it < 1 << 32

// The segment that a channel is filling.
pub type OpenSegment {
  pub readonly slot: Size,
  pub readonly frame_size: FrameSize,

  // Its latest index, and where the full ones before it end.
  pub readonly index: Index,
  pub readonly directory: List<Boundary> = [],

  // The sound after the last whole block. Small writes gather here.
  partial_block: List<u8> = [],

  // Whether the disk has been given all of the sound and the index.
  is_saved: Bool = true,
}

// Whether its sound and its indexes fit in blocks of their own, and only its partial block is in
// memory.
pub spec fn OpenSegment.fits(self, volume: Volume) -> Bool {
  @indexes_fit(volume)
    and @partial_block.size == @index.frames() * @frame_size % volume.geometry.block_size
}

spec fn OpenSegment.indexes_fit(self, volume: Volume) -> Bool {
  @slot < volume.geometry.segment_count
    and @index.runs.size <= max_runs(volume.payload_limit())
    and is_valid(@directory, volume.geometry)
    and @index.first_frame == (@directory.last()?.frames else 0)
    and @index.frames() * @frame_size <= volume.geometry.sound_size_with(@directory.size)
    and (@directory.is_empty() or not @index.runs.is_empty())
}

pub spec fn OpenSegment.bursts(self, volume: Volume) -> Int {
  @directory.size * max_runs(volume.payload_limit()) + @index.runs.size
}

// Whether its indexes list this span after all that they had, as a burst of its own after a pause.
spec fn OpenSegment.has_added(self, before: OpenSegment, volume: Volume, span: Span) -> Bool {
  is_new_burst = not before.index.is_continued_at(span.start)
  @index.channel == before.index.channel
    and @index.end() == span.end
    and @index.frames() == before.index.frames() + span.ticks()
    and not @index.runs.is_empty()
    and @bursts(volume) == before.bursts(volume) + if is_new_burst { 1 } else { 0 }
    and if @directory.last() is some(last) and @directory.size > before.directory.size {
      @index.start == last.tick
    } else {
      @index.start == before.index.start and @directory == before.directory
    }
}

// Whether the part of its sound that's in memory is the same as in `sound`.
pub spec fn OpenSegment.ends_with(self, sound: [u8]) -> Bool {
  appears_at(sound, @partial_block, @index.frames() * @frame_size - @partial_block.size)
}

pub fn OpenSegment.new(
  slot: Size,
  channel: u32,
  frame_size: FrameSize,
  start: Tick,
) -> OpenSegment {
  OpenSegment { slot, index: Index.new(channel, start), frame_size }
}

// Carries on with a segment that's on the disk.
pub fn OpenSegment.resume(
  volume: Volume,
  slot: Size,
  take index: Index,
  take directory: List<Boundary>,
  frame_size: FrameSize,
) -> OpenSegment {
  proved require slot < volume.geometry.segment_count
  proved require 1 <= index.runs.size <= max_runs(volume.payload_limit())
  proved require is_valid(directory, volume.geometry)
  proved require index.first_frame == (directory.last()?.frames else 0)
  proved require index.frames() * frame_size <= volume.geometry.sound_size_with(directory.size)
  claim if succeeds {
    result.fits(volume)
      and result.slot == slot
      and result.index == old index
      and result.directory == old directory
      and result.frame_size == frame_size
  }

  size = index.frames() * frame_size
  whole = size - size % volume.geometry.block_size
  partial_block = if whole < size { read_saved_sound(volume, slot, whole, size) } else { [] }
  OpenSegment { slot, frame_size, index, directory, partial_block }
}

// How many more frames it can take, if they start at this moment.
pub fn OpenSegment.room_at(self, volume: Volume, moment: Tick) -> Size {
  proved require @fits(volume)

  full_indexes = @directory.size + if @needs_new_index(volume, moment) { 1 } else { 0 }
  max(volume.geometry.sound_size_with(full_indexes) / @frame_size - @index.frames(), 0)
}

fn OpenSegment.needs_new_index(self, volume: Volume, moment: Tick) -> Bool {
  @index.runs.size >= max_runs(volume.payload_limit()) and not @index.is_continued_at(moment)
}

pub fn OpenSegment.append(edit self, edit volume: Volume, span: Span, sound: [u8]) {
  require sound.size == span.ticks() * @frame_size
  proved require @fits(volume) and span.start >= @index.end()
  proved require span.ticks() <= @room_at(volume, span.start)
  claim if succeeds { @fits(volume) } else { fails :disk_failed and volume.has_failed }
  claim @has_added(old self, volume, span)
  claim before BlockDevice.write(block, bytes) {
    (old volume.geometry).stays_in(block, bytes.size, old @slot)
  }

  block_size = volume.geometry.block_size
  var rest = sound, offset = @whole_blocks_size()
  @is_saved = false
  @add_to_index(edit volume, span)

  if not @partial_block.is_empty() {
    head = rest.first_items(block_size - @partial_block.size)
    @partial_block.extend(head)
    if @partial_block.size < block_size { return }

    volume.write_blocks(volume.geometry.sound_block(@slot, offset), @partial_block)
    @partial_block.clear()
    rest = rest[head.size..]
    offset += block_size
  }

  // Whole blocks go straight from the caller's memory to the disk.
  whole = rest.size - rest.size % block_size
  if whole > 0 {
    volume.write_blocks(volume.geometry.sound_block(@slot, offset), rest[..whole])
  }

  @partial_block.extend(rest[whole..])
}

// A full index goes to the disk like sound, and is synced with it before the latest is saved.
fn OpenSegment.add_to_index(edit self, edit volume: Volume, span: Span) {
  proved require @fits(volume) and span.start >= @index.end()
  proved require span.ticks() <= @room_at(volume, span.start)
  claim @indexes_fit(volume) and @has_added(old self, volume, span)
  claim if fails { fails :disk_failed and volume.has_failed }
  claim before BlockDevice.write(block, bytes) {
    (old volume.geometry).stays_in(block, bytes.size, old @slot)
  }

  if not @needs_new_index(volume, span.start) { return @index.add(span) }

  block = volume.geometry.full_index_block(@slot, @directory.size)
  boundary = Boundary { tick: @index.end(), frames: u32(@index.frames()) }
  full = replace(edit @index, Index.new(@index.channel, boundary.tick, boundary.frames))
  @directory.push(boundary)
  @index.add(span)
  volume.write_record(block, full.encode())
}

// Saving takes two steps with a sync between them, so that an index never lists sound that the
// disk may lose. This is the first.
pub fn OpenSegment.write_partial_block(self, edit volume: Volume) {
  proved require @fits(volume)
  claim before BlockDevice.write(block, bytes) {
    (old volume.geometry).stays_in(block, bytes.size, old @slot)
  }

  if @is_saved or @partial_block.is_empty() { return }
  var block = copy @partial_block
  block.grow_to(volume.geometry.block_size, 0)
  volume.write_blocks(volume.geometry.sound_block(@slot, @whole_blocks_size()), block)
}

pub fn OpenSegment.write_index(edit self, edit volume: Volume) {
  proved require @fits(volume)
  claim before BlockDevice.write(block, bytes) {
    (old volume.geometry).stays_in(block, bytes.size, old @slot)
  }

  if @is_saved { return }
  volume.write_record(volume.geometry.index_block(@slot), @index.encode())
  @is_saved = true
}

// Returns the bytes of its sound from `start` up to `end`, in at most one read.
pub fn OpenSegment.read_sound(self, volume: Volume, start: Size, end: Size) -> List<u8> {
  proved require @fits(volume) and start < end <= @index.frames() * @frame_size
  claim if succeeds { result.size == end - start }
  claim every tape: Tape {
    if succeeds
        and tape.is_read_back()
        and @slot < tape.slots.size
        and @ends_with(tape.slots[@slot]) {
      appears_at(tape.slots[@slot], result, start)
    }
  }

  on_disk = @whole_blocks_size()
  if start >= on_disk { return copy @partial_block[start - on_disk..end - on_disk] }

  var sound = read_saved_sound(volume, @slot, start, min(end, on_disk))
  if end > on_disk { sound.extend(@partial_block[..end - on_disk]) }
  sound
}

fn OpenSegment.whole_blocks_size(self) -> Size {
  proved require @partial_block.size <= @index.frames() * @frame_size < 1 << 32

  @index.frames() * @frame_size - @partial_block.size
}

// Returns the bytes of a segment's sound from `start` up to `end`, in one read.
pub fn read_saved_sound(volume: Volume, slot: Size, start: Size, end: Size) -> List<u8> {
  require slot < volume.geometry.segment_count and start < end <= volume.geometry.sound_size()
  claim if succeeds { result.size == end - start }

  block_size = volume.geometry.block_size
  skipped = start % block_size
  var bytes = List.filled((skipped + end - start).round_up(block_size), u8(0))
  volume.read_blocks(volume.geometry.sound_block(slot, start), edit bytes)
  bytes.truncate(skipped + end - start)
  bytes.remove_range(0, skipped)
  bytes
}
