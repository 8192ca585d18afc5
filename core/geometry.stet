// Where everything is on the disk:
//
//     superblock | a block for each channel | a block for each incident | segments | missed time
//
// A segment's first block has its latest index. Its sound comes next, and any full indexes go
// backward from its last block. Nothing ever moves.
//
// Missed time has the disk's last blocks, one for each channel. Older formats have none.

import ../disk { BlockSize, Shape }
import ./problem { Problem }

pub const superblock = 0
pub const min_block_size = 64

// What's chosen when a disk is formatted. Each channel reserves two blocks, and each incident one.
pub data Layout {
  // This includes the blocks that index the segment's sound.
  segment_blocks: u32 = 64,
  max_channels: u32 = 256,
  max_incidents: u32 = 1024,
} where segment_blocks >= 2

pub type Geometry {
  pub readonly layout: Layout,
  pub readonly block_size: BlockSize,
  pub readonly block_count: Size,
  pub readonly segment_count: Size,
  pub readonly keeps_missed_time: Bool,
}
  claim @block_size >= min_block_size and 8 * (@block_size - 33) >= @layout.max_channels
  claim @block_size * @layout.segment_blocks < 1 << 32

  // Every segment is on the disk, and comes before the missed time.
  claim @segment_count >= 1
  claim first_segment_block(@layout) + @segment_count * @layout.segment_blocks
    <= @block_count - missed_blocks(@layout, @keeps_missed_time)

pub fn Geometry.new(shape: Shape, layout: Layout, keeps_missed_time: Bool = true) -> Geometry {
  claim if succeeds {
    result.layout == layout and result.block_size == shape.block_size
  }

  // An incident's block has 32 bytes of other fields, a bit for each channel, and then a name.
  needed = max(min_block_size, 33 + Int(layout.max_channels).ceil_div(8))
  if shape.block_size < needed { fail Problem.blocks_too_small }
  if i128(shape.block_size) * layout.segment_blocks >= 1 << 32 { fail Problem.segments_too_large }

  reserved = first_segment_block(layout) + missed_blocks(layout, keeps_missed_time)
  segment_count = (shape.block_count - reserved) / Int(layout.segment_blocks)
  if segment_count < 1 { fail Problem.disk_too_small }

  Geometry {
    layout,
    block_size: shape.block_size,
    block_count: shape.block_count,
    segment_count,
    keeps_missed_time,
  }
}

// How many bytes of sound fit in a segment that needs just one index.
pub fn Geometry.sound_size(self) -> Size {
  claim @block_size <= result < 1 << 32

  (Int(@layout.segment_blocks) - 1) * @block_size
}

// Whether a segment can have this many full indexes, as well as its latest and some sound.
pub fn Geometry.has_room_for(self, full_indexes: Size) -> Bool {
  full_indexes + 2 <= @layout.segment_blocks
}

// How many bytes of sound fit in a segment that has this many full indexes.
pub fn Geometry.sound_size_with(self, full_indexes: Size) -> Size {
  require full_indexes < @layout.segment_blocks
  claim result <= @sound_size()

  (Int(@layout.segment_blocks) - 1 - full_indexes) * @block_size
}

// How many bytes a segment has left for sound, once this many bursts are indexed. Each takes 12
// bytes, in a block that has 28 bytes of other fields.
pub spec fn Geometry.sound_beside(self, bursts: Int) -> Int {
  index_blocks = bursts.ceil_div((@block_size - 28) / 12)
  (@layout.segment_blocks - index_blocks) * @block_size
}

// Whether a request of this many bytes is for whole blocks that are on the disk.
pub spec fn Geometry.has_blocks(self, first_block: Int, size: Int) -> Bool {
  size % @block_size == 0 and first_block + size / @block_size <= @block_count
}

// Whether such a request includes any block of the segment in this slot.
pub spec fn Geometry.touches(self, first_block: Int, size: Int, slot: Int) -> Bool {
  opaque

  start = first_segment_block(@layout) + slot * @layout.segment_blocks
  first_block < start + @layout.segment_blocks and start < first_block + size / @block_size
}

// Whether it includes the block of any incident.
pub spec fn Geometry.touches_incidents(self, first_block: Int, size: Int) -> Bool {
  opaque

  start = 1 + @layout.max_channels
  first_block < start + @layout.max_incidents and start < first_block + size / @block_size
}

// Whether it touches no incident, and no segment but the one in this slot.
pub spec fn Geometry.stays_in(self, first_block: Int, size: Int, slot: Int) -> Bool {
  not @touches_incidents(first_block, size) and every other: Size {
    if @touches(first_block, size, other) { other == slot }
  }
}

pub fn Geometry.channel_block(self, number: Size) -> Size {
  require number < @layout.max_channels

  1 + number
}

pub fn Geometry.incident_block(self, number: Size) -> Size {
  require number < @layout.max_incidents

  1 + Int(@layout.max_channels) + number
}

// How many channels have a block for their missed time.
pub fn Geometry.missed_blocks(self) -> Size { missed_blocks(@layout, @keeps_missed_time) }

pub fn Geometry.missed_block(self, number: Size) -> Size {
  require number < @missed_blocks()

  @block_count - @missed_blocks() + number
}

pub fn Geometry.index_block(self, slot: Size) -> Size {
  require slot < @segment_count

  first_segment_block(@layout) + slot * Int(@layout.segment_blocks)
}

pub fn Geometry.full_index_block(self, slot: Size, number: Size) -> Size {
  require slot < @segment_count and @has_room_for(number + 1)

  @index_block(slot) + @layout.segment_blocks - 1 - number
}

// The block that holds the byte at `offset` in a segment's sound.
pub fn Geometry.sound_block(self, slot: Size, offset: Size) -> Size {
  require slot < @segment_count and offset < @sound_size()

  @index_block(slot) + 1 + offset / @block_size
}

fn first_segment_block(layout: Layout) -> Size {
  1 + Int(layout.max_channels) + Int(layout.max_incidents)
}

fn missed_blocks(layout: Layout, keeps_missed_time: Bool) -> Size {
  if keeps_missed_time { layout.max_channels } else { 0 }
}

// A segment's sound can't land on any record, or in another segment.
pub proof fn sound_stays_in_its_segment(geometry: Geometry, slot: Size, offset: Size, other: Size) {
  require slot < geometry.segment_count and other < geometry.segment_count
  require offset < geometry.sound_size()
  claim geometry.sound_block(slot, offset) > geometry.index_block(slot)
  claim if slot < other {
    geometry.sound_block(slot, offset) < geometry.index_block(other)
  }

  claim geometry.index_block(slot)
    > Int(geometry.layout.max_channels) + geometry.layout.max_incidents
}
