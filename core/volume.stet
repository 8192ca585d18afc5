// The recorder's only way to the disk.
//
// Everything but sound is kept in records of one block each, so a power cut leaves a record either
// as it was or as it was meant to be. A record is:
//
//     CRC-32C: u32 | size of the payload: u32 | the clock when it was written: u64 | payload
//
// Numbers are little-endian. An empty payload marks a channel, incident or segment as unused.
//
// The superblock's clock is that of the sync that wrote it, and its payload is:
//
//     magic | block size: u32 | blocks: u64 | the layout: 3 u32s | previous sync: u64 | ticks: u64

import crc
import ../disk { BlockDevice, BlockSize, Shape }
import ./geometry { Geometry, Layout, min_block_size, superblock }
import ./problem { Problem }
import ./time { Tick }

const header_size = 16

// The last character is the version of the format.
const magic = "RECORDR3"

// The second version had no missed time. A disk stays in it until it's formatted again.
const second_magic = "RECORDR2"

// The first version had one index for each segment, and is otherwise the same as the second.
const first_magic = "RECORDR1"

pub type Volume {
  pub readonly geometry: Geometry,

  // Every record carries this, so whatever survives a power cut brings along a clock that was
  // late enough to allow it.
  pub now: Tick,

  // The clock at the last sync, which is where downtime starts after a mount.
  pub readonly last_sync: Tick,
  checkpoint: Checkpoint?,

  // After a failed write, nobody knows what the disk holds.
  pub readonly has_failed: Bool = false,
  has_unsynced_writes: Bool = true,
}

// A sync sends the superblock along with the indexes, to save waiting for the disk a third time. So
// a power cut can keep it and lose one of them. A mount can tell, because the channels then have
// fewer ticks than this in all, and it goes back to the sync before.
data Checkpoint { previous_sync: Tick, recorded_ticks: u64 }

// Older formats have no checkpoint.
data Superblock { shape: Shape, layout: Layout, checkpoint: Checkpoint? }

pub data Record { now: Tick, payload: List<u8> }

// Makes an empty volume. If it's interrupted, the disk is left as it was, or isn't formatted.
pub fn Volume.format(layout: Layout, now: Tick) -> Volume {
  geometry = Geometry.new(BlockDevice.shape(), layout)
  checkpoint = Checkpoint { previous_sync: now, recorded_ticks: 0 }
  var volume = Volume { geometry, now, last_sync: now, checkpoint }
  volume.write_record(superblock, [])
  volume.sync()

  for block in superblock + 1..geometry.index_block(0) { volume.write_record(block, []) }
  for slot in 0..geometry.segment_count { volume.write_record(geometry.index_block(slot), []) }
  for number in 0..geometry.missed_blocks() {
    volume.write_record(geometry.missed_block(number), [])
  }

  volume.sync()

  volume.write_superblock()
  volume.sync()
  volume
}

pub fn Volume.open() -> Volume {
  shape = BlockDevice.shape()
  if shape.block_size < min_block_size or shape.block_count == 0 { fail Problem.not_formatted }

  // A caller answers :not_formatted by erasing the disk, so damage mustn't pass for that.
  var bytes = List.filled(shape.block_size, u8(0))
  read_disk(superblock, edit bytes)
  record = decode_record(superblock, bytes) else {
    if was_formatted(shape, bytes) { fail Problem.damaged(superblock) }
    fail Problem.not_formatted
  }

  // An interrupted format leaves it empty.
  if record.payload.is_empty() { fail Problem.not_formatted }
  saved = decode_superblock(record.payload) else fail Problem.damaged(superblock)

  // On a disk that had been cut short, the missing segments would pass for recycled time.
  if shape != saved.shape { fail Problem.wrong_size }
  geometry = Geometry.new(shape, saved.layout, keeps_missed_time: saved.checkpoint is not none)
  var volume = Volume {
    geometry,
    now: record.now,
    last_sync: record.now,
    checkpoint: saved.checkpoint,
  }

  // The last program may have left writes in the disk's cache. They have to be safe before
  // anything is built on them.
  volume.sync()
  volume
}

// Whether a first block that isn't a record was once a superblock. Even if nothing is left of it,
// the next block tells, since that's a record in every layout.
fn was_formatted(shape: Shape, first_block: [u8]) -> Bool {
  require first_block.size >= header_size

  if after_magic(first_block[header_size..]) is not none { return true }
  if shape.block_count < 2 { return false }

  var bytes = List.filled(shape.block_size, u8(0))
  read_disk(superblock + 1, edit bytes)
  decode_record(superblock + 1, bytes) is not none
}

// Writes the clock as that of the last sync. It's given how many ticks the channels have recorded,
// or none if that's too many to count.
pub fn Volume.write_clock(edit self, recorded_ticks: u64?) {
  if @last_sync == @now { return }

  // With no count for a mount to check, the indexes have to be safe first.
  if recorded_ticks is none { @sync() }
  if @checkpoint is not none {
    @checkpoint = Checkpoint { previous_sync: @last_sync, recorded_ticks: recorded_ticks else 0 }
  }

  @last_sync = @now
  @write_superblock()
}

// Forgets the last sync if a mount found fewer ticks than it was saving, and returns whether it
// did.
pub fn Volume.discard_torn_sync(edit self, recorded_ticks: u64?) -> Bool {
  checkpoint = @checkpoint else return false
  is_torn = recorded_ticks is some(found) and found < checkpoint.recorded_ticks
  if is_torn { @last_sync = checkpoint.previous_sync }
  is_torn
}

fn Volume.write_superblock(edit self) {
  shape = Shape { block_size: @geometry.block_size, block_count: @geometry.block_count }
  saved = Superblock { shape, layout: @geometry.layout, checkpoint: @checkpoint }
  @write_record(superblock, encode_superblock(saved))
}

fn encode_superblock(saved: Superblock) -> List<u8> {
  claim decode_superblock(result) == saved

  (shape, layout) = (saved.shape, saved.layout)
  var payload = if saved.checkpoint is none { copy second_magic.bytes } else { copy magic.bytes }
  payload.put_le32(u32(shape.block_size))
  payload.put_le64(u64(shape.block_count))
  payload.put_le32(layout.segment_blocks)
  payload.put_le32(layout.max_channels)
  payload.put_le32(layout.max_incidents)
  if saved.checkpoint is some(checkpoint) {
    payload.put_le64(u64(checkpoint.previous_sync))
    payload.put_le64(checkpoint.recorded_ticks)
  }

  payload
}

fn decode_superblock(payload: [u8]) -> Superblock? {
  fields = try after_magic(payload)
  block_size = try BlockSize.of(try fields.le32(0))
  block_count = try Size.of(try fields.le_i64(4))
  segment_blocks = try fields.le32(12)
  if segment_blocks < 2 { return none }

  layout = Layout {
    segment_blocks,
    max_channels: try fields.le32(16),
    max_incidents: try fields.le32(20),
  }

  shape = Shape { block_size, block_count }
  if not payload.starts_with(magic) { return Superblock { shape, layout, checkpoint: none } }

  checkpoint = Checkpoint {
    previous_sync: try Tick.of(try fields.le_i64(24)),
    recorded_ticks: try fields.le64(32),
  }

  Superblock { shape, layout, checkpoint }
}

fn after_magic(payload: [u8]) -> [u8]? {
  payload.strip_prefix(magic)
    else payload.strip_prefix(second_magic)
    else payload.strip_prefix(first_magic)
}

pub fn Volume.payload_limit(self) -> Size { @geometry.block_size - header_size }

pub fn Volume.write_record(edit self, block: Size, payload: [u8]) {
  require block < @geometry.block_count and payload.size <= @payload_limit()
  claim if succeeds { @has_failed == old @has_failed } else { fails :disk_failed and @has_failed }

  @write_blocks(block, encode_record(block, @geometry.block_size, @now, payload))
}

pub fn Volume.read_record(self, block: Size) -> Record {
  require block < @geometry.block_count

  var bytes = List.filled(@geometry.block_size, u8(0))
  @read_blocks(block, edit bytes)
  decode_record(block, bytes) else fail Problem.damaged(block)
}

// Returns a record's payload, and brings the clock up to the time when it was written.
pub fn Volume.recover_record(edit self, block: Size) -> List<u8> {
  require block < @geometry.block_count
  claim if succeeds { result.size <= @payload_limit() }

  Record { now, payload } = @read_record(block)
  @now = max(@now, now)
  payload
}

fn encode_record(block: Size, block_size: BlockSize, now: Tick, payload: [u8]) -> List<u8> {
  require header_size + payload.size <= block_size
  claim result.size == block_size
  claim decode_record(block, result) is some(record)
    and record.now == now
    and record.payload == payload

  var bytes = List.filled(block_size, u8(0))
  bytes.store_le32(4, u32(payload.size))
  bytes.store_le64(8, u64(now))
  bytes[header_size..header_size + payload.size].copy_from(payload)
  bytes.store_le32(0, checksum(block, bytes[4..header_size + payload.size]))
  bytes
}

fn decode_record(block: Size, bytes: [u8]) -> Record? {
  end = header_size + Int(try bytes.le32(4))
  if try bytes.le32(0) != checksum(block, try bytes.slice(4, end)) { return none }
  Record { now: try Tick.of(try bytes.le_i64(8)), payload: copy bytes[header_size..end] }
}

// Starting from the block's number catches a record that was written to the wrong place.
fn checksum(block: Size, bytes: [u8]) -> u32 { crc.crc32c(u32.wrap(block), bytes) }

pub fn Volume.read_blocks(self, first_block: Size, edit into: [u8]) {
  proved require @geometry.has_blocks(first_block, into.size)

  read_disk(first_block, edit into)
}

fn read_disk(first_block: Size, edit into: [u8]) {
  if BlockDevice.read(first_block, edit into) is not :done { fail Problem.disk_failed }
}

pub fn Volume.write_blocks(edit self, first_block: Size, bytes: [u8]) {
  require bytes.size % @geometry.block_size == 0
  proved require @geometry.has_blocks(first_block, bytes.size)
  claim if succeeds { @has_failed == old @has_failed } else { fails :disk_failed and @has_failed }

  @has_unsynced_writes = true
  if BlockDevice.write(first_block, bytes) is not :done {
    @has_failed = true
    fail Problem.disk_failed
  }
}

// Makes every earlier write safe, before any later one.
pub fn Volume.sync(edit self) {
  claim if succeeds { @has_failed == old @has_failed } else { fails :disk_failed and @has_failed }

  if not @has_unsynced_writes { return }
  if BlockDevice.sync() is not :done {
    @has_failed = true
    fail Problem.disk_failed
  }

  @has_unsynced_writes = false
}
