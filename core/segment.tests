import ../disk { BlockDevice, SimulatedDisk }
import ./directory { read_index }
import ./geometry { Layout }

// Each segment has room for 192 bytes of sound in three runs, or 128 bytes in six.
const layout = Layout { segment_blocks: 4, max_channels: 1, max_incidents: 0 }

with BlockDevice = SimulatedDisk(64, 11)

fn counting(start: Size, end: Size) -> List<u8> { List.filled_by(end - start, i => u8(start + i)) }

test "sound reads back, wherever a write or a read meets the edge of a block" {
  var volume = Volume.format(layout, 0), segment = OpenSegment.new(1, 0, 1, 0)
  split = each(1, 63, 64, 65, 128)
  size = each(129, 191, 192)
  segment.append(edit volume, Span { start: 0, end: split }, counting(0, split))
  segment.append(edit volume, Span { start: split, end: size }, counting(split, size))

  for start in 0..size {
    expect segment.read_sound(volume, start, size) == counting(start, size)
    expect segment.read_sound(volume, 0, start + 1) == counting(0, start + 1)
  }

  index_block = volume.geometry.index_block(1)
  expect volume.read_record(index_block).payload.is_empty()
  segment.write_partial_block(edit volume)
  segment.write_index(edit volume)
  expect read_index(volume, index_block, 0) == segment.index
  expect read_saved_sound(volume, 1, 3, size) == counting(3, size)
}

test "a segment holds whole frames, and a pause after a full index costs it a block" {
  var volume = Volume.format(layout, 0), segment = OpenSegment.new(0, 0, 5, 0)
  expect segment.room_at(volume, 0) == 38
  for start in [0, 10, 20] {
    segment.append(edit volume, Span { start, end: start + 1 }, counting(0, 5))
  }

  expect segment.room_at(volume, 21) == 35 and segment.room_at(volume, 22) == 22

  // Once the sound has reached the last block, there's none for another index.
  segment.append(edit volume, Span { start: 21, end: 44 }, counting(0, 115))
  expect segment.room_at(volume, 44) == 12 and segment.room_at(volume, 45) == 0
}
