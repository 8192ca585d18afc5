import ../disk { Shape, SimulatedDisk }

const layout = Layout { segment_blocks: 3, max_channels: 2, max_incidents: 1 }

with BlockDevice = SimulatedDisk(64, 13)

test "a formatted disk opens with its layout and its clock" {
  expect Volume.open() fails :not_formatted
  _ = Volume.format(layout, 77)
  volume = Volume.open()
  expect volume.geometry.layout == layout and volume.geometry.segment_count == 2
  expect volume.now == 77
  for block in [1, 2, 3, 4, 7, 11, 12] { expect volume.read_record(block).payload.is_empty() }
}

test "a disk that has changed size isn't opened" {
  _ = Volume.format(layout, 0)
  BlockDevice.shape.answer_next(
    each(Shape { block_size: 64, block_count: 8 }, Shape { block_size: 128, block_count: 13 })
  )
  expect Volume.open() fails :wrong_size
}

test "a layout has to suit the disk" {
  expect Geometry.new(Shape { block_size: 63, block_count: 99 }, layout) fails :blocks_too_small
  expect Geometry.new(
    Shape { block_size: 64, block_count: 9999 },
    Layout { max_channels: 249 },
  ) fails :blocks_too_small
  expect Geometry.new(Shape { block_size: 64, block_count: 8 }, layout) fails :disk_too_small
  expect Geometry.new(Shape { block_size: 64, block_count: 9 }, layout).segment_count == 1
  expect Geometry.new(Shape { block_size: 64, block_count: 7 }, layout, false).segment_count == 1
  expect Geometry.new(
    Shape { block_size: 1 << 31, block_count: 7 },
    layout,
  ) fails :segments_too_large
}

test "a record reads back, unless any bit of it has changed" {
  var volume = Volume.format(layout, 5)
  volume.write_record(2, "tower")
  expect volume.read_record(2) == Record { now: 5, payload: copy "tower".bytes }

  for at in 2 * 64..2 * 64 + header_size + 5 {
    for bit in 0..8 {
      BlockDevice.damage(at, u8(1 << bit))
      expect volume.read_record(2) fails :damaged(2)
      BlockDevice.damage(at, u8(1 << bit))
    }
  }
}

test "a record in the wrong block is damage" {
  var volume = Volume.format(layout, 5), bytes = [u8(0); 64]
  volume.read_blocks(1, edit bytes)
  volume.write_blocks(2, bytes)
  expect volume.read_record(2) fails :damaged(2)
}

test "an interrupted format leaves the old volume, no volume or the new one" {
  var first = Volume.format(layout, 1)
  first.write_record(1, "tower")
  first.sync()

  BlockDevice.fail_after(each(0..12))
  expect Volume.format(layout, 2) fails :disk_failed
  BlockDevice.cut_power(each(0..8))

  volume = Volume.open() catch :not_formatted { return }
  expect volume.read_record(1).payload.size == if volume.now == 1 { 5 } else { 0 }
}

test "an interrupted first format doesn't look like damage" {
  BlockDevice.fail_after(each(0..11))
  expect Volume.format(layout, 0) fails :disk_failed
  BlockDevice.cut_power(each(0..8))
  expect Volume.open() fails :not_formatted
}

test "a disk that can't be read isn't called unformatted" {
  BlockDevice.fail_after(each(0, 1))
  expect Volume.open() fails :disk_failed
}
