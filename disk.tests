test "blocks read back as they were written, and requests are counted" {
  var disk = SimulatedDisk(2, 4), blocks = [u8(9); 6]
  with BlockDevice = edit disk {
    expect BlockDevice.shape() == Shape { block_size: 2, block_count: 4 }
    expect BlockDevice.write(2, [1, 2, 3, 4]) is :done
    expect BlockDevice.read(1, edit blocks) is :done
  }

  expect blocks == [0, 0, 1, 2, 3, 4]
  expect disk.counts == Counts { reads: 1, writes: 1, blocks_written: 2 }
}

test "a power cut keeps what was synced, and any mix of the blocks written since" {
  var outcomes = Set<List<u8>>()
  for seed in 0..100 {
    var disk = SimulatedDisk(1, 3)
    with BlockDevice = edit disk {
      expect BlockDevice.write(0, [1, 1, 1]) is :done and BlockDevice.sync() is :done
      expect BlockDevice.write(1, [2, 2]) is :done and BlockDevice.write(2, [3]) is :done
    }

    disk.cut_power(seed)
    outcomes.add(disk.bytes)
  }

  expect outcomes.keys().sorted()
    == [[1, 1, 1], [1, 1, 2], [1, 1, 3], [1, 2, 1], [1, 2, 2], [1, 2, 3]]
}

test "a failing disk refuses every request until it's repaired" {
  var disk = SimulatedDisk(1, 1)
  disk.fail_after(1)
  with BlockDevice = edit disk {
    expect BlockDevice.write(0, [1]) is :done
    expect BlockDevice.write(0, [2]) is :failed and BlockDevice.sync() is :failed
  }

  disk.repair()
  with BlockDevice = edit disk { expect BlockDevice.sync() is :done }
  expect disk.bytes == [1]
}
