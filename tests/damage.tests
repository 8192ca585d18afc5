// Damages one record of a used disk. A mount has to name that block, or else lose nothing. Above
// all it mustn't say :not_formatted, since a caller answers that by erasing the disk.

import random
import recorder { Incident, Piece, Recorder }
import ../disk { BlockDevice, SimulatedDisk }
import ./scenario { Hold, Setup, any_setup, tiny }

fn used_disk(setup: Setup) -> SimulatedDisk {
  var disk = setup.new_disk()
  with BlockDevice = edit disk {
    var recorder = setup.new_recorder()
    recorder.advance_to(setup.epoch + 10)
    recorder.report_missed(recorder.channel_ids()[0], setup.epoch + 1, setup.epoch + 8)
    setup.write(edit recorder, 0, 3, 4)
    _ = setup.mark(edit recorder, "0", Hold { start: 2, end: 5, channels: [0] })
  }

  disk
}

// The blocks of the superblock, the channels, the incidents, the indexes and the missed time,
// whether or not they're in use.
fn record_blocks(setup: Setup) -> List<Int> {
  tables = 1 + Int(setup.layout.max_channels) + setup.layout.max_incidents
  List.filled_by(tables, block => block)
    + List.filled_by(setup.segment_count, slot => tables + slot * setup.layout.segment_blocks)
    + List.filled_by(setup.layout.max_channels, number => setup.block_count() - 1 - number)
}

fn contents(recorder: Recorder) -> (List<Incident>, List<List<Piece>>) {
  channels = recorder.channel_ids()
    .map(id => recorder.play(id, recorder.channel_info(id).start, recorder.now()))
  (recorder.incidents(), channels)
}

fn expect_named_or_harmless(disk: SimulatedDisk, block: Size, change: fn(edit [u8])) {
  with BlockDevice = copy disk {
    before = contents(Recorder.mount())
    var bytes = List.filled(BlockDevice.shape().block_size, u8(0))
    expect BlockDevice.read(block, edit bytes) is :done
    change(edit bytes)
    expect BlockDevice.write(block, bytes) is :done

    recorder = Recorder.mount() catch problem {
      expect problem == :damaged(block)
      return
    }

    expect contents(recorder) == before
  }
}

test "a flipped bit in any record is named or harmless" {
  (disk, block) = (used_disk(tiny), each(record_blocks(tiny)))
  for bit in 0..8 * tiny.block_size {
    expect_named_or_harmless(disk, block, (edit bytes) => { bytes[bit / 8] ^= u8(1 << (bit % 8)) })
  }
}

test "a record that's wiped or scrambled is named or harmless, on any disk" (seed: Int) {
  var rng = random.new(seed)
  setup = any_setup(seed)
  disk = used_disk(setup)
  for block in record_blocks(setup) {
    for byte in [u8(0), 255] {
      expect_named_or_harmless(disk, block, (edit bytes) => bytes.fill(byte))
    }

    start = rng.below(setup.block_size)
    noise = rng.bytes(1 + rng.below(setup.block_size - start))
    expect_named_or_harmless(disk, block, (edit bytes) => {
      bytes[start..start + noise.size].copy_from(noise)
    })
  }
}

test "a disk that was never formatted isn't called damaged" (seed: Int) {
  var rng = random.new(seed)
  (block_size, block_count) = (1 + rng.below(200), rng.below(4))
  with BlockDevice = SimulatedDisk(block_size, block_count) {
    expect Recorder.mount() fails :not_formatted
    expect BlockDevice.write(0, rng.bytes(block_size * block_count)) is :done
    expect Recorder.mount() fails :not_formatted
  }
}
