// A disk in version 1 of the format, worked out from the comments in core/ and not by the recorder.
// Every other test reads what the same code wrote, so it can't see the format change.

import codec
import recorder { ChannelInfo, Incident, Recorder, Span }
import ../disk { BlockDevice, SimulatedDisk }
import ./helpers { recycled, silence, sound }

// Each block goes on with zeros. A record's checksum, size and clock come before the first space.
const blocks: List<Text> = [
  // The superblock
  "9975493e20000000e803000000000000 5245434f52445231 40000000 0b00000000000000"
    + " 02000000 02000000 02000000",

  // Two channels
  "12829e5d21000000e803000000000000 02000000 4d00000000000000 e803000000000000"
    + " e803000000000000 746f776572",
  "e8f0281d22000000b004000000000000 01000000 0500000000000000 ed03000000000000"
    + " fc03000000000000 67726f756e64",

  // An unused incident, and one in use
  "4080cda100000000e803000000000000",
  "691859991a0000001405000000000000 f303000000000000 1a04000000000000 01 676f2d61726f756e64",

  // A segment with two runs, a recycled one, and one that follows recycled time
  "1173f3bc24000000e204000000000000 00000000 e803000000000000 f203000000000000 02000000"
    + " 1004000000000000 01000000",
  "616162626363",
  "55a6a2a500000000b004000000000000",
  "6f6c64",
  "d29e189b18000000e204000000000000 01000000 fc03000000000000 4c04000000000000 03000000",
  "78797a",
]

test "a disk in the first format still mounts and plays" with BlockDevice = SimulatedDisk(64, 11) {
  for block, hex in blocks {
    var bytes = codec.from_hex(hex.replace(" ", "")) else panic("the blocks are in hex")
    bytes.grow_to(64, 0)
    expect BlockDevice.write(block, bytes) is :done
  }

  recorder = Recorder.mount()
  [tower, ground] = recorder.channel_ids() else panic("the disk has two channels")
  expect (recorder.now(), recorder.segment_count(), recorder.free_segments()) == (1300, 3, 1)
  expect recorder.channel_info(tower)
    == ChannelInfo { name: "tower", frame_size: 2, history: 77, start: 1000, end: 1041 }
  expect recorder.channel_info(ground)
    == ChannelInfo { name: "ground", frame_size: 1, history: 5, start: 1005, end: 1103 }
  expect recorder.incidents()
    == [Incident { name: "go-around", span: Span { start: 1011, end: 1050 }, channels: [tower] }]

  expect recorder.play(tower, 1000, 1041)
    == [silence(1000, 1010), sound(1010, "aabb", 2), silence(1012, 1040), sound(1040, "cc", 2)]
  expect recorder.play(ground, 1005, 1300)
    == [recycled(1005, 1020), silence(1020, 1100), sound(1100, "xyz"), silence(1103, 1300)]
}
