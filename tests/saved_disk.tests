// Disks in each version of the format, worked out from the comments in core/ and not by the
// recorder. Every other test reads what the same code wrote, so it can't see the format change.

import codec
import crc
import recorder { ChannelInfo, Incident, Layout, Piece, Recorder, Span }
import sha256
import ../core/volume { Volume }
import ../disk { BlockDevice, SimulatedDisk }
import ./helpers {
  add_radio, chatter, missed, radio_frame, radio_frames, recycled, remount, silence, sound, speak,
  speech, talk,
}

// Each block goes on with zeros. A record's checksum, size and clock come before the first space.
const first_format_blocks: List<Text> = [
  // The superblock
  "9975493e20000000e803000000000000 5245434f52445231 40000000 0b00000000000000"
    + " 02000000 02000000 02000000",

  // Two channels
  "12829e5d21000000e803000000000000 02000000 4d00000000000000 e803000000000000"
    + " e803000000000000 746f776572",
  "e8f0281d22000000b004000000000000 01000000 0500000000000000 ed03000000000000"
    + " fc03000000000000 67726f756e64",

  // An unused incident, and one in use
  "4080cda100000000e803000000000000",
  "691859991a0000001405000000000000 f303000000000000 1a04000000000000 01 676f2d61726f756e64",

  // A segment with two runs, a recycled one, and one that follows recycled time
  "1173f3bc24000000e204000000000000 00000000 e803000000000000 f203000000000000 02000000"
    + " 1004000000000000 01000000",
  "616162626363",
  "55a6a2a500000000b004000000000000",
  "6f6c64",
  "d29e189b18000000e204000000000000 01000000 fc03000000000000 4c04000000000000 03000000",
  "78797a",
]

fn unhex(hex: Str) -> List<u8> {
  codec.from_hex(hex.replace(" ", "")) else panic("it's in hex")
}

fn block_of_64_bytes(hex: Str) -> List<u8> {
  var bytes = unhex(hex)
  bytes.grow_to(64, 0)
  bytes
}

fn put_64_byte_blocks(hexes: [Text]) {
  for block, hex in hexes {
    expect BlockDevice.write(block, block_of_64_bytes(hex)) is :done
  }
}

test "a disk in the first format still mounts and plays" with BlockDevice = SimulatedDisk(64, 11) {
  put_64_byte_blocks(first_format_blocks)
  recorder = Recorder.mount()
  [tower, ground] = recorder.channel_ids() else panic("the disk has two channels")
  expect (recorder.now(), recorder.segment_count(), recorder.free_segments()) == (1300, 3, 1)
  expect recorder.channel_info(tower)
    == ChannelInfo { name: "tower", frame_size: 2, history: 77, start: 1000, end: 1041 }
  expect recorder.channel_info(ground)
    == ChannelInfo { name: "ground", frame_size: 1, history: 5, start: 1005, end: 1103 }
  expect recorder.incidents()
    == [Incident { name: "go-around", span: Span { start: 1011, end: 1050 }, channels: [tower] }]

  expect recorder.play(tower, 1000, 1041)
    == [silence(1000, 1010), sound(1010, "aabb", 2), silence(1012, 1040), sound(1040, "cc", 2)]
  expect recorder.play(ground, 1005, 1300)
    == [recycled(1005, 1020), silence(1020, 1100), sound(1100, "xyz"), silence(1103, 1300)]
}

// The first two versions give this four segments in the default layout.
fn older_disk() -> SimulatedDisk { SimulatedDisk(4096, 1537) }

fn put_older_format(magic: Str) {
  for block in 1..1281 { put_4k_record(block, 0, []) }
  for block in 1281..1537 by 64 { put_4k_record(block, 0, []) }
  put_4k_record(0, 0, concat([
    magic,
    unhex("00100000 0106000000000000 40000000 00010000 00040000"),
  ]))
}

fn put_4k_blocks(block: Size, take bytes: List<u8>) {
  bytes.grow_to(bytes.size.round_up(4096), 0)
  expect BlockDevice.write(block, bytes) is :done
}

fn put_4k_record(block: Size, now: u64, payload: [u8]) {
  body = concat([u32(payload.size).le_bytes(), now.le_bytes(), payload])
  put_4k_blocks(block, concat([crc.crc32c(u32(block), body).le_bytes(), body]))
}

// A segment that covers the time from `start`, and has a frame at every even tick before `end`.
fn put_chatter(block: Size, now: u64, start: Size, end: Size) {
  var index = concat([u32(0).le_bytes(), u64(start).le_bytes()]), frames = List<u8>()
  for tick in start.round_up(2)..end by 2 {
    index.put_le64(u64(tick))
    index.put_le32(1)
    frames.append(radio_frame(tick))
  }

  put_4k_record(block, now, index)
  put_4k_blocks(block + 1, frames)
}

// What the first version wrote for every even tick before 1,000, and an incident from 600 to 800.
fn put_first_version_chatter() {
  put_older_format("RECORDR1")
  put_4k_record(1, 0, concat([unhex("14000000 0000000000000040"), [0; 16], "radio"]))
  put_4k_record(257, 999, concat([
    unhex("5802000000000000 2003000000000000 01"),
    [0; 31],
    "squelch",
  ]))
  put_chatter(1281, 679, 0, 678)
  put_chatter(1345, 999, 677, 1000)
}

test "a first-format disk of short bursts keeps its incident, and takes more sound"
    with BlockDevice = older_disk() {
  put_first_version_chatter()

  // This is the hash of the disk that the first version itself wrote.
  expect codec.hex(sha256.sha256(BlockDevice.bytes))
    == "cb23bbce8700debae6a0f5635c3f887cc8e333883144324303433a9ff261646f"

  var recorder = Recorder.mount()
  radio = recorder.channel_ids()[0]
  incident = Incident { name: "squelch", span: Span { start: 600, end: 800 }, channels: [radio] }
  expect recorder.incidents() == [incident]
  recorder.advance_to(1000)
  expect recorder.play(radio, 0, 1000) == chatter(0, 1000)

  speak(edit recorder, radio, 1000)
  recorder.advance_to(1002)
  remount(edit recorder)
  expect recorder.play(radio, 0, 1002) == chatter(0, 1002) and recorder.incidents() == [incident]
}

test "a first-format disk isn't held to that format's limit on pauses"
    with BlockDevice = older_disk() {
  put_first_version_chatter()
  var recorder = Recorder.mount()
  radio = recorder.channel_ids()[0]
  for tick in 1000..48_000 by 2 { speak(edit recorder, radio, tick) }
  recorder.advance_to(48_000)
  remount(edit recorder)
  expect recorder.play(radio, 0, 48_000) == chatter(0, 48_000)
}

test "a second-format disk plays as it did, keeps its incident, and takes more sound"
    with BlockDevice = older_disk() {
  put_older_format("RECORDR2")
  for number, name in ["tower", "guard"] {
    put_4k_record(1 + number, 0, concat([unhex("14000000 0000000000000040"), [0; 16], name]))
  }

  times = unhex("6400000000000000 c800000000000000")
  put_4k_record(257, 1000, concat([times, [1], [0; 31], "go-around"]))
  put_4k_record(1281, 1000, concat([[0; 20], u32(500).le_bytes()]))
  put_4k_blocks(1282, radio_frames(0, 500))

  // This is the hash of the disk that the second version itself wrote.
  expect codec.hex(sha256.sha256(BlockDevice.bytes))
    == "7be2c3a66a7853180aa3d995d07fb20e127893981927cf39bf4ccc74b7b870a9"

  var recorder = Recorder.mount()
  tower = recorder.channel_ids()[0]
  incident = Incident { name: "go-around", span: Span { start: 100, end: 200 }, channels: [tower] }
  expect recorder.incidents() == [incident] and recorder.segment_count() == 4
  played = [sound(0, radio_frames(0, 500), 20), silence(500, 1000)]
  expect recorder.play(tower, 0, 1000) == played

  speak(edit recorder, tower, 2000)
  remount(edit recorder)
  expect recorder.incidents() == [incident] and recorder.segment_count() == 4
  expect recorder.play(tower, 0, 1000) == played
  expect recorder.play(tower, 1000, 2001)
    == [silence(1000, 2000), sound(2000, radio_frame(2000), 20)]
}

const second_format_blocks: List<Text> = [
  // The superblock and a channel
  "a956e314200000000000000000000000 5245434f52445232 40000000 0600000000000000 04000000"
    + " 01000000 00000000",
  "7ec04d44210000000000000000000000 01000000 0000000000000000 0000000000000000"
    + " 0000000000000000 746f776572",

  // A segment's latest index, its sound, its second index and its first
  "351e82ed180000006400000000000000 00000000 3d00000000000080 4600000000000000 01000000",
  "61626364656667",
  "8c644253300000006400000000000000 00000000 1f00000000000080 2800000000000000 01000000"
    + " 3200000000000000 01000000 3c00000000000000 01000000",
  "d09c7bc1300000006400000000000000 00000000 0000000000000000 0a00000000000000 01000000"
    + " 1400000000000000 01000000 1e00000000000000 01000000",
]

test "a second-format disk is still written in that format"
    with BlockDevice = SimulatedDisk(64, 6) {
  put_64_byte_blocks(second_format_blocks[..1])
  var volume = Volume.open()
  for block in [1, 2] { volume.write_record(block, []) }

  var recorder = Recorder.mount()
  expect not recorder.keeps_missed_time()
  tower = recorder.add_channel("tower", 0)
  recorder.advance_to(100)
  for position, letter in "abcdefg".bytes { recorder.write(tower, 10 + 10 * position, [letter]) }
  recorder.sync()

  // The superblock now has the clock of the sync, and so another checksum.
  expect BlockDevice.bytes[16..64] == block_of_64_bytes(second_format_blocks[0])[16..]
  for block in 1..second_format_blocks.size {
    expect BlockDevice.bytes.chunk(block, 64) == block_of_64_bytes(second_format_blocks[block])
  }
}

test "a second-format segment with three indexes plays" with BlockDevice = SimulatedDisk(64, 6) {
  put_64_byte_blocks(second_format_blocks)
  recorder = Recorder.mount()
  var expected: List<Piece> = [silence(0, 10)]
  for position, letter in "abcdefg".bytes {
    at = 10 + 10 * position
    expected.extend([sound(at, [letter]), silence(at + 1, at + 10)])
  }

  expect recorder.play(recorder.channel_ids()[0], 0, 80) == expected
}

test "an older disk has no missed time until it's formatted" with BlockDevice = older_disk() {
  put_older_format(each("RECORDR1", "RECORDR2"))
  var older = Recorder.mount()
  tower = older.add_channel("tower", 0)
  older.advance_to(10)
  older.report_missed(tower, 0, 10)
  older.sync()
  expect older.play(tower, 0, 10) == [silence(0, 10)] and not Recorder.mount().keeps_missed_time()

  _ = Recorder.format(Layout { max_channels: 100 })
  expect Recorder.mount().keeps_missed_time() and Recorder.mount().segment_count() == 4
}

test "a mark on time before a channel was added is partly missed on an older disk too"
    with BlockDevice = older_disk() {
  put_older_format(each("RECORDR1", "RECORDR2"))
  var recorder = Recorder.mount()
  recorder.advance_to(1000)
  guard = recorder.add_channel("guard", 0)
  expect recorder.mark_incident("a tick early", 999, 1100, [guard]) == :partly_missed
  expect recorder.mark_incident("to come", 1000, 1100, [guard]) == :whole
}

test "a stretch of an older disk can be cleared" with BlockDevice = older_disk() {
  put_older_format(each("RECORDR1", "RECORDR2"))
  var recorder = Recorder.mount()
  tower = add_radio(edit recorder, "tower")
  _ = add_radio(edit recorder, "guard")
  recorder.advance_to(60_000)
  talk(edit recorder, tower, 0, 40_000)

  expect recorder.clear(tower, 10_000, 39_000) == 2 and recorder.free_segments() == 2
  played = [
    speech(0, 12_902),
    recycled(12_902, 38_706),
    speech(38_706, 40_000),
    silence(40_000, 60_000),
  ]
  expect recorder.play(tower, 0, 60_000) == played
  expect recorder.clear(tower, 10_000, 39_000) == 0
  expect recorder.mark_incident("drill", 38_000, 39_000, [tower]) == :partly_recycled

  remount(edit recorder)
  expect recorder.play(tower, 0, 60_000) == played and not recorder.keeps_missed_time()
}

test "a clear on an older disk outlives a power cut" with BlockDevice = older_disk() {
  put_older_format(each("RECORDR1", "RECORDR2"))
  var recorder = Recorder.mount()
  tower = add_radio(edit recorder, "tower")
  recorder.advance_to(1000)
  talk(edit recorder, tower, 100, 200)
  expect recorder.clear(tower, 0, 1000) == 1

  BlockDevice.cut_power(each(0..4))
  expect Recorder.mount().play(tower, 0, 1000) == [recycled(0, 200), silence(200, 1000)]
}

const third_format_blocks: List<Text> = [
  // The superblock and a channel
  "1d0bfd2f300000006400000000000000 5245434f52445233 40000000 0500000000000000"
    + " 02000000 01000000 00000000 0500000000000000 1c00000000000000",
  "040c62db210000000500000000000000 01000000 0000000000000000 0500000000000000"
    + " 0500000000000000 746f776572",

  // A segment, and two stretches of missed time
  "de525e88180000006400000000000000 00000000 0500000000000000 1e00000000000000 03000000",
  "616263",
  "357b353c200000006400000000000000 0a00000000000000 1400000000000000 1900000000000000"
    + " 2800000000000000",
]

test "missed time is written in the third format, and mounts"
    with BlockDevice = SimulatedDisk(64, 5) {
  var recorder = Recorder.format(Layout { segment_blocks: 2, max_channels: 1, max_incidents: 0 }, 5)
  tower = recorder.add_channel("tower", 0)
  recorder.advance_to(100)
  recorder.report_missed(tower, 10, 20)
  recorder.report_missed(tower, 25, 40)
  recorder.write(tower, 30, "abc")
  recorder.sync()

  for block, hex in third_format_blocks {
    expect BlockDevice.bytes.chunk(block, 64) == block_of_64_bytes(hex)
  }

  expect Recorder.mount().play(tower, 10, 100) == [
    missed(10, 20),
    silence(20, 25),
    missed(25, 30),
    sound(30, "abc"),
    missed(33, 40),
    silence(40, 100),
  ]
}
