// Records that have a good checksum and bad contents, as a faulty program might leave.

import recorder { Layout, Recorder }
import ../core/volume { Volume }
import ../disk { BlockDevice, SimulatedDisk }
import ./helpers { layout, tiny_disk, tone }

// The superblock, two channels, an incident, three indexes and missed time are in these blocks.
const records = [0, 1, 2, 4, 7, 10, 13, 19]

fn used_disk() -> SimulatedDisk {
  var disk = tiny_disk(4)
  with BlockDevice = edit disk {
    var recorder = Recorder.format(layout)
    tower = recorder.add_channel("tower", 10)
    ground = recorder.add_channel("ground", 0, frame_size: 2)
    recorder.advance_to(500)
    for at in [5, 150, 400] { recorder.report_missed(tower, at, at + 30) }
    for at in [10, 100, 200] { recorder.write(tower, at, tone(70)) }
    recorder.write(ground, 5, tone(10))
    _ = recorder.mark_incident("drill", 20, 30, [tower, ground])
  }

  disk
}

// Two segments of eight bursts each. Their indexes are in these blocks, in order of time.
const chatter_indexes = [5, 4, 2, 9, 8, 6]

fn chatter_disk() -> SimulatedDisk {
  var disk = SimulatedDisk(64, 15)
  with BlockDevice = edit disk {
    var recorder = Recorder.format(Layout { segment_blocks: 4, max_channels: 1, max_incidents: 0 })
    tower = recorder.add_channel("tower", 10)
    recorder.advance_to(500)
    for at in 0..160 by 10 { recorder.write(tower, at, tone(8)) }
    recorder.sync()
  }

  disk
}

fn rewrite(block: Size, change: fn(edit List<u8>)) {
  var volume = Volume.open()
  var payload = volume.recover_record(block)
  change(edit payload)
  volume.write_record(block, payload)
}

fn use_everything(edit recorder: Recorder) {
  for incident in recorder.incidents() { _ = recorder.play_incident(incident.name) }
  for id in recorder.channel_ids() {
    info = recorder.channel_info(id)
    _ = recorder.play(id, info.start, recorder.now())
    recorder.advance_to(recorder.now() + 100)
    recorder.write(id, info.end, tone(100 * info.frame_size)) catch :full {}
  }

  recorder.sync()
}

fn expect_refused_or_working(disk: SimulatedDisk, block: Size) {
  for at in 0..48 {
    for bits in [u8(0), 1, 2, 16, 128] {
      with BlockDevice = copy disk {
        rewrite(block, (edit payload) => {
          if bits == 0 { payload.truncate(at) } else if at < payload.size { payload[at] ^= bits }
        })

        var recorder = Recorder.mount() catch problem {
          // An empty superblock is what an interrupted format leaves.
          if block == 0 and at == 0 and bits == 0 {
            expect problem is :not_formatted
          } else {
            expect problem is :damaged(_)
              | :wrong_size
              | :disk_too_small
              | :blocks_too_small
              | :segments_too_large
          }

          continue
        }

        expect use_everything(edit recorder) succeeds
      }
    }
  }
}

test "a changed or shortened record is refused at the mount, or else the disk works" {
  expect_refused_or_working(used_disk(), each(records))
}

test "a segment with one of several indexes changed is refused at the mount, or else it works" {
  expect_refused_or_working(chatter_disk(), each(chatter_indexes))
}

test "a mount names a damaged index, wherever it is in its segment"
    with BlockDevice = chatter_disk() {
  block = each(chatter_indexes)
  BlockDevice.damage(block * 64 + 30, 1)
  expect Recorder.mount() fails :damaged(block)
}

test "an index in another's place is neither mounted nor played" with BlockDevice = chatter_disk() {
  (number, other) = (each(0..3), each(0..6))
  if number == other { return }

  (recorder, block) = (Recorder.mount(), chatter_indexes[number])
  misplaced = Volume.open().read_record(chatter_indexes[other]).payload
  rewrite(block, (edit payload) => { payload = misplaced })
  expect recorder.seek(recorder.channel_ids()[0], 30 * number) fails :damaged(block)

  // Each of a segment's full indexes was once its latest, so a mount can't tell one in that place.
  if number < 2 or other > 2 { expect Recorder.mount() fails :damaged(_) }
}

test "two segments can't hold the same time" with BlockDevice = used_disk() {
  first = Volume.open().read_record(7).payload
  rewrite(16, (edit payload) => payload.extend(first))
  expect Recorder.mount() fails :damaged(7 | 16)
}

test "an index that changes under a mounted recorder isn't played" with BlockDevice = used_disk() {
  recorder = Recorder.mount()
  second = Volume.open().read_record(10).payload
  rewrite(7, (edit payload) => { payload = second })
  expect recorder.seek(recorder.channel_ids()[0], 10) fails :damaged(7)
}
