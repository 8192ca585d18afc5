// Finds a segment's indexes. It has another for each blockful of runs:
//
//     latest index | sound ->     <- third | second | first full index
//
// A full index is written once, and only counts when a latest index that follows it has been saved.
// So a mount never looks at what a power cut or an earlier segment left in the blocks between.
//
// A segment's directory lists where each full index ends. It's kept in memory, so that a seek reads
// just the one index that has its moment.

import ./geometry { Geometry }
import ./index { Heading, Index, max_runs }
import ./problem { Problem }
import ./time { Tick }
import ./volume { Volume }
import ./index as indexes

// Where one index ends and the next starts, in time and in the segment's sound.
pub data Boundary { tick: Tick, frames: u32 }

// Whether a segment has room for these full indexes, and no sound of theirs comes after the last's.
pub spec fn is_valid(directory: [Boundary], geometry: Geometry) -> Bool {
  geometry.has_room_for(directory.size)
    and every boundary in directory { boundary.frames <= directory[directory.size - 1].frames }
}

pub spec fn are_valid(directories: Map<Size, List<Boundary>>, geometry: Geometry) -> Bool {
  every _, directory in directories { is_valid(directory, geometry) }
}

// What a mount finds of a segment.
pub data Found { start: Tick, directory: List<Boundary>, latest: Index }

// Reads the full indexes that lead up to a segment's latest, which has this payload. They were
// written before it, so their clocks are no later.
pub fn load(volume: Volume, slot: Size, payload: [u8]) -> Found {
  require slot < volume.geometry.segment_count
  claim if succeeds {
    is_valid(result.directory, volume.geometry)
      and result.start < result.latest.end()
      and not result.latest.runs.is_empty()
  }

  damaged = Problem.damaged(volume.geometry.index_block(slot))
  heading = Heading.decode(payload) else fail damaged
  var directory = List<Boundary>(), start = heading.start
  while heading.follows_another and directory.last()?.tick != heading.start {
    decreases volume.geometry.layout.segment_blocks - directory.size
    invariant is_valid(directory, volume.geometry) and start <= heading.start

    if not volume.geometry.has_room_for(directory.size + 1) { fail damaged }
    block = volume.geometry.full_index_block(slot, directory.size)
    index = read_index(volume, block, directory.last()?.frames else 0)
    if directory.is_empty() { start = index.start }
    if index.channel != heading.channel
        or index.start != (directory.last()?.tick else start)
        or index.end() > heading.start {
      fail Problem.damaged(block)
    }

    directory.push(Boundary { tick: index.end(), frames: u32(index.frames()) })
  }

  latest = indexes.decode(payload, directory.last()?.frames else 0) else fail damaged
  Found { start, directory, latest }
}

pub fn read_index(volume: Volume, block: Size, first_frame: u32) -> Index {
  require block < volume.geometry.block_count
  claim succeeds or fails :disk_failed or fails :damaged(_)
  claim if succeeds {
    result.first_frame == first_frame and 1 <= result.runs.size <= max_runs(volume.payload_limit())
  }

  indexes.decode(volume.read_record(block).payload, first_frame) else fail Problem.damaged(block)
}
