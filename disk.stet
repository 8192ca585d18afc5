// The disk that a recorder runs on, and a simulated one.

pub module

import random

// A disk of equal blocks. Each read and write covers a whole number of blocks.
//
// A write is only sure to survive a power cut once a later sync has returned. Until then, any of
// its blocks may be lost, in any order. A single block must never be left half written.
pub port BlockDevice {
  shape() readonly -> Shape
  read(first_block: Size, edit into: [u8]) within forever -> done | failed
  write(first_block: Size, bytes: [u8]) keeps within forever -> done | failed
  sync() keeps within forever -> done | failed
}

pub type BlockSize = Int where 1 <= it < 1 << 32

pub data Shape { block_size: BlockSize, block_count: Size }

// How many requests a simulated disk has carried out.
pub data Counts { reads: Int = 0, writes: Int = 0, syncs: Int = 0, blocks_written: Int = 0 }

// A disk in memory, which counts its requests and can be made to fail or lose power.
pub type SimulatedDisk {
  block_size: BlockSize,
  pub readonly bytes: List<u8>,
  pub readonly counts: Counts = Counts {},

  // Each block that was written since the last sync, in order, and what it held before.
  unsynced_blocks: List<Size> = [],
  overwritten: List<u8> = [],

  requests_until_failure: Size? = none,
}
  claim @overwritten.size == @unsynced_blocks.size * @block_size
  claim every block in @unsynced_blocks { (block + 1) * @block_size <= @bytes.size }

pub fn SimulatedDisk.new(block_size: BlockSize, block_count: Size) -> SimulatedDisk {
  require i128(block_size) * block_count <= 1 << 48

  SimulatedDisk { block_size, bytes: List.filled(block_size * block_count, u8(0)) }
}

// Lets this many more requests succeed. The rest fail, until `repair` or `cut_power` is called.
pub fn SimulatedDisk.fail_after(edit self, requests: Size) { @requests_until_failure = requests }

pub fn SimulatedDisk.repair(edit self) { @requests_until_failure = none }

// Cuts the power and restores it. Each block is left with one of the contents that it has had since
// the last sync, and the seed chooses which.
pub fn SimulatedDisk.cut_power(edit self, seed: Int) {
  var rng = random.new(seed)
  for position, block in reverse @unsynced_blocks {
    if rng.below(2) == 0 {
      @bytes.chunk(block, @block_size).copy_from(@overwritten.chunk(position, @block_size))
    }
  }

  @forget_overwritten()
  @repair()
}

// Flips the given bits of one byte, as a worn disk might.
pub fn SimulatedDisk.damage(edit self, at: Size, bits: u8) {
  require at < @bytes.size

  @bytes[at] ^= bits
}

pub SimulatedDisk is BlockDevice {
  fn shape(self) -> Shape {
    Shape { block_size: @block_size, block_count: @bytes.size / @block_size }
  }

  fn read(edit self, first_block: Size, edit into: [u8]) -> BlockDevice.read {
    if not @accept_request() { return :failed }
    at = @position_of(first_block, into.size)
    into.copy_from(@bytes[at..at + into.size])
    @counts.reads += 1
    :done
  }

  fn write(edit self, first_block: Size, bytes: [u8]) -> BlockDevice.write {
    if not @accept_request() { return :failed }
    at = @position_of(first_block, bytes.size)
    block_count = bytes.size / @block_size
    for block in first_block..first_block + block_count { @unsynced_blocks.push(block) }
    @overwritten.extend(@bytes[at..at + bytes.size])
    @bytes[at..at + bytes.size].copy_from(bytes)
    @counts.writes += 1
    @counts.blocks_written = @counts.blocks_written.checked_add(block_count)
      else panic("fewer than 2^63 blocks are ever written")
    :done
  }

  fn sync(edit self) -> BlockDevice.sync {
    if not @accept_request() { return :failed }
    @forget_overwritten()
    @counts.syncs += 1
    :done
  }
}

fn SimulatedDisk.accept_request(edit self) -> Bool {
  left = @requests_until_failure else return true
  if left == 0 { return false }
  @requests_until_failure = left - 1
  true
}

// Panics if a request breaks the disk's rules, so that a test notices.
fn SimulatedDisk.position_of(self, first_block: Size, size: Size) -> Size {
  at = i128(first_block) * @block_size
  if size % @block_size != 0 or at + size > @bytes.size {
    panic("a request must cover whole blocks that are on the disk")
  }

  Size(at)
}

fn SimulatedDisk.forget_overwritten(edit self) {
  @unsynced_blocks.clear()
  @overwritten.clear()
}
