import recorder { Layout, Recorder }
import ../disk { SimulatedDisk }

// A tiny disk, so that a few writes fill it. A segment holds 128 bytes, in at most three runs.
pub const layout = Layout { segment_blocks: 3, max_channels: 3, max_incidents: 3 }

pub fn tiny_disk(segments: Size) -> SimulatedDisk { SimulatedDisk(64, 7 + 3 * segments) }

pub fn tone(size: Size, level: u8 = 1) -> List<u8> { List.filled(size, level) }
