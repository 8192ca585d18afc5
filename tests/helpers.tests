import recorder { Layout, Piece, Span, Tick }
import ../disk { SimulatedDisk }

// A tiny disk, so that a few writes fill it. A segment holds 128 bytes, in at most three runs.
pub const layout = Layout { segment_blocks: 3, max_channels: 3, max_incidents: 3 }

pub fn tiny_disk(segments: Size) -> SimulatedDisk { SimulatedDisk(64, 7 + 3 * segments) }

pub fn tone(size: Size, level: u8 = 1) -> List<u8> { List.filled(size, level) }

pub fn sound(start: Tick, bytes: [u8], frame_size: Size = 1) -> Piece {
  Piece { span: Span { start, end: start + bytes.size / frame_size }, content: :sound(copy bytes) }
}

pub fn silence(start: Tick, end: Tick) -> Piece {
  Piece { span: Span { start, end }, content: :silence }
}

pub fn recycled(start: Tick, end: Tick) -> Piece {
  Piece { span: Span { start, end }, content: :recycled }
}
