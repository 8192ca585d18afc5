// A named span of some channels that mustn't be recycled. Its record is:
//
//     start: u64 | end: u64 | a bit for each of max_channels | name

import ./problem { Problem }
import ./time { Span, Tick }
import ./volume { Volume }

const span_size = 16

pub data SavedIncident {
  // Its place in the disk's table of incidents.
  number: Size,
  name: Text,
  span: Span,

  // In order, with no repeats.
  channels: List<u32>,
}

fn size_before_name(volume: Volume) -> Size {
  span_size + Int(volume.geometry.layout.max_channels).ceil_div(8)
}

pub fn check_name(volume: Volume, name: Str) {
  limit = volume.payload_limit() - size_before_name(volume)
  if name.size > limit { fail Problem.name_too_long(limit) }
}

pub fn SavedIncident.save(self, edit volume: Volume) {
  var payload = List.filled(size_before_name(volume), u8(0))
  payload.store_le64(0, u64(@span.start))
  payload.store_le64(8, u64(@span.end))
  for channel in @channels { payload[span_size + channel / 8] |= u8(1 << (channel % 8)) }
  payload.extend(@name)
  volume.write_record(volume.geometry.incident_block(@number), payload)
  volume.sync()
}

pub fn SavedIncident.erase(self, edit volume: Volume) {
  volume.write_record(volume.geometry.incident_block(@number), [])
  volume.sync()
}

// Returns none if the record makes no sense.
pub fn SavedIncident.decode(volume: Volume, number: Size, payload: [u8]) -> SavedIncident? {
  start = try Tick.of(try payload.le_i64(0))
  end = try Tick.of(try payload.le_i64(8))
  bits = try payload.slice(span_size, size_before_name(volume))
  name = try payload[size_before_name(volume)..].utf8()
  if start >= end { return none }

  var channels = List<u32>()
  for channel in 0..bits.size * 8 {
    if (bits[channel / 8] >> (channel % 8)) & 1 == 1 { channels.push(u32(channel)) }
  }

  SavedIncident { number, name, span: Span { start, end }, channels }
}
