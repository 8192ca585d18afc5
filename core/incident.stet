// A named span of some channels that mustn't be recycled. Its record is:
//
//     start: u64 | end: u64 | a bit for each of max_channels | name

import ./channel { Channel, all_fit, holds_nothing }
import ./problem { Problem }
import ./time { Span, Tick }
import ./volume { Volume }

const span_size = 16

pub data SavedIncident {
  // Its place in the disk's table of incidents.
  number: Size,
  name: Text,
  span: Span,

  // In order, with no repeats.
  channels: List<u32>,
}

// Whether it has a block on this disk, and all of it fits there.
pub spec fn SavedIncident.fits(self, volume: Volume) -> Bool {
  @number < volume.geometry.layout.max_incidents
    and size_before_name(volume) + @name.size <= volume.payload_limit()
    and every channel in @channels { channel < volume.geometry.layout.max_channels }
}

// Whether each incident is in its own place, can be saved, and names only channels that exist.
pub spec fn is_valid_table(table: [SavedIncident?], volume: Volume, channel_count: Int) -> Bool {
  every number, entry in table {
    if entry is some(incident) {
      incident.number == number
        and incident.fits(volume)
        and is_rising(incident.channels)
        and every channel in incident.channels { channel < channel_count }
    }
  }
}

// Whether each channel holds the span of every incident that names it, and nothing else.
pub spec fn holds_match(channels: [Channel], table: [SavedIncident?]) -> Bool {
  every position, channel in channels {
    every span: Span {
      channel.timeline.times_held(span) == times_marked(table, position, span)
    }
  }
}

// How many incidents name this channel, and have exactly this span.
pub spec fn times_marked(table: [SavedIncident?], channel: Int, span: Span) -> Int {
  table.count(
    entry => entry is some(incident) and incident.span == span and incident.names(channel)
  )
}

pub spec fn SavedIncident.names(self, channel: Int) -> Bool {
  any each in @channels { each == channel }
}

pub spec fn is_rising(channels: [u32]) -> Bool {
  every i, later in channels {
    every j in 0..i { channels[j] < later }
  }
}

fn size_before_name(volume: Volume) -> Size {
  span_size + Int(volume.geometry.layout.max_channels).ceil_div(8)
}

pub fn check_name(volume: Volume, name: Str) {
  limit = volume.payload_limit() - size_before_name(volume)
  if name.size > limit { fail Problem.name_too_long(limit) }
}

pub fn SavedIncident.save(self, edit volume: Volume) {
  proved require @fits(volume)
  claim if succeeds {
    any Volume.write_record(_, block, payload) returned _ {
      block == volume.geometry.incident_block(@number) and payload == @encode(volume)
    }
  }

  volume.write_record(volume.geometry.incident_block(@number), @encode(volume))
  volume.sync()
}

fn SavedIncident.encode(self, volume: Volume) -> List<u8> {
  proved require @fits(volume)
  claim result.size == size_before_name(volume) + @name.size
  claim if is_rising(@channels) { SavedIncident.decode(volume, @number, result) == self }

  var payload = List<u8>()
  payload.put_le64(u64(@span.start))
  payload.put_le64(u64(@span.end))
  bits = encode_channels(@channels, size_before_name(volume) - span_size)
  payload.extend(bits)
  payload.extend(@name)
  proof if is_rising(@channels) {
    same_members_sorted(decode_channels(bits), @channels, (a, b) => a < b)
  }

  payload
}

fn encode_channels(channels: [u32], size: Size) -> List<u8> {
  proved require every channel in channels { channel < size * 8 }
  claim result.size == size
  claim every channel in 0..size * 8 {
    has_channel(result, channel) == any each in channels { each == channel }
  }

  var bits = List.filled(size, u8(0))
  for position, channel in channels {
    invariant every other in 0..size * 8 {
      has_channel(bits, other) == any each in channels[..position] { each == other }
    }

    bits[channel / 8] = with_bit(bits[channel / 8], channel % 8)
  }

  bits
}

fn with_bit(byte: u8, bit: Int) -> u8 {
  require 0 <= bit < 8
  claim every other in 0..8 {
    is_set(result, other) == (is_set(byte, other) or other == bit)
  }

  byte | u8(1 << bit)
}

fn is_set(byte: u8, bit: Int) -> Bool {
  require 0 <= bit < 8

  (byte >> bit) & 1 == 1
}

fn has_channel(bits: [u8], channel: Size) -> Bool {
  require channel / 8 < bits.size

  is_set(bits[channel / 8], channel % 8)
}

fn decode_channels(bits: [u8]) -> List<u32> {
  require bits.size <= 1 << 29
  claim is_rising(result)
  claim every channel: u32 {
    result.has(channel) == (channel < bits.size * 8 and has_channel(bits, channel))
  }

  var channels = List<u32>()
  for channel in 0..bits.size * 8 {
    invariant every other: u32 {
      channels.has(other) == (other < channel and has_channel(bits, other))
    }

    if has_channel(bits, channel) { channels.push(u32(channel)) }
  }

  channels
}

pub fn SavedIncident.erase(self, edit volume: Volume) {
  proved require @fits(volume)

  volume.write_record(volume.geometry.incident_block(@number), [])
  volume.sync()
}

// Makes each of its channels hold its span.
pub fn SavedIncident.hold(self, edit channels: [Channel]) {
  proved require is_rising(@channels) and every number in @channels { number < channels.size }
  claim @changes_holds(channels, old channels, @channels, 1)
  claim every volume: Volume {
    if all_fit(old channels, volume) { all_fit(channels, volume) }
  }

  for done, number in @channels {
    invariant @changes_holds(channels, old channels, @channels[..done], 1)

    channels[number].timeline.hold(@span)
  }
}

// Makes channels that hold nothing yet hold every incident in the table.
pub fn hold_all(table: [SavedIncident?], edit channels: [Channel]) {
  proved require holds_nothing(channels) and every entry in table {
    if entry is some(incident) {
      is_rising(incident.channels) and every number in incident.channels { number < channels.size }
    }
  }

  claim holds_match(channels, table)
  claim every position, channel in channels {
    channel.differs_only_in_holds((old channels)[position])
  }

  var spans = List.filled(channels.size, List<Span>())
  for done, entry in table {
    invariant spans.size == channels.size and every position, gathered in spans {
      every span: Span {
        gathered.count_of(span) == times_marked(table[..done], position, span)
      }
    }

    if entry is some(incident) { incident.add_span_to(edit spans) }
  }

  for position, edit channel in channels { channel.timeline.hold_all(spans[position]) }
}

// Adds its span to the list of each of its channels.
fn SavedIncident.add_span_to(self, edit lists: [List<Span>]) {
  proved require is_rising(@channels) and every number in @channels { number < lists.size }
  claim every position, list in lists {
    list == (old lists)[position] + if @names(position) { [@span] } else { [] }
  }

  for number in @channels { lists[number].push(@span) }
}

// Undoes `hold`. Another incident with the same span stays held.
pub fn SavedIncident.release(self, edit channels: [Channel]) {
  proved require is_rising(@channels)
  proved require every number in @channels {
    number < channels.size and channels[number].timeline.times_held(@span) > 0
  }

  claim @changes_holds(channels, old channels, @channels, -1)

  for done, number in @channels {
    invariant @changes_holds(channels, old channels, @channels[..done], -1)

    channels[number].timeline.release(@span)
  }
}

// Whether the only change is to how many times the channels with these numbers hold its span.
pub spec fn SavedIncident.changes_holds(
  self,
  after: [Channel],
  before: [Channel],
  numbers: [u32],
  change: Int,
) -> Bool {
  after.size == before.size and every position, channel in after {
    channel.differs_only_in_holds(before[position]) and every span: Span {
      is_changed = span == @span and any number in numbers { number == position }
      channel.timeline.times_held(span)
        == before[position].timeline.times_held(span) + if is_changed { change } else { 0 }
    }
  }
}

// Returns none if the record makes no sense.
pub fn SavedIncident.decode(volume: Volume, number: Size, payload: [u8]) -> SavedIncident? {
  claim if result is some(incident) {
    incident.number == number
      and is_rising(incident.channels)
      and size_before_name(volume) + incident.name.size == payload.size
  }

  start = try Tick.of(try payload.le_i64(0))
  end = try Tick.of(try payload.le_i64(8))
  bits = try payload.slice(span_size, size_before_name(volume))
  name = try payload[size_before_name(volume)..].utf8()
  if start >= end { return none }

  SavedIncident { number, name, span: Span { start, end }, channels: decode_channels(bits) }
}
