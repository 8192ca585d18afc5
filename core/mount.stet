// Rebuilds what's kept in memory from the disk's records. There's no journal to replay and no free
// list to repair, since each segment's index says whose it is.

import ./channel { Channel, all_fit, holds_nothing }
import ./directory { Boundary, Found }
import ./incident { SavedIncident, hold_all, holds_match, is_valid_table }
import ./missed
import ./problem { Problem }
import ./slots
import ./stretch { after_mount }
import ./time { Span }
import ./timeline { Segment }
import ./volume { Volume }
import ./directory as directories

pub fn load_channels(edit volume: Volume) -> List<Channel> {
  claim if succeeds { are_decoded(result, volume) }
  claim if succeeds {
    result.size <= volume.geometry.layout.max_channels and holds_nothing(result)
  }

  var channels = List<Channel>()
  for number in 0..volume.geometry.layout.max_channels {
    block = volume.geometry.channel_block(number)
    payload = volume.recover_record(block)
    if payload.is_empty() { continue }

    // Channels are added in order, and never removed.
    if number != channels.size { fail Problem.damaged(block) }
    channels.push(Channel.decode(volume, number, payload) else fail Problem.damaged(block))
  }

  channels
}

// Gives each channel its segments, and returns the slots that are free.
pub fn load_segments(edit volume: Volume, edit channels: [Channel]) -> List<Size> {
  proved require are_decoded(channels, volume)
  claim if succeeds { slots.are_shared_out(volume, channels, result) }
  claim if succeeds {
    all_fit(channels, volume) and every slot in result { slot < volume.geometry.segment_count }
  }

  claim if holds_nothing(old channels) { holds_nothing(channels) }

  var free_slots = List<Size>(), found = List.filled(channels.size, List<Segment>())
  var full_indexes = List.filled(channels.size, Map<Size, List<Boundary>>())
  for slot in reverse 0..volume.geometry.segment_count {
    invariant are_decoded(channels, volume) and found.size == channels.size
    invariant full_indexes.size == channels.size
      and every each in full_indexes { directories.are_valid(each, volume.geometry) }
    invariant slots.are_distinct(free_slots)
      and every free in free_slots { slot <= free < volume.geometry.segment_count }
    invariant free_slots.size + found.sum(segments => segments.size)
      == volume.geometry.segment_count - slot
    invariant every segments in found {
      every segment in segments { segment.slot >= slot and not free_slots.has(segment.slot) }
    }

    invariant every i, some_segments in found {
      every j, others in found {
        every a in some_segments {
          every b in others {
            if a.slot == b.slot { i == j and a == b }
          }
        }
      }
    }

    invariant every segments in found {
      every segment in segments {
        segment.slot < volume.geometry.segment_count and segment.span.end <= volume.now
      }
    }

    block = volume.geometry.index_block(slot)
    payload = volume.recover_record(block)
    if payload.is_empty() {
      free_slots.push(slot)
      continue
    }

    Found { start, directory, latest } = directories.load(volume, slot, payload)
    owner = channels.get(latest.channel) else fail Problem.damaged(block)
    frame_limit = volume.geometry.sound_size_with(directory.size) / owner.frame_size
    if latest.frames() > frame_limit or latest.end() > volume.now { fail Problem.damaged(block) }

    found[latest.channel].push(Segment(slot, start, latest.runs[latest.runs.size - 1].span))
    if not directory.is_empty() { full_indexes[latest.channel][slot] = directory }
  }

  for position, segments in found {
    invariant every i in 0..position {
      channels[i].timeline.segment_count() == found[i].size
        and every segment: Segment { channels[i].timeline.has(segment) == found[i].has(segment) }
    }

    channels[position].restore(
      volume,
      segments.sorted_by(segment => segment.span.start),
      full_indexes[position],
    )
  }

  free_slots
}

// Returns the table of incidents, and makes their channels hold them.
pub fn load_incidents(edit volume: Volume, edit channels: [Channel]) -> List<SavedIncident?> {
  proved require channels.size <= volume.geometry.layout.max_channels and holds_nothing(channels)
  proved require all_fit(channels, volume)
  claim slots.has_same_segments(channels, old channels)
  claim if succeeds { holds_match(channels, result) and all_fit(channels, volume) }
  claim if succeeds {
    result.size == volume.geometry.layout.max_incidents
      and is_valid_table(result, volume, channels.size)
  }

  // Each place in the table has just what its block's record says.
  claim if succeeds { are_loaded(result, volume) }

  var incidents = List<SavedIncident?>()
  for number in 0..volume.geometry.layout.max_incidents {
    invariant incidents.size == number and is_valid_table(incidents, volume, channels.size)
    invariant are_loaded(incidents, volume)

    block = volume.geometry.incident_block(number)
    payload = volume.recover_record(block)
    if payload.is_empty() {
      incidents.push(none)
      continue
    }

    incident = SavedIncident.decode(volume, number, payload) else fail Problem.damaged(block)
    if incident.channels.any(position => position >= channels.size) { fail Problem.damaged(block) }
    incidents.push(incident)
  }

  hold_all(incidents, edit channels)
  incidents
}

// Gives each channel the time that it had missed.
pub fn load_missed(edit volume: Volume, edit channels: [Channel]) {
  proved require all_fit(channels, volume)
  proved require every channel in channels { slots.are_apart(channel.timeline, []) }
  claim if succeeds {
    all_fit(channels, volume) and differ_only_in_missed(channels, old channels)
  }

  for number in 0..volume.geometry.missed_blocks() {
    invariant all_fit(channels, volume) and differ_only_in_missed(channels, old channels)

    block = volume.geometry.missed_block(number)
    stretches = missed.decode(volume.recover_record(block)) else fail Problem.damaged(block)
    for stretch in stretches {
      edit channel = channels.get(number) else fail Problem.damaged(block)
      if stretch.start < channel.start or stretch.end > volume.now { fail Problem.damaged(block) }
      note_unfilled(volume, edit channel, stretch)
    }
  }
}

// Whatever was offered or refused since the last sync may have been lost, so no pause after it can
// be trusted.
pub fn note_downtime(volume: Volume, edit channels: [Channel]) {
  proved require all_fit(channels, volume)
  proved require every channel in channels { slots.are_apart(channel.timeline, []) }
  claim if succeeds {
    all_fit(channels, volume) and differ_only_in_missed(channels, old channels)
  }

  if not volume.geometry.keeps_missed_time { return }
  for edit channel in channels {
    downtime = Span.of(max(volume.last_sync, channel.start), volume.now) else continue
    note_unfilled(volume, edit channel, downtime)
  }
}

fn note_unfilled(volume: Volume, edit channel: Channel, stretch: Span) {
  proved require channel.fits(volume) and slots.are_apart(channel.timeline, [])
  claim channel.fits(volume) and channel.differs_only_in_missed(old channel)

  if after_mount(stretch, volume, channel) is some(left) { channel.note_missed(volume, left) }
}

spec fn differ_only_in_missed(after: [Channel], before: [Channel]) -> Bool {
  after.size == before.size
    and every position, channel in after { channel.differs_only_in_missed(before[position]) }
}

spec fn are_decoded(channels: [Channel], volume: Volume) -> Bool {
  every position, channel in channels { channel.number == position and channel.is_decoded(volume) }
}

spec fn are_loaded(incidents: [SavedIncident?], volume: Volume) -> Bool {
  every number, entry in incidents {
    any Volume.recover_record(_, block) returned payload {
      block == 1 + volume.geometry.layout.max_channels + number
        and if entry is some(incident) {
          SavedIncident.decode(volume, number, payload) == incident
        } else {
          payload.is_empty()
        }
    }
  }
}
