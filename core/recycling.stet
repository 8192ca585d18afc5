// Chooses which segments make way for a write.

import ./channel { Channel, all_fit }
import ./time { Span, Tick }
import ./timeline { Segment }
import ./volume { Volume }

pub data Victim { channel: Size, segment: Segment }

// Returns the segments to recycle so that `writer` can record `span`, oldest first, or none if too
// few qualify. They're all chosen before any is touched, so that a refused write destroys nothing,
// and a long write never recycles its own beginning.
pub fn choose_victims(
  volume: Volume,
  channels: [Channel],
  free_segments: Size,
  writer: Size,
  span: Span,
) -> List<Victim>? {
  require writer < channels.size
  proved require all_fit(channels, volume)
  claim if result is some(victims) {
    every victim in victims { qualifies(channels, volume.now, victim) }
  }

  claim if result is some(victims) {
    every i, victim in victims { not victims[..i].has(victim) }
  }

  // No segment is passed over for a newer one.
  claim if result is some(victims) {
    every other: Victim {
      if qualifies(channels, volume.now, other) and not victims.has(other) {
        every victim in victims { victim.segment.span.end <= other.segment.span.end }
      }
    }
  }

  channel = channels[writer]
  open_room = channel.room_at(volume, span.start)
  segment_room = channel.frames_per_segment(volume)

  var room = open_room + free_segments * segment_room, victims = List<Victim>()
  var chosen_until = List.filled(channels.size, Tick(0))
  while room < span.ticks() {
    invariant every victim in victims { victim.segment.span.end <= chosen_until[victim.channel] }
    invariant every other: Victim {
      if qualifies(channels, volume.now, other) and not victims.has(other) {
        other.segment.span.start >= chosen_until[other.channel]
          and every victim in victims { victim.segment.span.end <= other.segment.span.end }
      }
    }

    victim = try oldest_recyclable(channels, volume.now, chosen_until)
    victims.push(victim)
    chosen_until[victim.channel] = victim.segment.span.end

    // The spare room in the writer's own open segment has been counted already.
    room += if channel.is_open(victim.segment) { segment_room - open_room } else { segment_room }
  }

  victims
}

// Returns the segment whose sound ended first, of those that may be recycled and that start at or
// after their channel's entry in `earliest`. The first channel wins a tie.
fn oldest_recyclable(channels: [Channel], now: Tick, earliest: [Tick]) -> Victim? {
  require earliest.size == channels.size
  claim if result is some(victim) {
    qualifies(channels, now, victim) and victim.segment.span.start >= earliest[victim.channel]
  }

  claim every other: Victim {
    if qualifies(channels, now, other) and other.segment.span.start >= earliest[other.channel] {
      result is some(victim) and victim.segment.span.end <= other.segment.span.end
    }
  }

  var oldest: Victim? = none
  for position, channel in channels {
    segment = channel.timeline.oldest_recyclable(now, earliest[position]) else continue
    if oldest is some(best) and best.segment.span.end <= segment.span.end { continue }
    oldest = Victim { channel: position, segment }
  }

  oldest
}

// Whether the channel has this segment, and no tick of it is in an incident or guaranteed history.
pub spec fn qualifies(channels: [Channel], now: Tick, victim: Victim) -> Bool {
  channels.get(victim.channel) is some(channel)
    and channel.timeline.has(victim.segment)
    and channel.timeline.may_recycle(victim.segment.span, now)
}
