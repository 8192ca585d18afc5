// Chooses which segments make way for a write or go in a clear, and frees them.

import ../disk { BlockDevice }
import ./channel { Channel, all_fit }
import ./slots
import ./time { Span, Tick }
import ./timeline { Segment }
import ./volume { Volume }

pub data Victim { channel: Size, segment: Segment }

// Returns the segments to recycle so that `writer` can record `span`, oldest first, or none if too
// few qualify. They're all chosen before any is touched, so that a refused write destroys nothing,
// and a long write never recycles its own beginning.
pub fn choose_victims(
  volume: Volume,
  channels: [Channel],
  free_segments: Size,
  writer: Size,
  span: Span,
) -> List<Victim>? {
  require writer < channels.size
  proved require all_fit(channels, volume)
  proved require slots.are_apart(channels[writer].timeline, [])
  spec demand = Demand { volume, channels, free_segments, writer, span }
  claim if result is some(victims) {
    demand.is_right_choice(victims)
  } else {
    demand.cannot_be_met()
  }

  channel = channels[writer]
  open_room = channel.room_at(volume, span.start)
  segment_room = channel.frames_per_segment(volume)
  prove open_room < segment_room

  var room = open_room + i128(free_segments) * segment_room, victims = List<Victim>()
  var chosen_until = List.filled(channels.size, Tick(0))
  while room < span.ticks() {
    decreases span.ticks() - room
    invariant chosen_until.size == channels.size
    invariant demand.are_allowed(victims) and demand.are_oldest(victims)
    invariant room == demand.room_after(victims)
    invariant victims.is_empty() or demand.room_after(victims[..victims.size - 1]) < span.ticks()
    invariant every victim in victims { victim.segment.span.end <= chosen_until[victim.channel] }
    invariant every other: Victim {
      if qualifies(channels, volume.now, other) and not victims.has(other) {
        other.segment.span.start >= chosen_until[other.channel]
      }
    }

    victim = oldest_recyclable(channels, volume.now, chosen_until) else {
      prove every others: List<Victim> {
        if demand.are_allowed(others) { demand.room_after(others) <= room }
      } by {
        fewer_make_less_room(demand, others, victims)
      }

      return none
    }

    // The spare room in the writer's own open segment has been counted already.
    is_open = victim.channel == writer and channel.is_open(victim.segment)
    prove if is_open { not demand.has_open_segment(victims) }
    prove demand.has_open_segment(victims + [victim])
      == (is_open or demand.has_open_segment(victims))
    room += if is_open { segment_room - open_room } else { segment_room }
    victims.push(victim)
    chosen_until[victim.channel] = victim.segment.span.end
  }

  victims
}

// Returns one channel's segments that qualify, and whose time is wholly from `start` up to `end`.
pub fn choose_within(
  channels: [Channel],
  now: Tick,
  position: Size,
  start: Tick,
  end: Tick,
) -> List<Victim> {
  require position < channels.size
  claim are_allowed(channels, now, result)
  claim every victim: Victim {
    result.has(victim)
      == (qualifies(channels, now, victim) and victim.is_within(position, start, end))
  }

  timeline = channels[position].timeline
  var victims = List<Victim>(), at = start
  while timeline.oldest_recyclable(now, at) is some(segment) and segment.span.end <= end {
    decreases end - at
    invariant start <= at and (at == start or at <= end) and are_allowed(channels, now, victims)
    invariant every victim: Victim {
      victims.has(victim)
        == (qualifies(channels, now, victim) and victim.is_within(position, start, at))
    }

    // `at` isn't in the middle of a segment that starts in the stretch.
    invariant every other: Segment {
      if timeline.has(other) and start <= other.span.start < at { other.span.end <= at }
    }

    victims.push(Victim { channel: position, segment })
    at = segment.span.end
  }

  victims
}

// Frees the segments, in order, and adds their slots to the free ones.
pub fn recycle_all(
  edit volume: Volume,
  edit channels: [Channel],
  edit free_slots: List<Size>,
  victims: [Victim],
) {
  proved require is_consistent(volume, channels, free_slots)
    and are_allowed(channels, volume.now, victims)
  claim before BlockDevice.write(block, bytes) {
    not (old volume.geometry).touches_incidents(block, bytes.size) and every slot: Size {
      if (old volume.geometry).touches(block, bytes.size, slot) { has_slot(victims, slot) }
    }
  }

  claim if succeeds {
    every slot in free_slots { (old free_slots).has(slot) or has_slot(victims, slot) }
  }

  claim keeps_protected(channels, old channels, volume.now)
  claim if succeeds { are_removed(channels, old channels, victims) }
  claim every slot in free_slots { slot < volume.geometry.segment_count }
  claim if succeeds {
    is_consistent(volume, channels, free_slots)
      and free_slots.size == old free_slots.size + victims.size
  } else {
    fails :disk_failed and volume.has_failed
  }

  for done, victim in victims {
    invariant is_consistent(volume, channels, free_slots)
      and free_slots.size == old free_slots.size + done
    invariant are_removed(channels, old channels, victims[..done])

    prove not victims[..done].has(victim)
    recycle(edit volume, edit channels, edit free_slots, victim)
  }
}

fn recycle(
  edit volume: Volume,
  edit channels: [Channel],
  edit free_slots: List<Size>,
  victim: Victim,
) {
  proved require is_consistent(volume, channels, free_slots)
    and qualifies(channels, volume.now, victim)
  claim are_removed(channels, old channels, [victim])
  claim if succeeds { free_slots == old free_slots + [victim.segment.slot] }
  claim before BlockDevice.write(block, bytes) {
    (old volume.geometry).stays_in(block, bytes.size, victim.segment.slot)
  }

  claim every slot in free_slots { slot < volume.geometry.segment_count }
  claim if succeeds {
    is_consistent(volume, channels, free_slots) and free_slots.size == old free_slots.size + 1
  } else {
    fails :disk_failed and volume.has_failed
  }

  channels[victim.channel].recycle(edit volume, victim.segment)
  proof slots.freeing_one(
    volume,
    old channels,
    channels,
    free_slots,
    victim.channel,
    victim.segment,
  )
  free_slots.push(victim.segment.slot)
}

// Returns the segment whose sound ended first, of those that may be recycled and that start at or
// after their channel's entry in `earliest`. The first channel wins a tie.
fn oldest_recyclable(channels: [Channel], now: Tick, earliest: [Tick]) -> Victim? {
  require earliest.size == channels.size
  claim if result is some(victim) {
    qualifies(channels, now, victim) and victim.segment.span.start >= earliest[victim.channel]
  }

  claim every other: Victim {
    if qualifies(channels, now, other) and other.segment.span.start >= earliest[other.channel] {
      result is some(victim) and (victim == other or is_older(victim, other))
    }
  }

  var oldest: Victim? = none
  for position, channel in channels {
    invariant if oldest is some(best) { best.channel < position }
    invariant every other: Victim {
      if other.channel < position
          and qualifies(channels, now, other)
          and other.segment.span.start >= earliest[other.channel] {
        oldest is some(best) and (best == other or is_older(best, other))
      }
    }

    segment = channel.timeline.oldest_recyclable(now, earliest[position]) else continue
    if oldest is some(best) and best.segment.span.end <= segment.span.end { continue }
    oldest = Victim { channel: position, segment }
  }

  oldest
}

// Whether the channel has this segment, and no tick of it is in an incident or guaranteed history.
pub spec fn qualifies(channels: [Channel], now: Tick, victim: Victim) -> Bool {
  channels.get(victim.channel) is some(channel)
    and channel.timeline.has(victim.segment)
    and channel.timeline.may_recycle(victim.segment.span, now)
}

// Whether it's on this channel, and all of its time is from `start` up to `end`.
pub spec fn Victim.is_within(self, channel: Int, start: Tick, end: Tick) -> Bool {
  @channel == channel and start <= @segment.span.start and @segment.span.end <= end
}

// The older segment is the one whose sound ended first, or on a tie, whose channel was added first.
spec fn is_older(a: Victim, b: Victim) -> Bool {
  a.segment.span.end < b.segment.span.end
    or (a.segment.span.end == b.segment.span.end and a.channel < b.channel)
}

// A write that needs room, and the state of the disk before it.
pub spec data Demand {
  volume: Volume,
  channels: List<Channel>,
  free_segments: Size,
  writer: Size,
  span: Span,
}

// Whether these are the oldest segments that qualify, up to the first that makes enough room.
pub spec fn Demand.is_right_choice(self, victims: [Victim]) -> Bool {
  @are_allowed(victims)
    and @are_oldest(victims)
    and @room_after(victims) >= @span.ticks()
    and (victims.is_empty() or @room_after(victims[..victims.size - 1]) < @span.ticks())
}

// Whether no choice of the segments that qualify would make enough room.
pub spec fn Demand.cannot_be_met(self) -> Bool {
  every victims: List<Victim> {
    if @are_allowed(victims) { @room_after(victims) < @span.ticks() }
  }
}

pub spec fn Demand.are_allowed(self, victims: [Victim]) -> Bool {
  are_allowed(@channels, @volume.now, victims)
}

// Whether each of them qualifies, and none is listed twice.
pub spec fn are_allowed(channels: [Channel], now: Tick, victims: [Victim]) -> Bool {
  every i, victim in victims {
    qualifies(channels, now, victim) and every j in 0..i { victims[j] != victim }
  }
}

// Whether they're in order of age, and no segment that qualifies is passed over for a newer one.
spec fn Demand.are_oldest(self, victims: [Victim]) -> Bool {
  (every i, victim in victims {
    every j in 0..i { is_older(victims[j], victim) }
  })
    and every other: Victim {
      if qualifies(@channels, @volume.now, other) and not victims.has(other) {
        every victim in victims { is_older(victim, other) }
      }
    }
}

// How many of the writer's frames fit, once these segments are recycled.
pub spec fn Demand.room_after(self, victims: [Victim]) -> Int {
  channel = @channels.get(@writer) else return 0
  spare = if @has_open_segment(victims) { 0 } else { channel.spare_frames(@volume, @span.start) }
  spare + (@free_segments + victims.size) * channel.segment_frames(@volume)
}

pub spec fn Demand.has_open_segment(self, victims: [Victim]) -> Bool {
  @channels.get(@writer) is some(channel) and any victim in victims {
    victim.channel == @writer and channel.open?.slot == victim.segment.slot
  }
}

proof fn fewer_make_less_room(demand: Demand, fewer: [Victim], all: [Victim]) {
  require demand.writer < demand.channels.size
    and demand.channels[demand.writer].fits(demand.volume)
  require demand.are_allowed(fewer) and every victim in fewer { all.has(victim) }
  claim demand.room_after(fewer) <= demand.room_after(all)

  pigeonhole(fewer, victim => victim, all)
}

// Whether the channels have lost these segments, and no others.
pub spec fn has_lost(after: [Channel], before: [Channel], victims: [Victim]) -> Bool {
  after.size == before.size and every position, channel in before {
    every segment: Segment {
      if channel.timeline.has(segment) {
        after[position].timeline.keeps(segment)
          == not victims.has(Victim { channel: position, segment })
      }
    }
  }
}

// Whether these segments are gone, and the channels are otherwise just as they were.
pub spec fn are_removed(after: [Channel], before: [Channel], victims: [Victim]) -> Bool {
  after.size == before.size and every position, was in before {
    channel = after[position]
    has_lost_any = any victim in victims { victim.channel == position }
    is_closed = any victim in victims {
      victim.channel == position and was.open?.slot == victim.segment.slot
    }

    channel.timeline.has_rules_of(was.timeline)
      and channel.timeline.end == was.timeline.end
      and (has_lost_any or channel.timeline.last_pause_end == was.timeline.last_pause_end)
      and channel.frame_size == was.frame_size
      and identical(channel.missed, was.missed)
      and identical(channel.open, if is_closed { none } else { was.open })
      and every segment: Segment {
        channel.timeline.has(segment)
          == (was.timeline.has(segment) and not victims.has(Victim { channel: position, segment }))
      }
  }
}

// Whether each channel still has every segment that was in an incident or in guaranteed history.
pub spec fn keeps_protected(after: [Channel], before: [Channel], now: Tick) -> Bool {
  after.size == before.size
    and every i, channel in before { after[i].timeline.keeps_protected(channel.timeline, now) }
}

// What the recorder's tables keep to, until the disk fails a write.
pub spec fn is_consistent(volume: Volume, channels: [Channel], free_slots: [Size]) -> Bool {
  not volume.has_failed
    and all_fit(channels, volume)
    and slots.are_shared_out(volume, channels, free_slots)
    and every slot in free_slots { slot < volume.geometry.segment_count }
}

spec fn has_slot(victims: [Victim], slot: Size) -> Bool {
  any victim in victims { victim.segment.slot == slot }
}

// Whether it's the slot of a segment that qualifies.
pub spec fn may_be_recycled(channels: [Channel], now: Tick, slot: Size) -> Bool {
  any victim: Victim {
    qualifies(channels, now, victim) and victim.segment.slot == slot
  }
}
