// The rule that keeps new sound from landing on a segment that's in use. It's only for claims.

import ./channel { Channel }
import ./timeline { Segment, Timeline }
import ./volume { Volume }

// Whether each of the disk's slots is either free or in one segment, and never both or neither.
pub spec fn are_shared_out(volume: Volume, channels: [Channel], free_slots: [Size]) -> Bool {
  opaque

  are_distinct(free_slots)
    and (every channel in channels { are_apart(channel.timeline, free_slots) })
    and (every i, one in channels {
      every j, other in channels { i == j or share_no_slot(one.timeline, other.timeline) }
    })
    and free_slots.size + used_count(channels) == volume.geometry.segment_count
}

pub spec fn used_count(channels: [Channel]) -> Int {
  channels.sum(channel => channel.timeline.segment_count())
}

pub spec fn are_distinct(slots: [Size]) -> Bool {
  every i, slot in slots {
    every j in 0..i { slots[j] != slot }
  }
}

// Whether each of a channel's segments has its own slot, which isn't one of the free ones.
pub spec fn are_apart(timeline: Timeline, free_slots: [Size]) -> Bool {
  (every segment: Segment { not (timeline.has(segment) and free_slots.has(segment.slot)) })
    and every a: Segment {
      every b: Segment {
        if timeline.has(a) and timeline.has(b) and a.slot == b.slot { a == b }
      }
    }
}

// Whether a channel's new segments have the slots that have left the free list, one each.
pub spec fn has_taken(
  after: Timeline,
  before: Timeline,
  free_slots: [Size],
  were_free: [Size],
) -> Bool {
  free_slots.is_prefix_of(were_free)
    and are_apart(after, free_slots)
    and after.segment_count() + free_slots.size == before.segment_count() + were_free.size
    and every segment: Segment {
      if after.has(segment) {
        were_free.has(segment.slot)
          or (before.starting_at(segment.span.start) is some(was) and was.slot == segment.slot)
      }
    }
}

spec fn share_no_slot(one: Timeline, other: Timeline) -> Bool {
  every a: Segment {
    every b: Segment {
      if one.has(a) and other.has(b) { a.slot != b.slot }
    }
  }
}

pub spec fn has_same_segments(after: [Channel], before: [Channel]) -> Bool {
  after.size == before.size and every position, channel in after {
    channel.timeline.has_segments_of(before[position].timeline)
  }
}

// The rule depends on nothing else about the channels.
pub proof fn keeping_segments(
  volume: Volume,
  before: [Channel],
  after: [Channel],
  free_slots: [Size],
) {
  require are_shared_out(volume, before, free_slots) and has_same_segments(after, before)
  claim are_shared_out(volume, after, free_slots)
}

// Recycling a segment, and listing its slot as free, keeps the rule.
pub proof fn freeing_one(
  volume: Volume,
  before: [Channel],
  after: [Channel],
  were_free: [Size],
  position: Size,
  freed: Segment,
) {
  require are_shared_out(volume, before, were_free) and differ_only_at(after, before, position)
  require before[position].timeline.has(freed)
  require after[position].timeline.segment_count() == before[position].timeline.segment_count() - 1
  require every segment: Segment {
    after[position].timeline.has(segment)
      == (before[position].timeline.has(segment) and segment != freed)
  }

  claim are_shared_out(volume, after, were_free + [freed.slot])

  prove are_apart(before[position].timeline, were_free)
  prove are_distinct(were_free + [freed.slot])
  prove every i, channel in after { are_apart(channel.timeline, were_free + [freed.slot]) } by {
    prove are_apart(before[i].timeline, were_free)
    prove i == position or share_no_slot(before[i].timeline, before[position].timeline)
  }
}

// So does giving free slots to one channel's new segments.
pub proof fn taking_some(
  volume: Volume,
  before: [Channel],
  after: [Channel],
  were_free: [Size],
  free_slots: [Size],
  position: Size,
) {
  require are_shared_out(volume, before, were_free) and differ_only_at(after, before, position)
  require has_taken(after[position].timeline, before[position].timeline, free_slots, were_free)
  claim are_shared_out(volume, after, free_slots)

  prove every i, channel in after {
    i == position
      or (are_apart(channel.timeline, free_slots)
        and share_no_slot(channel.timeline, after[position].timeline))
  }
}

spec fn differ_only_at(after: [Channel], before: [Channel], position: Size) -> Bool {
  position < before.size
    and after.size == before.size
    and identical(after, before.with_item_at(position, after[position]))
}
