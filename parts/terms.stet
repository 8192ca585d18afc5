// The terms that the recorder's claims are written in. No code runs them, and they're kept apart
// from the code that they check, so that one slip can't change both.

part of recorder

// Which calls are good ones.

// Whether a write of this many bytes is whole frames, in order, and not ahead of the clock.
spec fn Recorder.accepts(self, id: ChannelId, at: Tick, size: Int) -> Bool {
  not @volume.has_failed
    and @channels.get(id.number) is some(channel)
    and size % channel.frame_size == 0
    and at >= channel.timeline.end
    and at + size / channel.frame_size <= @volume.now
}

// Whether this time is between the channel's start and the clock.
spec fn Recorder.can_play(self, id: ChannelId, start: Int, end: Int) -> Bool {
  not @volume.has_failed
    and @channels.get(id.number) is some(channel)
    and channel.start <= start <= end <= @volume.now
}

// Whether an incident has some time, some channels that exist, a new name that fits in a block with
// its 32 bytes of other fields and a bit for each channel, and a place in the table.
spec fn Recorder.can_mark(self, name: Str, start: Tick, end: Tick, ids: [ChannelId]) -> Bool {
  geometry = @volume.geometry
  not @volume.has_failed
    and start < end
    and ids.size > 0
    and (every id in ids { id.number < @channels.size })
    and 8 * (32 + name.size) + geometry.layout.max_channels <= 8 * geometry.block_size
    and not @has_incident(name)
    and any entry in @incident_table { entry is none }
}

spec fn Recorder.has_incident(self, name: Str) -> Bool {
  any entry in @incident_table { entry is some(saved) and saved.name == name }
}

// What a write or a clear has to keep.

// Whether this time on a channel reaches into its guaranteed history, or into a marked incident.
spec fn Recorder.must_keep(self, position: Int, span: Span) -> Bool {
  @channels.get(position) is some(channel)
    and (span.end > @volume.now - channel.timeline.history or any entry in @incident_table {
      entry is some(saved)
        and saved.names(position)
        and saved.span.start < span.end
        and span.start < saved.span.end
    })
}

// Whether the slot has a segment that must be kept, other than the one that `writer` is filling.
spec fn Recorder.must_leave(self, writer: Int, slot: Size) -> Bool {
  any position, channel in @channels {
    not (position == writer and channel.open?.slot == slot) and any segment: Segment {
      channel.timeline.has(segment) and segment.slot == slot and @must_keep(position, segment.span)
    }
  }
}

// Whether it still has every segment that had to be kept.
spec fn Recorder.has_kept_what_it_must(self, before: Recorder) -> Bool {
  every position, was in before.channels {
    every segment: Segment {
      if was.timeline.has(segment) and before.must_keep(position, segment.span) {
        @channels[position].timeline.keeps(segment)
      }
    }
  }
}

// Whether no tick of an incident or of guaranteed history has become recycled.
spec fn Recorder.has_spared_protected_ticks(self, before: Recorder) -> Bool {
  every position, was in before.channels {
    every tick: Tick {
      if was.timeline.is_protected(tick, before.volume.now)
          and @channels[position].timeline.is_recycled(tick) {
        was.timeline.is_recycled(tick)
      }
    }
  }
}

// What a write needs.

// The room that a write needs, or none if it's empty or isn't accepted.
spec fn Recorder.demand(self, id: ChannelId, at: Tick, size: Int) -> Demand? {
  if size <= 0 or not @accepts(id, at, size) { return none }
  @demand_of(id.number, Span { start: at, end: at + size / @channels[id.number].frame_size })
}

spec fn Recorder.demand_of(self, writer: Size, span: Span) -> Demand {
  Demand { volume: @volume, channels: @channels, free_segments: @free_slots.size, writer, span }
}

// What a clear frees.

// Whether this segment, of the channel at `position`, is one that the clear asks for and may free.
spec fn Recorder.is_unwanted(
  self,
  position: Int,
  segment: Segment,
  id: ChannelId,
  start: Tick,
  end: Tick,
) -> Bool {
  position == id.number
    and start <= segment.span.start
    and segment.span.end <= end
    and not @must_keep(position, segment.span)
}

// Whether the clear has freed every unwanted segment, and has neither lost nor gained any other.
spec fn Recorder.has_lost_just_the_unwanted(
  self,
  before: Recorder,
  id: ChannelId,
  start: Tick,
  end: Tick,
) -> Bool {
  every position, was in before.channels {
    every segment: Segment {
      is_unwanted = before.is_unwanted(position, segment, id, start, end)
      @channels[position].timeline.has(segment) == (was.timeline.has(segment) and not is_unwanted)
    }
  }
}

// Whether each channel's sound ends where it did, no recycled tick has come back, and any new one
// is an unprotected tick of the clear's channel and time.
spec fn Recorder.has_only_recycled_within(
  self,
  before: Recorder,
  id: ChannelId,
  start: Tick,
  end: Tick,
) -> Bool {
  every position, was in before.channels {
    timeline = @channels[position].timeline
    timeline.end == was.timeline.end and every tick: Tick {
      if timeline.is_recycled(tick) != was.timeline.is_recycled(tick) {
        timeline.is_recycled(tick)
          and position == id.number
          and start <= tick < end
          and not was.timeline.is_protected(tick, before.volume.now)
      }
    }
  }
}

// What's missed or recycled.

// Whether the only change is that this channel has missed the span.
spec fn Recorder.has_only_missed(self, before: Recorder, position: Int, span: Span) -> Bool {
  identical(@volume, before.volume)
    and (@incident_table, @free_slots, @is_down)
      == (before.incident_table, before.free_slots, before.is_down)
    and @channels.size == before.channels.size
    and every i, channel in @channels {
      was = before.channels[i]
      if i == position { channel.has_noted(was, @volume, span) } else { identical(channel, was) }
    }
}

// Whether the only change to missed time is what this sound has filled on the writer's channel.
spec fn Recorder.has_only_filled(self, before: Recorder, writer: Int, sound: Span) -> Bool {
  every position, was in before.channels {
    if position == writer {
      @channels[position].has_filled(was, sound)
    } else {
      identical(@channels[position].missed, was.missed)
    }
  }
}

spec fn Recorder.has_recycled_any(self, ids: [ChannelId], start: Tick, end: Tick) -> Bool {
  any id in ids {
    @channels.get(id.number) is some(channel)
      and any tick in max(start, channel.start)..end { channel.timeline.is_recycled(tick) }
  }
}
