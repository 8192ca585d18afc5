// The terms that the recorder's claims are written in. No code runs them, and they're kept apart
// from the code that they check, so that one slip can't change both.

part of recorder

// Which calls are good ones.

// Whether a write of this many bytes is whole frames, in order, and not ahead of the clock.
spec fn Recorder.accepts(self, id: ChannelId, at: Tick, size: Int) -> Bool {
  not @volume.has_failed
    and @channels.get(id.number) is some(channel)
    and size % channel.frame_size == 0
    and at >= channel.timeline.end
    and at + size / channel.frame_size <= @volume.now
}

// Whether this time is between the channel's start and the clock.
spec fn Recorder.can_play(self, id: ChannelId, start: Int, end: Int) -> Bool {
  not @volume.has_failed
    and @channels.get(id.number) is some(channel)
    and channel.start <= start <= end <= @volume.now
}

// Whether an incident has some time, some channels that exist, a new name that fits in a block with
// its 32 bytes of other fields and a bit for each channel, and a place in the table.
spec fn Recorder.can_mark(self, name: Str, start: Tick, end: Tick, ids: [ChannelId]) -> Bool {
  geometry = @volume.geometry
  not @volume.has_failed
    and start < end
    and ids.size > 0
    and (every id in ids { id.number < @channels.size })
    and 8 * (32 + name.size) + geometry.layout.max_channels <= 8 * geometry.block_size
    and not @has_incident(name)
    and any entry in @incident_table { entry is none }
}

spec fn Recorder.has_incident(self, name: Str) -> Bool {
  any entry in @incident_table { entry is some(saved) and saved.name == name }
}

// What a write or a clear has to keep.

// Whether this time on a channel reaches into its guaranteed history, or into a marked incident.
spec fn Recorder.must_keep(self, position: Int, span: Span) -> Bool {
  @channels.get(position) is some(channel)
    and (span.end > @volume.now - channel.timeline.history or any entry in @incident_table {
      entry is some(saved)
        and saved.names(position)
        and saved.span.start < span.end
        and span.start < saved.span.end
    })
}

// Whether the slot has a segment that must be kept, other than the one that `writer` is filling.
spec fn Recorder.must_leave(self, writer: Int, slot: Size) -> Bool {
  any position, channel in @channels {
    not (position == writer and channel.open?.slot == slot) and any segment: Segment {
      channel.timeline.has(segment) and segment.slot == slot and @must_keep(position, segment.span)
    }
  }
}

// What a write needs.

// The room that a write needs, or none if it's empty or isn't accepted.
spec fn Recorder.demand(self, id: ChannelId, at: Tick, size: Int) -> Demand? {
  if size <= 0 or not @accepts(id, at, size) { return none }
  @demand_of(id.number, Span { start: at, end: at + size / @channels[id.number].frame_size })
}

spec fn Recorder.demand_of(self, writer: Size, span: Span) -> Demand {
  Demand { volume: @volume, channels: @channels, free_segments: @free_slots.size, writer, span }
}

// What a clear frees.

// Whether this segment, of the channel at `position`, is one that the clear asks for and may free.
spec fn Recorder.is_unwanted(
  self,
  position: Int,
  segment: Segment,
  id: ChannelId,
  start: Tick,
  end: Tick,
) -> Bool {
  position == id.number
    and start <= segment.span.start
    and segment.span.end <= end
    and not @must_keep(position, segment.span)
}

// What's missed or recycled.

// Whether the only change is that this channel has missed the span.
spec fn Recorder.has_only_missed(self, before: Recorder, position: Int, span: Span) -> Bool {
  identical(@volume, before.volume)
    and (@incident_table, @free_slots, @is_down)
      == (before.incident_table, before.free_slots, before.is_down)
    and @channels.size == before.channels.size
    and every i, channel in @channels {
      was = before.channels[i]
      if i == position { channel.has_noted(was, @volume, span) } else { identical(channel, was) }
    }
}

spec fn Recorder.has_recycled_any(self, ids: [ChannelId], start: Tick, end: Tick) -> Bool {
  any id in ids {
    @channels.get(id.number) is some(channel)
      and any tick in max(start, channel.start)..end { channel.timeline.is_recycled(tick) }
  }
}
