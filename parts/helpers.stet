// The checks and steps that the recorder's public calls are built from.

part of recorder

fn Recorder.check_health(self) {
  if @volume.has_failed { fail Problem.needs_mount }
}

fn Recorder.position_of(self, id: ChannelId) -> Size {
  if id.number >= @channels.size { fail Problem.no_such_channel }
  id.number
}

fn Recorder.find_incident(self, name: Str) -> read SavedIncident? {
  claim if result is some(found) {
    found.name == name
      and found.number < @incident_table.size
      and @incident_table[found.number] == found
  }

  claim (result is none) == every entry in @incident_table {
    if entry is some(other) { other.name != name }
  }

  for entry in @incident_table {
    if entry is some(incident) and incident.name == name { return incident }
  }

  none
}

fn Recorder.note_missed(edit self, position: Size, span: Span) {
  proved require position < @channels.size and not @volume.has_failed
  claim @has_only_missed(old self, position, span)

  @channels[position].note_missed(@volume, span)
}

// Recycles enough for a write, and returns the segments that went. If too few qualify, it notes the
// write's time as missed, and fails with :full.
fn Recorder.make_room(edit self, writer: Size, span: Span) -> List<Victim> {
  proved require writer < @channels.size and not @volume.has_failed
  spec demand = (old self).demand_of(writer, span)
  claim succeeds or fails :full or fails :disk_failed
  claim before BlockDevice.write(block, bytes) {
    not (old @volume.geometry).touches_incidents(block, bytes.size) and every slot: Size {
      if (old @volume.geometry).touches(block, bytes.size, slot) {
        recycling.may_be_recycled(old @channels, old @volume.now, slot)
      }
    }
  }

  claim if succeeds {
    every slot in @free_slots {
      (old @free_slots).has(slot) or recycling.may_be_recycled(old @channels, old @volume.now, slot)
    }
  }

  claim if fails :full { demand.cannot_be_met() }
  claim if succeeds {
    not @volume.has_failed
      and demand.is_right_choice(result)
      and recycling.are_removed(@channels, old @channels, result)
      and span.ticks() <= @channels[writer].capacity(@volume, @free_slots.size, span.start)
  }

  claim keeps_protected(@channels, old @channels, old @volume.now)
  claim if fails :full {
    @has_only_missed(old self, writer, span) and BlockDevice.write never called
  }

  victims = recycling.choose_victims(@volume, @channels, @free_slots.size, writer, span) else {
    @note_missed(writer, span)
    fail Problem.full
  }

  recycling.recycle_all(edit @volume, edit @channels, edit @free_slots, victims)
  victims
}
