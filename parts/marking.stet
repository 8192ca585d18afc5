// Works out what a mark answers, and which channels its incident has.

part of recorder

// How much the recorder has of this time so far, on these channels.
fn Recorder.completeness_of(self, ids: [ChannelId], span: Span) -> Marked {
  proved require not @volume.has_failed and every id in ids { id.number < @channels.size }
  claim succeeds or fails :disk_failed
  claim if succeeds {
    (result is :partly_recycled) == @has_recycled_any(ids, span.start, span.end)
  }

  claim if succeeds and result is :whole {
    every id in ids { @channels[id.number].start <= span.start }
  }

  is_missed = @may_have_missed_any(ids, span)
  starts_too_early = ids.any(id => span.start < @channels[id.number].start)
  is_recycled = ids.any(id => @channels[id.number].has_recycled_any(@volume, span))
  if is_recycled { return :partly_recycled }
  if is_missed or starts_too_early { :partly_missed } else { :whole }
}

// Time that's noted as missed may have been filled with sound since, and only an index can tell. If
// that index is damaged, the time counts as missed, so that the incident can still be marked.
fn Recorder.may_have_missed_any(self, ids: [ChannelId], span: Span) -> Bool {
  proved require not @volume.has_failed and every id in ids { id.number < @channels.size }
  claim succeeds or fails :disk_failed

  for id in ids {
    is_missed = pauses.has_missed_any(@volume, @channels[id.number], span) catch :damaged(_) {
      true
    }

    if is_missed { return true }
  }

  false
}

// The channels' numbers, in order and with no repeats.
fn numbers_of(ids: [ChannelId]) -> List<u32> {
  claim is_rising(result)
  claim every id: ChannelId { result.has(id.number) == ids.has(id) }
  claim every number in result {
    any id in ids { id.number == number }
  }

  var numbers = ids.map(id => id.number).sorted()
  numbers.dedup()
  numbers
}
