// The steps that the proofs of a write and a clear rely on.

part of recorder

// The code goes by the timelines' holds, and the claims by the table of incidents. Both protect the
// same time, on every channel.
proof fn holds_are_the_incidents(recorder: Recorder) {
  claim every position, channel in recorder.channels {
    every span: Span {
      channel.timeline.may_recycle(span, recorder.volume.now)
        == not recorder.must_keep(position, span)
    }
  } by {
    // The prover can do without this step, but it shows a reader why.
    holds_agree_on_a_span(recorder, position, span)
  }
}

proof fn holds_agree_on_a_span(recorder: Recorder, position: Size, span: Span) {
  require position < recorder.channels.size
  claim recorder.channels[position].timeline.may_recycle(span, recorder.volume.now)
    == not recorder.must_keep(position, span)

  // Each hold is counted, so it's some incident's, and each incident is counted, so it's held.
  timeline = recorder.channels[position].timeline
  prove every hold in timeline.holds { timeline.times_held(hold) > 0 }
  prove every entry in recorder.incident_table {
    if entry is some(saved) and saved.names(position) { timeline.times_held(saved.span) > 0 }
  }
}

// A write uses only free slots, its own open segment and segments that qualify. None of those is
// one that it has to leave alone.
proof fn other_slots_may_change(recorder: Recorder, writer: Size) {
  require writer < recorder.channels.size and not recorder.volume.has_failed
  claim every slot: Size {
    if recorder.must_leave(writer, slot) {
      not recorder.free_slots.has(slot)
        and recorder.channels[writer].open?.slot != slot
        and not recycling.may_be_recycled(recorder.channels, recorder.volume.now, slot)
    }
  }

  holds_are_the_incidents(recorder)
}
