// Turns a channel's segments back into sound, silence, missed time and recycled time.

import ../disk { BlockDevice }
import ./channel { Channel }
import ./index { Index, Run }
import ./segment { FrameSize, read_saved_sound }
import ./slots
import ./tape { Tape }
import ./time { Span, Tick }
import ./timeline { Segment }
import ./volume { Volume }

pub type Content = sound(List<u8>) | silence | missed | recycled
pub data Piece { span: Span, content: Content }

// Plays the start of `wanted`, as far as one index or one gap between segments goes, and returns
// where it stopped.
pub fn play_some(volume: Volume, channel: Channel, wanted: Span, edit pieces: List<Piece>) -> Tick {
  proved require channel.fits(volume) and reach(pieces, wanted.start)
  proved require slots.are_apart(channel.timeline, [])
  claim BlockDevice.read.calls.size <= 2
  claim succeeds or fails :disk_failed or fails :damaged(_)
  claim if succeeds {
    wanted.start < result <= wanted.end
      and extends(pieces, old pieces, wanted.start, result)
      and reach(pieces, result)
  }

  claim if succeeds and are_labeled(old pieces, channel) { are_labeled(pieces, channel) }
  claim every tape: Tape {
    if succeeds and tape.is_stored(channel) and tape.plays_as(old pieces, channel.frame_size) {
      tape.plays_as(pieces, channel.frame_size)
    }
  }

  match channel.timeline.locate(wanted.start) {
    :kept(segment) => {
      span = Span { start: wanted.start, end: min(wanted.end, segment.span.end) }
      play_segment(volume, channel, segment, span, edit pieces)
    }
    :recycled_until(end) => {
      span = Span { start: wanted.start, end: min(wanted.end, end) }
      add_piece(edit pieces, span, :recycled)
      span.end
    }
    :after_last_sound => {
      add_pause(edit pieces, channel, wanted)
      wanted.end
    }
  }
}

// Plays as much of `span` as one of the segment's indexes has, and returns where it stopped.
fn play_segment(
  volume: Volume,
  channel: Channel,
  segment: Segment,
  span: Span,
  edit pieces: List<Piece>,
) -> Tick {
  proved require channel.fits(volume)
    and is_within(span, segment, channel)
    and reach(pieces, span.start)
  proved require slots.are_apart(channel.timeline, [])
  claim BlockDevice.read.calls.size <= 2
  claim succeeds or fails :disk_failed or fails :damaged(_)
  claim if succeeds {
    span.start < result <= span.end
      and extends(pieces, old pieces, span.start, result)
      and reach(pieces, result)
  }

  claim if succeeds and are_labeled(old pieces, channel) { are_labeled(pieces, channel) }
  claim every tape: Tape {
    if succeeds and tape.is_stored(channel) and tape.plays_as(old pieces, channel.frame_size) {
      tape.plays_as(pieces, channel.frame_size)
    }
  }

  found = channel.index_at(volume, segment, span.start)
  index = found.index()
  part = Span { start: span.start, end: min(span.end, index.end()) }
  play_runs(volume, channel, segment, index, part, edit pieces)
  part.end
}

// The runs' sound is packed end to end, so one read fetches all of it.
fn play_runs(
  volume: Volume,
  channel: Channel,
  segment: Segment,
  index: Index,
  span: Span,
  edit pieces: List<Piece>,
) {
  proved require channel.fits(volume)
    and is_within(span, segment, channel)
    and reach(pieces, span.start)
  proved require index.start <= span.start and span.end <= index.end()
  proved require index.frames() * channel.frame_size <= volume.geometry.sound_size()
  proved require if channel.open is some(open) and open.slot == segment.slot {
    index.frames() <= open.index.frames()
  }

  claim BlockDevice.read.calls.size <= 1
  claim succeeds or fails :disk_failed
  claim if succeeds {
    extends(pieces, old pieces, span.start, span.end) and reach(pieces, span.end)
  }

  claim if succeeds and are_labeled(old pieces, channel) { are_labeled(pieces, channel) }
  claim every tape: Tape {
    if succeeds
        and has_segment(tape, channel, segment, index)
        and tape.is_read_back()
        and tape.plays_as(old pieces, channel.frame_size) {
      tape.plays_as(pieces, channel.frame_size)
    }
  }

  frame_size = channel.frame_size
  runs = index.runs_during(span)
  first = runs.first() else return add_pause(edit pieces, channel, span)
  last = runs[runs.size - 1]
  first_frame = first.offset + (max(span.start, first.span.start) - first.span.start)
  end_frame = last.offset + (min(span.end, last.span.end) - last.span.start)
  prove first_frame < end_frame <= index.frames()
  sound = read_sound(volume, channel, segment, first_frame * frame_size, end_frame * frame_size)
  prove every tape: Tape {
    if has_segment(tape, channel, segment, index) and tape.is_read_back() {
      appears_at(tape.slots[segment.slot], sound, first_frame * frame_size)
    }
  }

  var at = span.start, rest = sound[..]
  for done, run in runs {
    invariant at <= span.end and extends(pieces, old pieces, span.start, at) and reach(pieces, at)
    invariant at == if done == 0 { span.start } else { min(span.end, runs[done - 1].span.end) }
    invariant if are_labeled(old pieces, channel) { are_labeled(pieces, channel) }
    invariant rest.size <= sound.size and rest == sound[sound.size - rest.size..]
    invariant every tape: Tape {
      if has_segment(tape, channel, segment, index)
          and tape.is_read_back()
          and tape.plays_as(old pieces, frame_size) {
        tape.plays_as(pieces, frame_size)
      }
    }

    invariant if done < runs.size {
      rest.size
        == (end_frame - if done == 0 { first_frame } else { runs[done].offset }) * frame_size
    }

    heard = Span { start: max(at, run.span.start), end: min(span.end, run.span.end) }
    if at < heard.start {
      prove every other in index.runs { other.span.end <= at or other.span.start >= heard.start }
      add_pause(edit pieces, channel, Span { start: at, end: heard.start })
    }

    size = heard.ticks() * frame_size
    spec frame = run.offset + (heard.start - run.span.start)
    prove sound.size - rest.size + first_frame * frame_size == frame * frame_size
    prove every tape: Tape {
      if has_segment(tape, channel, segment, index) and tape.is_read_back() {
        appears_at(tape.frames, rest[..size], heard.start * frame_size)
      }
    } by {
      prove appears_at(tape.slots[segment.slot], rest[..size], frame * frame_size)
      part_of_a_run(tape, run, tape.slots[segment.slot], frame_size, heard, rest[..size])
    }

    add_piece(edit pieces, heard, :sound(copy rest[..size]))
    rest = rest[size..]
    at = heard.end
  }

  if at < span.end {
    prove every other in index.runs { other.span.end <= at or other.span.start >= span.end }
    add_pause(edit pieces, channel, Span { start: at, end: span.end })
  }
}

inline fn read_sound(
  volume: Volume,
  channel: Channel,
  segment: Segment,
  start: Size,
  end: Size,
) -> List<u8> {
  if channel.open is some(open) and open.slot == segment.slot {
    return open.read_sound(volume, start, end)
  }

  read_saved_sound(volume, segment.slot, start, end)
}

// Time with no sound is missed where the channel has a stretch, and is silence elsewhere.
fn add_pause(edit pieces: List<Piece>, channel: Channel, span: Span) {
  proved require reach(pieces, span.start)
  spec is_kept = every tick in span.start..span.end { not channel.timeline.is_recycled(tick) }
  claim extends(pieces, old pieces, span.start, span.end) and reach(pieces, span.end)
  claim if is_kept and are_labeled(old pieces, channel) { are_labeled(pieces, channel) }
  claim every tape: Tape {
    if tape.plays_as(old pieces, channel.frame_size) and tape.is_quiet(span) {
      tape.plays_as(pieces, channel.frame_size)
    }
  }

  stretches = channel.missed.during(span)
  var at = span.start
  for done, stretch in stretches {
    invariant at == if done == 0 { span.start } else { min(span.end, stretches[done - 1].end) }
    invariant extends(pieces, old pieces, span.start, at) and reach(pieces, at)

    part = stretch.within(span)
    if Span.of(at, part.start) is some(quiet) { add_piece(edit pieces, quiet, :silence) }
    add_piece(edit pieces, part, :missed)
    at = part.end
  }

  if Span.of(at, span.end) is some(quiet) { add_piece(edit pieces, quiet, :silence) }
}

// Only sound needs joining. An index ends with sound, and a gap ends at a segment or at a pause.
fn add_piece(edit pieces: List<Piece>, span: Span, take content: Content) {
  proved require reach(pieces, span.start)
  claim extends(pieces, old pieces, span.start, span.end) and reach(pieces, span.end)
  claim every channel: Channel {
    if are_labeled(old pieces, channel)
        and is_labeled(Piece { span, content: old content }, channel) {
      are_labeled(pieces, channel)
    }
  }

  claim every tape: Tape {
    every frame_size: FrameSize {
      if tape.plays_as(old pieces, frame_size)
          and tape.has_piece(Piece { span, content: old content }, frame_size) {
        tape.plays_as(pieces, frame_size)
      }
    }
  }

  if content is :sound(more) and edit pieces.last() is some(last) {
    if edit last.content is :sound(sound) {
      sound.extend(more)
      last.span.end = span.end
      return
    }
  }

  pieces.push(Piece { span, content })
}

// Whether the pieces run from `start` to `end`, with no gap and no overlap.
pub spec fn covers(pieces: [Piece], start: Tick, end: Tick) -> Bool {
  (pieces.first()?.span.start else end) == start
    and (pieces.last()?.span.end else start) == end
    and every i in 1..pieces.size { pieces[i - 1].span.end == pieces[i].span.start }
}

// Whether pieces that had reached `reached` now go on to `end`.
pub spec fn extends(after: [Piece], before: [Piece], reached: Tick, end: Tick) -> Bool {
  every start: Tick {
    if covers(before, start, reached) { covers(after, start, end) }
  }
}

// Whether the pieces so far, if there are any, stop at `end`.
pub spec fn reach(pieces: [Piece], end: Tick) -> Bool {
  (pieces.last()?.span.end else end) == end and every piece in pieces { piece.span.end <= end }
}

spec fn is_within(span: Span, segment: Segment, channel: Channel) -> Bool {
  channel.timeline.has(segment)
    and segment.span.start <= span.start
    and span.end <= segment.span.end
}

pub spec fn are_labeled(pieces: [Piece], channel: Channel) -> Bool {
  every piece in pieces { is_labeled(piece, channel) }
}

// Whether it's :recycled just if each of its ticks is, a pause is :missed just if each of its ticks
// is in a stretch, and any sound has a frame for each tick.
pub spec fn is_labeled(piece: Piece, channel: Channel) -> Bool {
  (every tick in piece.span.start..piece.span.end {
    channel.timeline.is_recycled(tick) == (piece.content is :recycled)
      and if piece.content is :silence | :missed {
        channel.missed.has(tick) == (piece.content is :missed)
      }
  }) and if piece.content is :sound(bytes) { bytes.size == piece.span.ticks() * channel.frame_size }
}

// Whether the tape agrees with what's in memory, and with this index of the segment.
spec fn has_segment(tape: Tape, channel: Channel, segment: Segment, index: Index) -> Bool {
  tape.is_in_memory(channel) and tape.is_listed(index, segment.slot, channel.frame_size)
}

proof fn part_of_a_run(
  tape: Tape,
  run: Run,
  stored: [u8],
  frame_size: FrameSize,
  part: Span,
  bytes: [u8],
) {
  require tape.is_packed(run, stored, frame_size)
  require run.span.start <= part.start and part.end <= run.span.end
  require bytes.size == part.ticks() * frame_size
  require appears_at(stored, bytes, (run.offset + (part.start - run.span.start)) * frame_size)
  claim appears_at(tape.frames, bytes, part.start * frame_size)
}
