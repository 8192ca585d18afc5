// Turns a channel's segments back into sound, silence and recycled time.

import ./channel { Channel }
import ./index { Index }
import ./problem { Problem }
import ./segment { FrameSize, read_saved_sound }
import ./time { Span, Tick }
import ./timeline { Segment }
import ./volume { Volume }

pub type Content = sound(List<u8>) | silence | recycled
pub data Piece { span: Span, content: Content }

// Plays the start of `wanted`, as far as one segment or one gap between segments goes, and returns
// where it stopped.
pub fn play_some(volume: Volume, channel: Channel, wanted: Span, edit pieces: List<Piece>) -> Tick {
  claim if succeeds {
    wanted.start < result <= wanted.end and extends(pieces, old pieces, wanted.start, result)
  }

  match channel.timeline.locate(wanted.start) {
    :kept(segment) => {
      span = Span { start: wanted.start, end: min(wanted.end, segment.span.end) }
      play_segment(volume, channel, segment, span, edit pieces)
      span.end
    }
    :recycled_until(end) => {
      span = Span { start: wanted.start, end: min(wanted.end, end) }
      add_piece(edit pieces, span, :recycled)
      span.end
    }
    :after_last_sound => {
      add_piece(edit pieces, wanted, :silence)
      wanted.end
    }
  }
}

fn play_segment(
  volume: Volume,
  channel: Channel,
  segment: Segment,
  span: Span,
  edit pieces: List<Piece>,
) {
  if channel.open is some(open) and open.slot == segment.slot {
    return play_runs(open.index, channel.frame_size, span, edit pieces, (start, end) => {
      open.read_sound(volume, start, end)
    })
  }

  play_runs(
    channel.saved_index(volume, segment),
    channel.frame_size,
    span,
    edit pieces,
    (start, end) => { read_saved_sound(volume, segment.slot, start, end) },
  )
}

// The runs' sound is packed end to end, so one read fetches all of it.
fn play_runs(
  index: Index,
  frame_size: FrameSize,
  span: Span,
  edit pieces: List<Piece>,
  read_sound: fn(Size, Size) -> List<u8> fails Problem,
) {
  claim if succeeds { extends(pieces, old pieces, span.start, span.end) }

  runs = index.runs_during(span)
  first = runs.first() else return add_piece(edit pieces, span, :silence)
  last = runs[runs.size - 1]
  first_frame = first.offset + (max(span.start, first.span.start) - first.span.start)
  end_frame = last.offset + (min(span.end, last.span.end) - last.span.start)
  sound = read_sound(first_frame * frame_size, end_frame * frame_size)

  var at = span.start, rest = sound[..]
  for run in runs {
    invariant at <= span.end and extends(pieces, old pieces, span.start, at)

    heard = Span { start: max(at, run.span.start), end: min(span.end, run.span.end) }
    if at < heard.start {
      add_piece(edit pieces, Span { start: at, end: heard.start }, :silence)
    }

    size = heard.ticks() * frame_size
    add_piece(edit pieces, heard, :sound(copy rest[..size]))
    rest = rest[size..]
    at = heard.end
  }

  if at < span.end {
    add_piece(edit pieces, Span { start: at, end: span.end }, :silence)
  }
}

// Only sound needs joining. A segment ends with sound, and a gap ends at a segment or at silence.
fn add_piece(edit pieces: List<Piece>, span: Span, take content: Content) {
  claim extends(pieces, old pieces, span.start, span.end)

  if content is :sound(more) and edit pieces.last() is some(last) {
    if edit last.content is :sound(sound) {
      sound.extend(more)
      last.span.end = span.end
      return
    }
  }

  pieces.push(Piece { span, content })
}

// Whether the pieces run from `start` to `end`, with no gap and no overlap.
pub spec fn covers(pieces: [Piece], start: Tick, end: Tick) -> Bool {
  (pieces.first()?.span.start else end) == start
    and (pieces.last()?.span.end else start) == end
    and every i in 1..pieces.size { pieces[i - 1].span.end == pieces[i].span.start }
}

// Whether pieces that had reached `reached` now go on to `end`.
pub spec fn extends(after: [Piece], before: [Piece], reached: Tick, end: Tick) -> Bool {
  every start: Tick {
    if covers(before, start, reached) { covers(after, start, end) }
  }
}
