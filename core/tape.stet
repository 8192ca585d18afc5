// What a channel recorded, for the claims about what playback contains. It's only for claims.

import ./channel { Channel }
import ./index { Index, Run }
import ./playback { Piece }
import ./segment { read_saved_sound }
import ./time { Span }

pub spec data Tape {
  // The ticks that had sound. The frame for each is at `tick * frame_size` in `frames`.
  heard: SpecSet<Int>,
  frames: List<u8>,

  // The sound that's packed into each slot.
  slots: List<List<u8>>,
}

// Whether the open segment, and each index and stretch of sound that has been read from the disk,
// agree with the tape. Writing them so that they do is only tested.
pub spec fn Tape.is_stored(self, channel: Channel) -> Bool {
  @is_in_memory(channel)
    and (every Channel.saved_index(_, _, segment, _) returned index {
      @is_listed(index, segment.slot, channel.frame_size)
    })
    and @is_read_back()
}

pub spec fn Tape.is_in_memory(self, channel: Channel) -> Bool {
  (every tick: Int { tick < channel.timeline.end or not @heard.has(tick) })
    and if channel.open is some(open) {
      @is_listed(open.index, open.slot, channel.frame_size) and open.ends_with(@slots[open.slot])
    }
}

pub spec fn Tape.is_read_back(self) -> Bool {
  every read_saved_sound(_, slot, start, _) returned sound {
    slot < @slots.size and appears_at(@slots[slot], sound, start)
  }
}

// Whether the index has a run for just the ticks that were heard, and each run's sound is where the
// index says.
pub spec fn Tape.is_listed(self, index: Index, slot: Size, frame_size: Int) -> Bool {
  slot < @slots.size
    and (every tick in index.start..index.end() {
      @heard.has(tick) == any run in index.runs { run.span.start <= tick < run.span.end }
    })
    and every run in index.runs { @is_packed(run, @slots[slot], frame_size) }
}

pub spec fn Tape.is_packed(self, run: Run, sound: [u8], frame_size: Int) -> Bool {
  (start, end) = (run.offset * frame_size, run.end_offset() * frame_size)
  0 <= start <= end <= sound.size
    and appears_at(@frames, sound[start..end], run.span.start * frame_size)
}

pub spec fn Tape.is_quiet(self, span: Span) -> Bool {
  every tick in span.start..span.end { not @heard.has(tick) }
}

pub spec fn Tape.plays_as(self, pieces: [Piece], frame_size: Int) -> Bool {
  every piece in pieces { @has_piece(piece, frame_size) }
}

// Whether silence and missed time have no tick that was heard, and sound has the frames that were
// heard at its ticks.
pub spec fn Tape.has_piece(self, piece: Piece, frame_size: Int) -> Bool {
  match piece.content {
    :recycled => true
    :silence | :missed => @is_quiet(piece.span)
    :sound(bytes) => (every tick in piece.span.start..piece.span.end { @heard.has(tick) })
      and bytes.size == piece.span.ticks() * frame_size
      and appears_at(@frames, bytes, piece.span.start * frame_size)
  }
}
