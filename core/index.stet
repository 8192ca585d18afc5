// A segment's time index. Its sound is packed end to end, and the index says when each run of it
// was heard. A pause costs one entry, however long it is.
//
//     channel: u32 | start of the segment: u64 | for each run, start: u64 | ticks: u32

import cursor
import ./time { Span, Tick }

const heading_size = 12
const run_size = 12

// Unbroken sound. `offset` counts the frames that come before it in the segment.
pub data Run { span: Span, offset: u32 }

pub type Index {
  pub readonly channel: u32,
  pub readonly start: Tick,
  pub readonly runs: List<Run> = [],
}
  claim every i, later in @runs {
    every j in 0..i { @runs[j].span.end < later.span.start }
  }

pub fn Index.new(channel: u32, start: Tick) -> Index { Index { channel, start } }

// How many runs fit in an index of this many bytes.
pub fn max_runs(size: Size) -> Int { (size - heading_size) / run_size }

pub fn Index.end(self) -> Tick { @runs.last()?.span.end else @start }

pub fn Index.frames(self) -> Size {
  last = @runs.last() else return 0
  last.offset + last.span.ticks()
}

// Whether sound that starts at this moment needs no new entry.
pub fn Index.is_continued_at(self, moment: Tick) -> Bool {
  not @runs.is_empty() and moment == @end()
}

pub fn Index.add(edit self, span: Span) {
  require span.start >= @end()

  if @is_continued_at(span.start) {
    @runs[@runs.size - 1].span.end = span.end
  } else {
    @runs.push(Run { span, offset: u32(@frames()) })
  }
}

// The runs that share a tick with the span.
pub fn Index.runs_during(self, span: Span) -> [Run] {
  claim every run in result { @runs.has(run) and run.span.overlaps(span) }
  claim every run in @runs {
    if run.span.overlaps(span) { result.has(run) }
  }

  later = @runs[@runs.partition_point(run => run.span.end <= span.start)..]
  later[..later.partition_point(run => run.span.start < span.end)]
}

pub fn Index.encode(self) -> List<u8> {
  var out = List<u8>()
  out.put_le32(@channel)
  out.put_le64(u64(@start))
  for run in @runs {
    out.put_le64(u64(run.span.start))
    out.put_le32(u32(run.span.ticks()))
  }

  out
}

// Returns none unless the bytes are an index with some sound, and its runs are in order.
pub fn decode(bytes: [u8]) -> Index? {
  {
    var input = cursor.new(bytes)
    channel = input.le32()
    var index = Index.new(channel, try Tick.of(input.le64()))
    while not input.is_at_end() {
      start = try Tick.of(input.le64())
      end = try Tick.of(start + Int(input.le32()))
      if not index.end() <= start < end or index.frames() + (end - start) >= 1 << 32 { return none }
      index.add(Span { start, end })
    }

    if index.runs.is_empty() { none } else { index }
  } catch cursor.Error(_) {
    none
  }
}
