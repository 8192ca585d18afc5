// A time index, which fits in one block. A segment's sound is packed end to end, and its indexes
// say when each run of it was heard. A pause costs one entry, however long it is.
//
//     channel: u32 | start: u64 | for each run, start: u64 | ticks: u32
//
// A segment's first index starts where the segment does. Any other starts where the one before it
// ended, and has the top bit of its start set.

import cursor
import ./time { Span, Tick }

const heading_size = 12
const run_size = 12
const follows_bit: u64 = 1 << 63

// Unbroken sound. `offset` counts the frames that come before it in the segment.
pub data Run { span: Span, offset: u32 }

pub fn Run.end_offset(self) -> Int { @offset + @span.ticks() }

pub type Index {
  pub readonly channel: u32,
  pub readonly start: Tick,

  // How many frames the segment's earlier indexes list.
  pub readonly first_frame: u32,
  pub readonly runs: List<Run> = [],
}
  claim every i, later in @runs {
    every j in 0..i { @runs[j].span.end < later.span.start }
  }
  claim every run in @runs { run.span.start >= @start and run.end_offset() < 1 << 32 }

  // The runs' sound is packed end to end.
  claim every i, run in @runs {
    run.offset == if i == 0 { @first_frame } else { @runs[i - 1].end_offset() }
  }
  claim every i, later in @runs {
    every j in 0..i { @runs[j].end_offset() <= later.offset }
  }

pub data Heading { channel: u32, start: Tick, follows_another: Bool }

pub fn Index.new(channel: u32, start: Tick, first_frame: u32 = 0) -> Index {
  Index { channel, start, first_frame }
}

// How many runs fit in an index of this many bytes.
pub fn max_runs(size: Size) -> Int { (size - heading_size) / run_size }

pub fn Index.end(self) -> Tick { @runs.last()?.span.end else @start }

// How many frames the segment has, up to the end of this index.
pub fn Index.frames(self) -> Size {
  last = @runs.last() else return @first_frame
  last.end_offset()
}

// Whether sound that starts at this moment needs no new entry.
pub fn Index.is_continued_at(self, moment: Tick) -> Bool {
  not @runs.is_empty() and moment == @end()
}

pub fn Index.add(edit self, span: Span) {
  require span.start >= @end() and @frames() + span.ticks() < 1 << 32
  claim (@channel, @start, @first_frame) == (old @channel, old @start, old @first_frame)
  claim @end() == span.end and @frames() == old @frames() + span.ticks()
  claim @runs
    == if (old self).is_continued_at(span.start) {
      last = (old @runs)[old @runs.size - 1]
      (old @runs)[..old @runs.size - 1]
        + [Run { ..last, span: Span { start: last.span.start, end: span.end } }]
    } else {
      old @runs + [Run { span, offset: u32(old @frames()) }]
    }

  if @is_continued_at(span.start) {
    @runs[@runs.size - 1].span.end = span.end
  } else {
    @runs.push(Run { span, offset: u32(@frames()) })
  }
}

// The runs that share a tick with the span.
pub fn Index.runs_during(self, span: Span) -> [Run] {
  claim every run in result { @runs.has(run) and run.span.overlaps(span) }
  claim every run in @runs {
    if run.span.overlaps(span) { result.has(run) }
  }

  claim are_packed(result)

  later = @runs[@runs.partition_point(run => run.span.end <= span.start)..]
  later[..later.partition_point(run => run.span.start < span.end)]
}

// Whether the runs are in order of time, and each one's sound follows that of the one before it.
pub spec fn are_packed(runs: [Run]) -> Bool {
  (every i in 1..runs.size { runs[i].offset == runs[i - 1].end_offset() })
    and every i, later in runs {
      every j in 0..i {
        runs[j].span.end < later.span.start and runs[j].end_offset() <= later.offset
      }
    }
}

pub fn Index.encode(self) -> List<u8> {
  claim result.size == heading_size + run_size * @runs.size
  claim is_encoding(result, self)

  var out = List<u8>()
  out.put_le32(@channel)
  out.put_le64(u64(@start) + if @first_frame > 0 { follows_bit } else { 0 })
  for position, run in @runs {
    invariant every i in 0..position { has_run(out, i, @runs[i]) }

    out.put_le64(u64(run.span.start))
    out.put_le32(u32(run.span.ticks()))
  }

  out
}

pub fn Heading.decode(bytes: [u8]) -> Heading? {
  field = try bytes.le64(4)
  start = try Tick.of(field % follows_bit)
  Heading { channel: try bytes.le32(0), start, follows_another: field >= follows_bit }
}

// Returns none unless the bytes are an index with some sound, and its runs are in order.
pub fn decode(bytes: [u8], first_frame: u32) -> Index? {
  claim if result is some(index) {
    index.first_frame == first_frame
      and Heading.decode(bytes)?.start == index.start
      and 1 <= index.runs.size <= max_runs(bytes.size)
  }

  claim every saved: Index {
    if is_encoding(bytes, saved)
        and saved.first_frame == first_frame
        and not saved.runs.is_empty() {
      result == saved
    }
  }

  heading = try Heading.decode(bytes)
  if heading.follows_another != (first_frame > 0) { return none }

  {
    var input = cursor.new(bytes[heading_size..])
    var index = Index.new(heading.channel, heading.start, first_frame)
    while not input.is_at_end() {
      invariant input.rest.size + heading_size + run_size * index.runs.size <= bytes.size
      invariant input.rest == bytes[bytes.size - input.rest.size..]
      invariant every saved: Index {
        if is_encoding(bytes, saved) and saved.first_frame == first_frame {
          index.channel == saved.channel
            and index.start == saved.start
            and index.runs.is_prefix_of(saved.runs)
            and input.rest.size == run_size * (saved.runs.size - index.runs.size)
        }
      }

      start = try Tick.of(input.le64())
      end = try Tick.of(start + Int(input.le32()))
      if not index.end() <= start < end or index.frames() + (end - start) >= 1 << 32 { return none }
      index.add(Span { start, end })
    }

    if index.runs.is_empty() { none } else { index }
  } catch cursor.Error(_) {
    none
  }
}

pub proof fn an_index_reads_back(index: Index) {
  claim if not index.runs.is_empty() { decode(index.encode(), index.first_frame) == index }
}

spec fn is_encoding(bytes: [u8], index: Index) -> Bool {
  bytes.size == heading_size + run_size * index.runs.size
    and has_heading(bytes, index)
    and every i, run in index.runs { has_run(bytes, i, run) }
}

spec fn has_heading(bytes: [u8], index: Index) -> Bool {
  bytes.size >= heading_size
    and bytes.load_le32(0) == index.channel
    and bytes.load_le64(4) == index.start + if index.first_frame > 0 { 1 << 63 } else { 0 }
}

spec fn has_run(bytes: [u8], position: Int, run: Run) -> Bool {
  at = heading_size + run_size * position
  0 <= at <= bytes.size - run_size
    and bytes.load_le64(at) == run.span.start
    and bytes.load_le32(at + 8) == run.span.ticks()
}
