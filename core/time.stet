// Time, as the recorder counts it.

// A moment or a length of time. One tick is one frame of sound, on every channel.
pub type Tick = Int where 0 <= it <= 1 << 62

// The ticks from `start` up to, but not including, `end`. A span is never empty.
pub data Span { start: Tick, end: Tick } where start < end

pub fn Span.ticks(self) -> Tick { @end - @start }

pub fn Span.overlaps(self, other: Span) -> Bool { @start < other.end and other.start < @end }

// Returns none if there's no time between them.
pub fn Span.of(start: Tick, end: Tick) -> Span? {
  if start < end { Span { start, end } } else { none }
}

// The part of it that's in the other.
pub fn Span.within(self, other: Span) -> Span {
  proved require @overlaps(other)

  Span { start: max(@start, other.start), end: min(@end, other.end) }
}

pub spec fn Span.has(self, tick: Int) -> Bool { @start <= tick < @end }
