// Which segments hold one channel's time, and which of them may be recycled. This is all kept in
// memory, so neither question costs a read.

import sorted { SortedMap }
import ./time { Span, Tick }

// A slot is a segment's place on the disk.
pub data Segment {
  slot: Size,
  span: Span,

  // It's none if all of the segment's time is sound.
  last_pause_end: Tick? = none,
} where if last_pause_end is some(tick) { span.start < tick < span.end }

// Makes a segment that covers the time from `start`, and ends with this unbroken sound.
pub fn Segment.new(slot: Size, start: Tick, sound: Span) -> Segment {
  proved require start < sound.end

  last_pause_end = if start < sound.start { sound.start } else { none }
  Segment { slot, span: Span { start, end: sound.end }, last_pause_end }
}

// Each segment starts where the one before it ended, so it covers the silence that leads up to its
// sound. Any time before `end` that no segment covers must therefore have been recycled, and
// recycling needs no records of its own, however long it goes on.
pub type Timeline {
  // Where the channel's last sound ended, whether or not that's been recycled.
  pub readonly end: Tick,
  pub readonly history: Tick,

  // From here to `end`, every tick is sound or has been recycled. It's none if no segment that's
  // left has a pause.
  pub readonly last_pause_end: Tick? = none,

  // The segment that has the last sound grows with every write, so it's kept out of the tree. The
  // others are found by the start of their spans.
  pub readonly newest: Segment? = none,
  older: SortedMap<Tick, Segment> = SortedMap.new(),

  // The spans of the channel's incidents, in order of their starts. They may overlap.
  pub readonly holds: List<Span> = [],

  // Every segment that starts before `held_before` is held, and the first `holds_passed` holds have
  // ended by then. They save stepping over the same old incidents for each write on a full disk.
  held_before: Tick = 0,
  holds_passed: Size = 0,
}
  claim @older.is_valid()
  claim every entry in @older.entries() { entry.key == entry.value.span.start }
  claim every entry in @older.entries() { entry.value.span.end <= (@newest?.span.start else @end) }
  claim if @newest is some(segment) { segment.span.end == @end }

  // The last pause depends on the segments alone, so a mount finds the same one.
  claim if @newest is some(segment) and segment.last_pause_end is not none {
    @last_pause_end == segment.last_pause_end
  } else {
    is_last_pause_end(@last_pause_end, @older)
  }
  claim if @last_pause_end is some(tick) { tick < @end }

  // No two segments share a tick.
  claim every a in @older.entries() {
    every b in @older.entries() {
      if a.key < b.key { a.value.span.end <= b.key }
    }
  }

  claim every i, later in @holds {
    every j in 0..i { @holds[j].start <= later.start }
  }
  claim @held_before <= @end and @holds_passed <= @holds.size
  claim every i in 0..@holds_passed { @holds[i].end <= @held_before }
  claim every segment: Segment {
    if @has(segment) and segment.span.start < @held_before { @is_held(segment.span) }
  }

  // They never fall behind, whichever came first of an incident and its sound.
  claim every pub method {
    if (old self).is_caught_up() { @is_caught_up() }
  }

pub type Place = kept(Segment) | recycled_until(Tick) | after_last_sound

pub fn Timeline.new(end: Tick, history: Tick) -> Timeline {
  claim result.is_caught_up()

  Timeline { end, history }
}

// Adds a segment after the others. Any time between them has been recycled.
pub fn Timeline.add(edit self, segment: Segment) {
  require segment.span.start >= @end
  claim @keeps_all_of(old self) and @end == segment.span.end and @newest == segment
  claim @segment_count() == (old self).segment_count() + 1
  claim if segment.span.start == old @end { @has_gaps_of(old self) }
  claim every other: Segment { @has(other) == ((old self).has(other) or other == segment) }

  @skip_to(segment.span.end)
  @newest = segment
  if segment.last_pause_end is not none { @last_pause_end = segment.last_pause_end }
}

// Lengthens the newest segment, to take in this sound and any pause before it.
pub fn Timeline.grow(edit self, sound: Span) {
  require sound.start >= @end
  proved require @newest is not none
  claim @keeps_all_of(old self) and @end == sound.end
  claim @segment_count() == (old self).segment_count()
  claim @has_gaps_of(old self)
  claim old @newest is some(was)
    and @newest == Segment {
      slot: was.slot,
      span: Span { ..was.span, end: sound.end },
      last_pause_end: if sound.start > old @end { sound.start } else { was.last_pause_end },
    }

  claim every other: Segment {
    @has(other) == (other == @newest or ((old self).has(other) and other != old @newest))
  }

  edit newest = @newest else never
  newest.span.end = sound.end
  if sound.start > @end {
    (newest.last_pause_end, @last_pause_end) = (sound.start, sound.start)
  }

  @end = sound.end
}

// Moves the end over time that has been recycled.
pub fn Timeline.skip_to(edit self, end: Tick) {
  require end > @end
  claim @keeps_all_of(old self) and @end == end and @newest is none
  claim @segment_count() == (old self).segment_count()
  claim every segment: Segment { @has(segment) == (old self).has(segment) }

  // The newest segment has stopped growing, so it's now known whether it's held.
  @skip_held()
  if @newest.take() is some(segment) { _ = @older.put(segment.span.start, segment) }
  @end = end
}

pub fn Timeline.locate(self, moment: Tick) -> Place {
  claim (result is :after_last_sound) == (moment >= @end)
  claim if result is :kept(segment) {
    @has(segment) and segment.span.start <= moment < segment.span.end
  }

  // Time is only called recycled if no segment has any of it.
  claim if result is :recycled_until(end) {
    moment < end <= @end and every segment: Segment {
      if @has(segment) { segment.span.end <= moment or end <= segment.span.start }
    }
  }

  if moment >= @end { return :after_last_sound }
  if @last_starting_by(moment) is some(segment) and moment < segment.span.end {
    return :kept(segment)
  }

  :recycled_until(@first_starting_from(moment)?.span.start else @end)
}

pub fn Timeline.has_recycled_any(self, span: Span) -> Bool {
  claim result == any tick in span.start..span.end { @is_recycled(tick) }

  var at = span.start
  while at < span.end {
    decreases span.end - at

    // Nothing before `at` has been recycled.
    invariant at >= span.start and every tick in span.start..at { not @is_recycled(tick) }

    match @locate(at) {
      :kept(segment) => at = segment.span.end
      :recycled_until(_) => return true
      :after_last_sound => break
    }
  }

  false
}

pub fn Timeline.hold(edit self, span: Span) {
  claim @has_segments_of(old self) and @history == old @history
  claim every other: Span {
    @times_held(other) == (old self).times_held(other) + if other == span { 1 } else { 0 }
  }

  position = @holds.partition_point(other => other.start < span.start)
  @holds_passed = min(@holds_passed, position)
  @holds.insert(position, span)
  @skip_held()
}

// Gives it its first holds. Adding them one by one would take time for each pair of them.
pub fn Timeline.hold_all(edit self, spans: [Span]) {
  proved require @holds.is_empty()
  claim @has_segments_of(old self) and @history == old @history
  claim every span: Span { @times_held(span) == spans.count_of(span) }

  @holds = spans.sorted_by(span => span.start)
  @skip_held()
}

pub fn Timeline.release(edit self, span: Span) {
  proved require @times_held(span) > 0
  claim @has_segments_of(old self) and @history == old @history
  claim every other: Span {
    @times_held(other) == (old self).times_held(other) - if other == span { 1 } else { 0 }
  }

  @holds.remove(@holds.find(span) else never)
  (@held_before, @holds_passed) = (0, 0)
  @skip_held()
}

pub fn Timeline.may_recycle(self, span: Span, now: Tick) -> Bool {
  claim result == every tick in span.start..span.end { not @is_protected(tick, now) }

  // A span that's refused has a protected tick: its last, or the first that it shares with a hold.
  prove if span.end > now - @history { @is_protected(span.end - 1, now) }
  prove every hold in @holds {
    if hold.overlaps(span) { @is_protected(max(hold.start, span.start), now) }
  }

  span.end <= now - @history and not @holds.any(hold => hold.overlaps(span))
}

// Whether each span has some incident time. They're in order, so one pass over the holds will do.
pub fn Timeline.are_held(self, spans: [Span]) -> List<Bool> {
  proved require every i in 1..spans.size { spans[i - 1].end <= spans[i].end }
  claim result.size == spans.size and every i, span in spans { result[i] == @is_held(span) }

  // `reach` is the latest end of the holds that have been passed.
  var answers = List<Bool>(), passed = 0, reach = 0
  for done, span in spans {
    invariant 0 <= passed <= @holds.size and is_reach(reach, @holds[..passed])
    invariant passed == 0 or (done > 0 and @holds[passed - 1].start < spans[done - 1].end)

    while @holds.get(passed) is some(hold) and hold.start < span.end {
      reach = max(reach, hold.end)
      passed += 1
    }

    answers.push(reach > span.start)
  }

  answers
}

spec fn is_reach(reach: Int, holds: [Span]) -> Bool {
  (every hold in holds { hold.end <= reach })
    and (reach == 0 or any hold in holds { hold.end == reach })
}

// Returns the oldest segment that may be recycled, of those that start at `earliest` or later.
pub fn Timeline.oldest_recyclable(self, now: Tick, earliest: Tick) -> Segment? {
  claim if result is some(found) {
    @has(found) and found.span.start >= earliest and @may_recycle(found.span, now)
  }

  claim every other: Segment {
    if @has(other) and other.span.start >= earliest and @may_recycle(other.span, now) {
      result is some(found) and found.span.end <= other.span.end
    }
  }

  segment = try @first_unheld(earliest)
  if segment.span.end <= now - @history { segment } else { none }
}

pub fn Timeline.recycle(edit self, segment: Segment, now: Tick) {
  proved require @has(segment) and @may_recycle(segment.span, now)
  claim @has_rules_of(old self) and @end == old @end
  claim @newest == if old @newest == segment { none } else { old @newest }
  claim @starting_at(segment.span.start) is none
  claim @segment_count() == (old self).segment_count() - 1
  claim every start: Tick {
    start == segment.span.start or @starting_at(start) == (old self).starting_at(start)
  }

  if @newest == segment { @newest = none } else { _ = @older.remove(segment.span.start) }
  if @last_pause_end is not none and segment.last_pause_end == @last_pause_end {
    @last_pause_end = last_pause_end_in(@older)
  }

  @skip_held()
}

fn last_pause_end_in(segments: SortedMap<Tick, Segment>) -> Tick? {
  proved require segments.is_valid() and every a in segments.entries() {
    every b in segments.entries() {
      if a.key < b.key { a.value.span.end <= b.value.span.start }
    }
  }

  claim is_last_pause_end(result, segments)

  for entry in segments.iter().descending() {
    if entry.value.last_pause_end is some(tick) { return tick }
  }

  none
}

// Jumps over each incident in one step, however many segments it holds.
fn Timeline.first_unheld(self, earliest: Tick) -> Segment? {
  claim if result is some(found) {
    @has(found) and found.span.start >= earliest and not @is_held(found.span)
  }

  claim every other: Segment {
    if @has(other) and other.span.start >= earliest and not @is_held(other.span) {
      result is some(found) and found.span.start <= other.span.start
    }
  }

  var segment = try @first_starting_from(max(earliest, @held_before))
  for hold in @holds[@holds_passed..] {
    invariant @has(segment) and segment.span.start >= earliest

    // Every segment that's been stepped over is held.
    invariant every other: Segment {
      if @has(other) and earliest <= other.span.start < segment.span.start { @is_held(other.span) }
    }

    if hold.start >= segment.span.end { break }
    if hold.end > segment.span.start { segment = try @first_starting_from(hold.end) }
  }

  segment
}

fn Timeline.skip_held(edit self) {
  claim @is_caught_up()

  @held_before = @first_unheld(@held_before)?.span.start else @end
  while @holds.get(@holds_passed) is some(hold) and hold.end <= @held_before { @holds_passed += 1 }
}

pub fn Timeline.first_starting_from(self, moment: Tick) -> Segment? {
  claim if result is some(found) { @has(found) and found.span.start >= moment }
  claim every other: Segment {
    if @has(other) and other.span.start >= moment {
      result is some(found) and found.span.start <= other.span.start
    }
  }

  var later = @older.iter().at_least(moment)
  if later.next() is some(entry) { return entry.value }
  if @newest is some(segment) and segment.span.start >= moment { segment } else { none }
}

fn Timeline.last_starting_by(self, moment: Tick) -> Segment? {
  claim if result is some(found) { @has(found) and found.span.start <= moment }
  claim every other: Segment {
    if @has(other) and other.span.start <= moment {
      result is some(found) and found.span.start >= other.span.start
    }
  }

  if @newest is some(segment) and segment.span.start <= moment { return segment }
  var earlier = @older.iter().at_most(moment).descending()
  earlier.next()?.value
}

// The claims are written in these terms.

pub spec fn Timeline.starting_at(self, start: Tick) -> Segment? {
  if @newest?.span.start == start { @newest } else { @older.get(start) }
}

pub spec fn Timeline.segment_count(self) -> Int {
  @older.size + if @newest is none { 0 } else { 1 }
}

pub spec fn Timeline.has(self, segment: Segment) -> Bool {
  @starting_at(segment.span.start) == segment
}

// Whether a tick is before the end of the last sound, and yet no segment has it.
pub spec fn Timeline.is_recycled(self, tick: Int) -> Bool {
  tick < @end and every segment: Segment {
    if @has(segment) { not segment.span.start <= tick < segment.span.end }
  }
}

pub spec fn Timeline.has_gaps_of(self, before: Timeline) -> Bool {
  every tick: Tick { @is_recycled(tick) == before.is_recycled(tick) }
}

// Whether the segment is still in its slot, though it may have grown.
pub spec fn Timeline.keeps(self, segment: Segment) -> Bool {
  @starting_at(segment.span.start) is some(found)
    and found.slot == segment.slot
    and found.span.end >= segment.span.end
}

pub spec fn Timeline.has_rules_of(self, before: Timeline) -> Bool {
  @history == before.history and @holds == before.holds
}

pub spec fn Timeline.has_segments_of(self, before: Timeline) -> Bool {
  @end == before.end and @newest == before.newest and identical(@older, before.older)
}

// How many of the channel's incidents have exactly this span.
pub spec fn Timeline.times_held(self, span: Span) -> Int { @holds.count_of(span) }

pub spec fn Timeline.keeps_all_of(self, before: Timeline) -> Bool {
  @has_rules_of(before) and every segment: Segment {
    if before.has(segment) { @keeps(segment) }
  }
}

// Whether it has lost nothing, has no new gap, and has only gained segments after its old end.
pub spec fn Timeline.has_grown_from(self, before: Timeline) -> Bool {
  @keeps_all_of(before) and @has_gaps_of(before) and @end >= before.end and every segment: Segment {
    if @has(segment) {
      segment.span.start >= before.end or before.starting_at(segment.span.start) is not none
    }
  }
}

// Whether it still has every segment that had a protected tick.
pub spec fn Timeline.keeps_protected(self, before: Timeline, now: Tick) -> Bool {
  @has_rules_of(before) and every segment: Segment {
    if before.has(segment) and not before.may_recycle(segment.span, now) { @keeps(segment) }
  }
}

// Whether it's that of the latest of these segments to have a pause, or none if none has.
spec fn is_last_pause_end(end: Tick?, segments: SortedMap<Tick, Segment>) -> Bool {
  opaque

  (every entry in segments.entries() {
    if entry.value.last_pause_end is some(other) { end is some(tick) and other <= tick }
  }) and (end is none or any entry in segments.entries() { entry.value.last_pause_end == end })
}

// Whether a search from `held_before` has no hold to step over, and no held segment but the newest.
spec fn Timeline.is_caught_up(self) -> Bool {
  opaque

  (if @holds.get(@holds_passed) is some(hold) { hold.end > @held_before })
    and every entry in @older.entries() {
      if entry.key >= @held_before {
        @older.get(@held_before) is some(first) and not @is_held(first.span)
      }
    }
}

pub spec fn Timeline.is_held(self, span: Span) -> Bool {
  any hold in @holds { hold.start < span.end and span.start < hold.end }
}

// Whether a tick is within guaranteed history or inside an incident.
pub spec fn Timeline.is_protected(self, tick: Int, now: Tick) -> Bool {
  tick >= now - @history or any hold in @holds { hold.start <= tick < hold.end }
}
