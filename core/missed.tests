import ./timeline { Segment }

fn spans(pairs: [(Tick, Tick)]) -> List<Span> { pairs.map(((start, end)) => Span { start, end }) }

fn noted(
  pairs: [(Tick, Tick)],
  limit: Size,
  timeline: Timeline = Timeline.new(0, 0),
) -> List<Span> {
  var missed = Missed.new()
  for span in spans(pairs) { missed.note(span, timeline, limit) }
  missed.stretches
}

fn holding(pairs: [(Tick, Tick)]) -> Timeline {
  var timeline = Timeline.new(0, 0)
  for span in spans(pairs) { timeline.hold(span) }
  timeline
}

test "stretches that touch or overlap are one, whatever order they come in" {
  expect noted([(20, 30), (0, 10), (10, 15), (31, 32)], 9) == spans([(0, 15), (20, 30), (31, 32)])
  expect noted([(0, 10), (20, 30), (40, 50), (5, 40)], 9) == spans([(0, 50)])
  expect noted([(0, 10), (2, 3)], 9) == spans([(0, 10)])
}

test "past the limit, the closest neighbors are joined, and the earlier pair on a tie" {
  expect noted([(0, 1), (10, 11), (15, 16), (30, 31)], 3) == spans([(0, 1), (10, 16), (30, 31)])
  expect noted([(0, 1), (20, 21), (25, 26), (15, 16)], 3) == spans([(0, 1), (15, 21), (25, 26)])
  expect noted([(0, 1), (20, 21), (40, 41)], 1) == spans([(0, 41)])
}

test "a pair with incident time between them is passed over, unless every pair has some" {
  given: List<(Tick, Tick)> = [(0, 1), (10, 11), (15, 16)]
  expect noted(given, 2, holding([(14, 15)])) == spans([(0, 11), (15, 16)])
  expect noted(given, 2, holding([(10, 11), (15, 99)])) == spans([(0, 1), (10, 16)])
  expect noted(given, 2, holding([(0, 99)])) == spans([(0, 1), (10, 16)])
}

test "a stretch that's wholly recycled doesn't count, and one that's partly recycled does" {
  var timeline = Timeline.new(0, 0)
  timeline.add(Segment { slot: 0, span: Span { start: 10, end: 20 } })
  expect noted([(0, 10), (15, 16), (18, 19)], 2, timeline) == spans([(15, 16), (18, 19)])
  expect noted([(0, 11), (15, 16), (18, 19)], 2, timeline) == spans([(10, 11), (15, 19)])
}

fn after_filling(sounds: [(Tick, Tick)]) -> List<Span> {
  var missed = Missed.new()
  for span in spans([(10, 20), (30, 40)]) { missed.note(span, Timeline.new(0, 0), 2) }
  var end = 0, last_pause_end: Tick? = none
  for span in spans(sounds) {
    if span.start > end { last_pause_end = span.start }
    missed.fill(span, last_pause_end)
    end = span.end
  }

  missed.stretches
}

test "sound shortens a stretch at either end, and drops one that it fills" {
  expect after_filling([(15, 35)]) == spans([(10, 15), (35, 40)])
  expect after_filling([(10, 15), (15, 20)]) == spans([(30, 40)])
  expect after_filling([(12, 13), (14, 17), (17, 20)]) == spans([(10, 14), (30, 40)])
  expect after_filling([(0, 10), (20, 30), (31, 39)]) == spans([(10, 20), (30, 40)])
}
