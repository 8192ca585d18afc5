fn segment(number: Size) -> Segment {
  Segment { slot: number, span: Span { start: number * 10, end: number * 10 + 10 } }
}

// Four segments, of ten ticks each.
fn four_segments(history: Tick) -> Timeline {
  var timeline = Timeline.new(0, history)
  for number in 0..4 { timeline.add(segment(number)) }
  timeline
}

test "a segment leaves guaranteed history only when its last tick does" {
  timeline = four_segments(30)
  expect timeline.oldest_recyclable(39, 0) is none
  expect timeline.oldest_recyclable(40, 0) == segment(0)
  expect timeline.oldest_recyclable(40, 10) is none
}

test "an incident holds the segments that share a tick with it, and no others" {
  var timeline = four_segments(0)
  timeline.hold(Span { start: 10, end: 20 })
  expect timeline.oldest_recyclable(40, 0) == segment(0)
  expect timeline.oldest_recyclable(40, 10) == segment(2)

  timeline.hold(Span { start: 9, end: 21 })
  expect timeline.oldest_recyclable(40, 0) == segment(3)

  timeline.release(Span { start: 9, end: 21 })
  expect timeline.oldest_recyclable(40, 0) == segment(0)
}

test "a segment becomes held when it grows into an incident" {
  var timeline = four_segments(0)
  timeline.hold(Span { start: 45, end: 50 })
  expect timeline.oldest_recyclable(99, 30) == segment(3)
  timeline.grow(Span { start: 40, end: 46 })
  expect timeline.oldest_recyclable(99, 30) is none
}

test "time that no segment covers is recycled, up to the end of the last sound" {
  var timeline = four_segments(0)
  for number in [0, 1, 3] { timeline.recycle(segment(number), 40) }
  expect timeline.locate(0) == :recycled_until(20) and timeline.locate(19) == :recycled_until(20)
  expect timeline.locate(20) == :kept(segment(2)) and timeline.locate(29) == :kept(segment(2))
  expect timeline.locate(30) == :recycled_until(40) and timeline.locate(40) == :after_last_sound
}

type Small = Int where 0 <= it <= 45

test "the search agrees with trying each segment" (incidents: List<(Small, Small)>, now: Small) {
  var timeline = four_segments(5)
  for (start, length) in incidents { timeline.hold(Span { start, end: start + length / 4 + 1 }) }

  for number in 0..4 {
    if not timeline.may_recycle(segment(number).span, now) { continue }
    expect timeline.oldest_recyclable(now, 0) == segment(number)
    timeline.recycle(segment(number), now)
  }

  expect timeline.oldest_recyclable(now, 0) is none
}
