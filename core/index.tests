fn span(start: Tick, end: Tick) -> Span { Span { start, end } }

fn sample() -> Index {
  var index = Index.new(7, 100)
  for each_span in [span(105, 110), span(110, 112), span(900, 901)] { index.add(each_span) }
  index
}

test "unbroken sound is one run, and a pause takes no frames" {
  index = sample()
  expect index.runs
    == [Run { span: span(105, 112), offset: 0 }, Run { span: span(900, 901), offset: 7 }]

  expect index.frames() == 8 and index.end() == 901
}

test "a search finds just the runs that share a tick with the span" {
  index = sample()
  expect index.runs_during(span(100, 105)).is_empty()
  expect index.runs_during(span(112, 900)).is_empty()
  expect index.runs_during(span(111, 112)) == index.runs[..1]
  expect index.runs_during(span(111, 901)) == index.runs
}

test "an index reads back as it was written" (
  start: u32,
  first_frame: u16,
  bursts: List<(u32, u16)>,
) {
  var index = Index.new(3, start, first_frame)
  for (pause, ticks) in bursts {
    index.add(span(index.end() + pause, index.end() + pause + ticks + 1))
  }

  expect max_runs(index.encode().size) == index.runs.size
  expect decode(index.encode(), first_frame) == if bursts.is_empty() { none } else { index }
}

test "an index that's cut short, out of order or has an empty run is refused" {
  bytes = sample().encode()
  expect decode(bytes, 0) == sample()
  expect decode(bytes[..bytes.size - 1], 0) is none
  expect decode(concat([bytes[..12], bytes[24..], bytes[12..24]]), 0) is none
  expect decode(concat([bytes[..32], [0, 0, 0, 0]]), 0) is none
}

test "a segment's first index doesn't pass for a later one, nor a later one for the first" {
  var later = Index.new(7, 901, first_frame: 8)
  later.add(span(950, 951))
  expect decode(sample().encode(), 8) is none and decode(later.encode(), 0) is none
}
