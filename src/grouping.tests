const threshold = Threshold { alarms: 3, window: 10s }

fn span(from: Int, until: Int) -> Span {
  Span { starts_at: Moment.from_seconds(from), ends_at: Moment.from_seconds(until) }
}

fn Span.has(self, second: Int) -> Bool { @starts_at <= Moment.from_seconds(second) < @ends_at }

fn crowded(trips: [(Str, Int)]) -> List<Span> {
  crowded_spans(threshold, trips.map(((tag, second)) => {
    Activation { tag, at: Moment.from_seconds(second) }
  }))
}

expect crowded([]).is_empty()
expect crowded([("c", 9), ("a", 0), ("b", 0)]) == [span(0, 10)]
expect crowded([("a", 0), ("b", 0), ("c", 10)]).is_empty()
expect crowded([("a", 0), ("b", 5), ("c", 9), ("d", 14)]) == [span(0, 15)]

test "a chattering alarm neither starts a flood nor keeps one going" {
  chatter: List<(Str, Int)> = List.filled_by(100, second => ("a", second))
  expect crowded(chatter).is_empty()
  expect crowded(chatter + [("b", 0), ("c", 0)]) == [span(0, 10)]
}

type Letter = a | b | c | d
type Second = Int where 0 <= it < 40

test "the floods cover just the seconds that are in a crowded window" (
  trips: List<(Letter, Second)>,
) {
  found = crowded(trips.map(((letter, at)) => (letter.name, at)))
  starts = trips.map(((_, at)) => at).filter(start => {
    Letter.all.count(letter => trips.any(((tag, at)) => tag == letter and start <= at < start + 10))
      >= 3
  })

  for second in 0..50 {
    is_crowded = starts.any(start => start <= second < start + 10)
    expect found.count(one => one.has(second)) == if is_crowded { 1 } else { 0 }
  }
}

test "the floods are the same if the newer activations are taken first, and carried along" (
  trips: List<(Letter, Second)>,
) {
  all = trips
    .map(((letter, at)) => Activation { tag: letter.name, at: Moment.from_seconds(at) })
    .sorted_by(one => one.at)
  for cut in 0..=all.size {
    newer = crowded_spans(threshold, all[cut..])
    older = crowded_spans(threshold, all[..cut] + earliest_of_each(all[cut..]))
    expect merged(newer + older) == crowded_spans(threshold, all)
  }
}

test "a span that bridges two latched floods leaves each its own" {
  latched = [
    Flood { span: span(10, 20), latched_id: 1 },
    Flood { span: span(30, 40), latched_id: 2 },
  ]
  expect arranged(latched, [span(5, 45), span(45, 55)]) == [
    Flood { span: span(5, 30), latched_id: 1 },
    Flood { span: span(30, 45), latched_id: 2 },
    Flood { span: span(45, 55) },
  ]
}

type Length = Int where 1 <= it <= 10

fn spans_of(given: [(Second, Length)]) -> List<Span> {
  merged(given.map(((start, length)) => span(start, start + length)))
}

test "no latched flood is lost or shrinks, and no second is in two floods" (
  old_spans: List<(Second, Length)>,
  new_spans: List<(Second, Length)>,
) {
  (kept, added) = (spans_of(old_spans), spans_of(new_spans))
  floods =
    arranged(List.filled_by(kept.size, id => Flood { span: kept[id], latched_id: id }), added)

  for id, before in kept {
    [after] = floods.filter(flood => flood.latched_id == some(id)) else panic("it's there once")
    expect after.span.starts_at <= before.starts_at and after.span.ends_at >= before.ends_at
  }

  for second in 0..50 {
    is_covered = (kept + added).any(one => one.has(second))
    expect floods.count(flood => flood.span.has(second)) == if is_covered { 1 } else { 0 }
  }
}
