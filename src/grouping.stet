// Works out which stretches of time are floods. Nothing here reads a clock or the database.
import sql { Row }

// One time that an alarm went active.
pub data Activation is Row { tag: Text, at: Moment }

// It includes its start, and not its end.
pub data Span is Row { starts_at: Moment, ends_at: Moment }

pub fn Span.overlaps(self, other: Span) -> Bool {
  claim if @starts_at < @ends_at and other.starts_at < other.ends_at {
    result == (@includes(other.starts_at) or other.includes(@starts_at))
  }

  @starts_at < other.ends_at and other.starts_at < @ends_at
}

spec fn Span.includes(self, at: Moment) -> Bool { @starts_at <= at < @ends_at }

spec fn Span.contains(self, other: Span) -> Bool {
  @starts_at <= other.starts_at and other.ends_at <= @ends_at
}

// Says whether it includes both `at` and the instant before that.
spec fn Span.runs_through(self, at: Moment) -> Bool { @starts_at < at < @ends_at }

spec fn are_in_order_and_apart(spans: [Span]) -> Bool {
  every later in 0..spans.size {
    every earlier in 0..later { spans[earlier].ends_at <= spans[later].starts_at }
  }
}

// Joins the spans that overlap, and returns them in order.
pub fn merged(spans: [Span]) -> List<Span> {
  claim are_in_order_and_apart(result)
  claim every span in spans {
    any whole in result { whole.contains(span) }
  }

  // No time is added, and two spans that only touch stay apart.
  claim every whole in result {
    any span in spans { span.starts_at == whole.starts_at and whole.contains(span) }
  }

  claim every whole in result {
    any span in spans { span.ends_at == whole.ends_at }
  }

  claim every whole in result {
    every at: Moment {
      if whole.runs_through(at) {
        any span in spans { span.runs_through(at) }
      }
    }
  }

  sorted = spans.sorted_by(span => span.starts_at)
  var joined = List<Span>()
  for done, span in sorted {
    invariant every whole in joined {
      every i in done..sorted.size { whole.starts_at <= sorted[i].starts_at }
    }

    if edit joined.last() is some(last) and span.starts_at < last.ends_at {
      last.ends_at = max(last.ends_at, span.ends_at)
    } else {
      joined.push(span)
    }
  }

  joined
}

// A window is crowded if it begins at an activation, and this many distinct alarms go active in it.
// They have to be distinct so that one chattering alarm can't start a flood, or keep one going.
pub data Threshold { alarms: Int, window: Duration }

spec fn alarms_within(activations: [Activation], span: Span) -> SpecSet<Text> {
  claim every tag: Text {
    result.has(tag) == any one in activations { one.tag == tag and span.includes(one.at) }
  }

  SpecSet.of(activations.filter(one => span.includes(one.at)).map(one => one.tag))
}

spec fn Threshold.window_at(self, at: Moment) -> Span {
  Span { starts_at: at, ends_at: at + @window }
}

spec fn Threshold.is_met_at(self, at: Moment, activations: [Activation]) -> Bool {
  alarms_within(activations, @window_at(at)).size() >= @alarms
}

// The times of the first and the last of some activations.
pub data Stretch is Row { first: Moment, last: Moment }

// Returns the time in which floods can be affected when activations begin or cease to count.
pub fn Threshold.reach_of(self, changed: Stretch) -> Span {
  claim every at: Moment {
    every start: Moment {
      if changed.first <= at <= changed.last and @window_at(start).includes(at) {
        result.contains(@window_at(start))
      }
    }
  }

  Span { starts_at: changed.first - @window, ends_at: changed.last + @window }
}

// This is false only of the earliest Moment that there is.
spec fn has_a_past(at: Moment) -> Bool { at - 1us < at }

// Activations of one alarm that have begun to count. `previous` is an earlier one that counts.
pub data Gain is Row { stretch: Stretch, previous: Moment? = none }

// Returns when the windows start that may have gained that alarm. The others that it's in had it
// already.
pub fn Threshold.starts_for(self, gain: Gain) -> Span {
  require if gain.previous is some(earlier) { earlier < gain.stretch.first }

  claim every at: Moment {
    every start: Moment {
      if gain.stretch.first <= at <= gain.stretch.last
          and @window_at(start).includes(at)
          and has_a_past(start) {
        result.includes(start)
          or (gain.previous is some(earlier) and @window_at(start).includes(earlier))
      }
    }
  }

  too_early = gain.stretch.first - @window
  Span {
    starts_at: max(too_early, gain.previous else too_early) + 1us,
    ends_at: gain.stretch.last + 1us,
  }
}

// Returns the time to read for the windows that begin in `starts` and end after `covered_to`, or
// none if there are no such windows.
pub fn Threshold.time_to_read(self, starts: Span, covered_to: Moment?) -> Span? {
  claim every start: Moment {
    if starts.includes(start)
        and has_a_past(start)
        and not (covered_to is some(end) and start + @window <= end) {
      result is some(span) and span.contains(@window_at(start))
    }
  }

  var first = starts.starts_at
  if covered_to is some(end) { first = max(first, end - @window + 1us) }
  if first >= starts.ends_at { return none }
  Span { starts_at: first, ends_at: starts.ends_at + @window }
}

proof fn subset_is_no_larger(keys: [Text], others: [Text]) {
  require keys.all_distinct(key => key), every key in keys { others.has(key) }
  claim keys.size <= others.size

  pigeonhole(keys, key => key, others)
}

fn crowded_windows(threshold: Threshold, activations: [Activation]) -> List<Span> {
  require threshold.window > 0s

  claim every window in result {
    any one in activations { window == threshold.window_at(one.at) }
      and threshold.is_met_at(window.starts_at, activations)
  }

  claim every one in activations {
    if threshold.is_met_at(one.at, activations) { result.has(threshold.window_at(one.at)) }
  }

  sorted = activations.sorted_by(activation => activation.at)
  var crowded = List<Span>()
  var in_window = Map<Text, Int>(), next = 0
  for done, first in sorted {
    // `in_window` counts each alarm's activations from this one up to `next`.
    invariant done <= next <= sorted.size
    invariant every tag: Text {
      (in_window.get(tag) else 0) == sorted[done..next].count(one => one.tag == tag)
    }

    invariant every _, count in in_window { count > 0 }
    invariant done == sorted.size
      or every i in done..next { sorted[i].at < sorted[done].at + threshold.window }

    // The windows that have been kept are crowded, and none that's crowded has been passed over.
    invariant every window in crowded {
      any one in activations { window == threshold.window_at(one.at) }
        and threshold.is_met_at(window.starts_at, activations)
    }

    invariant every i in 0..done {
      if threshold.is_met_at(sorted[i].at, activations) {
        crowded.has(threshold.window_at(sorted[i].at))
      }
    }

    window = Span { starts_at: first.at, ends_at: first.at + threshold.window }
    while next < sorted.size and sorted[next].at < window.ends_at {
      invariant done <= next <= sorted.size
      invariant every tag: Text {
        (in_window.get(tag) else 0) == sorted[done..next].count(one => one.tag == tag)
      }

      invariant every _, count in in_window { count > 0 }

      in_window.increment(sorted[next].tag)
      next += 1
    }

    // `in_window` never has too many alarms. It lacks some only if this activation ties with the
    // one before it, and then the same window has been looked at already.
    spec within = alarms_within(activations, window)
    prove every tag, _ in in_window {
      any i in done..next { sorted[i].tag == tag }
    }

    prove every tag, _ in in_window { within.has(tag) }
    prove in_window.size <= within.size() by {
      subset_is_no_larger(in_window.keys(), within.keys())
    }

    prove every i in done..next { in_window.has(sorted[i].tag) }
    prove if done == 0 or sorted[done - 1].at < first.at { within.size() <= in_window.size } by {
      prove every i in 0..sorted.size {
        if window.includes(sorted[i].at) { done <= i < next }
      }

      prove every tag in within.keys() { in_window.keys().has(tag) } by {
        prove within.has(tag)
        prove in_window.has(tag)
      }

      subset_is_no_larger(within.keys(), in_window.keys())
    }

    if in_window.size >= threshold.alarms { crowded.push(window) }

    in_window[first.tag] -= 1
    if in_window[first.tag] == 0 { _ = in_window.swap_remove(first.tag) }
  }

  crowded
}

// Returns the crowded windows, with those that overlap joined.
pub fn crowded_spans(threshold: Threshold, activations: [Activation]) -> List<Span> {
  require threshold.window > 0s

  claim are_in_order_and_apart(result)

  // No crowded window is missed, or split between two floods.
  claim every one in activations {
    if threshold.is_met_at(one.at, activations) {
      any span in result { span.contains(threshold.window_at(one.at)) }
    }
  }

  // A flood starts with a crowded window, ends with one, and has no gap between them.
  claim every span in result {
    any one in activations {
      one.at == span.starts_at
        and threshold.is_met_at(one.at, activations)
        and span.contains(threshold.window_at(one.at))
    }
  }

  claim every span in result {
    any one in activations {
      one.at + threshold.window == span.ends_at and threshold.is_met_at(one.at, activations)
    }
  }

  claim every span in result {
    every at: Moment {
      if span.runs_through(at) {
        any one in activations {
          threshold.window_at(one.at).runs_through(at) and threshold.is_met_at(one.at, activations)
        }
      }
    }
  }

  // Too few alarms never make a flood, however often they chatter.
  claim every span in result { alarms_within(activations, span).size() >= threshold.alarms }

  spans = merged(crowded_windows(threshold, activations))
  prove every span in spans { alarms_within(activations, span).size() >= threshold.alarms } by {
    wider_span_has_no_fewer(activations, threshold.window_at(span.starts_at), span)
  }

  spans
}

proof fn wider_span_has_no_fewer(activations: [Activation], part: Span, whole: Span) {
  require whole.contains(part)
  claim alarms_within(activations, part).size() <= alarms_within(activations, whole).size()

  (some_tags, all_tags) = (alarms_within(activations, part), alarms_within(activations, whole))

  subset_is_no_larger(some_tags.keys(), all_tags.keys())
}

// Setting activations aside never makes a window crowded, so it can't make a flood.
pub proof fn fewer_crowd_no_more(
  threshold: Threshold,
  kept: [Activation],
  all: [Activation],
  at: Moment,
) {
  require every one in kept { all.has(one) }
  claim if threshold.is_met_at(at, kept) { threshold.is_met_at(at, all) }

  window = threshold.window_at(at)
  subset_is_no_larger(alarms_within(kept, window).keys(), alarms_within(all, window).keys())
}

// Returns each alarm's first activation.
pub fn earliest_of_each(activations: [Activation]) -> List<Activation> {
  // Nothing is made up, and an earlier window loses none of its alarms.
  claim every kept in result { activations.has(kept) }
  claim every one in activations {
    any kept in result { kept.tag == one.tag and kept.at <= one.at }
  }

  claim result.all_distinct(kept => kept.tag)

  var earliest = Map<Text, Activation>()
  for done, one in activations {
    invariant every tag, kept in earliest { kept.tag == tag and activations.has(kept) }
    invariant every i in 0..done {
      earliest.get(activations[i].tag) is some(kept) and kept.at <= activations[i].at
    }

    if earliest.get(one.tag) is some(kept) and kept.at <= one.at { continue }
    earliest[one.tag] = one
  }

  earliest.values()
}

pub data StoredFlood is Row { id: Int, span: Span }

// `latched_id` is that of a flood whose first-out is latched.
pub data Flood { span: Span, latched_id: Int? = none }

spec fn Flood.has_grown_from(self, before: Flood) -> Bool {
  @latched_id == before.latched_id and @span.contains(before.span)
}

// The database's constraints keep this true of a plant's latched floods.
spec fn are_as_stored(latched: [Flood]) -> Bool {
  latched.all_distinct(flood => flood.latched_id) and every one in latched {
    one.latched_id is not none
      and one.span.starts_at < one.span.ends_at
      and every other in latched { one == other or not one.span.overlaps(other.span) }
  }
}

// Returns the floods in order. A latched flood grows to take in the crowded spans that overlap it.
// Two are never joined, since one would lose its first-out, so a span that bridges them goes to the
// earlier one until the later one starts.
pub fn arranged(latched: [Flood], crowded: [Span]) -> List<Flood> {
  spec is_valid = are_as_stored(latched) and every span in crowded { span.starts_at < span.ends_at }

  // No activation counts in two floods, and none is left out of them or added to them.
  claim are_in_order_and_apart(result.map(flood => flood.span))
  claim every at: Moment {
    (any flood in result { flood.span.includes(at) })
      == (any flood in latched { flood.span.includes(at) }
        or any span in crowded { span.includes(at) })
  }

  claim if is_valid {
    every flood in result { flood.span.starts_at < flood.span.ends_at }
  }

  // No latched flood is lost or shrinks, and no other flood takes its first-out.
  claim if is_valid {
    every before in latched {
      any flood in result { flood.has_grown_from(before) }
    }
  }

  claim if is_valid {
    every flood in result {
      flood.latched_id is none or any before in latched { flood.has_grown_from(before) }
    }
  }

  // A flood that's still to be latched is just a crowded span, so it starts at an activation.
  claim if is_valid and are_in_order_and_apart(crowded) {
    every flood in result { flood.latched_id is not none or crowded.has(flood.span) }
  }

  // A new flood is never swallowed by a latched one that it doesn't overlap.
  claim if is_valid and are_in_order_and_apart(crowded) {
    every span in crowded {
      result.has(Flood { span }) or any flood in latched { flood.span.overlaps(span) }
    }
  }

  pieces = latched + crowded.map(span => Flood { span })
  spec unsorted = pieces
  sorted = pieces.sorted_by(piece => piece.span.starts_at)
  prove every piece in sorted {
    latched.has(piece) or (piece.latched_id is none and crowded.has(piece.span))
  }

  prove every span in crowded { sorted.has(Flood { span }) }

  // So when a latched flood is cut short at the start of the next, it loses nothing of its own.
  prove if is_valid {
    every later in 0..sorted.size {
      every earlier in 0..later {
        sorted[earlier].latched_id is none
          or sorted[later].latched_id is none
          or sorted[earlier].span.ends_at <= sorted[later].span.starts_at
      }
    }
  } by {
    permutation_all_pairs(
      unsorted,
      sorted,
      (a, b) => a.latched_id is none or b.latched_id is none or not a.span.overlaps(b.span),
    )
  }

  var floods = List<Flood>()
  for done, piece in sorted {
    invariant every later in 0..floods.size {
      every earlier in 0..later { floods[earlier].span.ends_at <= floods[later].span.starts_at }
    }

    invariant every flood in floods {
      every i in done..sorted.size { flood.span.starts_at <= sorted[i].span.starts_at }
    }

    invariant every at: Moment {
      (any flood in floods { flood.span.includes(at) })
        == any i in 0..done { sorted[i].span.includes(at) }
    }

    invariant if is_valid {
      every i in 0..done {
        sorted[i].latched_id is none or any flood in floods { flood.has_grown_from(sorted[i]) }
      }
    }

    invariant if is_valid {
      every flood in floods {
        flood.latched_id is none or any i in 0..done { flood.has_grown_from(sorted[i]) }
      }
    }

    invariant every flood in floods {
      any i in 0..done { sorted[i].span.ends_at == flood.span.ends_at }
        or flood != floods[floods.size - 1]
    }

    invariant if is_valid and are_in_order_and_apart(crowded) {
      every i in 0..done {
        sorted[i].latched_id is not none
          or floods.has(sorted[i])
          or any flood in latched { flood.span.overlaps(sorted[i].span) }
      }
    }

    if not (floods.last() is some(last) and piece.span.starts_at < last.span.ends_at) {
      floods.push(piece)
      continue
    }

    edit current = floods[floods.size - 1]
    ends_at = max(current.span.ends_at, piece.span.ends_at)
    if current.latched_id is none or piece.latched_id is none {
      current.span.ends_at = ends_at
      current.latched_id = current.latched_id else piece.latched_id
    } else {
      current.span.ends_at = piece.span.starts_at
      floods.push(Flood { ..piece, span: Span { ..piece.span, ends_at } })
    }
  }

  floods
}
