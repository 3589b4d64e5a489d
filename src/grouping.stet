// Works out which stretches of time are floods. Nothing here reads a clock or the database.
import sql { Row }
import ./first_out { Activation }

// It includes its start, and not its end.
pub data Span is Row { starts_at: Moment, ends_at: Moment }

pub fn Span.overlaps(self, other: Span) -> Bool {
  @starts_at < other.ends_at and other.starts_at < @ends_at
}

pub spec fn Span.includes(self, at: Moment) -> Bool { @starts_at <= at < @ends_at }

pub spec fn Span.contains(self, other: Span) -> Bool {
  @starts_at <= other.starts_at and other.ends_at <= @ends_at
}

// Says whether it includes both `at` and the instant before that.
spec fn Span.runs_through(self, at: Moment) -> Bool { @starts_at < at < @ends_at }

spec fn are_in_order_and_apart(spans: [Span]) -> Bool {
  every later in 0..spans.size {
    every earlier in 0..later { spans[earlier].ends_at <= spans[later].starts_at }
  }
}

// Joins the spans that overlap, and returns them in order.
pub fn merged(spans: [Span]) -> List<Span> {
  claim are_in_order_and_apart(result)
  claim every span in spans {
    any whole in result { whole.contains(span) }
  }

  // No time is added, and two spans that only touch stay apart.
  claim every whole in result {
    any span in spans { span.starts_at == whole.starts_at and whole.contains(span) }
  }

  claim every whole in result {
    any span in spans { span.ends_at == whole.ends_at }
  }

  claim every whole in result {
    every at: Moment {
      if whole.runs_through(at) {
        any span in spans { span.runs_through(at) }
      }
    }
  }

  sorted = spans.sorted_by(span => span.starts_at)
  var joined = List<Span>()
  for done, span in sorted {
    invariant are_in_order_and_apart(joined)
    invariant every whole in joined {
      every i in done..sorted.size { whole.starts_at <= sorted[i].starts_at }
    }

    invariant every i in 0..done {
      any whole in joined { whole.contains(sorted[i]) }
    }

    invariant every whole in joined {
      any one in spans { one.starts_at == whole.starts_at and whole.contains(one) }
    }

    invariant every whole in joined {
      any one in spans { one.ends_at == whole.ends_at }
    }

    invariant every whole in joined {
      every at: Moment {
        if whole.runs_through(at) {
          any one in spans { one.runs_through(at) }
        }
      }
    }

    if edit joined.last() is some(last) and span.starts_at < last.ends_at {
      last.ends_at = max(last.ends_at, span.ends_at)
    } else {
      joined.push(span)
    }
  }

  joined
}

// A window is crowded if it begins at an activation, and this many distinct alarms go active in it.
// They have to be distinct so that one chattering alarm can't start a flood, or keep one going.
pub data Threshold { alarms: Int, window: Duration }

// Returns the crowded windows, with those that overlap joined.
pub fn crowded_spans(threshold: Threshold, activations: [Activation]) -> List<Span> {
  require threshold.window > 0s

  sorted = activations.sorted_by(activation => activation.at)
  var crowded = List<Span>()
  var in_window = Map<Text, Int>(), next = 0
  for first in sorted {
    window = Span { starts_at: first.at, ends_at: first.at + threshold.window }
    while next < sorted.size and sorted[next].at < window.ends_at {
      in_window.increment(sorted[next].tag)
      next += 1
    }

    if in_window.size >= threshold.alarms { crowded.push(window) }

    in_window[first.tag] -= 1
    if in_window[first.tag] == 0 { _ = in_window.swap_remove(first.tag) }
  }

  merged(crowded)
}

// `latched_id` is that of a flood whose first-out is latched.
pub data Flood { span: Span, latched_id: Int? = none }

// Returns the floods in order, where `latched` don't overlap each other. A latched flood grows to
// take in the crowded spans that overlap it. Two are never joined, since one would lose its
// first-out, so a span that bridges them goes to the earlier one until the later one starts.
pub fn arranged(latched: [Flood], crowded: [Span]) -> List<Flood> {
  pieces = latched + crowded.map(span => Flood { span })
  var floods = List<Flood>()
  for piece in pieces.sorted_by(piece => piece.span.starts_at) {
    if not (floods.last() is some(last) and piece.span.starts_at < last.span.ends_at) {
      floods.push(piece)
      continue
    }

    edit current = floods[floods.size - 1]
    ends_at = max(current.span.ends_at, piece.span.ends_at)
    if current.latched_id is none or piece.latched_id is none {
      current.span.ends_at = ends_at
      current.latched_id = current.latched_id else piece.latched_id
    } else {
      current.span.ends_at = piece.span.starts_at
      floods.push(Flood { ..piece, span: Span { ..piece.span, ends_at } })
    }
  }

  floods
}
