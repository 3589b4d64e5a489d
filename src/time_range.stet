// The `from` and `until` that a caller gives, for a nuisance period or a list of frequent alarms.
import error
import ./grouping { Span }

const longest = 24h * 30

// Fails with a 400 if it's empty, backwards or too long.
pub fn checked(from: Moment, until: Moment) -> Span {
  claim succeeds == (from < until <= from + 720h)
  claim if succeeds { result == Span { starts_at: from, ends_at: until } }

  if until <= from or until - from > longest {
    fail error.with_field(error.bad_request("must be later than from, by 30 days at most"), "until")
  }

  Span { starts_at: from, ends_at: until }
}
