// Keeps each plant's floods in step with its history. latches.stet takes over once one is due.
import sql { Row }
import server/db { Tx }
import server/row
import ./access { Tenant }
import ./grouping { Activation, Flood, Gain, Span, StoredFlood, Stretch, Threshold }
import ./history
import ./planner
import ./plants { FloodRule }
import ./summaries
import ./tags { Tag }

data NewFlood is Row { id: Int, span: Span, latch_at: Moment }

// Call this under the plant's lock, once a batch has changed some activations.
pub fn regroup_after_batch(edit tx: Tx, plant: Tenant, changes: history.Changes) {
  require not changes.is_empty()
  claim if succeeds { summaries.forget called }

  times = (changes.appeared + changes.gone).map(one => one.at).sorted()
  whole = Stretch { first: times[0], last: times[times.size - 1] }
  planner.with_fresh_plans(edit tx, same => {
    gains = history.gains(edit same, plant, changes.appeared)
    regroup(edit same, plant, whole, gains, has_losses: not changes.gone.is_empty())
  })
}

// Call this under the plant's lock, once the end of one of an alarm's nuisance periods has moved. A
// period that's new or deleted is one that ended, or ends, where it starts.
//
// Only activations that are no longer set aside can make a new flood, or a longer one. So no other
// history is read, apart from that of the floods that are waiting for their latch.
pub fn regroup_after_period(
  edit tx: Tx,
  plant: Tenant,
  tag: Tag,
  old_end: Moment,
  new_end: Moment,
) {
  claim if succeeds { regroup called and summaries.forget called }

  changed = Stretch { first: min(old_end, new_end), last: max(old_end, new_end) }
  uncovered = if new_end < old_end {
    history.stretches(edit tx, plant, tag, Span { starts_at: new_end, ends_at: old_end })
  } else {
    []
  }

  gains = uncovered.map(stretch => Gain { stretch })
  planner.with_fresh_plans(edit tx, same => {
    regroup(edit same, plant, changed, gains, has_losses: new_end > old_end)
  })
}

// Every activation that has begun or ceased to count is within `changed`, and those that have begun
// to are among `gains` too. Floods only grow and join, unless some have ceased to. Those near
// `changed` that aren't latched yet are then worked out afresh, since they can move, split or go.
fn regroup(edit tx: Tx, plant: Tenant, changed: Stretch, gains: [Gain], has_losses: Bool) {
  claim if succeeds { summaries.forget called }

  floods = access.floods_of(plant)
  rule = row.required(tx.one<FloodRule>("select * from {access.row_of(plant)}"))
  threshold = Threshold {
    alarms: rule.flood_alarms,
    window: Duration.from_seconds(rule.flood_seconds),
  }

  // A period can uncover a month of floods, and new events mustn't have to read them all again.
  reach = threshold.reach_of(changed)
  waiting = tx.all<StoredFlood>("""
    select * from {floods}
    where latch_at is not null and ends_at > {reach.starts_at} and starts_at < {reach.ends_at}
    order by starts_at
    """)

  near_gains = spans_to_read(edit tx, plant, threshold, gains)
  waiting_spans = waiting.map(flood => flood.span)
  crowded = if has_losses {
    crowded_in(edit tx, plant, threshold, near_gains + waiting_spans)
  } else {
    grouping.merged(crowded_in(edit tx, plant, threshold, near_gains) + waiting_spans)
  }

  latched = latched_among(edit tx, plant, crowded)
  pieces = latched.map(flood => Flood { span: flood.span, latched_id: flood.id })
  old_spans = Map.of(latched, flood => (flood.id, flood.span))
  var next = 0  // The waiting floods before this one have been kept or deleted.
  for flood in grouping.arranged(pieces, crowded) {
    while waiting.get(next) is some(undone) and undone.span.ends_at <= flood.span.starts_at {
      tx.delete(floods, undone)
      next += 1
    }

    if flood.latched_id is some(id) {
      tx.save(floods, StoredFlood { id, span: old_spans[id] }, StoredFlood { id, span: flood.span })
    } else if waiting.get(next) is some(before) and before.span.overlaps(flood.span) {
      tx.save(floods, before, StoredFlood { ..before, span: flood.span })
      next += 1
    } else {
      latch_at = Clock.now() + Duration.from_seconds(rule.latch_seconds)
      tx.insert(floods, NewFlood { id: access.random_id(), span: flood.span, latch_at })
    }
  }

  for undone in waiting[next..] { tx.delete(floods, undone) }
  summaries.forget(edit tx, plant)
}

// Every window that begins in `starts`, and ends by `covered_to`, is within one flood already.
data Covered is Row { starts: Span, covered_to: Moment? }

// Returns the time that has every window by which `gains` may make a flood, or extend one. For an
// event that's on time, that goes back only to its alarm's last activation, or to its flood's last
// crowded window. So it has fewer alarms in it than make a flood, however long the window is.
fn spans_to_read(edit tx: Tx, plant: Tenant, threshold: Threshold, gains: [Gain]) -> List<Span> {
  starts = grouping.merged(gains.map(gain => threshold.starts_for(gain)))
  (firsts, ends) = (starts.map(span => span.starts_at), starts.map(span => span.ends_at))
  found = tx.all<Covered>("""
    select span.starts_at, span.ends_at, (
      select newest.ends_at
      from (
        select flood.starts_at, flood.ends_at from {access.floods_of(plant)}
        where flood.starts_at < span.ends_at order by flood.starts_at desc limit 1) newest
      where (
        select earlier.at from {history.activations_of(plant)} earlier
        where not earlier.is_set_aside
          and earlier.at >= span.starts_at and earlier.at < newest.starts_at
        order by earlier.at limit 1) is null
      ) as covered_to
    from unnest({firsts}::timestamptz[], {ends}::timestamptz[]) span (starts_at, ends_at)
    """)
  found.filter_map(one => threshold.time_to_read(one.starts, one.covered_to))
}

// Returns the latched floods from the start of `spans`, which are in order, to their end.
fn latched_among(edit tx: Tx, plant: Tenant, spans: [Span]) -> List<StoredFlood> {
  first = spans.first() else return []
  tx.all<StoredFlood>("""
    select * from {access.floods_of(plant)}
    where latch_at is null
      and ends_at > {first.starts_at} and starts_at < {spans[spans.size - 1].ends_at}
    """)
}

// A late batch can span more activations than a request can hold, so they're read in pages.
const page_size = 8192

// Goes from the newest page to the oldest, and carries along what earlier windows need.
fn crowded_in(edit tx: Tx, plant: Tenant, threshold: Threshold, spans: [Span]) -> List<Span> {
  var unread = grouping.merged(spans).reversed()
  var (before_at, before_tag) = ((unread.first() else return []).ends_at, Text(""))
  var crowded = List<Span>(), carried = List<Activation>()
  loop {
    page = page_before(edit tx, plant, unread, before_at, before_tag)
    known = page + carried
    crowded.append(grouping.crowded_spans(threshold, known))
    if page.size < page_size { return grouping.merged(crowded) }

    carried = grouping.earliest_of_each(known)
    (before_at, before_tag) = (page[page_size - 1].at, copy page[page_size - 1].tag)
    unread.retain(span => span.starts_at <= before_at)
  }
}

// Returns the newest activations before this time and tag, apart from those that are set aside.
// `spans` are apart and newest first.
fn page_before(
  edit tx: Tx,
  plant: Tenant,
  spans: [Span],
  at: Moment,
  tag: Str,
) -> List<Activation> {
  (starts, ends) =
    (spans.map(span => span.starts_at), spans.map(span => min(span.ends_at, at + 1us)))

  // Postgres has to walk the index, and stop once the page is full. If it may sort, and its
  // statistics are out of date, it reads all that's left for each page.
  page = planner.without_sorting(edit tx, same => same.all<Activation>("""
    select found.tag, found.at
    from unnest({starts}::timestamptz[], {ends}::timestamptz[])
        with ordinality span (starts_at, ends_at, place)
      cross join lateral (
        select tag, at from {history.activations_of(plant)} activation
        where not is_set_aside and at >= span.starts_at and at < span.ends_at
          and (at < {at} or tag < {tag})
        order by at desc, tag desc limit {page_size}) found
    order by span.place limit {page_size}
    """))
  if not page.map(one => (one.at, one.tag[..])).reversed().is_sorted() {
    panic("a lateral join keeps the order of each span's rows")
  }

  page
}
