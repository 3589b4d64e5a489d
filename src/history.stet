// Keeps each alarm's signals, and marks those at which it went active. That goes by timestamps
// alone, so the same events give the same history whatever order they arrive in.
import sql { Row }
import server/db { Tx }
import ./access { Area, Signals, Tenant }
import ./grouping { Activation, Gain, Span, Stretch }
import ./planner
import ./tags { Tag }

pub data NewSignal is Row { tag: Tag, at: Moment, is_trip: Bool }

data MarkedTrip is Row { tag: Text, at: Moment, is_trip: Bool, went_active: Bool }

// An activation goes when a late trip shows that its alarm was active already.
pub data Changes { appeared: List<Activation> = [], gone: List<Activation> = [] }

pub fn Changes.is_empty(self) -> Bool { @appeared.is_empty() and @gone.is_empty() }

// Returns each alarm's newest activation that has appeared.
pub fn Changes.newest_by_tag(self) -> Map<Text, Moment> {
  var newest = Map<Text, Moment>()
  for one in @appeared {
    newest[one.tag] = max(one.at, newest.get(one.tag) else one.at)
  }

  newest
}

pub fn record(edit tx: Tx, plant: Tenant, new: [NewSignal]) -> Changes {
  changed = planner.with_fresh_plans(edit tx, same => add_and_mark(edit same, plant, new))
  var changes = Changes {}
  for trip in changed {
    edit list = if trip.went_active { changes.appeared } else { changes.gone }
    list.push(Activation { tag: trip.tag, at: trip.at })
  }

  changes
}

// Returns the trips that have become activations, or have ceased to be.
fn add_and_mark(edit tx: Tx, plant: Tenant, new: [NewSignal]) -> List<MarkedTrip> {
  signals = access.signals_of(plant)
  _ = tx.insert_all(signals, new, on_conflict: "(tag, at, is_trip) do nothing")

  // A trip is an activation unless the signal before it is a trip too. A return to normal that ties
  // with a trip may have come on either side of it, so it counts both for that one and for the
  // next. So a new signal can only affect a trip at its own instant, and the signal after that.
  //
  // The rows are read by key here, and written by key below, since a join with the batch can take
  // minutes if the table's statistics are out of date.
  tags = new.map(signal => signal.tag)
  times = new.map(signal => signal.at)
  changed = tx.all<MarkedTrip>("""
    select distinct near.tag, near.at, near.is_trip, not near.went_active as went_active
    from unnest({tags}::text[], {times}::timestamptz[]) sent (tag, at)
      cross join lateral (
        select * from {signals} later
        where later.tag = sent.tag and (later.at, later.is_trip) >= (sent.at, true)
        order by later.at, later.is_trip limit 2) near
    where near.is_trip and near.went_active = coalesce(
      (select last_two.is_trip
        from (
          select earlier.at, earlier.is_trip from {signals} earlier
          where earlier.tag = near.tag and (earlier.at, earlier.is_trip) < (near.at, true)
          order by earlier.at desc, earlier.is_trip desc limit 2) last_two
        order by last_two.at desc, last_two.is_trip limit 1),
      false)
    """)

  _ = tx.insert_all(
    signals,
    changed,
    on_conflict: "(tag, at, is_trip) do update set went_active = excluded.went_active",
  )

  changed
}

pub fn newest_trip(edit tx: Tx, plant: Tenant, tag: Tag, since: Moment?) -> Moment? {
  tx.one<Moment>("""
    select at from {access.signals_of(plant)}
    where tag = {tag} and is_trip and at >= {since else Moment.epoch()} order by at desc limit 1
    """)
}

// `newest_activation` may be after the span, and `newest_trip` is within it.
pub data ActiveWithin is Row { tag: Text, newest_activation: Moment, newest_trip: Moment }

// Returns a row for each alarm that went active within `span`.
//
// This reads all the activations since then, which are far fewer than the values that alarms send
// while they stay active. Without `offset 0`, Postgres may read the whole history in order of tag.
pub fn active_within(plant: Tenant, span: Span) -> sql.Rows<ActiveWithin> {
  signals = access.signals_of(plant)
  """
    select tag, max(at) as newest_activation,
      (select signal.at from {signals}
        where signal.tag = activation.tag and is_trip
          and signal.at >= {span.starts_at} and signal.at < {span.ends_at}
        order by signal.at desc limit 1) as newest_trip
    from (
      select tag, at from {signals} where went_active and at >= {span.starts_at} offset 0) activation
    group by tag having min(at) < {span.ends_at}
    """
}

pub data StoredActivation is Row { tag: Text, at: Moment, is_set_aside: Bool }

pub fn activations_of(plant: Tenant) -> sql.Rows<StoredActivation> {
  with_periods(plant, access.signals_of(plant).read_only().where("went_active"))
}

// Returns the activations, spelled so that they're found by the index activation_by_tag.
fn indexed_by_tag(plant: Tenant) -> sql.Rows<Signals> {
  access.signals_of(plant).read_only().where("went_active::int = 1")
}

// An alarm's periods don't overlap, so only the last to have begun can cover an activation. Most
// alarms have none, and the test before that spares theirs the search.
fn with_periods(plant: Tenant, activations: sql.Rows<Signals>) -> sql.Rows<StoredActivation> {
  periods = access.periods_of(plant)
  """
    select tag, at, signal.tag in (select distinct tag from {periods}) and coalesce(
      (select signal.at < ends_at from {periods}
        where nuisance_period.tag = signal.tag and starts_at <= signal.at
        order by starts_at desc limit 1),
      false) as is_set_aside
    from {activations}
    """
}

// Leaves out the activations that are set aside.
pub fn gains(edit tx: Tx, plant: Tenant, appeared: [Activation]) -> List<Gain> {
  (tags, times) = (appeared.map(one => one.tag), appeared.map(one => one.at))
  tx.all<Gain>("""
    select sent.at as first, sent.at as last, nullif(counted.earliest, sent.at) as previous
    from unnest({tags}::text[], {times}::timestamptz[]) sent (tag, at)
      cross join lateral (
        select min(last_two.at) as earliest, max(last_two.at) as newest
        from (
          select * from {with_periods(plant, indexed_by_tag(plant))} own
          where own.tag = sent.tag and own.at <= sent.at order by own.at desc limit 2) last_two
        where not last_two.is_set_aside) counted
    where counted.newest = sent.at
    """)
}

// Returns when an alarm went active within `span`, by the hour, since that may be millions of
// times.
pub fn stretches(edit tx: Tx, plant: Tenant, tag: Tag, span: Span) -> List<Stretch> {
  tx.all<Stretch>("""
    select min(at) as first, max(at) as last from {access.signals_of(plant)}
    where tag = {tag} and went_active and at >= {span.starts_at} and at < {span.ends_at}
    group by date_trunc('hour', at)
    """)
}

// This is a compromise, which affects only the speed. Reading many activations at once saves steps
// for an alarm that's in flood after flood, and reading few saves rows for one that chatters within
// a single flood. It's spelled out in the statement, so that a kept plan knows it.
const activations_per_step: Sql = "64"

// Returns the places in `spans` of those in which an alarm in `areas` went active. The spans are in
// order, and apart.
//
// Their starts and ends are the `edges`, which cut time into pieces. `width_bucket` numbers a
// time's piece by how many edges are at or before it. So the odd pieces are the spans, with 1 for
// the first and 3 for the second, and the even ones are the gaps around them, which don't count.
//
// This steps back through each of those alarms' activations, and reads no others. A step reads a
// few, and notes their pieces. The next begins where the lowest of those pieces starts, since the
// rest of that piece can show nothing new.
pub fn spans_with_activations(
  edit tx: Tx,
  plant: Tenant,
  areas: [Area],
  spans: [Span],
) -> List<Int> {
  first = spans.first() else return []
  edges = spans.flat_map(span => [span.starts_at, span.ends_at])

  // Postgres overestimates this query.
  planner.turn_off_jit_until_commit(edit tx)
  tx.all<Int>("""
    with recursive step (tag, pieces, lowest) as (
      select alarm.tag, array[]::int[], {edges.size}::int
      from {access.alarms_of(plant)} where alarm.area = any({areas})
      union all
      select step.tag, found.pieces, found.lowest
      from step cross join lateral (
        select array_agg(few.piece) as pieces, min(few.piece) as lowest
        from (
          select width_bucket(signal.at, {edges}::timestamptz[]) as piece from {indexed_by_tag(plant)}
          where signal.tag = step.tag and signal.at >= {first.starts_at}
            and signal.at < ({edges}::timestamptz[])[step.lowest]
          order by signal.at desc limit {activations_per_step}) few) found
      where found.lowest is not null)
    select distinct piece / 2 from step, unnest(step.pieces) piece where piece % 2 = 1
    """)
}

pub fn newest_activation(edit tx: Tx, plant: Tenant, areas: [Area], before: Moment) -> Moment? {
  tx.one<Moment>("""
    select newest.at
    from {access.alarms_of(plant)} cross join lateral (
      select signal.at from {indexed_by_tag(plant)}
      where signal.tag = alarm.tag and signal.at < {before} order by signal.at desc limit 1) newest
    where alarm.area = any({areas})
    order by newest.at desc limit 1
    """)
}
