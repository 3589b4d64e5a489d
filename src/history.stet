// Keeps each alarm's signals, and marks those at which it went active. That goes by timestamps
// alone, so the same events give the same history whatever order they arrive in.
import sql { Row }
import server/db { Tx }
import ./access { Tenant }
import ./tags { Tag }

pub data NewSignal is Row { tag: Tag, at: Moment, is_trip: Bool }

// Returns the times at which an activation has appeared or gone. One goes when a late trip shows
// that its alarm was active already.
pub fn record(edit tx: Tx, plant: Tenant, new: [NewSignal]) -> List<Moment> {
  signals = access.signals_of(plant)
  _ = tx.insert_all(signals, new, on_conflict: "(tag, at, is_trip) do nothing")

  // A trip is an activation unless the signal before it is a trip too. So a new signal can only
  // affect itself and the one after it.
  tags = new.map(signal => signal.tag)
  times = new.map(signal => signal.at)
  trips = new.map(signal => signal.is_trip)
  tx.execute_all<Moment>("""
    update {signals} set went_active = not went_active
    where is_trip
      and (tag, at) in (
        select near.tag, near.at
        from unnest({tags}::text[], {times}::timestamptz[], {trips}::bool[]) sent (tag, at, is_trip),
          lateral (
            select later.tag, later.at from {signals} later
            where later.tag = sent.tag and (later.at, later.is_trip) >= (sent.at, sent.is_trip)
            order by later.at, later.is_trip limit 2) near)
      and went_active = coalesce(
        (select earlier.is_trip from {signals} earlier
          where earlier.tag = signal.tag and (earlier.at, earlier.is_trip) < (signal.at, true)
          order by earlier.at desc, earlier.is_trip desc limit 1),
        false)
    returning at
    """)
}
