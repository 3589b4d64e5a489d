// Definitions and events for the random tests.
import json { Json }
import random { Rng }
import server/scenarios { Reply }
import ./model { Definition, Event, Limit, Number }
import ./scene { Site }

// Some of these are in another order if case is ignored, or if digits are read as numbers.
pub const tags: List<Text> = ["T9", "T10", "a", "B", "C"]

pub const every_area: List<Int> = [1, 2, 3]

pub fn one_of<T: Copy>(edit rng: Rng, choices: [T]) -> T { copy choices[rng.below(choices.size)] }

pub fn random_definition(edit rng: Rng) -> Definition {
  limit = Limit {
    direction: one_of(edit rng, model.Direction.all),
    setpoint: one_of<Number>(edit rng, [100, 100, 98]),
    deadband: one_of<Number>(edit rng, [2, 2, 0]),
  }

  Definition {
    area: one_of(edit rng, every_area),
    priority: one_of(edit rng, model.Priority.all),
    limit: if rng.below(4) == 0 { none } else { limit },
  }
}

pub fn define_randomly(site: Site, edit rng: Rng, tag: Str) {
  expect site.put_alarm(tag, json.encode(random_definition(edit rng))).status() == 200
}

// Most are on a setpoint or a deadband's edge, or just beside one.
const values: List<Number> = [
  -50, -50, 96, 97.999999, 98, 99.999999, 100, 100.000001, 102, 102.000001, 150, 150,
]

// Events are often late, often tie, and are often a microsecond from a window's edge.
pub fn random_event(edit rng: Rng, now: Moment) -> Event {
  lateness = 1s * rng.below(if rng.below(4) == 0 { 20 } else { 3 })
  Event {
    tag: one_of(edit rng, tags),
    kind: one_of<model.Kind>(edit rng, [:value, :value, :value, :active, :clear, :clear]),
    at: now - lateness + one_of(edit rng, [0us, 0us, 0us, 1us, -1us]),
    value: if rng.below(6) == 0 { none } else { one_of(edit rng, values) },
  }
}

pub data Batch is Json { events: List<Event> }

pub fn random_batch(edit rng: Rng, now: Moment, size: Int) -> Batch {
  var events = List<Event>()
  for _ in 0..size { events.push(random_event(edit rng, now)) }
  Batch { events }
}

// Some of its events may be rejected.
pub fn post_batch(site: Site, batch: Batch) -> Reply {
  reply = site.field.post("{site.path}/events", json.encode(batch))
  expect reply.status() == 200
  reply
}
