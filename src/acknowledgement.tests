// An acknowledgement covers the trips that had arrived, and no later ones.
import json
import keys
import random
import sql
import tasks
import server/db { Schema }
import server/scenarios
import server/test_db
import ./database
import ./main
import ./model { Definition, Event }
import ./random_inputs { Batch, post_batch, random_definition, random_event }
import ./scene { Site, add_site, origin, reading, with_server }

with scenarios
with Keys, keys.KeyChecks = scene.fake_keys()

// Its alarm H tripped at 1s.
fn tripped_site() -> Site {
  site = add_site()
  site.define("H")
  site.send([reading("H", 1s, 105)])
  site
}

fn acknowledge(site: Site) { expect site.act("H", "acknowledge").status() == 200 }

test "a new trip is announced, though the clearing before it arrives late" {
  with_server(() => {
    site = tripped_site()
    acknowledge(site)
    site.send([reading("H", 10s, 105)])
    expect site.state_of("H") == "acknowledged"
    site.send([reading("H", 5s, 50)])
    expect site.state_and_value("H") == "unacknowledged 105.000000"

    acknowledge(site)
    site.send([reading("H", 5s, 50)])
    expect site.state_of("H") == "acknowledged"
  })
}

test "a late clearing doesn't undo an acknowledgement that covered the trip after it" {
  with_server(() => {
    site = tripped_site()
    site.send([reading("H", 10s, 105)])
    acknowledge(site)
    site.send([reading("H", 5s, 50)])
    expect site.state_of("H") == "acknowledged"
  })
}

test "an alarm that the deadband kept from clearing is announced at its next trip, unless shelved" {
  (action, held, at_end) =
    each(("acknowledge", "acknowledged", "unacknowledged"), ("shelve", "shelved", "shelved"))
  with_server(() => {
    site = tripped_site()
    expect site.act("H", action).status() == 200
    for event in [reading("H", 10s, 99), reading("H", 5s, 50)] {
      site.send([event])
      expect site.state_and_value("H") == "{held} 99.000000"
    }

    site.send([reading("H", 15s, 105)])
    expect site.state_of("H") == at_end
  })
}

test "a new trip is announced if it ties with a return to normal, in either order" {
  (first, second) = each((105.0, 50.0), (50.0, 105.0))
  with_server(() => {
    site = tripped_site()
    acknowledge(site)
    site.send([reading("H", 5s, first), reading("H", 5s, second)])
    expect site.state_of("H") == "unacknowledged"
  })
}

test "a late trip under an old limit is announced, unless it arrived before the acknowledgement" {
  is_covered = each(false, true)
  with_server(() => {
    site = tripped_site()
    site.send([reading("H", 20s, 99), reading("H", 30s, 99)])
    site.send([reading("H", 5s, 50)])
    site.define("H", priority: :low, setpoint: 200)

    // The present limit would read this as normal.
    late_trip = [reading("H", 10s, 105)]
    if is_covered { site.send(late_trip) }
    acknowledge(site)
    site.send(late_trip)
    expect site.state_of("H") == if is_covered { "acknowledged" } else { "unacknowledged" }
  })
}

test "an acknowledgement that races a new trip covers it only if it came second" {
  with_server(() => {
    site = tripped_site()
    replies = tasks.map_index(3, i => match i {
      0 => site.post_events([reading("H", 10s, 110)])
      1 => site.act("H", "acknowledge")
      else => site.post_events([reading("H", 10s, 110)])
    })

    expect replies.all(reply => reply.status() == 200)
    site.send([reading("H", 5s, 50)])
    was_seen = replies[1].json_at("value") == "110.000000"
    expect site.state_of("H") == if was_seen { "acknowledged" } else { "unacknowledged" }
  })
}

// Returns the times of the newest trip and the newest activation, in microseconds.
fn newest_in_history() -> (Int, Int) {
  [[some(trip), some(activation)]] = test_db.rows("""
    select max(micros), max(micros) filter (where went_active)
    from signal, lateral (select (extract(epoch from at) * 1000000)::int8 as micros) exact
    where is_trip
    """)
    else panic("an alarm that's active has tripped")
  (trip.to_int() else panic("it's a number"), activation.to_int() else panic("it's a number"))
}

// An operator acknowledges one alarm whenever it asks. This goes by the stored history, and not by
// the model. Each event is sent by itself, so that a clearing can't be hidden by a new trip.
test "an acknowledgement lasts just until its alarm clears, or goes active after what it covered" {
  set_time_limit(5m)
  var rng = random.new(each(0..12))
  with_server(() => {
    site = add_site()
    var covered: Int? = none
    for step in 0..80 {
      if step == 0 or rng.below(12) == 0 {
        definition = json.encode(Definition { ..random_definition(edit rng), area: 1 })
        expect site.put_alarm("A", definition).status() == 200
      }

      event = Event { ..random_event(edit rng, origin + 1s * (step / 3)), tag: "A" }
      _ = post_batch(site, Batch { events: [event] })

      state = site.state_of("A")
      if state == "cleared" {
        covered = none
        continue
      }

      (tripped, went_active) = newest_in_history()
      if covered is some(seen) and went_active <= seen {
        expect state == "acknowledged"
      } else {
        expect state == "unacknowledged" and site.act("A", "acknowledge").status() == 200
        covered = tripped
      }
    }
  })
}

fn database_sets(state: Str, went_active: Duration) -> Bool {
  scene.database_accepts(
    "update alarm set state = {state}, went_active_at = {scene.origin + went_active}"
  )
}

test "the database ends an acknowledgement just when the alarm went active after it" {
  with_server(() => {
    site = tripped_site()
    site.send([reading("H", 10s, 105)])
    acknowledge(site)
    expect not database_sets("unacknowledged", 10s) and database_sets("acknowledged", 10s)
    expect not database_sets("acknowledged", 10s + 1us)
      and database_sets("unacknowledged", 10s + 1us)
  })
}

// H tripped at 1s and 10s. Only its history has the trip at 12s, as if its limit had been changed.
const before_upgrade: Sql = """
  insert into plant (name) values ('Old');
  insert into alarm
    (plant_id, tag, description, area, priority, state, tripped_at)
    values (1, 'H', '', 1, 'low', 'acknowledged', '2027-02-01T10:00:10Z');
  insert into signal values
    (1, 'H', '2027-02-01T10:00:01Z', true, true),
    (1, 'H', '2027-02-01T10:00:10Z', true, false),
    (1, 'H', '2027-02-01T10:00:12Z', true, false)
  """

test "an alarm that's acknowledged at the upgrade is covered up to its newest trip" {
  test_db.run(main.main, database.Migrations.steps[..18], inserts: [before_upgrade], () => {
    site = scene.staff_site(1, "Old")
    site.define("H")
    site.send([reading("H", 20s, 99)])
    site.send([reading("H", 5s, 50), reading("H", 11s, 50), reading("H", 13s, 50)])
    expect site.state_of("H") == "acknowledged"
    site.send([reading("H", 14s, 105)])
    expect site.state_of("H") == "unacknowledged"
  })
}
