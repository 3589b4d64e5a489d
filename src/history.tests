import keys
import random
import server/scenarios
import server/test_db
import ./random_inputs { Batch, define_randomly, one_of, post_batch, random_batch }
import ./scene { Reading, add_site, event, origin, reading, with_server }

with scenarios
with Keys, keys.KeyChecks = scene.fake_keys()

// Each is a tag and a number of seconds.
fn activations() -> Text {
  test_db.rows("""
    select tag || extract(second from at)::int from signal where went_active order by at, tag
    """)
    .map(row => row[0] else panic("it isn't null"))
    .join(" ")
}

test "an alarm goes active once for each time that it leaves normal" {
  with_server(() => {
    site = add_site()
    for tag in ["A", "B"] { site.define(tag) }

    batch = [reading("A", 1s, 105), reading("A", 2s, 99), reading("A", 3s, 105)]
    site.send(batch[..] + batch)
    site.send([reading("B", 3s, 105), reading("A", 4s, 50), reading("A", 5s, 105)])
    site.send(batch)
    expect activations() == "A1 B3 A5"
  })
}

test "a late event takes its place in the history" {
  with_server(() => {
    site = add_site()
    site.define("A")
    site.send([reading("A", 5s, 105)])
    site.send([reading("A", 1s, 105)])
    expect activations() == "A1"

    site.send([reading("A", 5s, 50)])
    expect activations() == "A1 A5"
  })
}

test "readings that are sent again after the limit has changed don't go active a second time" {
  (value, setpoint, expected) = each((105.0, 200, "A1"), (50.0, 40, ""))
  with_server(() => {
    site = add_site()
    site.define("A")
    batch = [reading("A", 1s, value), reading("A", 2s, value), reading("A", 3s, value)]
    site.send(batch)
    expect activations() == expected

    site.define("A", priority: :low, setpoint: setpoint)
    site.send(batch)
    expect activations() == expected
  })
}

test "the trip after a pulse is announced, counted and latched, and only once" {
  (first, second) = each(("active", "clear"), ("clear", "active"))
  batch_size = each(1, 2)
  with_server(() => {
    site = add_site(rule: `{"flood_alarms":3,"flood_seconds":60}`)
    site.define_plain("P A B")
    pulse = [event("P", first, -1h), event("P", second, -1h)]
    for batch in pulse.chunks(batch_size) { site.send(batch) }
    expect site.state_of("P") == "unacknowledged" and site.act("P", "acknowledge").status() == 200

    upset = [event("P", "active", 0s), event("A", "active", 1s), event("B", "active", 2s)]
    site.send(upset)
    expect site.state_of("P") == "unacknowledged"
    scene.wait_for_latch()
    floods = site.floods()
    expect floods.int_at("items.size") == 1 and floods.int_at("items.0.alarm_count") == 3
    expect floods.text_at("items.0.started_at") == "2027-02-01T10:00:00.000Z"
    expect floods.text_at("items.0.ends_at") == "2027-02-01T10:01:00.000Z"
    expect floods.text_at("items.0.first_out.tag") == "P"

    expect site.act("P", "acknowledge").status() == 200
    site.send(pulse[..] + upset)
    expect site.state_of("P") == "acknowledged" and site.floods().body == floods.body
    site.send([event("P", "active", 30m)])
    expect site.state_of("P") == "acknowledged" and site.floods().body == floods.body
    site.send([event("P", "clear", 31m)])
    expect site.state_of("P") == "cleared"
  })
}

// An alarm's tag spells what it does in each of three seconds: it's quiet, trips, returns to
// normal, or does both, which is a pulse.
fn every_short_history() -> List<Text> {
  var tags: List<Text> = [""]
  for _ in 0..3 {
    tags = tags.flat_map(tag => ["{tag}q", "{tag}t", "{tag}n", "{tag}p"])
  }

  tags.sorted()
}

fn events_of(tag: Str) -> List<Reading> {
  var events = List<Reading>()
  for second, does in tag.bytes {
    if does is 't' | 'p' { events.push(reading(tag, 1s * second, 105)) }
    if does is 'n' | 'p' { events.push(reading(tag, 1s * second, 50)) }
  }

  events
}

test "a trip counts unless it just repeats the last, in every short history and in any order" {
  var rng = random.new(each(0..6))
  with_server(() => {
    site = add_site(rule: `{"flood_alarms":100}`)
    tags = every_short_history()
    var batches = List.filled(6, List<Reading>())
    for tag in tags {
      site.define(tag)
      for one in events_of(tag) { batches[rng.below(6)].push(one) }
    }

    for batch in batches { site.send(batch) }

    var expected = List<Text>()
    for second in 0..3 {
      for tag in tags {
        is_repeat = tag[second] == 't' and tag[..second].replace("q", "").ends_with("t")
        if tag[second] is 't' | 'p' and not is_repeat { expected.push("{tag}{second}") }
      }
    }

    expect activations() == expected.join(" ")
  })
}

fn exact_activations() -> List<List<Text?>> {
  test_db.rows("select tag, at from signal where went_active order by at, tag")
}

// This doesn't ask the model, which could share a mistaken rule with the server.
test "sending a batch again never changes when alarms went active, whatever has happened since" {
  set_time_limit(5m)
  var rng = random.new(each(0..5))
  with_server(() => {
    site = add_site()
    var batches = List<Batch>()
    for step in 0..20 {
      for tag in random_inputs.tags {
        if step > 0 and rng.below(3) > 0 { continue }
        define_randomly(site, edit rng, tag)
      }

      if not batches.is_empty() {
        before = exact_activations()
        _ = post_batch(site, one_of(edit rng, batches))
        expect exact_activations() == before
      }

      // Only an event that was accepted can be repeated.
      var batch = random_batch(edit rng, origin + 1s * step, size: 12)
      reply = post_batch(site, batch)
      for at in reverse 0..reply.int_at("rejected.size") {
        _ = batch.events.remove(reply.int_at("rejected.{at}.index"))
      }

      batches.push(batch)
    }
  })
}
