// Tests of the whole server: against a plain model, and for each route's access.
import json
import keys
import random
import time
import server/access_test { Customer }
import server/scenarios { Reply }
import server/test_db
import ./tags
import ./scene { Site, add_site, origin, reading, trips, wait_for_latch, with_server }

with scenarios
with Keys, keys.KeyChecks = scene.fake_keys()

// ## A model, which sees all of the events at once

// In the order that breaks a tie.
const model_alarms: List<(Text, tags.Priority)> = [
  ("E", :critical),
  ("B", :high),
  ("D", :high),
  ("A", :low),
  ("C", :low),
]

data Sample { tag: Text, second: Int, value: F64 }

// Walks through the seconds, for an alarm that goes active at 100 and clears below 98.
fn went_active(samples: [Sample], tag: Str, at: Int) -> Bool {
  var is_active = false
  for second in 0..=at {
    now = samples.filter(sample => sample.tag == tag and sample.second == second)
    is_normal = now.any(sample => sample.value < 98)
    if is_normal { is_active = false }
    if now.any(sample => sample.value >= 100) {
      if second == at { return not is_active }
      is_active = not is_normal  // The trip after a pulse counts too.
    }
  }

  false
}

// Returns the distinct alarms that went active in these seconds, with the first-out first.
fn alarms_within(samples: [Sample], from: Int, until: Int) -> List<Text> {
  var found = List<Text>()
  for second in from..until {
    for (tag, _) in model_alarms {
      if went_active(samples, tag, second) { found.push_unique(tag) }
    }
  }

  found
}

fn model_floods(samples: [Sample]) -> List<(Int, Int)> {
  var spans = List<(Int, Int)>()
  for start in 0..60 {
    if alarms_within(samples, start, start + 1).is_empty() { continue }
    if alarms_within(samples, start, start + 10).size < 3 { continue }
    if edit spans.last() is some(last) and start < last.1 {
      last.1 = start + 10
    } else {
      spans.push((start, start + 10))
    }
  }

  spans
}

// The timestamps are in no order, and often tie.
fn random_batch(edit rng: random.Rng) -> List<Sample> {
  values = [50.0, 97.0, 98.0, 100.0, 105.0]
  var batch = List<Sample>()
  for _ in 0..1 + rng.below(9) {
    tag = model_alarms[rng.below(5)].0
    batch.push(Sample { tag, second: 2 * rng.below(25), value: values[rng.below(5)] })
  }

  batch
}

fn model_site() -> Site {
  site = add_site()
  for (tag, priority) in model_alarms { site.define(tag, priority: priority) }
  site
}

fn send(site: Site, batch: [Sample]) {
  site.send(batch.map(sample => reading(sample.tag, 1s * sample.second, sample.value)))
}

data Shown { id: Int, from: Int, until: Int, count: Int, first_out: Text }

fn second_at(reply: Reply, field: Str) -> Int {
  ((time.parse(reply.text_at(field)) else panic("it's a time")) - origin).seconds()
}

// Oldest first.
fn shown_floods(site: Site) -> List<Shown> {
  reply = site.floods()
  List
    .filled_by(reply.int_at("items.size"), at => Shown {
      id: reply.int_at("items.{at}.id"),
      from: second_at(reply, "items.{at}.started_at"),
      until: second_at(reply, "items.{at}.ends_at"),
      count: reply.int_at("items.{at}.alarm_count"),
      first_out: reply.json_at("items.{at}.first_out"),
    })
    .reversed()
}

test "the floods are the model's, however the events are split and shuffled" {
  set_time_limit(5m)
  var rng = random.new(each(0..25))
  with_server(() => {
    site = model_site()
    var sent = List<Sample>()
    for _ in 0..8 {
      batch = random_batch(edit rng)
      send(site, batch)
      sent.append(batch)
      expect shown_floods(site).map(flood => (flood.from, flood.until)) == model_floods(sent)
    }

    wait_for_latch()
    for flood in shown_floods(site) {
      within = alarms_within(sent, flood.from, flood.until)
      expect flood.count == within.size and flood.first_out.contains("\"tag\":\"{within[0]}\"")
    }
  })
}

test "however late the events, no first-out changes, and each count is the model's" {
  set_time_limit(5m)
  var rng = random.new(each(100..115))
  with_server(() => {
    site = model_site()
    var sent = List<Sample>(), latched = List<Shown>()
    for _ in 0..8 {
      batch = random_batch(edit rng)
      send(site, batch)
      sent.append(batch)
      if rng.below(3) > 0 { wait_for_latch() }

      shown = shown_floods(site)
      for before in latched {
        expect shown.any(flood => flood.id == before.id and flood.first_out == before.first_out)
      }

      for flood in shown {
        expect flood.count == alarms_within(sent, flood.from, flood.until).size
      }

      for (from, until) in model_floods(sent) {
        for second in from..until {
          expect shown.any(flood => flood.from <= second < flood.until)
        }
      }

      latched = shown.filter(flood => flood.first_out != "null")
    }
  })
}

// ## Access

fn set_up_plant(name: Str) -> Customer {
  site = add_site(name)
  spare = scene.enrol(site.id, "{name} spare", :supervisor)
  names = ["{name}-1", "{name}-2", "{name}-3", "{name}-4"]
  site.define_all(names.join(" "))
  site.define("{name}-hidden-area", area: 2)
  site.send(trips("{name}-hidden-area", 0s) + trips(names.join(" "), 1s))
  wait_for_latch()

  // This shows the test a body that's accepted. Unshelving leaves the alarms unacknowledged again.
  _ = site.operator.post("{site.flood_path(0)}/acknowledge", `{}`)
  for tag in names {
    for action in ["shelve", "unshelve"] { _ = site.act(tag, action) }
  }

  _ = site.act(names[0], "acknowledge")
  _ = site.act(names[1], "shelve")

  // This one goes active again, so that acknowledging the flood leaves it for the route by tag.
  site.send([reading(names[0], 30s, 50), reading(names[0], 1m, 105)])

  for query in ["true", "area 1"] {
    search = json.object().put("name", "{name} {query}").put("query", query).finish()
    _ = site.supervisor.post("{site.path}/searches", search)
  }

  for tag in [names[3], "{name}-hidden-area"] {
    _ = site.post_period(site.supervisor, tag, 0s, 1h, "{tag} is loose")
  }

  _ = scene.put_until(site.supervisor, site.make_period(names[2], -2h, -1h), -90m)
  _ = site.supervisor.delete(site.make_period(names[1], -2h, -1h))
  _ = site.supervisor.get("{site.path}/frequent-alarms?from={origin}&until={origin + 1h}")

  Customer {
    people: [site.supervisor, site.operator, site.field],
    never_sees: [
      ([site.operator], "select tag from alarm where area = 2 and plant_id = {site.id}"),
    ],
    never_changes: [
      ([site.operator], "select * from alarm where area = 2"),
      ([site.operator, site.field], "select * from search"),
      ([site.operator, site.field], "select * from nuisance_period"),
      ([site.operator, site.supervisor], "select * from signal"),
    ],
    leavers: [(spare.client, scene.admin().new_request("DELETE", "/admin/members/{spare.id}", ""))],
  }
}

// The access test blames a request for any row that changes beside it, and the server rewrites its
// row in server_copy four times a second. So that row is held still, except during the set-up,
// whose latch needs it. With `:shared_table` instead, the test gives up on posting events.
fn set_up_plant_and_freeze(name: Str) -> Customer {
  expect scene.database_accepts("drop function if exists keep_row cascade")
  customer = set_up_plant(name)
  expect scene.database_accepts(
    "create function keep_row() returns trigger language plpgsql as 'begin return old; end'"
  )
  expect scene.database_accepts(
    "create trigger frozen before update on server_copy for each row execute function keep_row()"
  )
  customer
}

// This finds each route by itself, including any that are added later.
test "each route keeps plants and areas apart" {
  set_time_limit(10m)
  access_test.run(with_server, set_up_plant_and_freeze, read_rows: test_db.rows, [
    :untested("/admin/*"),  // Only the admin can call these. See plants.tests.
  ])
}
