// One request acknowledges the activations within a flood, and no others.
import json
import keys
import random
import tasks
import time
import server/scenarios { Reply, TestClient }
import server/test_db
import ./random_inputs { define_randomly, one_of, post_batch, random_batch }
import ./scene { Site, active, event, origin, reading, wait_for_latch, with_server }

with scenarios
with Keys, keys.KeyChecks = scene.fake_keys()

// C, A and B have gone active, and made a flood. N is in area 2, which the operator doesn't cover.
fn upset_site() -> Site {
  site = scene.site_with_alarms()
  site.define("N", area: 2, priority: :high, setpoint: none)
  site.send(active("C A B", 0s))
  site
}

fn post_acknowledge(client: TestClient, flood: Str) -> Reply {
  client.post("{flood}/acknowledge", "")
}

fn acknowledged_in(reply: Reply) -> Text {
  expect reply.status() == 200
  json.decode<List<Text>>(reply.json_at("acknowledged")).join(" ")
}

// The operator acknowledges the newest flood.
fn acknowledge(site: Site) -> Text {
  acknowledged_in(post_acknowledge(site.operator, site.flood_path(0)))
}

fn are_all(site: Site, tags: Str, state: Str) -> Bool {
  tags.words().all(tag => site.state_of(tag) == state)
}

// ## Which alarms it acknowledges

test "a flood is acknowledged before its latch, and an alarm that joins it takes another request" {
  with_server(() => {
    site = upset_site()
    flood = site.flood_path(0)
    expect site.floods().json_at("items.0.is_latched") == "false"
    expect post_acknowledge(site.operator, flood).body == `{"acknowledged":["A","B","C"]}`
    expect are_all(site, "A B C", "acknowledged")

    wait_for_latch()
    summary = site.operator.get(flood)
    expect summary.text_at("first_out.tag") == "A" and summary.int_at("alarm_count") == 3
    expect acknowledge(site) == ""

    site.send(active("D", 30s))
    expect site.state_of("D") == "unacknowledged"
    expect site.operator.get(flood).int_at("alarm_count") == 4
    expect acknowledged_in(post_acknowledge(site.supervisor, flood)) == "D"
  })
}

test "a flood's alarms that are cleared or acknowledged already are passed over" {
  with_server(() => {
    site = upset_site()
    site.send([event("A", "clear", 20s)])
    expect site.act("B", "acknowledge").status() == 200
    expect acknowledge(site) == "C"
    expect site.state_of("A") == "cleared" and are_all(site, "B C", "acknowledged")
  })
}

test "alarms that went active before a flood, or at its end, aren't acknowledged with it" {
  with_server(() => {
    site = upset_site()
    site.send(active("D", -2m) + [reading("P", 1m, 104)])
    expect scene.listed(site.operator, "{site.path}/floods?", "started_at ends_at") == ["0s 60s"]
    expect acknowledge(site) == "A B C"
    expect are_all(site, "D P", "unacknowledged")
  })
}

test "an alarm whose own window wasn't crowded is left out of the flood that follows it" {
  with_server(() => {
    site = scene.site_with_alarms()
    site.send(active("A", 0s) + active("B", 58s) + active("C", 61s) + active("D", 62s))
    wait_for_latch()
    fields = "started_at alarm_count first_out.tag"
    expect scene.listed(site.operator, "{site.path}/floods?", fields) == ["58s 3 B"]
    expect acknowledge(site) == "B C D" and site.state_of("A") == "unacknowledged"
  })
}

test "an alarm that stays past its setpoint after a flood is acknowledged with it, and stays so" {
  with_server(() => {
    site = upset_site()
    site.send([reading("P", 10s, 104), reading("P", 5m, 105)])
    expect acknowledge(site) == "A B C P"
    site.send([reading("P", 6m, 106)])
    expect site.state_of("P") == "acknowledged"
  })
}

test "an activation that's set aside is acknowledged with its flood, whose summary is unchanged" {
  with_server(() => {
    site = upset_site()
    _ = site.make_period("D", from: -1h, until: 1h)
    site.send(active("D", 5s))
    wait_for_latch()
    before = site.operator.get(site.flood_path(0))
    expect before.int_at("alarm_count") == 4 and before.int_at("nuisance_count") == 1

    expect acknowledge(site) == "A B C D"
    expect site.operator.get(site.flood_path(0)).body == before.body
  })
}

test "a field system can't acknowledge a flood, and nobody can one that doesn't exist" {
  with_server(() => {
    site = upset_site()
    expect post_acknowledge(site.field, site.flood_path(0)).status() == 403
    expect post_acknowledge(site.operator, "{site.path}/floods/0").status() == 404
    expect are_all(site, "A B C", "unacknowledged")
  })
}

// ## The request's body

test "a body that names some of a flood's alarms is refused, and acknowledges none" {
  with_server(() => {
    site = upset_site()
    path = "{site.flood_path(0)}/acknowledge"
    expect site.operator.post(path, `{"tags": ["A"]}`).status() == 400
    expect are_all(site, "A B C", "unacknowledged")
    expect acknowledged_in(site.operator.post(path, `{}`)) == "A B C"
    expect acknowledge(site) == ""
  })
}

// Each kind of JSON value, and some text that isn't JSON.
const odd_values: List<Text> = [
  "null",
  "true",
  "0",
  `""`,
  `"A"`,
  "[]",
  `[{}]`,
  `{"":{}}`,
  `{`,
  `{,}`,
  `{}{}`,
  `{} x`,
  "tags=A",
  " ",
]

test "only an empty body or an empty object acknowledges a flood, whatever its type is said to be" {
  accepted: Str = each("", `{}`, " \{\n\t}\r\n")
  with_server(() => {
    site = upset_site()
    path = "{site.flood_path(0)}/acknowledge"
    for value in odd_values {
      for body in [value, "\{\"tags\":{value}}"] {
        expect site.operator.post(path, body).status() == 400
        expect site.operator.post(path, body, :form).status() == 400
        expect site.operator.post(path, body, :text).status() == 400
      }
    }

    expect are_all(site, "A B C", "unacknowledged")
    expect acknowledged_in(site.operator.post(path, accepted)) == "A B C"
  })
}

// ## Where the other rules apply

test "a shelved alarm isn't acknowledged with its flood until it's unshelved" {
  with_server(() => {
    site = upset_site()
    expect site.act("B", "shelve").status() == 200
    expect acknowledge(site) == "A C" and site.state_of("B") == "shelved"
    expect site.act("B", "unshelve").text_at("state") == "unacknowledged"
    expect acknowledge(site) == "B"
  })
}

test "an operator acknowledges only their own areas of a flood, and only a flood that they see" {
  with_server(() => {
    site = upset_site()
    site.send(active("N", 1s))
    flood = site.flood_path(0)
    outsider = scene.enrol(site.id, "Ann", :operator, [3]).client
    refusal = post_acknowledge(outsider, flood)
    expect refusal.status() == 404
    expect refusal.body == post_acknowledge(outsider, "{site.path}/floods/0").body

    expect acknowledge(site) == "A B C" and site.state_of("N") == "unacknowledged"
    expect acknowledged_in(post_acknowledge(site.supervisor, flood)) == "N"
  })
}

test "an alarm that has gone active again is acknowledged with its flood only if that was in it" {
  (again, listed) = each((1m - 1us, "A B C"), (1m, "B C"))
  with_server(() => {
    site = upset_site()
    site.send([event("A", "clear", 20s), event("A", "active", again)])
    expect acknowledge(site) == listed
  })
}

test "a late clearing announces a trip that had arrived only if that was after the flood" {
  (again, state) = each((1m - 1us, "acknowledged"), (1m, "unacknowledged"))
  with_server(() => {
    site = upset_site()
    site.send(active("A", again))
    expect acknowledge(site) == "A B C"
    site.send([event("A", "clear", 20s)])
    expect site.state_of("A") == state
    expect acknowledge(site) == ""
  })
}

test "an alarm that a late trip moves into a flood is acknowledged with it, but no further" {
  with_server(() => {
    site = upset_site()
    site.send([reading("P", 5m, 105)])
    expect acknowledge(site) == "A B C"

    site.send([reading("P", 10s, 104)])
    expect site.state_of("P") == "unacknowledged" and acknowledge(site) == "P"
    site.send([reading("P", 3m, 50)])
    expect site.state_of("P") == "unacknowledged"
  })
}

test "a flood's alarms stay acknowledged when a late trip or a period undoes it" {
  is_by_period = each(false, true)
  with_server(() => {
    site = upset_site()
    flood = site.flood_path(0)
    expect acknowledge(site) == "A B C"
    if is_by_period { _ = site.make_period("A") } else { site.send(active("A", -1h)) }

    expect post_acknowledge(site.operator, flood).status() == 404
    expect are_all(site, "A B C", "acknowledged")
  })
}

// ## Over random events

data StoredAlarm { tag: Text, state: Text, whole_row: Text }

fn stored_alarms() -> List<StoredAlarm> {
  test_db.rows("select tag, state, alarm::text from alarm order by tag").map(row => {
    [some(tag), some(state), some(whole_row)] = row else panic("none is null")
    StoredAlarm { tag, state, whole_row }
  })
}

fn moment_in(text: Str) -> Moment { time.parse(text) else panic("it's a time") }

fn stored_activations() -> List<(Text, Moment)> {
  test_db.rows("select tag, to_json(at) #>> array[]::text[] from signal where went_active")
    .map(row => {
      [some(tag), some(at)] = row else panic("neither is null")
      (tag, moment_in(at))
    })
}

// This goes by what's stored before and after each request, and not by the model.
test "acknowledging a flood changes just the alarms that it lists, and hides no later activation" {
  set_time_limit(5m)
  var rng = random.new(each(0..8))
  with_server(() => {
    site = scene.add_site(rule: `{"flood_alarms":2,"flood_seconds":2,"latch_seconds":3600}`)
    for tag in random_inputs.tags { define_randomly(site, edit rng, tag) }

    // The end of the flood that each alarm was last acknowledged with.
    var covered_until = Map<Text, Moment>()
    for step in 0..40 {
      _ = post_batch(site, random_batch(edit rng, origin + 1s * step, size: 6))

      floods = site.floods()
      if floods.int_at("items.size") == 0 { continue }
      flood = "items.{rng.below(min(3, floods.int_at("items.size")))}"
      from = moment_in(floods.text_at("{flood}.started_at"))
      until = moment_in(floods.text_at("{flood}.ends_at"))

      before = stored_alarms()
      client = one_of(edit rng, [site.field, site.operator, site.supervisor, site.supervisor])
      reply = client.post("{site.path}/floods/{floods.int_at("{flood}.id")}/acknowledge", "")
      listed = json.decode<List<Text>>(
        if reply.status() == 200 { reply.json_at("acknowledged") } else { "[]" }
      )

      (after, went_active) = (stored_alarms(), stored_activations())
      expect after.filter(alarm => not before.has(alarm)).map(alarm => copy alarm.tag) == listed
      expect site.floods().body == floods.body
      for place, alarm in after {
        times = went_active.filter(one => one.0 == alarm.tag).map(one => one.1)
        if listed.has(alarm.tag) {
          expect before[place].state == "unacknowledged" and alarm.state == "acknowledged"
          expect times.any(at => from <= at < until)
          covered_until[alarm.tag] = until
        }

        if alarm.state == "acknowledged" { expect times.all(at => at < covered_until[alarm.tag]) }
      }
    }

    expect not covered_until.is_empty()
  })
}

// ## Races and failures

test "when several acknowledge at once, each alarm is in just one of their replies" {
  with_server(() => {
    site = upset_site()
    flood = site.flood_path(0)
    replies = tasks.map_index(4, i => match i {
      0 => post_acknowledge(site.operator, flood)
      1 => site.post_events(active("D", 30s))
      2 => post_acknowledge(site.supervisor, flood)
      else => site.act("B", "acknowledge")
    })

    expect replies[1].status() == 200 and replies[3].status() is 200 | 409
    by_tag = if replies[3].status() == 200 { "B" } else { "" }
    left_over = if site.state_of("D") == "unacknowledged" { "D" } else { "" }
    listed = "{acknowledged_in(replies[0])} {acknowledged_in(replies[2])} {by_tag} {left_over}"
    expect listed.words().list().sorted().join(" ") == "A B C D"
    expect are_all(site, "A B C", "acknowledged")
  })
}

test "a retry under the same key gets the first reply, and doesn't acknowledge a newcomer" {
  with_server(() => {
    site = upset_site()
    client = site.operator.with_header("idempotency-key", "seen-it")
    expect acknowledged_in(post_acknowledge(client, site.flood_path(0))) == "A B C"
    site.send(active("D", 30s))
    expect acknowledged_in(post_acknowledge(client, site.flood_path(0))) == "A B C"
    expect site.state_of("D") == "unacknowledged"
  })
}

test "whatever fails, all of a flood's alarms are acknowledged or none is" {
  set_time_limit(5m)
  with_server(() => {
    site = upset_site()
    flood = site.flood_path(0)
    var was_accepted = false
    simulate(() => was_accepted = post_acknowledge(site.operator, flood).end is :status(200))

    expect scenarios.becomes_true(5m, () => site.floods().end is :status(200))

    // A write goes on after its client has gone, so this reads the states at one moment.
    states = scene.listed(site.operator, "{site.path}/alarms?", "state")
    is_done = states[..3].all(state => state == "acknowledged")
    expect is_done or (not was_accepted and states[..3].all(state => state == "unacknowledged"))
  })
}
