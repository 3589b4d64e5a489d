// What happens to an alarm that's defined again.
import keys
import random
import server/scenarios
import server/test_db
import ./random_inputs { define_randomly, post_batch, random_batch }
import ./scene { Reading, Site, active, event, listed, origin, reading, with_server }

with scenarios
with Keys, keys.KeyChecks = scene.fake_keys()

// Three alarms in 60 seconds are a flood. A to E have no setpoint, and P goes active at 100.
fn drum_site() -> Site {
  site = scene.add_site(rule: `{"flood_alarms":3,"flood_seconds":60}`)
  site.define_plain("A B C D E")
  site.define("P", description: "Drum pressure")
  site
}

// ## Fields that are left out

test "changing an alarm's priority keeps its limit, until a null removes that" {
  with_server(() => {
    site = drum_site()
    before = site.alarm("P")
    expect site.put_alarm("P", `{"area":1,"priority":"critical"}`).body
      == before.body.replace("medium", "critical")

    site.send([reading("P", 0s, 150)])
    expect site.state_of("P") == "unacknowledged"
    site.send([Reading { ..reading("P", 10s, 150), kind: "clear" }])
    expect site.state_of("P") == "unacknowledged"

    removed = site.put_alarm("P", `{"area":1,"priority":"critical","limit":null}`)
    expect removed.json_at("limit") == "null" and removed.text_at("description") == "Drum pressure"
    site.send([event("P", "clear", 20s)])
    expect site.state_of("P") == "cleared"
  })
}

// Adds the member unless it's left out, and returns what the field should then be.
fn send_or_keep(edit members: List<Text>, name: Str, sent: Str?, before: Str) -> Text {
  value = sent else return before
  members.push("\"{name}\":{value}")
  value
}

fn object_of(members: [Text]) -> Text { "\{{members.join(",")}}" }

const low_limit: Str = `{"direction":"low","setpoint":5.000000,"deadband":0.000000}`

test "a definition changes just the fields that it has, and a refused one changes none" {
  is_new = each(false, true)
  limit: Str? = each(none, some("null"), some(low_limit))
  description: Str? = each(none, some(`""`), some(`"Level"`))
  with_server(() => {
    site = if is_new { scene.add_site() } else { drum_site() }
    before = site.alarm("P")
    (old_limit, old_description): (Text, Text) = if is_new {
      ("null", `""`)
    } else {
      (before.json_at("limit"), before.json_at("description"))
    }

    var members = List<Text>()
    new_limit = send_or_keep(edit members, "limit", limit, old_limit)
    new_description = send_or_keep(edit members, "description", description, old_description)
    for half in [`"area":2`, `"priority":"low"`] {
      expect site.put_alarm("P", object_of(members + [Text(half)])).status() == 400
    }

    expect site.put_alarm("P", `{"area":2,"priority":"low","description":null}`).status() == 400
    expect site.alarm("P").body == before.body

    members.push(`"area":2,"priority":"low"`)
    after = site.put_alarm("P", object_of(members))
    expect after.int_at("area") == 2 and after.text_at("priority") == "low"
    expect after.json_at("limit") == new_limit and after.json_at("description") == new_description
    expect site.alarm("P").body == after.body
  })
}

// ## A new limit

test "a lowered limit waits for the next reading" {
  with_server(() => {
    site = scene.site_with_alarms()
    site.send([reading("P", 0s, 90)])
    site.define("P", setpoint: 80)
    expect site.state_and_value("P") == "cleared 90.000000"
    site.send([reading("P", 10s, 90)])
    expect site.state_of("P") == "unacknowledged"
  })
}

// ## Late events

// P has tripped and cleared, and then had its setpoint raised. Its second trip came after that.
fn site_with_late_trip() -> Site {
  site = drum_site()
  site.send(active("A B", 0s))
  site.send([reading("P", 0s, 104), reading("P", 10s, 90), reading("P", 30s, 99)])
  site.define("P", setpoint: 110)
  site.send([reading("P", 20s, 104)])
  site
}

// Returns that flood's start, count and first-out.
fn send_second_upset(site: Site) -> Text {
  site.send(active("C D E", 1h + 1s) + [reading("P", 1h, 115)])
  scene.wait_for_latch()
  fields = "started_at alarm_count first_out.tag"
  listed(site.supervisor, "{site.path}/floods?", fields)[0]
}

test "a late trip under an old limit is announced, and the alarm is then active already" {
  with_server(() => {
    site = site_with_late_trip()
    expect site.state_and_value("P") == "unacknowledged 99.000000"
    expect send_second_upset(site) == "{1h + 1s} 3 C"
  })
}

test "a late trip under an old limit doesn't undo a later return to normal" {
  with_server(() => {
    site = site_with_late_trip()
    for sent in [reading("P", 30m, 99), reading("P", 20s, 104)] {
      site.send([sent])
      expect site.state_and_value("P") == "cleared 99.000000"
    }

    expect send_second_upset(site) == "{1h} 4 P"
    reply = site.operator.post("{site.flood_path(1)}/acknowledge", "")
    expect reply.json_at("acknowledged") == `["A","B"]` and site.state_of("P") == "unacknowledged"
  })
}

// This goes by the stored history, and not by the model. Of two signals that tie, the trip counts.
test "no alarm is cleared while its history has it active, whatever limits it has had" {
  set_time_limit(5m)
  var rng = random.new(each(0..10))
  with_server(() => {
    site = scene.add_site()
    for step in 0..50 {
      for tag in random_inputs.tags {
        if step > 0 and rng.below(4) > 0 { continue }
        define_randomly(site, edit rng, tag)
      }

      _ = post_batch(site, random_batch(edit rng, origin + 1s * step, size: 6))
      wrongly_cleared = test_db.rows("""
        select tag from alarm where state = 'cleared' and (
          select is_trip from signal where signal.tag = alarm.tag
          order by at desc, is_trip desc limit 1)
        """)
      expect wrongly_cleared == []
    }
  })
}
