import keys
import server/scenarios
import ./scene { active, add_site, admin, enrol, event, with_server }

with scenarios
with Keys, keys.KeyChecks = scene.fake_keys()

test "a supervisor defines an alarm, which starts out cleared" {
  with_server(() => {
    site = add_site()
    path = "{site.path}/alarms/PT-101"
    body = `{"area":3,"priority":"high","limit":{"direction":"low","setpoint":4.5,"deadband":0.25}}`
    expect site.operator.put(path, body).status() == 403
    expect site.supervisor.put(path, body).text_at("state") == "cleared"
    expect site.operator.get(path).json_at("limit.deadband") == "0.250000"

    expect site.supervisor.put(path, body.replace("0.25", "-1")).status() == 400
    expect site.supervisor.put("{site.path}/alarms/a%20b", body).status() == 400
    no_limit = `{"area":3,"priority":"low","limit":null}`
    expect site.supervisor.put(path, no_limit).json_at("limit") == "null"
    expect site.supervisor.get("{site.path}/alarms").int_at("items.size") == 1
  })
}

test "an operator reaches only the alarms in their areas" {
  with_server(() => {
    site = add_site()
    for area in 1..=3 { site.define("A{area}", area) }
    expect scene.tags_in(site.operator.get("{site.path}/alarms")) == ["A1", "A3"]
    expect scene.tags_in(site.supervisor.get("{site.path}/alarms")) == ["A1", "A2", "A3"]
    expect site.operator.get("{site.path}/alarms/A2").status() == 404
    for action in Action.all { expect site.act("A2", action.name).status() == 404 }

    ann = enrol(site.id, "Ann", :operator)
    expect scene.tags_in(ann.client.get("{site.path}/alarms")).is_empty()
    _ = admin().put("/admin/members/{ann.id}/duty", `{"role":"operator","areas":[2]}`)
    expect scene.tags_in(ann.client.get("{site.path}/alarms")) == ["A2"]
  })
}

test "an operator's actions follow the allowed transitions" {
  with_server(() => {
    site = add_site()
    site.define("A")
    for action in Action.all { expect site.act("A", action.name).status() == 409 }

    site.send([scene.reading("A", 0s, 105)])
    expect site.act("A", "acknowledge").text_at("state") == "acknowledged"
    expect site.act("A", "shelve").text_at("state") == "shelved"
    expect site.act("A", "acknowledge").contains("You can't acknowledge an alarm that's shelved.")
    expect site.act("A", "unshelve").text_at("state") == "unacknowledged"
    expect site.act("A", "acknowledge").text_at("state") == "acknowledged"
  })
}

test "an action by tag ignores a body, and reaches only the alarm in its path" {
  with_server(() => {
    site = scene.site_with_alarms()
    site.send(active("A B", 0s))
    for (action, state) in [
      ("acknowledge", "acknowledged"),
      ("shelve", "shelved"),
      ("unshelve", "unacknowledged"),
    ] {
      expect site.operator.post("{site.path}/alarms/A/{action}", `{"tags": ["B"]}`).status() == 200
      expect site.state_of("A") == state and site.state_of("B") == "unacknowledged"
    }
  })
}

test "shelving never ends by itself, and a shelved alarm can still be a first-out" {
  with_server(() => {
    site = scene.site_with_alarms()
    long_ago = -24h * 90
    site.send(active("A", long_ago))
    expect site.act("A", "shelve").status() == 200

    site.send([event("A", "clear", long_ago + 1m)] + active("A", 0s) + active("B C", 1s))
    scene.wait_for_latch()
    expect site.state_of("A") == "shelved"
    fields = "started_at alarm_count first_out.tag"
    expect scene.listed(site.operator, "{site.path}/floods?", fields) == ["0s 3 A"]
    expect site.act("A", "unshelve").text_at("state") == "unacknowledged"
  })
}

test "unshelving clears an alarm only if its latest value is past the deadband" {
  (latest, state) = each((97.999999, "cleared"), (98.0, "unacknowledged"))
  with_server(() => {
    site = add_site()
    site.define("A")
    site.send([scene.reading("A", 0s, 105)])
    expect site.act("A", "shelve").status() == 200

    site.send([scene.reading("A", 1s, 50), scene.reading("A", 2s, latest)])
    expect site.act("A", "unshelve").text_at("state") == state and site.state_of("A") == state
  })
}

fn database_moves_to(state: Str) -> Bool {
  scene.database_accepts("update alarm set state = {state}")
}

test "the database refuses a jump between states" {
  with_server(() => {
    add_site().define("A")
    expect not ["unacknowledged", "acknowledged", "shelved"].any(state => database_moves_to(state))

    expect scene.database_accepts("update alarm set state = 'unacknowledged', tripped_at = now()")
    expect database_moves_to("acknowledged") and not database_moves_to("unacknowledged")
    expect database_moves_to("shelved") and not database_moves_to("acknowledged")
    expect database_moves_to("unacknowledged") and database_moves_to("shelved")

    // An old trip doesn't bring it back.
    expect scene.database_accepts(
      "update alarm set state = 'cleared', value = 50, normal_at = tripped_at + interval '1s'"
    )
    expect not database_moves_to("unacknowledged")
  })
}

fn database_clears(value: Value?, after_origin: Duration) -> Bool {
  scene.database_accepts("""
    update alarm set state = 'cleared', value = {value}, normal_at = {scene.origin + after_origin}
    """)
}

test "the database clears an alarm only past its deadband, and after its last trip" {
  direction = each(lifecycle.Direction.all)
  action = each("acknowledge", "shelve")
  with_server(() => {
    site = add_site()
    site.define("A", priority: :low, direction: direction.name)
    site.send([scene.reading("A", 0s, 100)])
    expect site.act("A", action).status() == 200

    (edge, safe, alarming): (Value, Value, Value) = match direction {
      :high => (98, 97.999999, 500)
      :low => (102, 102.000001, -500)
    }

    expect not database_clears(edge, 1s) and not database_clears(alarming, 1s)
    expect not database_clears(none, 1s) and not database_clears(safe, 0s)
    expect database_clears(safe, 1us)
  })
}
