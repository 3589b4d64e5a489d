import keys
import server/scenarios
import ./scene { add_site, admin, enrol, with_server }

with scenarios
with Keys, keys.KeyChecks = scene.fake_keys()

test "a supervisor defines an alarm, which starts out cleared" {
  with_server(() => {
    site = add_site()
    path = "{site.path}/alarms/PT-101"
    body = `{"area":3,"priority":"high","limit":{"direction":"low","setpoint":4.5,"deadband":0.25}}`
    expect site.operator.put(path, body).status() == 403
    expect site.supervisor.put(path, body).text_at("state") == "cleared"
    expect site.operator.get(path).json_at("limit.deadband") == "0.250000"

    expect site.supervisor.put(path, body.replace("0.25", "-1")).status() == 400
    expect site.supervisor.put("{site.path}/alarms/a%20b", body).status() == 400
    expect site.supervisor.put(path, `{"area":3,"priority":"low"}`).json_at("limit") == "null"
    expect site.supervisor.get("{site.path}/alarms").int_at("items.size") == 1
  })
}

test "an operator reaches only the alarms in their areas" {
  with_server(() => {
    site = add_site()
    for area in 1..=3 { site.define("A{area}", area) }
    expect scene.tags_in(site.operator.get("{site.path}/alarms")) == ["A1", "A3"]
    expect scene.tags_in(site.supervisor.get("{site.path}/alarms")) == ["A1", "A2", "A3"]
    expect site.operator.get("{site.path}/alarms/A2").status() == 404
    for action in Action.all { expect site.act("A2", action.name).status() == 404 }

    ann = enrol(site.id, "Ann", :operator)
    expect scene.tags_in(ann.client.get("{site.path}/alarms")).is_empty()
    _ = admin().put("/admin/members/{ann.id}/duty", `{"role":"operator","areas":[2]}`)
    expect scene.tags_in(ann.client.get("{site.path}/alarms")) == ["A2"]
  })
}

test "an operator's actions follow the allowed transitions" {
  with_server(() => {
    site = add_site()
    site.define("A")
    for action in Action.all { expect site.act("A", action.name).status() == 409 }

    site.send([scene.reading("A", 0s, 105)])
    expect site.act("A", "acknowledge").text_at("state") == "acknowledged"
    expect site.act("A", "shelve").text_at("state") == "shelved"
    expect site.act("A", "acknowledge").contains("You can't acknowledge an alarm that's shelved.")
    expect site.act("A", "unshelve").text_at("state") == "unacknowledged"
    expect site.act("A", "acknowledge").text_at("state") == "acknowledged"
  })
}

test "the database refuses a jump between states" {
  with_server(() => {
    add_site().define("A")
    expect not scene.database_accepts("update alarm set state = 'acknowledged'")
    expect not scene.database_accepts("update alarm set state = 'shelved'")
    expect scene.database_accepts("update alarm set state = 'unacknowledged'")
    expect scene.database_accepts("update alarm set state = 'shelved'")
    expect not scene.database_accepts("update alarm set state = 'acknowledged'")
  })
}
