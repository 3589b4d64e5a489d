import json
import keys
import server/scenarios
import server/test_db
import ./scene { add_site, reading, with_server }

with scenarios
with Keys, keys.KeyChecks = scene.fake_keys()

// Each is a tag and a number of seconds.
fn activations() -> Text {
  test_db.rows("""
    select tag || extract(second from at)::int from signal where went_active order by at, tag
    """)
    .map(row => row[0] else panic("it isn't null"))
    .join(" ")
}

test "an alarm goes active once for each time that it leaves normal" {
  with_server(() => {
    site = add_site()
    for tag in ["A", "B"] { site.define(tag) }

    batch = [reading("A", 1s, 105), reading("A", 2s, 99), reading("A", 3s, 105)]
    site.send(batch[..] + batch)
    site.send([reading("B", 3s, 105), reading("A", 4s, 50), reading("A", 5s, 105)])
    site.send(batch)
    expect activations() == "A1 B3 A5"
  })
}

test "a late event takes its place in the history" {
  with_server(() => {
    site = add_site()
    site.define("A")
    site.send([reading("A", 5s, 105)])
    site.send([reading("A", 1s, 105)])
    expect activations() == "A1"

    site.send([reading("A", 5s, 50)])
    expect activations() == "A1 A5"
  })
}

test "readings that are sent again after the limit has changed don't go active a second time" {
  (value, setpoint, expected) = each((105.0, 200, "A1"), (50.0, 40, ""))
  with_server(() => {
    site = add_site()
    site.define("A")
    batch = [reading("A", 1s, value), reading("A", 2s, value), reading("A", 3s, value)]
    site.send(batch)
    expect activations() == expected

    limit = json.object().put("direction", "high").put("setpoint", setpoint).put("deadband", 2)
    body = json.object().put("area", 1).put("priority", "low").object("limit", limit).finish()
    expect site.supervisor.put("{site.path}/alarms/A", body).status() == 200
    site.send(batch)
    expect activations() == expected
  })
}
