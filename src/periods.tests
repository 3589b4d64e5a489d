import json
import keys
import tasks
import time
import server/scenarios { TestClient }
import ./nuisance_scene { nuisance_site }
import ./scene { Site, listed, origin, put_until, with_server }

with scenarios
with Keys, keys.KeyChecks = scene.fake_keys()

fn periods(site: Site, client: TestClient, limit: Int = 100) -> List<Text> {
  listed(client, "{site.path}/nuisance-periods?limit={limit}", "tag from until")
}

test "a period is made, changed and deleted, and keeps the name of whoever made it" {
  with_server(() => {
    site = nuisance_site()
    sue = scene.enrol(site.id, "Sue", :supervisor)
    made = site.post_period(sue.client, "N", -1h, 1h, " Loose wire ")
    id = made.int_at("id")
    expect made.status() == 201
      and made.body
        == json.object()
          .put("id", id)
          .put("tag", "N")
          .put("from", "2027-02-01T09:00:00.000Z")
          .put("until", "2027-02-01T11:00:00.000Z")
          .put("reason", " Loose wire ")
          .put("marked_by", "Sue")
          .finish()

    expect scene.admin().delete("/admin/members/{sue.id}").status() == 204
    path = "{site.path}/nuisance-periods/{id}"
    for (until, hour) in [(2h, "T12"), (0s, "T10"), (0s, "T10")] {
      changed = put_until(site.supervisor, path, until)
      expect changed.status() == 200 and changed.body == made.body.replace("T11", hour)
      expect site.supervisor.get("{site.path}/nuisance-periods").json_at("items.0") == changed.body
    }

    moved = json.object().put("from", origin - 2h).put("until", origin).finish()
    expect site.supervisor.put(path, moved).status() == 400

    expect site.supervisor.delete(path).status() == 204
    expect periods(site, site.supervisor).is_empty()
    expect site.supervisor.delete(path).status() == 404
    expect put_until(site.supervisor, path, 0s).status() == 404
  })
}

test "an alarm's periods may touch but not overlap, and are listed latest first and then by tag" {
  with_server(() => {
    site = nuisance_site()
    first = site.make_period("N")
    for (from, until) in [(1h - 1s, 2h), (-2h, -1h + 1us), (-1h, 1h), (-30m, 0s), (-2h, 2h)] {
      expect site.post_period(site.supervisor, "N", from, until).status() == 409
    }

    _ = site.make_period("N", 1h, 2h)
    expect put_until(site.supervisor, first, 1h + 1s).status() == 409
    expect put_until(site.supervisor, first, 3h).status() == 409
    _ = site.make_period("A")

    for limit in [1, 2, 100] {
      expect periods(site, site.supervisor, limit)
        == ["N {1h} {2h}", "A {-1h} {1h}", "N {-1h} {1h}"]
      expect periods(site, site.operator, limit) == ["A {-1h} {1h}"]
    }

    expect not scene.database_accepts("""
      update nuisance_period set ends_at = ends_at + interval '1 microsecond' where tag = 'N'
      """)
  })
}

test "a period lasts up to 30 days, and needs a reason, an alarm and a supervisor" {
  with_server(() => {
    site = nuisance_site()
    from = -1h
    for until in [from + 24h * 30 + 1s, from + 24h * 30 + 1us, from, from - 1s] {
      expect site.post_period(site.supervisor, "A", from, until).status() == 400
    }

    for reason in ["", "   ", "\t\n\u{a0}", "é".repeat(201), "a\u{0}b"] {
      expect site.post_period(site.supervisor, "A", from, from + 1h, reason).status() == 400
    }

    expect site.post_period(site.supervisor, "Undefined", from, from + 1h).status() == 404
    made = site.post_period(site.supervisor, "A", from, from + 24h * 30, "é".repeat(200))
    expect made.status() == 201

    path = "{site.path}/nuisance-periods/{made.int_at("id")}"
    for until in [from + 24h * 30 + 1us, from] {
      expect put_until(site.supervisor, path, until).status() == 400
    }

    for client in [site.operator, site.field] {
      expect site.post_period(client, "A", from - 1h, from).status() == 403
      expect put_until(client, path, from + 1h).status() == 403
      expect client.delete(path).status() == 403
    }

    expect site.field.get("{site.path}/nuisance-periods").status() == 403
    expect site.operator.get("{site.path}/nuisance-periods").json_at("items") == "[{made.body}]"
  })
}

test "periods may be in any year, and are kept in order to the microsecond" {
  with_server(() => {
    site = nuisance_site()
    starts = [
      "9999-12-31T23:59:59.999998Z",
      "9999-12-31T23:59:59.999997Z",
      "1969-12-31T23:59:59.999999Z",
      "0000-01-01T00:00:00.000001Z",
    ]

    for text in starts {
      from = (time.parse(text) else panic("it's a time")) - origin
      expect site.post_period(site.supervisor, "N", from, from + 1us).status() == 201
    }

    expect listed(site.supervisor, "{site.path}/nuisance-periods?limit=1", "from")
      == starts.map(text => copy text)

    beyond = `{"from":"9999-12-31T23:00:00Z","until":"9999-12-31T23:00:00-05:00","reason":"x"}`
    expect site.supervisor.post("{site.path}/alarms/A/nuisance-periods", beyond).status() == 201
    expect site.operator.get("{site.path}/nuisance-periods").text_at("items.0.until")
      == "+010000-01-01T04:00:00.000Z"
  })
}

test "a period outlasts a restart, and goes with its alarm to another area" {
  with_server(() => {
    site = nuisance_site()
    _ = site.make_period("N")
    scenarios.kill()
    scenarios.start([])
    expect periods(site, site.operator).is_empty()

    site.define("N", area: 1, priority: :high, setpoint: none)
    expect periods(site, site.operator) == ["N {-1h} {1h}"]
  })
}

test "of overlapping periods that are made at once, just one is kept" {
  with_server(() => {
    site = nuisance_site()
    statuses = tasks.map_index(4, i => {
      site.post_period(site.supervisor, "N", -1h + 1m * i, 1h).status()
    })

    expect statuses.sorted() == [201, 409, 409, 409]
    expect periods(site, site.supervisor).size == 1
  })
}
