import json
import keys
import tasks
import time
import server/scenarios { TestClient }
import ./nuisance_scene { at, listed, make_period, nuisance_site, post_period, put_until }
import ./scene { Site, with_server }

with scenarios
with Keys, keys.KeyChecks = scene.fake_keys()

fn periods(site: Site, client: TestClient, limit: Int = 100) -> List<Text> {
  listed(client, "{site.path}/nuisance-periods?limit={limit}", "tag from until")
}

test "a period is made, changed and deleted, and keeps the name of whoever made it" {
  with_server(() => {
    site = nuisance_site()
    sue = scene.enrol(site.id, "Sue", :supervisor)
    made = post_period(site, sue.client, "N", at("09:00:00"), at("11:00:00"), " Loose wire ")
    id = made.int_at("id")
    expect made.status() == 201
      and made.body
        == json.object()
          .put("id", id)
          .put("tag", "N")
          .put("from", "2027-02-01T09:00:00.000Z")
          .put("until", "2027-02-01T11:00:00.000Z")
          .put("reason", " Loose wire ")
          .put("marked_by", "Sue")
          .finish()

    expect scene.admin().delete("/admin/members/{sue.id}").status() == 204
    path = "{site.path}/nuisance-periods/{id}"
    for until in ["12:00:00", "10:00:00", "10:00:00"] {
      changed = put_until(site.supervisor, path, at(until))
      expect changed.status() == 200 and changed.body == made.body.replace("11:00:00", until)
      expect site.supervisor.get("{site.path}/nuisance-periods").json_at("items.0") == changed.body
    }

    moved = json.object().put("from", at("08:00:00")).put("until", at("10:00:00")).finish()
    expect site.supervisor.put(path, moved).status() == 400

    expect site.supervisor.delete(path).status() == 204
    expect periods(site, site.supervisor).is_empty()
    expect site.supervisor.delete(path).status() == 404
    expect put_until(site.supervisor, path, at("10:00:00")).status() == 404
  })
}

test "an alarm's periods may touch but not overlap, and are listed latest first and then by tag" {
  with_server(() => {
    site = nuisance_site()
    first = make_period(site)
    for (from, until) in [
      ("10:59:59", "12:00:00"),
      ("08:00:00", "09:00:00.000001"),
      ("09:00:00", "11:00:00"),
      ("09:30:00", "10:00:00"),
      ("08:00:00", "12:00:00"),
    ] {
      expect post_period(site, site.supervisor, "N", at(from), at(until)).status() == 409
    }

    _ = make_period(site, "N", "11:00:00", "12:00:00")
    expect put_until(site.supervisor, first, at("11:00:01")).status() == 409
    expect put_until(site.supervisor, first, at("13:00:00")).status() == 409
    _ = make_period(site, "A")

    for limit in [1, 2, 100] {
      expect periods(site, site.supervisor, limit)
        == ["N 11:00:00 12:00:00", "A 09:00:00 11:00:00", "N 09:00:00 11:00:00"]
      expect periods(site, site.operator, limit) == ["A 09:00:00 11:00:00"]
    }

    expect not scene.database_accepts("""
      update nuisance_period set ends_at = ends_at + interval '1 microsecond' where tag = 'N'
      """)
  })
}

test "a period lasts up to 30 days, and needs a reason, an alarm and a supervisor" {
  with_server(() => {
    site = nuisance_site()
    from = at("09:00:00")
    for until in [from + 24h * 30 + 1s, from + 24h * 30 + 1us, from, from - 1s] {
      expect post_period(site, site.supervisor, "A", from, until).status() == 400
    }

    for reason in ["", "   ", "\t\n\u{a0}", "é".repeat(201), "a\u{0}b"] {
      expect post_period(site, site.supervisor, "A", from, from + 1h, reason).status() == 400
    }

    expect post_period(site, site.supervisor, "Undefined", from, from + 1h).status() == 404
    made = post_period(site, site.supervisor, "A", from, from + 24h * 30, "é".repeat(200))
    expect made.status() == 201

    path = "{site.path}/nuisance-periods/{made.int_at("id")}"
    for until in [from + 24h * 30 + 1us, from] {
      expect put_until(site.supervisor, path, until).status() == 400
    }

    for client in [site.operator, site.field] {
      expect post_period(site, client, "A", from - 1h, from).status() == 403
      expect put_until(client, path, from + 1h).status() == 403
      expect client.delete(path).status() == 403
    }

    expect site.field.get("{site.path}/nuisance-periods").status() == 403
    expect site.operator.get("{site.path}/nuisance-periods").json_at("items") == "[{made.body}]"
  })
}

test "periods may be in any year, and are kept in order to the microsecond" {
  with_server(() => {
    site = nuisance_site()
    starts = [
      "9999-12-31T23:59:59.999998Z",
      "9999-12-31T23:59:59.999997Z",
      "1969-12-31T23:59:59.999999Z",
      "0000-01-01T00:00:00.000001Z",
    ]

    for text in starts {
      from = time.parse(text) else panic("it's a time")
      expect post_period(site, site.supervisor, "N", from, from + 1us).status() == 201
    }

    expect listed(site.supervisor, "{site.path}/nuisance-periods?limit=1", "from")
      == starts.map(text => copy text)

    beyond = `{"from":"9999-12-31T23:00:00Z","until":"9999-12-31T23:00:00-05:00","reason":"x"}`
    expect site.supervisor.post("{site.path}/alarms/A/nuisance-periods", beyond).status() == 201
    expect site.operator.get("{site.path}/nuisance-periods").text_at("items.0.until")
      == "+010000-01-01T04:00:00.000Z"
  })
}

test "a period outlasts a restart, and goes with its alarm to another area" {
  with_server(() => {
    site = nuisance_site()
    _ = make_period(site)
    scenarios.kill()
    scenarios.start([])
    expect periods(site, site.operator).is_empty()

    nuisance_scene.define_n(site, area: 1)
    expect periods(site, site.operator) == ["N 09:00:00 11:00:00"]
  })
}

test "of overlapping periods that are made at once, just one is kept" {
  with_server(() => {
    site = nuisance_site()
    statuses = tasks.map_index(4, i => {
      post_period(site, site.supervisor, "N", at("09:00:00") + 1m * i, at("11:00:00")).status()
    })

    expect statuses.sorted() == [201, 409, 409, 409]
    expect periods(site, site.supervisor).size == 1
  })
}
