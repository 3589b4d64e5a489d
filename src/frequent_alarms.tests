import keys
import server/scenarios
import ./nuisance_scene { frequent, nuisance_site, upset }
import ./scene { active, event, listed, origin, wait_for_latch, with_server }

with scenarios
with Keys, keys.KeyChecks = scene.fake_keys()

test "the most activations come first, and a first-out counts once it's latched" {
  with_server(() => {
    site = nuisance_site()
    site.send(upset())
    expect frequent(site, site.supervisor, -1h, 1h) == ["N 2 0", "A 1 0", "B 1 0", "C 1 0"]

    wait_for_latch()
    expect frequent(site, site.supervisor, -1h, 1h) == ["N 2 1", "A 1 0", "B 1 0", "C 1 0"]
    expect frequent(site, site.operator, -1h, 1h) == ["A 1 0", "B 1 0", "C 1 0"]
    expect frequent(site, site.supervisor, -1h, 1s) == ["A 1 0", "N 1 1"]

    path = "{site.path}/frequent-alarms?from={origin - 30s}&until={origin}"
    expect site.supervisor.get(path).body
      == `{"items":[{"tag":"N","area":2,"priority":"high","activations":1,"first_outs":1}]}`
    expect site.field.get(path).status() == 403
  })
}

test "another plant can't ask, and its alarms aren't counted" {
  with_server(() => {
    (site, other) = (nuisance_site(), scene.add_site("South"))
    other.define_plain("A B C")
    other.send(active("A B C", 0s))
    site.send(active("A", 1s))
    wait_for_latch()
    expect frequent(site, site.supervisor, -1h, 1h) == ["A 1 0"]

    path = "{site.path}/frequent-alarms?from={origin - 1h}&until={origin + 1h}"
    expect other.supervisor.get(path).status() == 404
    expect scenarios.anonymous().get(path).status() == 401
  })
}

test "only activations count, and a first-out goes by its own time" {
  with_server(() => {
    site = nuisance_site()
    site.send(active("A B C", 0s) + active("A", 1s))
    wait_for_latch()

    // The flood now starts before its first-out.
    site.send(active("N", -10s) + [event("A", "clear", 2s)] + active("A", 3s))
    expect frequent(site, site.supervisor, -1h, 0s) == ["N 1 0"]
    expect frequent(site, site.supervisor, 0s, 1h) == ["A 2 1", "B 1 0", "C 1 0"]
    expect frequent(site, site.supervisor, 1us, 1h) == ["A 1 0"]

    // A was active already, so it didn't go active when it was the first-out.
    site.send(active("A", -2h))
    expect frequent(site, site.supervisor, 0s, 3s) == ["B 1 0", "C 1 0"]
  })
}

test "pages follow on, through ties and from one count to the next" {
  limit = each(1, 2, 3)
  with_server(() => {
    site = nuisance_site()
    site.define_plain("T9 T10 a")
    site.send(upset() + active("a T9 T10", 30m) + [event("T9", "clear", 30m + 1s)])
    site.send(active("T9", 30m + 2s))

    path = "{site.path}/frequent-alarms?from={origin - 1h}&until={origin + 1h}&limit={limit}"
    expect site.supervisor.get(path).int_at("items.size") == limit
    expect listed(site.supervisor, path, "tag") == ["N", "T9", "A", "B", "C", "T10", "a"]
    expect listed(site.operator, path, "tag") == ["T9", "A", "B", "C", "T10", "a"]
  })
}

test "the time has to be given, and be up to 30 days long" {
  with_server(() => {
    site = nuisance_site()
    from = origin - 1h
    for (query, status) in [
      ("from={from}&until={from + 24h * 30}", 200),
      ("from={from}&until={from + 24h * 30 + 1us}", 400),
      ("from={from}&until={from + 24h * 31}", 400),
      ("from={from}&until={from}", 400),
      ("from={from}&until={from - 1s}", 400),
      ("until={from}", 400),
      ("from={from}", 400),
      ("from=yesterday&until={from}", 400),
      ("from=0000-01-01T00:00:00Z&until=0000-01-02T00:00:00Z", 200),
      ("from=9999-12-31T00:00:00Z&until=9999-12-31T23:59:59Z", 200),
    ] {
      expect site.supervisor.get("{site.path}/frequent-alarms?{query}").status() == status
    }
  })
}
