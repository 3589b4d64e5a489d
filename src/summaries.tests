import keys
import tasks
import server/scenarios
import ./scene { add_site, reading, trips, with_server }

with scenarios
with Keys, keys.KeyChecks = scene.fake_keys()

test "a flood counts each alarm that went active in it once, even if it's shelved" {
  with_server(() => {
    site = add_site()
    site.define_all("A B C Before After Shelved")
    site.send(trips("Before Shelved", -1m))
    expect site.act("Shelved", "shelve").status() == 200

    site.send([reading("Shelved", -1s, 50), reading("A", 2s, 50)])
    site.send(trips("A B C", 1s) + trips("A Before Shelved", 3s) + trips("After", 11s))

    flood = site.supervisor.get(site.flood_path(0))
    expect flood.text_at("started_at") == "2027-02-01T10:00:01.000Z"
    expect flood.text_at("ends_at") == "2027-02-01T10:00:13.000Z"
    expect flood.int_at("alarm_count") == 5
    expect site.floods().json_at("items.0") == flood.body
  })
}

test "an alarm counts until a microsecond before the flood ends, and shows it to its operator" {
  (at, is_within) = each((10s - 1us, true), (10s, false), (-10s, false))
  with_server(() => {
    site = add_site()
    site.define_all("A B C", area: 2)
    site.define("Mine")
    site.send(trips("A B C", 0s) + trips("Mine", at))

    flood = site.supervisor.get(site.flood_path(0))
    expect flood.text_at("ends_at") == "2027-02-01T10:00:10.000Z"
    expect flood.int_at("alarm_count") == if is_within { 4 } else { 3 }
    expect site.operator.get(site.flood_path(0)).status() == if is_within { 200 } else { 404 }
  })
}

test "floods are listed newest first, and an operator sees those that touch their areas" {
  with_server(() => {
    site = add_site()
    site.define_all("A B C D E", area: 2)
    site.define("Mine", area: 3)
    site.send(trips("A B C", 0s) + trips("D E Mine", 1m))

    newest = site.supervisor.get("{site.path}/floods?limit=1")
    older = site.supervisor.get("{site.path}/floods?limit=1&after={newest.text_at("next")}")
    expect newest.text_at("items.0.started_at") == "2027-02-01T10:01:00.000Z"
    expect older.text_at("items.0.started_at") == "2027-02-01T10:00:00.000Z"

    seen = site.operator.get("{site.path}/floods")
    expect seen.int_at("items.size") == 1 and seen.int_at("items.0.alarm_count") == 3
    expect site.operator.get(site.flood_path(1)).status() == 404
    expect site.operator.get(site.flood_path(0)).status() == 200
    expect site.field.get("{site.path}/floods").status() == 403
  })
}

test "an operator's pages have just their floods, whichever those are" {
  theirs = each(0..32)
  with_server(() => {
    site = add_site()
    site.define_all("A B C", area: 2)
    site.define("Mine")

    // Their alarm trips within each flood whose bit is set, and just after some of the others.
    var events = List<scene.Reading>(), expected = List<Text>()
    for minute in reverse 0..5 {
      is_seen = (theirs >> minute) % 2 == 1
      events += trips("A B C", 1m * minute)
      if is_seen { expected.push("{1m * minute}") }
      if is_seen or minute % 2 == 0 {
        events += trips("Mine", 1m * minute + if is_seen { 0s } else { 10s })
      }

      events += "A B C Mine".words().map(tag => reading(tag, 1m * minute + 30s, 50))
    }

    site.send(events)
    for limit in 1..=3 {
      path = "{site.path}/floods?limit={limit}"
      expect scene.listed(site.operator, path, "started_at") == expected
    }
  })
}

test "a first-out in another area is withheld from an operator" {
  with_server(() => {
    site = add_site()
    site.define_all("Theirs1 Theirs2", area: 2)
    site.define_all("Mine1 Mine2 Mine3 Mine4", area: 3)
    site.send(trips("Theirs1", 0s) + trips("Mine1 Mine2", 1s))
    site.send(trips("Mine3", 1m) + trips("Mine4 Theirs2", 61s))
    scene.wait_for_latch()

    seen = site.operator.get("{site.path}/floods")
    expect seen.text_at("items.0.first_out.tag") == "Mine3"
    expect seen.json_at("items.1.is_latched") == "true" and not seen.contains("Theirs")
    expect not site.operator.get(site.flood_path(1)).contains("Theirs")
    expect site.floods().text_at("items.1.first_out.tag") == "Theirs1"
  })
}

test "summaries are kept through process values, and end with each change that they show" {
  with_server(() => {
    site = add_site()
    site.define_all("A B C D")
    expect site.floods().int_at("items.size") == 0
    site.send(trips("A B C", 0s))
    expect site.floods().json_at("items.0.is_latched") == "false"
    scene.wait_for_latch()
    expect site.floods().json_at("items.0.is_latched") == "true"

    // The server isn't told of this change, so it shows only once the summaries are rebuilt.
    expect scene.database_accepts("update signal set went_active = false where tag = 'C'")
    site.send([reading("A", 1s, 106), reading("B", 1s, 50), reading("D", 1s, 99)])
    expect site.act("A", "acknowledge").status() == 200
    expect site.floods().int_at("items.0.alarm_count") == 3
    site.send(trips("B", 2s))
    expect site.floods().int_at("items.0.alarm_count") == 2

    expect site.operator.get("{site.path}/floods").text_at("items.0.first_out.tag") == "A"
    site.define("A", area: 2)
    expect site.operator.get("{site.path}/floods").json_at("items.0.first_out") == "null"
  })
}

test "a screen that reloads while events commit doesn't leave an old summary in the cache" {
  with_server(() => {
    site = add_site()
    site.define_all("A B C D E")
    site.send(trips("A B C", 0s))

    for count, tag in ["D", "E"] {
      _ = tasks.map_index(4, i => {
        if i == 1 { site.post_events(trips(tag, 1s)).status() } else { site.floods().status() }
      })

      expect site.floods().int_at("items.0.alarm_count") == 4 + count
    }
  })
}
