import keys
import random
import tasks
import server/scenarios
import server/test_db
import ./scene { Reading, add_site, reading, trips, wait_for_latch, with_server }

with scenarios
with Keys, keys.KeyChecks = scene.fake_keys()

// Ids are random, so this numbers floods in the order that it first sees them.
type Watcher { ids: List<Text> = [] }

// Each is a flood's number, and its span in seconds from the scene's origin.
fn Watcher.stored(edit self) -> List<Text> {
  var floods = List<Text>()
  for row in test_db.rows("""
    select id, format('%s..%s', extract(epoch from starts_at)::int8 - 1801476000,
      extract(epoch from ends_at)::int8 - 1801476000)
    from flood order by starts_at
    """) {
    [some(id), some(span)] = row else panic("neither is null")
    @ids.push_unique(id)
    floods.push("{1 + (@ids.find(id) else panic("it was just added"))}: {span}")
  }

  floods
}

test "a flood begins with the third alarm in ten seconds, and lasts while they keep coming" {
  with_server(() => {
    site = add_site()
    var watcher = Watcher {}
    site.define_all("A B C D E")
    site.send(trips("A", 0s) + trips("B", 5s))
    expect watcher.stored().is_empty()
    site.send(trips("C", 9s))
    expect watcher.stored() == ["1: 0..10"]
    site.send(trips("D", 14s) + trips("E", 40s))
    expect watcher.stored() == ["1: 0..15"]
  })
}

test "before its latch, a late event can move a flood, join it to another or undo it" {
  with_server(() => {
    site = add_site()
    var watcher = Watcher {}
    site.define_all("A B C D E F G H")
    site.send(trips("A B C", 10s) + trips("D E F", 25s))
    expect watcher.stored() == ["1: 10..20", "2: 25..35"]
    site.send(trips("G", 8s))
    expect watcher.stored() == ["1: 8..20", "2: 25..35"]
    site.send(trips("H", 18s))
    expect watcher.stored() == ["1: 8..35"]

    // These were active all along, so they didn't go active in the flood.
    site.send(trips("A B C D E", -1h))
    expect watcher.stored() == ["3: -3600..-3590"]
  })
}

test "a plant has its own threshold, which is ten alarms in a minute unless it says otherwise" {
  with_server(() => {
    plant = scene.admin().post("/admin/plants", `{"name":"South"}`)
    expect plant.json_at("rule") == `{"flood_alarms":10,"flood_seconds":60,"latch_seconds":5}`
    instant = `{"name":"East","rule":{"flood_seconds":0}}`
    expect scene.admin().post("/admin/plants", instant).status() == 400
  })
}

test "alarms that tie latch the same first-out, whichever is posted first" {
  order = each("Z A C B", "A C Z B", "B A Z C")
  with_server(() => {
    site = add_site()
    for tag in ["B", "C", "Z"] { site.define(tag, priority: :high) }
    site.define("A", priority: :low)

    for tag in order.words() {
      site.send(trips(tag, 0s))
      scenarios.wait(2s)
    }

    expect site.floods().json_at("items.0.first_out") == "null"
    wait_for_latch()
    flood = site.floods()
    expect flood.text_at("items.0.first_out.tag") == "B"
    expect flood.int_at("items.0.followed_by") == 3
  })
}

test "field systems that post at the same moment make one flood" {
  with_server(() => {
    site = add_site()
    tags = ["F", "E", "D", "C", "B", "A"]
    for tag in tags { site.define(tag) }
    _ = tasks.map_index(tags.size, at => site.post_events(trips(tags[at], 0s)).status())

    wait_for_latch()
    floods = site.floods()
    expect floods.int_at("items.size") == 1 and floods.int_at("items.0.alarm_count") == 6
    expect floods.text_at("items.0.first_out.tag") == "A"
  })
}

test "a tie that arrives in time is latched, even if it waits behind other batches" {
  with_server(() => {
    site = add_site()
    tags = ["A", "B", "C", "D", "E", "Urgent"]
    for tag in tags {
      site.define(tag, priority: if tag == "Urgent" { :critical } else { :low })
    }

    // They all arrive within a second, and then each takes seconds to save.
    scenarios.set_peer("sql", :slow(200ms))
    _ = tasks.map_index(tags.size, at => {
      scenarios.wait(100ms * at)
      site.send(trips("A B {tags[at]} C", 0s))
    })

    scenarios.set_peer("sql", :ok)
    wait_for_latch()
    expect site.floods().text_at("items.0.first_out.tag") == "Urgent"
  })
}

data Arrival { delay: Duration, batch: List<Reading> }

test "however long batches wait, each latch counts those that arrived within its time" {
  set_time_limit(5m)
  var rng = random.new(each(0..6))
  with_server(() => {
    site = add_site(rule: `{"flood_alarms":2,"flood_seconds":10,"latch_seconds":2}`)

    // Three upsets are each reported in four batches. The last has the alarm that came first.
    var arrivals = List<Arrival>()
    for upset in 0..3 {
      began = 1ms * rng.below(6000)
      for part in 0..4 {
        tags = "U{upset}.{3 - part}a U{upset}.{3 - part}b"
        site.define_all(tags)
        delay = began + 500ms * part + 1ms * rng.below(500)
        arrivals.push(Arrival { delay, batch: trips(tags, 1m * upset) })
      }
    }

    scenarios.set_peer("sql", :slow(1ms * (20 + rng.below(60))))
    _ = tasks.map_index(arrivals.size, at => {
      scenarios.wait(arrivals[at].delay)
      site.send(arrivals[at].batch)
    })

    scenarios.set_peer("sql", :ok)
    wait_for_latch()
    floods = site.floods()
    expect List.filled_by(3, at => floods.text_at("items.{at}.first_out.tag"))
      == ["U2.0a", "U1.0a", "U0.0a"]
  })
}

test "nothing that comes after the latch changes the first-out" {
  with_server(() => {
    site = add_site()
    var watcher = Watcher {}
    site.define_all("A B C D Earlier")
    site.send(trips("B C D", 5s))
    wait_for_latch()
    latched = site.floods().json_at("items.0.first_out")
    expect watcher.stored() == ["1: 5..15"]

    site.send(trips("A", 5s) + trips("Earlier", 4s))
    site.define("B", priority: :low)
    wait_for_latch()
    expect site.floods().json_at("items.0.first_out") == latched
    expect site.floods().int_at("items.0.alarm_count") == 5 and watcher.stored() == ["1: 4..15"]

    expect not scene.database_accepts("update flood set first_tag = 'A'")
    expect not scene.database_accepts("delete from flood")
    expect not scene.database_accepts(
      "update flood set first_tag = null, first_priority = null, first_at = null, latch_at = now()"
    )
  })
}

fn database_latches(tag: Str, priority: Str, after_origin: Duration) -> Bool {
  scene.database_accepts("""
    update flood set latch_at = null,
      first_tag = {tag}, first_priority = {priority}, first_at = {scene.origin + after_origin}
    """)
}

test "the database latches only the alarm that came first, and then won't shrink its flood" {
  with_server(() => {
    (site, other) = (add_site("North"), add_site("South"))
    site.define("A", priority: :low)
    for tag in ["T9", "T10"] { site.define(tag, priority: :high) }
    for tag in ["Later", "Standing"] { site.define(tag, priority: :critical) }
    other.define("Theirs", priority: :critical)
    other.send(trips("Theirs", 0s))
    site.send(trips("Standing", -1m) + trips("A T9 T10 Standing", 0s) + trips("Later", 1us))

    expect not database_latches("Later", "critical", 1us)
    expect not database_latches("Standing", "critical", 0s)
    expect not database_latches("A", "low", 0s)
    expect not database_latches("T9", "high", 0s)
    expect not database_latches("T10", "critical", 0s)
    expect not database_latches("T10", "high", 1us)
    expect database_latches("T10", "high", 0s)

    expect not scene.database_accepts("update flood set ends_at = ends_at - interval '1s'")
    expect scene.database_accepts("update flood set starts_at = starts_at - interval '2s'")
    expect not scene.database_accepts("update flood set starts_at = starts_at + interval '1s'")
  })
}

test "a latch that the database refuses is tried again, and holds up no other" {
  with_server(() => {
    site = add_site()
    site.define_all("A B C D E F")
    site.send(trips("A B C", 0s) + trips("D E F", 1m))
    expect scene.database_accepts(
      "update flood set starts_at = starts_at - interval '1s' where starts_at = {scene.origin}"
    )
    wait_for_latch()
    expect site.floods().json_at("items.0.is_latched") == "true"
    expect site.floods().json_at("items.1.is_latched") == "false"

    expect scene.database_accepts(
      "update flood set starts_at = starts_at + interval '1s' where first_tag is null"
    )
    wait_for_latch()
    expect site.floods().text_at("items.1.first_out.tag") == "A"
  })
}

test "late events that bridge two latched floods don't join them" {
  with_server(() => {
    site = add_site()
    var watcher = Watcher {}
    site.define_all("A B C D E F G")
    site.send(trips("A B C", 0s) + trips("D E F", 15s))
    wait_for_latch()
    expect watcher.stored() == ["1: 0..10", "2: 15..25"]
    site.send(trips("G", 8s))

    expect watcher.stored() == ["1: 0..15", "2: 15..25"]
    floods = site.floods()
    expect floods.text_at("items.0.first_out.tag") == "D"
    expect floods.text_at("items.1.first_out.tag") == "A"
    expect floods.int_at("items.0.alarm_count") == 3 and floods.int_at("items.1.alarm_count") == 4
  })
}

test "whatever fails, events that are sent again make one flood, which is latched" {
  set_time_limit(5m)
  with_server(() => {
    site = add_site()
    site.define_all("A B C")
    simulate(() => {
      _ = site.post_events(trips("C B A", 0s))
      wait_for_latch()
    })

    site.send(trips("C B A", 0s))
    expect scenarios.becomes_true(5m, () => site.floods().json_at("items.0.is_latched") == "true")
    floods = site.floods()
    expect floods.int_at("items.size") == 1 and floods.int_at("items.0.alarm_count") == 3
    expect floods.text_at("items.0.first_out.tag") == "A"
  })
}
