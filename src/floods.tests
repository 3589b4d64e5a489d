import keys
import server/scenarios
import server/test_db
import ./scene { add_site, reading, trips, with_server }

with scenarios
with Keys, keys.KeyChecks = scene.fake_keys()

// Each is a flood's id, and its span in seconds from the scene's origin.
fn stored() -> List<Text> {
  test_db.rows("""
    select format('%s: %s..%s', id, extract(epoch from starts_at)::int8 - 1803888000,
      extract(epoch from ends_at)::int8 - 1803888000)
    from flood order by starts_at
    """)
    .map(row => row[0] else panic("it isn't null"))
}

test "a flood begins with the third alarm in ten seconds, and lasts while they keep coming" {
  with_server(() => {
    site = add_site()
    site.define_all("A B C D E")
    site.send(trips("A", 0s) + trips("B", 5s))
    expect stored().is_empty()
    site.send(trips("C", 9s))
    expect stored() == ["1: 0..10"]
    site.send(trips("D", 14s) + trips("E", 40s))
    expect stored() == ["1: 0..15"]
  })
}

test "before its latch, a late event can move a flood, join it to another or undo it" {
  with_server(() => {
    site = add_site()
    site.define_all("A B C D E F G H")
    site.send(trips("A B C", 10s) + trips("D E F", 25s))
    expect stored() == ["1: 10..20", "2: 25..35"]
    site.send(trips("G", 8s))
    expect stored() == ["1: 8..20", "2: 25..35"]
    site.send(trips("H", 18s))
    expect stored() == ["1: 8..35"]

    // These were active all along, so they didn't go active in the flood.
    site.send(trips("A B C D E", -1h))
    expect stored() == ["3: -3600..-3590"]
  })
}

test "a plant has its own threshold, which is ten alarms in a minute unless it says otherwise" {
  with_server(() => {
    plant = scene.admin().post("/admin/plants", `{"name":"South"}`)
    expect plant.json_at("rule") == `{"flood_alarms":10,"flood_seconds":60,"latch_seconds":5}`
    instant = `{"name":"East","rule":{"flood_seconds":0}}`
    expect scene.admin().post("/admin/plants", instant).status() == 400
  })
}
