// An acknowledgement covers the trips that had arrived, and no later ones.
import keys
import server/scenarios
import ./scene { Site, add_site, reading, with_server }

with scenarios
with Keys, keys.KeyChecks = scene.fake_keys()

// Its alarm H tripped at 1s.
fn tripped_site() -> Site {
  site = add_site()
  site.define("H")
  site.send([reading("H", 1s, 105)])
  site
}

fn acknowledge(site: Site) { expect site.act("H", "acknowledge").status() == 200 }

fn state_and_value(site: Site) -> Text {
  alarm = site.operator.get("{site.path}/alarms/H")
  "{alarm.text_at("state")} {alarm.json_at("value")}"
}

test "a new trip is announced, though the clearing before it arrives late" {
  with_server(() => {
    site = tripped_site()
    acknowledge(site)
    site.send([reading("H", 10s, 105)])
    expect site.state_of("H") == "acknowledged"
    site.send([reading("H", 5s, 50)])
    expect state_and_value(site) == "unacknowledged 105.000000"

    acknowledge(site)
    site.send([reading("H", 5s, 50)])
    expect site.state_of("H") == "acknowledged"
  })
}

test "a late clearing doesn't undo an acknowledgement that covered the trip after it" {
  with_server(() => {
    site = tripped_site()
    site.send([reading("H", 10s, 105)])
    acknowledge(site)
    site.send([reading("H", 5s, 50)])
    expect site.state_of("H") == "acknowledged"
  })
}

test "an alarm that the deadband kept from clearing is announced at its next trip, unless shelved" {
  (action, held, at_end) =
    each(("acknowledge", "acknowledged", "unacknowledged"), ("shelve", "shelved", "shelved"))
  with_server(() => {
    site = tripped_site()
    expect site.act("H", action).status() == 200
    for event in [reading("H", 10s, 99), reading("H", 5s, 50)] {
      site.send([event])
      expect state_and_value(site) == "{held} 99.000000"
    }

    site.send([reading("H", 15s, 105)])
    expect site.state_of("H") == at_end
  })
}

test "a new trip is announced if it ties with a return to normal, in either order" {
  (first, second) = each((105.0, 50.0), (50.0, 105.0))
  with_server(() => {
    site = tripped_site()
    acknowledge(site)
    site.send([reading("H", 5s, first), reading("H", 5s, second)])
    expect site.state_of("H") == "unacknowledged"
  })
}
