// What nuisance periods do to floods.
import keys
import random
import tasks
import server/scenarios { TestClient }
import ./nuisance_scene { nuisance_site, upset }
import ./scene { Site, active, event, listed, put_until, wait_for_latch, with_server }

with scenarios
with Keys, keys.KeyChecks = scene.fake_keys()

fn floods(site: Site, fields: Str = "started_at ends_at alarm_count") -> List<Text> {
  listed(site.supervisor, "{site.path}/floods?", fields)
}

fn first_outs(site: Site) -> List<Text> { floods(site, "first_out.tag") }

// Each is a flood's first-out, whether that's a nuisance, and its count of nuisances.
fn nuisances(site: Site) -> List<Text> {
  floods(site, "first_out.tag first_out.is_nuisance nuisance_count")
}

test "an alarm that's set aside before the latch is counted, but isn't the first-out" {
  is_marked_first = each(true, false)
  with_server(() => {
    site = nuisance_site()
    if not is_marked_first {
      site.send(upset())
      expect floods(site) == ["-30s 61s 4"]
    }

    period = site.make_period("N")
    if is_marked_first { site.send(upset()) }
    expect floods(site) == ["0s 60s 4"]
    wait_for_latch()
    fields = "first_out.tag first_out.is_nuisance alarm_count followed_by nuisance_count"
    for client in [site.supervisor, site.operator] {
      expect listed(client, "{site.path}/floods?", fields) == ["A false 4 3 1"]
    }

    expect site.state_of("N") == "unacknowledged"

    // Without its period, the alarm can only make the flood longer.
    expect site.supervisor.delete(period).status() == 204
    expect floods(site) == ["-30s 61s 4"] and nuisances(site) == ["A false 0"]
  })
}

test "a period that's made after the latch leaves the span and the first-out" {
  with_server(() => {
    site = nuisance_site()
    site.send(upset())
    wait_for_latch()
    expect floods(site) == ["-30s 61s 4"] and nuisances(site) == ["N false 0"]

    _ = site.make_period("N")
    expect floods(site) == ["-30s 61s 4"] and nuisances(site) == ["N true 1"]
    expect listed(site.operator, "{site.path}/floods?", "first_out nuisance_count") == ["null 1"]
    expect site.operator.get("{site.path}/nuisance-periods").json_at("items") == "[]"
    expect nuisance_scene.frequent(site, site.supervisor, -1h, 1h)
      == ["N 2 1", "A 1 0", "B 1 0", "C 1 0"]
  })
}

test "an alarm that's set aside doesn't make up the number, or win a tie" {
  with_server(() => {
    site = nuisance_site()
    _ = site.make_period("N")
    site.send(active("N A B", 0s))
    expect floods(site).is_empty()
    site.send(active("C", 0s))
    expect floods(site) == ["0s 60s 4"]

    expect not scene.database_accepts("""
      update flood set latch_at = null, first_tag = 'N', first_priority = 'high', first_at = starts_at
      """)
    wait_for_latch()
    expect first_outs(site) == ["A"]
  })
}

test "shortening a period uncovers a flood, which another can't undo once it's latched" {
  with_server(() => {
    site = nuisance_site()
    period = site.make_period("N")
    site.send(active("N", 0s) + active("A", 1s) + active("B", 2s))
    expect put_until(site.supervisor, period, 1us).status() == 200
    expect floods(site).is_empty()

    expect put_until(site.supervisor, period, 0s).status() == 200
    expect floods(site) == ["0s 60s 3"] and floods(site, "nuisance_count") == ["0"]
    wait_for_latch()
    expect nuisances(site) == ["N false 0"]

    _ = site.make_period("N", 0s, 30m)
    expect floods(site) == ["0s 60s 3"] and nuisances(site) == ["N true 1"]
  })
}

test "an alarm is a flood's nuisance only if all its activations there are set aside" {
  with_server(() => {
    site = nuisance_site()
    site.send(upset())
    wait_for_latch()
    period = site.make_period("N", -30s, 10s)
    expect nuisances(site) == ["N true 0"]
    _ = site.make_period("N", 10s, 11s)
    expect nuisances(site) == ["N true 1"]
    expect site.supervisor.delete(period).status() == 204
    expect nuisances(site) == ["N false 0"]

    // It was active already, so this period covers the first-out's time and no activation.
    site.send(active("N", -2h))
    expect nuisances(site) == ["N false 1"]
    _ = site.make_period("N", -30s, -29s)
    expect nuisances(site) == ["N true 1"]
  })
}

test "a chattering alarm takes the first-out of sixty upsets, and of none once it's set aside" {
  is_marked = each(false, true)
  with_server(() => {
    site = nuisance_site()
    if is_marked { _ = site.make_period("N", -10h, 13h) }

    var events = List<scene.Reading>()
    for step in 0..600 {
      now = 30s * step
      var pulses: List<(Str, Duration)> = [("N", now)]
      if step % 10 == 5 {
        pulses.extend([("A", now + 9s), ("B", now + 10s), ("C", now + 11s)])
      }

      for (tag, tripped) in pulses {
        events.push(event(tag, "active", tripped))
        events.push(event(tag, "clear", tripped + 5s))
      }
    }

    site.send(events)
    wait_for_latch()
    expect nuisances(site)
      == List.filled<Text>(60, if is_marked { "A false 1" } else { "N false 0" })
  })
}

test "before their latch, a period can split floods, join them or undo them" {
  with_server(() => {
    site = nuisance_site()
    site.define_plain("D E F")
    site.send(active("A B C", 0s) + active("N", 50s) + active("D E F", 100s))
    expect floods(site) == ["0s 160s 7"]

    period = site.make_period("N")
    expect floods(site) == ["100s 160s 3", "0s 60s 4"]
    expect site.supervisor.delete(period).status() == 204
    expect floods(site) == ["0s 160s 7"]

    _ = site.make_period("N")
    short = site.make_period("D", -1h, 0s)
    expect put_until(site.supervisor, short, 1h).status() == 200
    wait_for_latch()
    expect floods(site) == ["0s 60s 4"] and first_outs(site) == ["A"]
  })
}

test "an alarm that's set aside is handled as before, and shows its operator the flood" {
  with_server(() => {
    site = nuisance_site()
    ann = scene.enrol(site.id, "Ann", :operator, [2]).client
    period = site.make_period("N")
    site.send(upset())
    expect ann.get("{site.path}/floods").int_at("items.0.alarm_count") == 4
    expect ann.post("{site.path}/alarms/N/acknowledge", "").status() == 200

    before = site.supervisor.get("{site.path}/alarms").body
    expect put_until(site.supervisor, period, 0s).status() == 200
    expect site.supervisor.delete(period).status() == 204
    _ = site.make_period("N")
    expect site.supervisor.get("{site.path}/alarms").body == before

    site.send([event("N", "clear", 20s)])
    expect site.state_of("N") == "cleared"
    site.send(active("N", 30s))
    expect site.state_of("N") == "unacknowledged"
  })
}

test "events and periods that are sent at once latch the same alarm, in any order" {
  var rng = random.new(each(0..8))
  with_server(() => {
    site = nuisance_site()
    site.define_plain("D")
    mistake = site.make_period("B")
    events = upset() + active("D", 3s)
    var delays = List<Duration>()
    for _ in 0..events.size + 3 { delays.push(1ms * rng.below(300)) }

    _ = tasks.map_index(delays.size, i => {
      scenarios.wait(delays[i])
      match i {
        0 => _ = site.make_period("N")
        1 => _ = site.make_period("A")
        2 => expect site.supervisor.delete(mistake).status() == 204
        else => site.send([events[i - 3]])
      }
    })

    wait_for_latch()
    expect floods(site) == ["1s 61s 4"] and first_outs(site) == ["B"]
  })
}

test "whatever fails, a period and what it does to the floods are saved together" {
  set_time_limit(5m)
  with_server(() => {
    site = nuisance_site()
    period = site.make_period("N")
    site.send(active("N A B", 0s))
    simulate(() => { _ = site.supervisor.delete(period) })

    list = "{site.path}/nuisance-periods"
    expect scenarios.becomes_true(5m, () => site.supervisor.get(list).end is :status(200))
    expect site.supervisor.get(list).int_at("items.size") + floods(site).size == 1
  })
}
