// What nuisance periods do to floods.
import keys
import random
import tasks
import server/scenarios { TestClient }
import ./nuisance_scene { active, at, event, listed, make_period, nuisance_site, put_until, upset }
import ./scene { Site, wait_for_latch, with_server }

with scenarios
with Keys, keys.KeyChecks = scene.fake_keys()

fn floods(site: Site, fields: Str = "started_at ends_at alarm_count") -> List<Text> {
  listed(site.supervisor, "{site.path}/floods?", fields)
}

fn first_outs(site: Site) -> List<Text> { floods(site, "first_out.tag") }

// Each is a flood's first-out, whether that's a nuisance, and its count of nuisances.
fn nuisances(site: Site) -> List<Text> {
  floods(site, "first_out.tag first_out.is_nuisance nuisance_count")
}

test "an alarm that's set aside before the latch is counted, but isn't the first-out" {
  is_marked_first = each(true, false)
  with_server(() => {
    site = nuisance_site()
    if not is_marked_first {
      site.send(upset())
      expect floods(site) == ["09:59:30 10:01:01 4"]
    }

    period = make_period(site)
    if is_marked_first { site.send(upset()) }
    expect floods(site) == ["10:00:00 10:01:00 4"]
    wait_for_latch()
    fields = "first_out.tag first_out.is_nuisance alarm_count followed_by nuisance_count"
    for client in [site.supervisor, site.operator] {
      expect listed(client, "{site.path}/floods?", fields) == ["A false 4 3 1"]
    }

    expect site.state_of("N") == "unacknowledged"

    // Without its period, the alarm can only make the flood longer.
    expect site.supervisor.delete(period).status() == 204
    expect floods(site) == ["09:59:30 10:01:01 4"] and nuisances(site) == ["A false 0"]
  })
}

test "a period that's made after the latch leaves the span and the first-out" {
  with_server(() => {
    site = nuisance_site()
    site.send(upset())
    wait_for_latch()
    expect floods(site) == ["09:59:30 10:01:01 4"] and nuisances(site) == ["N false 0"]

    _ = make_period(site)
    expect floods(site) == ["09:59:30 10:01:01 4"] and nuisances(site) == ["N true 1"]
    expect listed(site.operator, "{site.path}/floods?", "first_out nuisance_count") == ["null 1"]
    expect site.operator.get("{site.path}/nuisance-periods").json_at("items") == "[]"
    expect nuisance_scene.frequent(site, site.supervisor, "09:00:00", "11:00:00")
      == ["N 2 1", "A 1 0", "B 1 0", "C 1 0"]
  })
}

test "an alarm that's set aside doesn't make up the number, or win a tie" {
  with_server(() => {
    site = nuisance_site()
    _ = make_period(site)
    site.send(active("N A B", "10:00:00"))
    expect floods(site).is_empty()
    site.send(active("C", "10:00:00"))
    expect floods(site) == ["10:00:00 10:01:00 4"]

    expect not scene.database_accepts("""
      update flood set latch_at = null, first_tag = 'N', first_priority = 'high', first_at = starts_at
      """)
    wait_for_latch()
    expect first_outs(site) == ["A"]
  })
}

test "shortening a period uncovers a flood, which another can't undo once it's latched" {
  with_server(() => {
    site = nuisance_site()
    period = make_period(site)
    site.send(active("N", "10:00:00") + active("A", "10:00:01") + active("B", "10:00:02"))
    expect put_until(site.supervisor, period, at("10:00:00.000001")).status() == 200
    expect floods(site).is_empty()

    expect put_until(site.supervisor, period, at("10:00:00")).status() == 200
    expect floods(site) == ["10:00:00 10:01:00 3"] and floods(site, "nuisance_count") == ["0"]
    wait_for_latch()
    expect nuisances(site) == ["N false 0"]

    _ = make_period(site, "N", "10:00:00", "10:30:00")
    expect floods(site) == ["10:00:00 10:01:00 3"] and nuisances(site) == ["N true 1"]
  })
}

test "an alarm is a flood's nuisance only if all its activations there are set aside" {
  with_server(() => {
    site = nuisance_site()
    site.send(upset())
    wait_for_latch()
    period = make_period(site, "N", "09:59:30", "10:00:10")
    expect nuisances(site) == ["N true 0"]
    _ = make_period(site, "N", "10:00:10", "10:00:11")
    expect nuisances(site) == ["N true 1"]
    expect site.supervisor.delete(period).status() == 204
    expect nuisances(site) == ["N false 0"]

    // It was active already, so this period covers the first-out's time and no activation.
    site.send(active("N", "08:00:00"))
    expect nuisances(site) == ["N false 1"]
    _ = make_period(site, "N", "09:59:30", "09:59:31")
    expect nuisances(site) == ["N true 1"]
  })
}

test "a chattering alarm takes the first-out of sixty upsets, and of none once it's set aside" {
  is_marked = each(false, true)
  with_server(() => {
    site = nuisance_site()
    if is_marked { _ = make_period(site, "N", "00:00:00", "23:00:00") }

    var events = List<scene.Reading>()
    for step in 0..600 {
      now = at("10:00:00") + 30s * step
      var pulses: List<(Str, Moment)> = [("N", now)]
      if step % 10 == 5 {
        pulses.extend([("A", now + 9s), ("B", now + 10s), ("C", now + 11s)])
      }

      for (tag, tripped) in pulses {
        events.push(scene.Reading { tag, kind: "active", at: tripped, value: none })
        events.push(scene.Reading { tag, kind: "clear", at: tripped + 5s, value: none })
      }
    }

    site.send(events)
    wait_for_latch()
    expect nuisances(site)
      == List.filled<Text>(60, if is_marked { "A false 1" } else { "N false 0" })
  })
}

test "before their latch, a period can split floods, join them or undo them" {
  with_server(() => {
    site = nuisance_site()
    site.define_plain("D E F")
    site.send(active("A B C", "10:00:00") + active("N", "10:00:50") + active("D E F", "10:01:40"))
    expect floods(site) == ["10:00:00 10:02:40 7"]

    period = make_period(site)
    expect floods(site) == ["10:01:40 10:02:40 3", "10:00:00 10:01:00 4"]
    expect site.supervisor.delete(period).status() == 204
    expect floods(site) == ["10:00:00 10:02:40 7"]

    _ = make_period(site)
    short = make_period(site, "D", "09:00:00", "10:00:00")
    expect put_until(site.supervisor, short, at("11:00:00")).status() == 200
    wait_for_latch()
    expect floods(site) == ["10:00:00 10:01:00 4"] and first_outs(site) == ["A"]
  })
}

test "an alarm that's set aside is handled as before, and shows its operator the flood" {
  with_server(() => {
    site = nuisance_site()
    ann = scene.enrol(site.id, "Ann", :operator, [2]).client
    period = make_period(site)
    site.send(upset())
    expect ann.get("{site.path}/floods").int_at("items.0.alarm_count") == 4
    expect ann.post("{site.path}/alarms/N/acknowledge", "").status() == 200

    before = site.supervisor.get("{site.path}/alarms").body
    expect put_until(site.supervisor, period, at("10:00:00")).status() == 200
    expect site.supervisor.delete(period).status() == 204
    _ = make_period(site)
    expect site.supervisor.get("{site.path}/alarms").body == before

    site.send([event("N", "clear", "10:00:20")])
    expect site.state_of("N") == "cleared"
    site.send(active("N", "10:00:30"))
    expect site.state_of("N") == "unacknowledged"
  })
}

test "events and periods that are sent at once latch the same alarm, in any order" {
  var rng = random.new(each(0..8))
  with_server(() => {
    site = nuisance_site()
    site.define_plain("D")
    mistake = make_period(site, "B")
    events = upset() + active("D", "10:00:03")
    var delays = List<Duration>()
    for _ in 0..events.size + 3 { delays.push(1ms * rng.below(300)) }

    _ = tasks.map_index(delays.size, i => {
      scenarios.wait(delays[i])
      match i {
        0 => _ = make_period(site, "N")
        1 => _ = make_period(site, "A")
        2 => expect site.supervisor.delete(mistake).status() == 204
        else => site.send([events[i - 3]])
      }
    })

    wait_for_latch()
    expect floods(site) == ["10:00:01 10:01:01 4"] and first_outs(site) == ["B"]
  })
}

test "whatever fails, a period and what it does to the floods are saved together" {
  set_time_limit(5m)
  with_server(() => {
    site = nuisance_site()
    period = make_period(site)
    site.send(active("N A B", "10:00:00"))
    simulate(() => { _ = site.supervisor.delete(period) })

    list = "{site.path}/nuisance-periods"
    expect scenarios.becomes_true(5m, () => site.supervisor.get(list).end is :status(200))
    expect site.supervisor.get(list).int_at("items.size") + floods(site).size == 1
  })
}
