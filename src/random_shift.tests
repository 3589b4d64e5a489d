// Takes the server and the model through the same random shift, and compares them at every step.
import json
import keys
import random { Rng }
import server/scenarios { TestClient }
import ./model { AlarmShown, Definition, FloodShown, Period }
import ./random_inputs {
  Batch, every_area, one_of, post_batch, random_batch, random_definition, tags,
}
import ./scene { Site, add_site, origin, with_server }

with scenarios
with Keys, keys.KeyChecks = scene.fake_keys()

const operator_areas: List<Int> = [1, 3]

type Shift { site: Site, plant: model.Plant, batches: List<Batch> = [] }

fn Shift.define(edit self, tag: Str, definition: Definition) {
  expect @site.put_alarm(tag, json.encode(definition)).status() == 200
  @plant.define(tag, definition)
}

fn Shift.place(edit self, tag: Str, definition: Definition) {
  placing = model.Placing { area: definition.area, priority: definition.priority }
  expect @site.put_alarm(tag, json.encode(placing)).status() == 200
  @plant.place(tag, placing)
}

fn Shift.post(edit self, batch: Batch) {
  expect post_batch(@site, batch).int_at("accepted") == @plant.post(batch.events)
  @batches.push(batch)
}

// Periods begin and end where events fall, or a microsecond from there.
fn random_time(edit rng: Rng, now: Moment, from: Int, until: Int) -> Moment {
  now + 1s * (from + rng.below(until - from)) + one_of(edit rng, [0us, 0us, 1us, -1us])
}

// Makes, changes or deletes one.
fn Shift.change_periods(edit self, edit rng: Rng, now: Moment) {
  until = random_time(edit rng, now, -4, 12)
  if @plant.periods.is_empty() or rng.below(2) == 0 {
    from = random_time(edit rng, now, -12, 2)
    new = Period { id: 0, tag: one_of(edit rng, tags), from, until }
    reply = @site.post_period(@site.supervisor, new.tag, from - origin, until - origin)
    expect reply.status() == (@plant.refusal_of(new) else 201)
    if reply.status() == 201 {
      @plant.set_period(reply.int_at("id"), Period { ..new, id: reply.int_at("id") })
    }

    return
  }

  var period = one_of(edit rng, @plant.periods)
  path = "{@site.path}/nuisance-periods/{period.id}"
  if rng.below(3) == 0 {
    expect @site.supervisor.delete(path).status() == 204
    return @plant.set_period(period.id, none)
  }

  period.until = random_time(edit rng, period.until, -10, 6)
  reply = scene.put_until(@site.supervisor, path, period.until - origin)
  expect reply.status() == (@plant.refusal_of(period) else 200)
  if reply.status() == 200 { @plant.set_period(period.id, period) }
}

// The operator or the supervisor acknowledges one of the newest floods.
fn Shift.acknowledge_flood(edit self, edit rng: Rng) {
  if @plant.floods.is_empty() { return }
  place = rng.below(min(3, @plant.floods.size))
  is_supervisor = rng.below(2) == 0
  (client, areas) = if is_supervisor {
    (@site.supervisor, every_area)
  } else {
    (@site.operator, operator_areas)
  }

  reply = client.post("{@site.flood_path(place)}/acknowledge", "")
  match @plant.acknowledge_flood(areas, is_supervisor, place) {
    some(changed) => expect reply.json_at("acknowledged") == json.encode(changed)
    none => expect reply.status() == 404
  }
}

fn Shift.take_step(edit self, edit rng: Rng, now: Moment) {
  tag = one_of(edit rng, tags)
  match rng.below(11) {
    0 if rng.below(4) == 0 => @place(tag, random_definition(edit rng))
    0 => @define(tag, random_definition(edit rng))
    1 if not @batches.is_empty() => @post(one_of(edit rng, @batches))
    2..=4 => for _ in 0..3 {
      action = one_of(edit rng, model.Action.all)
      expect @site.act(tag, action.name).status() == @plant.act(operator_areas, tag, action)
    }
    5 => {
      scenarios.wait(1s * @plant.rule.latch_seconds + 2s)
      @plant.latch()
    }
    else => {
      size = 1 + rng.below(10)
      @post(random_batch(edit rng, now, size))
    }
  }
}

fn Shift.compare(self, client: TestClient, areas: [Int]) {
  alarms = client.get("{@site.path}/alarms").json_at("items")
  expect json.decode<List<AlarmShown>>(alarms) == @plant.alarms_shown(areas)

  // A field that the model doesn't allow is refused here.
  floods = json.decode_strict<List<FloodShown>>(client.get("{@site.path}/floods").json_at("items"))
  expect floods.map(flood => FloodShown { ..flood, id: 0 })
    == @plant.floods_shown(areas, is_supervisor: areas == every_area)
}

fn Shift.compare_nuisances(self, client: TestClient, areas: [Int], from: Moment, until: Moment) {
  periods = client.get("{@site.path}/nuisance-periods").json_at("items")
  expect json.decode<List<Period>>(periods) == @plant.periods_shown(areas)

  frequent = client.get("{@site.path}/frequent-alarms?from={from}&until={until}").json_at("items")
  expect json.decode_strict<List<model.FrequentShown>>(frequent)
    == @plant.frequent_shown(areas, from, until)
}

test "the control room sees what the model does, after every step of a random shift" {
  set_time_limit(10m)
  seed = each(0..48)
  has_periods = 20 <= seed < 36
  acknowledges_floods = seed >= 32
  var rng = random.new(seed)
  with_server(() => {
    // Each step takes under a second, so the latch only happens in the step that waits for it.
    rule = model.Rule {
      flood_alarms: 2 + rng.below(2),
      flood_seconds: 1 + rng.below(3),
      latch_seconds: 60,
    }

    var shift = Shift { site: add_site(rule: json.encode(rule)), plant: model.Plant { rule } }
    for tag in tags { shift.define(tag, random_definition(edit rng)) }

    for step in 0..50 {
      now = origin + 1s * step
      shift.take_step(edit rng, now)
      if acknowledges_floods and rng.below(2) == 0 { shift.acknowledge_flood(edit rng) }
      shift.compare(shift.site.supervisor, every_area)
      shift.compare(shift.site.operator, operator_areas)
      if not has_periods or rng.below(2) == 0 { continue }

      shift.change_periods(edit rng, now)
      (from, until) = (random_time(edit rng, now, -30, -6), random_time(edit rng, now, -5, 2))
      for (client, areas) in [
        (shift.site.supervisor, every_area),
        (shift.site.operator, operator_areas),
      ] {
        shift.compare(client, areas)
        shift.compare_nuisances(client, areas, from, until)
      }
    }
  })
}
