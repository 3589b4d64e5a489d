// Takes the server and the model through the same random shift, and compares them at every step.
import json { Json }
import keys
import random { Rng }
import time
import server/scenarios { TestClient }
import server/test_db
import ./model { AlarmShown, Definition, Event, FloodShown, Limit, Number, Period }
import ./scene { Site, add_site, origin, with_server }

with scenarios
with Keys, keys.KeyChecks = scene.fake_keys()

// Some of these are in another order if case is ignored, or if digits are read as numbers.
const tags: List<Text> = ["T9", "T10", "a", "B", "C"]

const every_area: List<Int> = [1, 2, 3]
const operator_areas: List<Int> = [1, 3]

fn one_of<T: Copy>(edit rng: Rng, choices: [T]) -> T { copy choices[rng.below(choices.size)] }

fn random_definition(edit rng: Rng) -> Definition {
  limit = Limit {
    direction: one_of(edit rng, model.Direction.all),
    setpoint: one_of<Number>(edit rng, [100, 100, 98]),
    deadband: one_of<Number>(edit rng, [2, 2, 0]),
  }

  Definition {
    area: one_of(edit rng, every_area),
    priority: one_of(edit rng, model.Priority.all),
    limit: if rng.below(4) == 0 { none } else { limit },
  }
}

// Most are on a setpoint or a deadband's edge, or just beside one.
const values: List<Number> = [
  -50, -50, 96, 97.999999, 98, 99.999999, 100, 100.000001, 102, 102.000001, 150, 150,
]

// Events are often late, often tie, and are often a microsecond from a window's edge.
fn random_event(edit rng: Rng, now: Moment) -> Event {
  lateness = 1s * rng.below(if rng.below(4) == 0 { 20 } else { 3 })
  Event {
    tag: one_of(edit rng, tags),
    kind: one_of<model.Kind>(edit rng, [:value, :value, :value, :active, :clear, :clear]),
    at: now - lateness + one_of(edit rng, [0us, 0us, 0us, 1us, -1us]),
    value: if rng.below(6) == 0 { none } else { one_of(edit rng, values) },
  }
}

data Batch is Json { events: List<Event> }

type Shift { site: Site, plant: model.Plant, batches: List<Batch> = [] }

fn Shift.define(edit self, tag: Str, definition: Definition) {
  expect @site.put_alarm(tag, json.encode(definition)).status() == 200
  @plant.define(tag, definition)
}

fn Shift.place(edit self, tag: Str, definition: Definition) {
  placing = model.Placing { area: definition.area, priority: definition.priority }
  expect @site.put_alarm(tag, json.encode(placing)).status() == 200
  @plant.place(tag, placing)
}

fn Shift.post(edit self, batch: Batch) {
  reply = @site.field.post("{@site.path}/events", json.encode(batch))
  expect reply.int_at("accepted") == @plant.post(batch.events)
  @batches.push(batch)
}

// Periods begin and end where events fall, or a microsecond from there.
fn random_time(edit rng: Rng, now: Moment, from: Int, until: Int) -> Moment {
  now + 1s * (from + rng.below(until - from)) + one_of(edit rng, [0us, 0us, 1us, -1us])
}

// Makes, changes or deletes one.
fn Shift.change_periods(edit self, edit rng: Rng, now: Moment) {
  until = random_time(edit rng, now, -4, 12)
  if @plant.periods.is_empty() or rng.below(2) == 0 {
    from = random_time(edit rng, now, -12, 2)
    new = Period { id: 0, tag: one_of(edit rng, tags), from, until }
    reply = @site.post_period(@site.supervisor, new.tag, from - origin, until - origin)
    expect reply.status() == (@plant.refusal_of(new) else 201)
    if reply.status() == 201 {
      @plant.set_period(reply.int_at("id"), Period { ..new, id: reply.int_at("id") })
    }

    return
  }

  var period = one_of(edit rng, @plant.periods)
  path = "{@site.path}/nuisance-periods/{period.id}"
  if rng.below(3) == 0 {
    expect @site.supervisor.delete(path).status() == 204
    return @plant.set_period(period.id, none)
  }

  period.until = random_time(edit rng, period.until, -10, 6)
  reply = scene.put_until(@site.supervisor, path, period.until - origin)
  expect reply.status() == (@plant.refusal_of(period) else 200)
  if reply.status() == 200 { @plant.set_period(period.id, period) }
}

// The operator or the supervisor acknowledges one of the newest floods.
fn Shift.acknowledge_flood(edit self, edit rng: Rng) {
  if @plant.floods.is_empty() { return }
  place = rng.below(min(3, @plant.floods.size))
  is_supervisor = rng.below(2) == 0
  (client, areas) = if is_supervisor {
    (@site.supervisor, every_area)
  } else {
    (@site.operator, operator_areas)
  }

  reply = client.post("{@site.flood_path(place)}/acknowledge", "")
  match @plant.acknowledge_flood(areas, is_supervisor, place) {
    some(changed) => expect reply.json_at("acknowledged") == json.encode(changed)
    none => expect reply.status() == 404
  }
}

fn Shift.take_step(edit self, edit rng: Rng, now: Moment) {
  tag = one_of(edit rng, tags)
  match rng.below(11) {
    0 if rng.below(4) == 0 => @place(tag, random_definition(edit rng))
    0 => @define(tag, random_definition(edit rng))
    1 if not @batches.is_empty() => @post(one_of(edit rng, @batches))
    2..=4 => for _ in 0..3 {
      action = one_of(edit rng, model.Action.all)
      expect @site.act(tag, action.name).status() == @plant.act(operator_areas, tag, action)
    }
    5 => {
      scenarios.wait(1s * @plant.rule.latch_seconds + 2s)
      @plant.latch()
    }
    else => {
      var events = List<Event>()
      for _ in 0..1 + rng.below(10) { events.push(random_event(edit rng, now)) }
      @post(Batch { events })
    }
  }
}

fn Shift.compare(self, client: TestClient, areas: [Int]) {
  alarms = client.get("{@site.path}/alarms").json_at("items")
  expect json.decode<List<AlarmShown>>(alarms) == @plant.alarms_shown(areas)

  // A field that the model doesn't allow is refused here.
  floods = json.decode_strict<List<FloodShown>>(client.get("{@site.path}/floods").json_at("items"))
  expect floods.map(flood => FloodShown { ..flood, id: 0 })
    == @plant.floods_shown(areas, is_supervisor: areas == every_area)
}

fn Shift.compare_nuisances(self, client: TestClient, areas: [Int], from: Moment, until: Moment) {
  periods = client.get("{@site.path}/nuisance-periods").json_at("items")
  expect json.decode<List<Period>>(periods) == @plant.periods_shown(areas)

  frequent = client.get("{@site.path}/frequent-alarms?from={from}&until={until}").json_at("items")
  expect json.decode_strict<List<model.FrequentShown>>(frequent)
    == @plant.frequent_shown(areas, from, until)
}

test "the control room sees what the model does, after every step of a random shift" {
  set_time_limit(10m)
  seed = each(0..48)
  has_periods = 20 <= seed < 36
  acknowledges_floods = seed >= 32
  var rng = random.new(seed)
  with_server(() => {
    // Each step takes under a second, so the latch only happens in the step that waits for it.
    rule = model.Rule {
      flood_alarms: 2 + rng.below(2),
      flood_seconds: 1 + rng.below(3),
      latch_seconds: 60,
    }

    var shift = Shift { site: add_site(rule: json.encode(rule)), plant: model.Plant { rule } }
    for tag in tags { shift.define(tag, random_definition(edit rng)) }

    for step in 0..50 {
      now = origin + 1s * step
      shift.take_step(edit rng, now)
      if acknowledges_floods and rng.below(2) == 0 { shift.acknowledge_flood(edit rng) }
      shift.compare(shift.site.supervisor, every_area)
      shift.compare(shift.site.operator, operator_areas)
      if not has_periods or rng.below(2) == 0 { continue }

      shift.change_periods(edit rng, now)
      (from, until) = (random_time(edit rng, now, -30, -6), random_time(edit rng, now, -5, 2))
      for (client, areas) in [
        (shift.site.supervisor, every_area),
        (shift.site.operator, operator_areas),
      ] {
        shift.compare(client, areas)
        shift.compare_nuisances(client, areas, from, until)
      }
    }
  })
}

fn activations() -> List<List<Text?>> {
  test_db.rows("select tag, at from signal where went_active order by at, tag")
}

// This doesn't ask the model, which could share a mistaken rule with the server.
test "sending a batch again never changes when alarms went active, whatever has happened since" {
  set_time_limit(5m)
  var rng = random.new(each(0..5))
  with_server(() => {
    site = add_site()
    var batches = List<Batch>()
    for step in 0..20 {
      for tag in tags {
        if step > 0 and rng.below(3) > 0 { continue }
        definition = json.encode(random_definition(edit rng))
        expect site.put_alarm(tag, definition).status() == 200
      }

      if not batches.is_empty() {
        before = activations()
        again = json.encode(one_of(edit rng, batches))
        expect site.field.post("{site.path}/events", again).status() == 200
        expect activations() == before
      }

      // Only an event that was accepted can be repeated.
      var batch = Batch { events: [] }
      for _ in 0..12 {
        batch.events.push(random_event(edit rng, origin + 1s * step))
      }

      reply = site.field.post("{site.path}/events", json.encode(batch))
      for at in reverse 0..reply.int_at("rejected.size") {
        _ = batch.events.remove(reply.int_at("rejected.{at}.index"))
      }

      batches.push(batch)
    }
  })
}

// Returns the times of the newest trip and the newest activation, in microseconds.
fn newest_in_history() -> (Int, Int) {
  [[some(trip), some(activation)]] = test_db.rows("""
    select max(micros), max(micros) filter (where went_active)
    from signal, lateral (select (extract(epoch from at) * 1000000)::int8 as micros) exact
    where is_trip
    """)
    else panic("an alarm that's active has tripped")
  (trip.to_int() else panic("it's a number"), activation.to_int() else panic("it's a number"))
}

// An operator acknowledges one alarm whenever it asks. This goes by the stored history, and not by
// the model. Each event is sent by itself, so that a clearing can't be hidden by a new trip.
test "an acknowledgement lasts just until its alarm clears, or goes active after what it covered" {
  set_time_limit(5m)
  var rng = random.new(each(0..12))
  with_server(() => {
    site = add_site()
    var covered: Int? = none
    for step in 0..80 {
      if step == 0 or rng.below(12) == 0 {
        definition = json.encode(Definition { ..random_definition(edit rng), area: 1 })
        expect site.put_alarm("A", definition).status() == 200
      }

      event = Event { ..random_event(edit rng, origin + 1s * (step / 3)), tag: "A" }
      expect site.field.post("{site.path}/events", json.encode(Batch { events: [event] })).status()
        == 200

      state = site.state_of("A")
      if state == "cleared" {
        covered = none
        continue
      }

      (tripped, went_active) = newest_in_history()
      if covered is some(seen) and went_active <= seen {
        expect state == "acknowledged"
      } else {
        expect state == "unacknowledged" and site.act("A", "acknowledge").status() == 200
        covered = tripped
      }
    }
  })
}

// This goes by the stored history, and not by the model. Of two signals that tie, the trip counts.
test "no alarm is cleared while its history has it active, whatever limits it has had" {
  set_time_limit(5m)
  var rng = random.new(each(0..10))
  with_server(() => {
    site = add_site()
    for step in 0..50 {
      for tag in tags {
        if step > 0 and rng.below(4) > 0 { continue }
        definition = json.encode(random_definition(edit rng))
        expect site.put_alarm(tag, definition).status() == 200
      }

      var batch = Batch { events: [] }
      for _ in 0..6 {
        batch.events.push(random_event(edit rng, origin + 1s * step))
      }

      expect site.field.post("{site.path}/events", json.encode(batch)).status() == 200
      wrongly_cleared = test_db.rows("""
        select tag from alarm where state = 'cleared' and (
          select is_trip from signal where signal.tag = alarm.tag
          order by at desc, is_trip desc limit 1)
        """)
      expect wrongly_cleared == []
    }
  })
}

data StoredAlarm { tag: Text, state: Text, whole_row: Text }

fn stored_alarms() -> List<StoredAlarm> {
  test_db.rows("select tag, state, alarm::text from alarm order by tag").map(row => {
    [some(tag), some(state), some(whole_row)] = row else panic("none is null")
    StoredAlarm { tag, state, whole_row }
  })
}

fn moment_in(text: Str) -> Moment { time.parse(text) else panic("it's a time") }

fn stored_activations() -> List<(Text, Moment)> {
  test_db.rows("select tag, to_json(at) #>> array[]::text[] from signal where went_active")
    .map(row => {
      [some(tag), some(at)] = row else panic("neither is null")
      (tag, moment_in(at))
    })
}

// This goes by what's stored before and after each request, and not by the model.
test "acknowledging a flood changes just the alarms that it lists, and hides no later activation" {
  set_time_limit(5m)
  var rng = random.new(each(0..8))
  with_server(() => {
    site = add_site(rule: `{"flood_alarms":2,"flood_seconds":2,"latch_seconds":3600}`)
    for tag in tags {
      definition = json.encode(random_definition(edit rng))
      expect site.put_alarm(tag, definition).status() == 200
    }

    // The end of the flood that each alarm was last acknowledged with.
    var covered_until = Map<Text, Moment>()
    for step in 0..40 {
      var batch = Batch { events: [] }
      for _ in 0..6 {
        batch.events.push(random_event(edit rng, origin + 1s * step))
      }

      expect site.field.post("{site.path}/events", json.encode(batch)).status() == 200

      floods = site.floods()
      if floods.int_at("items.size") == 0 { continue }
      flood = "items.{rng.below(min(3, floods.int_at("items.size")))}"
      from = moment_in(floods.text_at("{flood}.started_at"))
      until = moment_in(floods.text_at("{flood}.ends_at"))

      before = stored_alarms()
      client = one_of(edit rng, [site.field, site.operator, site.supervisor, site.supervisor])
      reply = client.post("{site.path}/floods/{floods.int_at("{flood}.id")}/acknowledge", "")
      listed = json.decode<List<Text>>(
        if reply.status() == 200 { reply.json_at("acknowledged") } else { "[]" }
      )

      (after, went_active) = (stored_alarms(), stored_activations())
      expect after.filter(alarm => not before.has(alarm)).map(alarm => copy alarm.tag) == listed
      expect site.floods().body == floods.body
      for place, alarm in after {
        times = went_active.filter(one => one.0 == alarm.tag).map(one => one.1)
        if listed.has(alarm.tag) {
          expect before[place].state == "unacknowledged" and alarm.state == "acknowledged"
          expect times.any(at => from <= at < until)
          covered_until[alarm.tag] = until
        }

        if alarm.state == "acknowledged" { expect times.all(at => at < covered_until[alarm.tag]) }
      }
    }

    expect not covered_until.is_empty()
  })
}

// ## Events that can't be read

// Each is well-formed JSON that no field of an event can hold.
const junk: List<Text> = ["true", "[]", "1e999", `"\ud800"`, `{"a":1,"a":2}`]

// Returns the JSON of a trip that has been spoiled, and the field that its error has to name.
fn spoiled_trip(edit rng: Rng, now: Moment) -> (Text, Text) {
  var fields = Map<Text, Text>()
  fields["tag"] = json.quote(one_of(edit rng, tags))
  fields["kind"] = `"active"`
  fields["at"] = json.encode(now)
  fields["value"] = "150"

  var name = one_of(edit rng, fields.keys()), extra = ""
  match rng.below(7) {
    0 => return (one_of<Text>(edit rng, ["7", "null", "[]", `"A"`, `"\ud800"`]), "")
    1 if name != "value" => _ = fields.swap_remove(name)
    2 => extra = ",\"{name}\":{fields[name]}"
    3 => {
      name = "quality"
      fields[name] = one_of(edit rng, junk)
    }
    4 if name != "tag" => fields[name] =
      one_of<Text>(edit rng, [`"NaN"`, `"Infinity"`, `"12"`, `"Active"`, `"2027-03-01T08:00:00"`])
    5 => fields[name] = "[".repeat(500) + "]".repeat(500)
    else => fields[name] = one_of(edit rng, junk)
  }

  members = fields.map((key, value) => "\"{key}\":{value}").join(",")
  ("\{{members}{extra}}", ".{name}")
}

// Returns all that's stored of a plant's alarms and floods, apart from their ids.
fn stored_of(plant_id: Int) -> List<Text?> {
  test_db.rows("""
    select plant_id, (to_jsonb(alarm) - 'plant_id' - 'id')::text from alarm
    union all select plant_id, (to_jsonb(signal) - 'plant_id')::text from signal
    union all select plant_id, tstzrange(starts_at, ends_at)::text from flood
    order by 2
    """)
    .filter(row => row[0] == some("{plant_id}"))
    .map(row => copy row[1])
}

// Two plants get the same batches, but the second isn't sent what the first has rejected.
test "whatever is wrong with an event, the rest of its batch acts as if it had been left out" {
  set_time_limit(5m)
  var rng = random.new(each(0..5))
  with_server(() => {
    (noisy, clean) = (add_site("Noisy"), add_site("Clean"))
    for tag in tags {
      definition = json.encode(random_definition(edit rng))
      for site in [noisy, clean] { expect site.put_alarm(tag, definition).status() == 200 }
    }

    for step in 0..12 {
      now = origin + 1s * step
      var items = List<Text>(), spoiled_fields = Map<Int, Text>()
      for index in 0..12 {
        if rng.below(3) == 0 {
          (item, field) = spoiled_trip(edit rng, now)
          items.push(item)
          spoiled_fields[index] = field
        } else {
          items.push(json.encode(random_event(edit rng, now)))
        }
      }

      reply = noisy.field.post("{noisy.path}/events", "\{\"events\":[{items.join(",")}]}")
      expect reply.status() == 200
      for at in reverse 0..reply.int_at("rejected.size") {
        index = reply.int_at("rejected.{at}.index")
        _ = items.remove(index)
        if spoiled_fields.swap_remove(index) is some(field) {
          expect reply.text_at("rejected.{at}.reason") == "unreadable"
          expect reply.text_at("rejected.{at}.error").starts_with("events[{index}]{field}: ")
        } else {
          expect reply.text_at("rejected.{at}.reason") == "needs_value"
        }
      }

      expect spoiled_fields.is_empty() and reply.int_at("accepted") == items.size
      rest = clean.field.post("{clean.path}/events", "\{\"events\":[{items.join(",")}]}")
      expect rest.int_at("accepted") == items.size and stored_of(noisy.id) == stored_of(clean.id)
    }
  })
}
