import keys
import random { Rng }
import tasks
import server/scenarios
import server/test_db
import ./random_inputs { one_of, random_definition, random_event }
import ./scene { add_site, origin, reading, with_server }

with scenarios
with Keys, keys.KeyChecks = scene.fake_keys()

test "process values trip an alarm, and clear it only past the deadband" {
  with_server(() => {
    site = add_site()
    site.define("A")
    site.send([reading("A", 1s, 100)])
    expect site.act("A", "acknowledge").text_at("state") == "acknowledged"

    site.send([reading("A", 2s, 98)])
    expect site.state_of("A") == "acknowledged"
    site.send([reading("A", 3s, 97.90000152587891)])
    expect site.state_of("A") == "cleared"
    expect site.operator.get("{site.path}/alarms/A").json_at("value") == "97.900002"

    site.send([reading("A", 4s, 120)])
    expect site.state_of("A") == "unacknowledged"
  })
}

test "a batch is taken in the order of its timestamps, and sending it again changes nothing" {
  with_server(() => {
    site = add_site()
    site.define("A")
    site.send([reading("A", 1s, 105)])
    _ = site.act("A", "acknowledge")

    batch = [reading("A", 3s, 105), reading("A", 2s, 50)]
    site.send(batch)
    expect site.state_of("A") == "unacknowledged"

    _ = site.act("A", "acknowledge")
    site.send(batch)
    expect site.state_of("A") == "acknowledged"
  })
}

test "one batch can clear an alarm, and then take its value back into the deadband" {
  with_server(() => {
    site = add_site()
    site.define("A")
    site.send([reading("A", 1s, 105)])
    site.send([reading("A", 2s, 50), reading("A", 3s, 99)])

    alarm = site.operator.get("{site.path}/alarms/A")
    expect alarm.text_at("state") == "cleared" and alarm.json_at("value") == "99.000000"
  })
}

test "a bad event is rejected by itself" {
  with_server(() => {
    site = add_site()
    site.define("A")
    body = """
      \{"events":[
        \{"tag":"B\\u0000","kind":"active","at":"2027-03-01T08:00:00Z"},
        \{"tag":"A","kind":"value","at":"2027-03-01T09:05:00Z","value":1},
        \{"tag":"A","kind":"active","at":"2027-03-01T09:00:00.123456789+01:00"},
        \{"tag":"A","kind":"clear","at":"2027-03-01T08:00:01Z"},
        \{"tag":"A","kind":"value","at":"2027-03-01T08:00:01Z"},
        \{"tag":"A","kind":"value","at":"2027-03-01T08:00:01Z","value":-1e30},
        \{"tag":"A","kind":"active","at":"0000-01-01T00:00:00Z"},
        \{"tag":"A","kind":"active","at":"1970-01-01T00:00:00Z"}]}
      """
    reply = site.field.post("{site.path}/events", body)
    expect reply.int_at("accepted") == 2 and site.state_of("A") == "unacknowledged"
    expect reply.json_at("rejected") == json.encode([
      Rejection { index: 0, reason: :unknown_tag },
      Rejection { index: 1, reason: :in_the_future },
      Rejection { index: 3, reason: :needs_value },
      Rejection { index: 4, reason: :needs_value },
      Rejection { index: 5, reason: :value_out_of_range },
      Rejection { index: 6, reason: :before_1970 },
    ])
  })
}

test "an unreadable event is rejected by itself, and the trips beside it are kept" {
  with_server(() => {
    site = add_site(rule: `{"flood_alarms":3,"flood_seconds":60}`)
    site.define_plain("P A B")
    site.define("H")
    body = """
      \{"events":[
        \{"tag":"P","kind":"active","at":"2027-03-01T08:00:00Z"},
        \{"tag":"H","kind":"value","at":"2027-03-01T08:00:00Z","value":"NaN"},
        \{"tag":"A","kind":"ack","at":"2027-03-01T08:00:00Z"},
        \{"tag":"Undefined","kind":"active","at":"2027-03-01T08:00:00Z"},
        7,
        \{"tag":"B","kind":"active","at":"2027-03-01T08:00:01Z"}]}
      """
    reply = site.field.post("{site.path}/events", body)
    expect reply.status() == 200 and reply.int_at("accepted") == 2
    expect List.filled_by(reply.int_at("rejected.size"), at => reply.json_at("rejected.{at}")) == [
      `{"index":1,"reason":"unreadable","error":"events[1].value: must be a finite number"}`,
      `{"index":2,"reason":"unreadable","error":"events[2].kind: must be active, clear or value"}`,
      `{"index":3,"reason":"unknown_tag"}`,
      `{"index":4,"reason":"unreadable","error":"events[4]: must be an object"}`,
    ]

    for tag in ["P", "B"] { expect site.state_of(tag) == "unacknowledged" }
    for tag in ["A", "H"] { expect site.state_of(tag) == "cleared" }
    expect site.operator.get("{site.path}/alarms/H").json_at("value") == "null"
    expect site.floods().int_at("items.size") == 0
  })
}

test "a trip with a bad value or an unknown field is rejected" {
  with_server(() => {
    site = scene.site_with_alarms()
    body = """
      \{"events":[
        \{"tag":"A","kind":"active","at":"{origin}","value":3.4e38},
        \{"tag":"B","kind":"active","at":"{origin}","quality":"bad"},
        \{"tag":"C","kind":"active","at":"{origin}"}]}
      """
    reply = site.field.post("{site.path}/events", body)
    expect reply.status() == 200 and reply.int_at("accepted") == 1
    expect reply.int_at("rejected.size") == 2
    for index, reason in ["value_out_of_range", "unreadable"] {
      expect reply.int_at("rejected.{index}.index") == index
      expect reply.text_at("rejected.{index}.reason") == reason
    }

    for tag in ["A", "B"] { expect site.state_of(tag) == "cleared" }
    expect site.state_of("C") == "unacknowledged"
  })
}

test "a fast clock's return to normal hides an earlier trip from the state, but not the history" {
  with_server(() => {
    site = scene.site_with_alarms()
    now = Clock.now() - origin
    site.send([scene.event("A", "clear", now + 50s)])
    site.send(scene.active("A", now))
    expect site.state_of("A") == "cleared"

    path = "{site.path}/frequent-alarms?from={origin + now - 1m}&until={origin + now + 1m}"
    expect scene.listed(site.operator, path, "tag activations first_outs") == ["A 1 0"]
    site.send(scene.active("A", now + 51s))
    expect site.state_of("A") == "unacknowledged"
  })
}

test "a body that isn't a batch, or is too large, is still refused whole" {
  with_server(() => {
    site = add_site()
    site.define("A")
    path = "{site.path}/events"
    trip = `{"tag":"A","kind":"active","at":"2027-03-01T08:00:00Z"}`
    for shape in [
      "",
      `{}`,
      `[TRIP]`,
      `{"events":3}`,
      `{"events":null}`,
      `{"events":TRIP}`,
      `{"events":[TRIP]`,
      `{"events":[TRIP,{"value":NaN}]}`,
      `{"events":[TRIP],"more":1}`,
      `{"events":[TRIP],"events":[TRIP]}`,
      "\{\"events\":[TRIP{",7".repeat(10_000)}]}",
    ] {
      expect site.field.post(path, shape.replace("TRIP", trip)).status() == 400
    }

    expect site.state_of("A") == "cleared"
    expect site.field.post(path, `{"events":[],"more":1}`).text_at("code") == "unknown_name"
  })
}

test "only a field system posts events, and it can do nothing else" {
  with_server(() => {
    site = add_site()
    site.define("A")
    expect site.supervisor.post("{site.path}/events", `{"events":[]}`).status() == 403
    expect site.field.post("{site.path}/events", `{"events":[]}`).int_at("accepted") == 0
    expect site.field.post("{site.path}/alarms/A/shelve", "").status() == 403
  })
}

test "two operators and a field system act on one alarm at once" {
  with_server(() => {
    site = add_site()
    site.define("A")
    site.send([reading("A", 1s, 105)])

    statuses = tasks.map_index(4, i => match i {
      0 | 1 => site.act("A", "shelve").status()
      2 => site.act("A", "acknowledge").status()
      else => site.post_events([reading("A", 2s, 110)]).status()
    })

    expect statuses[..2].sorted() == [200, 409] and statuses[3] == 200
    alarm = site.operator.get("{site.path}/alarms/A")
    expect alarm.text_at("state") == "shelved" and alarm.json_at("value") == "110.000000"
  })
}

// ## Events that are spoiled at random

// Each is well-formed JSON that no field of an event can hold.
const junk: List<Text> = ["true", "[]", "1e999", `"\ud800"`, `{"a":1,"a":2}`]

// Returns the JSON of a trip that has been spoiled, and the field that its error has to name.
fn spoiled_trip(edit rng: Rng, now: Moment) -> (Text, Text) {
  var fields = Map<Text, Text>()
  fields["tag"] = json.quote(one_of(edit rng, random_inputs.tags))
  fields["kind"] = `"active"`
  fields["at"] = json.encode(now)
  fields["value"] = "150"

  var name = one_of(edit rng, fields.keys()), extra = ""
  match rng.below(7) {
    0 => return (one_of<Text>(edit rng, ["7", "null", "[]", `"A"`, `"\ud800"`]), "")
    1 if name != "value" => _ = fields.swap_remove(name)
    2 => extra = ",\"{name}\":{fields[name]}"
    3 => {
      name = "quality"
      fields[name] = one_of(edit rng, junk)
    }
    4 if name != "tag" => fields[name] =
      one_of<Text>(edit rng, [`"NaN"`, `"Infinity"`, `"12"`, `"Active"`, `"2027-03-01T08:00:00"`])
    5 => fields[name] = "[".repeat(500) + "]".repeat(500)
    else => fields[name] = one_of(edit rng, junk)
  }

  members = fields.map((key, value) => "\"{key}\":{value}").join(",")
  ("\{{members}{extra}}", ".{name}")
}

// Returns all that's stored of a plant's alarms and floods, apart from their ids.
fn stored_of(plant_id: Int) -> List<Text?> {
  test_db.rows("""
    select plant_id, (to_jsonb(alarm) - 'plant_id' - 'id')::text from alarm
    union all select plant_id, (to_jsonb(signal) - 'plant_id')::text from signal
    union all select plant_id, tstzrange(starts_at, ends_at)::text from flood
    order by 2
    """)
    .filter(row => row[0] == some("{plant_id}"))
    .map(row => copy row[1])
}

// Two plants get the same batches, but the second isn't sent what the first has rejected.
test "whatever is wrong with an event, the rest of its batch acts as if it had been left out" {
  set_time_limit(5m)
  var rng = random.new(each(0..5))
  with_server(() => {
    (noisy, clean) = (add_site("Noisy"), add_site("Clean"))
    for tag in random_inputs.tags {
      definition = json.encode(random_definition(edit rng))
      for site in [noisy, clean] { expect site.put_alarm(tag, definition).status() == 200 }
    }

    for step in 0..12 {
      now = origin + 1s * step
      var items = List<Text>(), spoiled_fields = Map<Int, Text>()
      for index in 0..12 {
        if rng.below(3) == 0 {
          (item, field) = spoiled_trip(edit rng, now)
          items.push(item)
          spoiled_fields[index] = field
        } else {
          items.push(json.encode(random_event(edit rng, now)))
        }
      }

      reply = noisy.field.post("{noisy.path}/events", "\{\"events\":[{items.join(",")}]}")
      expect reply.status() == 200
      for at in reverse 0..reply.int_at("rejected.size") {
        index = reply.int_at("rejected.{at}.index")
        _ = items.remove(index)
        if spoiled_fields.swap_remove(index) is some(field) {
          expect reply.text_at("rejected.{at}.reason") == "unreadable"
          expect reply.text_at("rejected.{at}.error").starts_with("events[{index}]{field}: ")
        } else {
          expect reply.text_at("rejected.{at}.reason") == "needs_value"
        }
      }

      expect spoiled_fields.is_empty() and reply.int_at("accepted") == items.size
      rest = clean.field.post("{clean.path}/events", "\{\"events\":[{items.join(",")}]}")
      expect rest.int_at("accepted") == items.size and stored_of(noisy.id) == stored_of(clean.id)
    }
  })
}
