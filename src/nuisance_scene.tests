// A plant with an alarm that chatters, for the tests of frequent alarms and nuisance periods.
import json
import time
import server/scenarios { Reply, TestClient }
import ./scene { Reading, Site }

// Three alarms in 60 seconds are a flood. N is high, in area 2. A, B and C are medium, in area 1,
// which is all that the operator covers. None has a setpoint.
pub fn nuisance_site() -> Site {
  site = scene.add_site(rule: `{"flood_alarms":3,"flood_seconds":60}`)
  site.define_plain("A B C")
  define_n(site, area: 2)
  Site { ..site, operator: scene.enrol(site.id, "Olu", :operator, [1]).client }
}

pub fn define_n(site: Site, area: Int) {
  definition = json.object().put("area", area).put("priority", "high").finish()
  expect site.supervisor.put("{site.path}/alarms/N", definition).status() == 200
}

// Takes a time such as "10:00:00", on a day that's a month before each scene begins.
pub fn at(clock: Str) -> Moment { time.parse("2027-02-01T{clock}Z") else panic("it's a time") }

pub fn event(tag: Str, kind: Str, clock: Str) -> Reading {
  Reading { tag, kind, at: at(clock), value: none }
}

pub fn active(tags: Str, clock: Str) -> List<Reading> {
  tags.words().map(tag => event(tag, "active", clock))
}

pub fn upset() -> List<Reading> {
  [
    event("N", "active", "09:59:30"),
    event("N", "clear", "09:59:35"),
    event("N", "active", "10:00:10"),
    event("A", "active", "10:00:00"),
    event("B", "active", "10:00:01"),
    event("C", "active", "10:00:02"),
  ]
}

// Follows a list from page to page, and describes each item by these fields. `path` has its `?`.
pub fn listed(client: TestClient, path: Str, fields: Str) -> List<Text> {
  var found = List<Text>(), after = ""
  loop {
    page = client.get("{path}&after={after}")
    for place in 0..page.int_at("items.size") {
      found.push(described(page, "items.{place}", fields))
    }

    if not page.body.contains(`"next"`) { return found }
    after = page.text_at("next")
  }
}

// Leaves out quotes, and shows a time on that day as `at` takes it.
fn described(reply: Reply, item: Str, fields: Str) -> Text {
  values = fields.words().map(field => reply.json_at("{item}.{field}"))
  values.join(" ").replace(`"`, "").replace("2027-02-01T", "").replace(".000Z", "")
}

// Each is a tag, its activations and its first-outs.
pub fn frequent(site: Site, client: TestClient, from: Str, until: Str) -> List<Text> {
  path = "{site.path}/frequent-alarms?from={at(from)}&until={at(until)}"
  listed(client, path, "tag activations first_outs")
}

pub fn post_period(
  site: Site,
  client: TestClient,
  tag: Str,
  from: Moment,
  until: Moment,
  reason: Str = "Loose wire",
) -> Reply {
  body = json.object().put("from", from).put("until", until).put("reason", reason).finish()
  client.post("{site.path}/alarms/{tag}/nuisance-periods", body)
}

// Makes a period, and returns its path.
pub fn make_period(
  site: Site,
  tag: Str = "N",
  from: Str = "09:00:00",
  until: Str = "11:00:00",
) -> Text {
  reply = post_period(site, site.supervisor, tag, at(from), at(until))
  expect reply.status() == 201
  "{site.path}/nuisance-periods/{reply.int_at("id")}"
}

pub fn put_until(client: TestClient, period: Str, until: Moment) -> Reply {
  client.put(period, json.object().put("until", until).finish())
}
