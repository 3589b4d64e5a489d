// Helpers for the tests that run the real server beside an empty database, on a simulated network
// and clock. They take and show each time as an offset from `origin`.
import json { Json }
import keys { FakeKeys }
import sql
import time
import server/db { Schema }
import server/scenarios { Reply, TestClient, as_user }
import server/test_db
import ./database
import ./main
import ./access { Area, Role }
import ./tags { Priority }

const admin_token: Str = "the admin's token for tests"

// The test database accepts any client, so its password is empty.
pub fn fake_keys() -> FakeKeys {
  FakeKeys.with_keys([("DATABASE_URL", "".bytes), ("ADMIN_TOKEN", admin_token.bytes)])
}

pub fn with_server(scene: fn()) { test_db.run(main.main, database.Migrations.steps, scene) }

pub fn with_token(name: Str, token: Str) -> TestClient {
  as_user(name).with_header("authorization", "Bearer {token}")
}

pub fn admin() -> TestClient { with_token("admin", admin_token) }

pub data Person { id: Int, client: TestClient }

pub fn enrol(plant_id: Int, name: Str, role: Role, areas: [Area] = []) -> Person {
  body = json.object()
    .put("plant_id", plant_id)
    .put("name", name)
    .put("role", role)
    .put("areas", areas)
    .finish()
  reply = admin().post("/admin/members", body)
  Person { id: reply.int_at("id"), client: with_token(name, reply.text_at("token")) }
}

// A plant with a member in each role. Its operator covers areas 1 and 3, and three alarms in ten
// seconds are a flood, unless it's given another rule.
pub data Site {
  id: Int,
  path: Text,
  field: TestClient,
  operator: TestClient,
  supervisor: TestClient,
}

pub fn add_site(name: Str = "North", rule: Str = `{"flood_alarms":3,"flood_seconds":10}`) -> Site {
  body = "\{\"name\":{json.quote(name)},\"rule\":{rule}}"
  staff_site(admin().post("/admin/plants", body).int_at("id"), name)
}

pub fn staff_site(id: Int, name: Str) -> Site {
  Site {
    id,
    path: "/plants/{id}",
    field: enrol(id, "{name} field", :field).client,
    operator: enrol(id, "{name} operator", :operator, [1, 3]).client,
    supervisor: enrol(id, "{name} supervisor", :supervisor).client,
  }
}

// ## Alarms

pub fn Site.put_alarm(self, tag: Str, body: Str) -> Reply {
  @supervisor.put("{@path}/alarms/{tag}", body)
}

data Limit { direction: Text, setpoint: Int, deadband: Int }
data Definition is Json { area: Area, priority: Priority, limit: Limit?, description: Text? }

// By default, the alarm goes active at 100 and clears below 98. What's none is left out.
pub fn Site.define(
  self,
  tag: Str,
  area: Area = 1,
  priority: Priority = :medium,
  setpoint: Int? = 100,
  direction: Str = "high",
  description: Str? = none,
) {
  limit = setpoint.map(value => Limit { direction, setpoint: value, deadband: 2 })
  body = json.encode(Definition { area, priority, limit, description })
  expect @put_alarm(tag, body).status() == 200
}

pub fn Site.define_all(self, tags: Str, area: Area = 1) {
  for tag in tags.words() { @define(tag, area) }
}

// Defines alarms that have no setpoint, and so follow their `active` and `clear` events.
pub fn Site.define_plain(self, tags: Str) {
  for tag in tags.words() { @define(tag, setpoint: none) }
}

// Three alarms in 60 seconds are a flood. A to D have no setpoint, and P goes active at 100.
pub fn site_with_alarms() -> Site {
  site = add_site(rule: `{"flood_alarms":3,"flood_seconds":60}`)
  site.define_plain("A B C D")
  site.define("P")
  site
}

pub fn Site.act(self, tag: Str, action: Str) -> Reply {
  @operator.post("{@path}/alarms/{tag}/{action}", "")
}

pub fn Site.alarm(self, tag: Str) -> Reply { @supervisor.get("{@path}/alarms/{tag}") }

pub fn Site.state_of(self, tag: Str) -> Text { @alarm(tag).text_at("state") }

// Returns what the operator is shown, such as "cleared 50.000000".
pub fn Site.state_and_value(self, tag: Str) -> Text {
  alarm = @operator.get("{@path}/alarms/{tag}")
  "{alarm.text_at("state")} {alarm.json_at("value")}"
}

// ## Events

// 2027-02-01T10:00:00Z, which is a month before each scene begins.
pub const origin = Moment.from_seconds(1_801_476_000)

pub data Reading is Json { tag: Text, kind: Text, at: Moment, value: F64? }
data Readings is Json { events: List<Reading> }

pub fn reading(tag: Str, after_origin: Duration, value: F64) -> Reading {
  Reading { tag, kind: "value", at: origin + after_origin, value }
}

pub fn event(tag: Str, kind: Str, after_origin: Duration) -> Reading {
  Reading { tag, kind, at: origin + after_origin, value: none }
}

// Returns a value past the setpoint for each of the words in `tags`.
pub fn trips(tags: Str, after_origin: Duration) -> List<Reading> {
  tags.words().map(tag => reading(tag, after_origin, 105))
}

// Returns an `active` event, with no value, for each of the words in `tags`.
pub fn active(tags: Str, after_origin: Duration) -> List<Reading> {
  tags.words().map(tag => event(tag, "active", after_origin))
}

pub fn Site.post_events(self, events: [Reading]) -> Reply {
  @field.post("{@path}/events", json.encode(Readings { events }))
}

pub fn Site.send(self, events: [Reading]) {
  expect @post_events(events).int_at("accepted") == events.size
}

// ## Floods

pub fn Site.floods(self) -> Reply { @supervisor.get("{@path}/floods") }

// Returns the path of the flood that's at this place in the supervisor's list.
pub fn Site.flood_path(self, place: Int) -> Text {
  "{@path}/floods/{@floods().int_at("items.{place}.id")}"
}

// Waits until every flood that has been seen so far is latched.
pub fn wait_for_latch() { scenarios.wait(7s) }

// ## Nuisance periods

pub fn Site.post_period(
  self,
  client: TestClient,
  tag: Str,
  from: Duration,
  until: Duration,
  reason: Str = "Loose wire",
) -> Reply {
  body = json.object().put("from", origin + from).put("until", origin + until).put("reason", reason)
  client.post("{@path}/alarms/{tag}/nuisance-periods", body.finish())
}

// Makes a period, and returns its path.
pub fn Site.make_period(self, tag: Str, from: Duration = -1h, until: Duration = 1h) -> Text {
  reply = @post_period(@supervisor, tag, from, until)
  expect reply.status() == 201
  "{@path}/nuisance-periods/{reply.int_at("id")}"
}

pub fn put_until(client: TestClient, period: Str, until: Duration) -> Reply {
  client.put(period, json.object().put("until", origin + until).finish())
}

// ## Lists

pub fn tags_in(page: Reply) -> List<Text> {
  List.filled_by(page.int_at("items.size"), at => page.text_at("items.{at}.tag"))
}

// Follows a list from page to page, and describes each item by these fields. `path` has its `?`.
pub fn listed(client: TestClient, path: Str, fields: Str) -> List<Text> {
  var found = List<Text>(), after = ""
  loop {
    page = client.get("{path}&after={after}")
    for place in 0..page.int_at("items.size") {
      found.push(fields.words().map(field => shown(page, "items.{place}.{field}")).join(" "))
    }

    if not page.body.contains(`"next"`) { return found }
    after = page.text_at("next")
  }
}

// Leaves out quotes, and shows a time on the origin's day as an offset, such as "-30s".
fn shown(reply: Reply, field: Str) -> Text {
  text = reply.json_at(field).replace(`"`, "")
  if not text.starts_with("2027-02-01T") { return text }
  "{(time.parse(text) else panic("it's a time")) - origin}"
}

// ## The database

// Sends a statement straight to the database, as another program might.
pub fn database_accepts(statement: sql.Statement) -> Bool {
  with db.Pool = db.new_pool(), db.Db = test_db.of_scene() {
    db.transaction(tx => tx.execute(statement)) catch _ { return false }
  }

  true
}
