// Helpers for the tests that run the real server beside an empty database, on a simulated network
// and clock.
import json { Json }
import keys { FakeKeys }
import sql
import server/db { Schema }
import server/scenarios { Reply, TestClient, as_user }
import server/test_db
import ./database
import ./main
import ./access { Area, Role }
import ./tags { Priority }

const admin_token: Str = "the admin's token for tests"

// The test database accepts any client, so its password is empty.
pub fn fake_keys() -> FakeKeys {
  FakeKeys.with_keys([("DATABASE_URL", "".bytes), ("ADMIN_TOKEN", admin_token.bytes)])
}

pub fn with_server(scene: fn()) { test_db.run(main.main, database.Migrations.steps, scene) }

pub fn with_token(name: Str, token: Str) -> TestClient {
  as_user(name).with_header("authorization", "Bearer {token}")
}

pub fn admin() -> TestClient { with_token("admin", admin_token) }

pub data Person { id: Int, client: TestClient }

pub fn enrol(plant_id: Int, name: Str, role: Role, areas: [Area] = []) -> Person {
  body = json.object()
    .put("plant_id", plant_id)
    .put("name", name)
    .put("role", role)
    .put("areas", areas)
    .finish()
  reply = admin().post("/admin/members", body)
  Person { id: reply.int_at("id"), client: with_token(name, reply.text_at("token")) }
}

// A plant with a member in each role. Its operator covers areas 1 and 3, and three alarms in ten
// seconds are a flood, unless it's given another rule.
pub data Site {
  id: Int,
  path: Text,
  field: TestClient,
  operator: TestClient,
  supervisor: TestClient,
}

pub fn add_site(name: Str = "North", rule: Str = `{"flood_alarms":3,"flood_seconds":10}`) -> Site {
  body = "\{\"name\":{json.quote(name)},\"rule\":{rule}}"
  staff_site(admin().post("/admin/plants", body).int_at("id"), name)
}

pub fn staff_site(id: Int, name: Str) -> Site {
  Site {
    id,
    path: "/plants/{id}",
    field: enrol(id, "{name} field", :field).client,
    operator: enrol(id, "{name} operator", :operator, [1, 3]).client,
    supervisor: enrol(id, "{name} supervisor", :supervisor).client,
  }
}

// Defines an alarm that goes active at 100, and clears below 98.
pub fn Site.define(self, tag: Str, area: Area = 1, priority: Priority = :medium) {
  limit = json.object().put("direction", "high").put("setpoint", 100).put("deadband", 2)
  body = json.object().put("area", area).put("priority", priority).object("limit", limit).finish()
  expect @supervisor.put("{@path}/alarms/{tag}", body).status() == 200
}

pub fn Site.define_all(self, tags: Str, area: Area = 1) {
  for tag in tags.words() { @define(tag, area) }
}

// Defines alarms that have no setpoint, and so follow their `active` and `clear` events.
pub fn Site.define_plain(self, tags: Str) {
  for tag in tags.words() {
    expect @supervisor.put("{@path}/alarms/{tag}", `{"area":1,"priority":"medium"}`).status() == 200
  }
}

pub fn Site.act(self, tag: Str, action: Str) -> Reply {
  @operator.post("{@path}/alarms/{tag}/{action}", "")
}

pub fn Site.state_of(self, tag: Str) -> Text {
  @supervisor.get("{@path}/alarms/{tag}").text_at("state")
}

// 2027-03-01T08:00:00Z, which is an hour before each scene begins.
pub const origin = Moment.from_seconds(1_803_888_000)

pub data Reading is Json { tag: Text, kind: Text, at: Moment, value: F64? }
data Readings is Json { events: List<Reading> }

pub fn reading(tag: Str, after_origin: Duration, value: F64) -> Reading {
  Reading { tag, kind: "value", at: origin + after_origin, value }
}

pub fn alarm_event(tag: Str, kind: Str, after_origin: Duration) -> Reading {
  Reading { tag, kind, at: origin + after_origin, value: none }
}

// Returns a value past the setpoint for each of the words in `tags`.
pub fn trips(tags: Str, after_origin: Duration) -> List<Reading> {
  tags.words().map(tag => reading(tag, after_origin, 105))
}

pub fn Site.post_events(self, events: [Reading]) -> Reply {
  @field.post("{@path}/events", json.encode(Readings { events }))
}

pub fn Site.send(self, events: [Reading]) {
  expect @post_events(events).int_at("accepted") == events.size
}

pub fn Site.floods(self) -> Reply { @supervisor.get("{@path}/floods") }

// Returns the path of the flood that's at this place in the supervisor's list.
pub fn Site.flood_path(self, place: Int) -> Text {
  "{@path}/floods/{@floods().int_at("items.{place}.id")}"
}

// Waits until every flood that has been seen so far is latched.
pub fn wait_for_latch() { scenarios.wait(7s) }

pub fn tags_in(page: Reply) -> List<Text> {
  List.filled_by(page.int_at("items.size"), at => page.text_at("items.{at}.tag"))
}

// Sends a statement straight to the database, as another program might.
pub fn database_accepts(statement: sql.Statement) -> Bool {
  with db.Pool = db.new_pool(), db.Db = test_db.of_scene() {
    db.transaction(tx => tx.execute(statement)) catch _ { return false }
  }

  true
}
