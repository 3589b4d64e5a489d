// Helpers for the tests that run the real server beside an empty database, on a simulated network
// and clock.
import json
import keys { FakeKeys }
import server/db { Schema }
import server/scenarios { TestClient, as_user }
import server/test_db
import ./database
import ./main
import ./access { Area, Role }

const admin_token: Str = "the admin's token for tests"

// The test database accepts any client, so its password is empty.
pub fn fake_keys() -> FakeKeys {
  FakeKeys.with_keys([("DATABASE_URL", "".bytes), ("ADMIN_TOKEN", admin_token.bytes)])
}

pub fn with_server(scene: fn()) { test_db.run(main.main, database.Migrations.steps, scene) }

pub fn with_token(name: Str, token: Str) -> TestClient {
  as_user(name).with_header("authorization", "Bearer {token}")
}

pub fn admin() -> TestClient { with_token("admin", admin_token) }

pub data Person { id: Int, client: TestClient }

pub fn enrol(plant_id: Int, name: Str, role: Role, areas: [Area] = []) -> Person {
  body = json.object()
    .put("plant_id", plant_id)
    .put("name", name)
    .put("role", role)
    .put("areas", areas)
    .finish()
  reply = admin().post("/admin/members", body)
  Person { id: reply.int_at("id"), client: with_token(name, reply.text_at("token")) }
}

// A plant with a member in each role. Its operator covers areas 1 and 3.
pub data Site {
  id: Int,
  path: Text,
  field: TestClient,
  operator: TestClient,
  supervisor: TestClient,
}

pub fn add_site(name: Str = "North") -> Site {
  id = admin().post("/admin/plants", json.object().put("name", name).finish()).int_at("id")
  Site {
    id,
    path: "/plants/{id}",
    field: enrol(id, "{name} field", :field).client,
    operator: enrol(id, "{name} operator", :operator, [1, 3]).client,
    supervisor: enrol(id, "{name} supervisor", :supervisor).client,
  }
}
