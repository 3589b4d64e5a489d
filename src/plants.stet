// Plants and their members, which the admin sets up.
import error
import json { Json }
import sql { Row }
import server/auth
import server/db { Page, Tx }
import server/http { Created, Staff }
import server/owned
import server/row
import server/row_ids { Id }
import server/verbs { Verbs }
import ./access { Area, ControlRoom, Plants, Role }

pub fn add_routes(edit router: http.Router<Text>) {
  router.change("POST /admin/plants", add_plant)
  router.read("GET /admin/plants", list_plants)
  router.read("GET /admin/members", list_members)
  router.change("PUT /admin/members/:id/duty", set_duty)
  router.change("DELETE /admin/members/:id", remove_member)

  // A token is never stored, so a retry can't be sent the same one again.
  router.change("POST /admin/members", add_member)
  router.change("POST /admin/members/:id/token", replace_token, key: :ignored)

  router.query("GET /plants/:plant", show_plant)
}

pub type Name = Text where 1 <= it.char_count() <= 100

// A list's `after` and `limit`, from the query string.
pub type Paging = owned.Wanted<100>

type AlarmCount = Int where 2 <= it <= 10_000
type Seconds = Int where 1 <= it <= 3600

// A flood is `flood_alarms` distinct alarms within `flood_seconds`. Its first-out is latched
// `latch_seconds` after it's first seen, which gives the events that tie with it time to arrive.
pub data FloodRule is Json, Row {
  flood_alarms: AlarmCount = 10,
  flood_seconds: Seconds = 60,
  latch_seconds: Seconds = 5,
}

data NewPlant is Json { name: Name, rule: FloodRule = FloodRule {} }
data Plant is Json, Row { id: Id<Plants>, name: Text, rule: FloodRule }

fn add_plant(admin: Staff<Text>, edit tx: Tx, new: NewPlant) -> Created<Plant> {
  added = tx.execute_one<Plant>("""
    insert into {access.all_plants(admin)} (name, flood_alarms, flood_seconds, latch_seconds)
    values ({new.name}, {new.rule.flood_alarms}, {new.rule.flood_seconds}, {new.rule.latch_seconds})
    on conflict (name) do nothing returning *
    """)
  Created(added else fail error.conflict("A plant has that name already.", code: "name_taken"))
}

fn list_plants(admin: Staff<Text>, paging: Paging) -> Page<Plant> {
  db.page<Plant>(access.all_plants(admin), "id", paging.page())
}

fn show_plant(caller: ControlRoom, edit tx: Tx) -> Plant {
  row.required(tx.one<Plant>("select * from {access.row_of(caller.plant)}"))
}

type Areas = List<Area> where it.size <= 1000

data NewMember is Json { plant_id: Int, name: Name, role: Role, areas: Areas = [] }
data Duty is Json { role: Role, areas: Areas = [] }
data Member is Json, Row { id: Int, plant_id: Int, name: Text, role: Role, areas: List<Int> }

// Areas would look like a limit on any other role, and wouldn't be one.
fn check_areas(role: Role, areas: [Area]) {
  error.check(role is :operator or areas.is_empty(), "Only an operator has areas.")
}

fn add_member(admin: Staff<Text>, edit tx: Tx, new: NewMember) -> http.Response {
  check_areas(new.role, new.areas)
  _ = error.found(tx.find<Plant>(access.all_plants(admin), new.plant_id))

  token = auth.new_token()
  added = row.required(tx.execute_one<Member>("""
    insert into {access.all_members(admin)} (plant_id, name, role, areas, token_hash)
    values ({new.plant_id}, {new.name}, {new.role}, {new.areas}::int8[], {token.hash}) returning *
    """))
  http.json(201, json.encode(added)).with_token("token", token)
}

fn list_members(admin: Staff<Text>, paging: Paging) -> Page<Member> {
  db.page<Member>(access.all_members(admin), "id", paging.page())
}

fn set_duty(admin: Staff<Text>, edit tx: Tx, id: Int, duty: Duty) {
  check_areas(duty.role, duty.areas)
  tx.must_change("""
    update {access.all_members(admin)} set role = {duty.role}, areas = {duty.areas}::int8[]
    where id = {id}
    """)
}

// The member's last token stops working.
fn replace_token(admin: Staff<Text>, edit tx: Tx, id: Int) -> http.Response {
  token = auth.new_token()
  tx.must_change("update {access.all_members(admin)} set token_hash = {token.hash} where id = {id}")
  http.json_with_token(201, "token", token)
}

fn remove_member(admin: Staff<Text>, edit tx: Tx, id: Int) {
  tx.must_change("delete from {access.all_members(admin)} where id = {id}")
}
