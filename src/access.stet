// Who is calling, and which rows they may reach. A statement takes each table from one of these
// functions, and the library adds the plant's condition, so a handler can't forget it.

import error
import json { Json }
import keys
import sql { Row }
import server/auth
import server/db { Tx }
import server/http { SignedIn, Staff }
import server/owned
import server/row_ids
import server/tables
import server/verbs
import ./lines { Lines }

// ## Callers

// The library's roles. The admin sets up plants, and belongs to none.
const member_rank = 0
pub const admin_rank = 1

// No member has this id, since theirs count from 1.
const admin_id: Str = "0"

// The admin's token is a setting. A member's is stored, as its hash.
pub fn sign_in(request: http.SignInRequest, admin_token: keys.Key) -> auth.SignIn<Text> {
  proof = auth.verify_key("ADMIN_TOKEN", request.bearer(), admin_token) catch e {
    return auth.key_unavailable(e)
  }

  if proof is not none {
    return auth.by_proof_lookup(proof, _ => :found(copy admin_id, admin_rank))
  }

  if request.without_body().method is "GET" | "HEAD" { return sign_in_member(request) }
  lines.while_arriving(() => sign_in_member(request))
}

fn sign_in_member(request: http.SignInRequest) -> auth.SignIn<Text> {
  auth.by_hash(request.bearer(), hash => {
    owner = Members.whole().find_by_token<TokenOwner>("token_hash", hash) else return :unknown

    // A write can then join its line without another wait. A member never changes plant.
    Lines.note_member("{owner.id}", "{owner.plant_id}")
    :found("{owner.id}", member_rank)
  })
}

data TokenOwner is Row { id: Int, plant_id: Int }

pub type Role = field | operator | supervisor
pub Role is Json
pub Role is Row

pub type Area = Int where 0 <= it <= 1_000_000

// The areas that someone may see.
pub type Coverage = every_area | only(List<Area>)
pub Coverage is Json

pub fn Coverage.includes(self, area: Area) -> Bool {
  match self {
    :every_area => true
    :only(areas) => areas.has(area)
  }
}

data InPlant { plant: Text }
data Membership is Row { name: Text, role: Role }

// Fails with 404 for another plant's member, and with 403 for one in another role. In a change it
// also locks the plant, so a plant's writes take turns, and what one has read stays true.
fn admit_as(
  roles: [Role],
  edit tx: Tx,
  by: SignedIn<Text>,
  given: InPlant,
) -> (Tenant, Membership) {
  (plant, found) = Members.admit_in(edit tx, by.owner(), given.plant)
  if not roles.has(found.role) { fail error.forbidden() }
  (plant, found)
}

// An operator, or a supervisor, who covers every area.
pub check ControlRoom { pub readonly plant: Tenant, pub readonly coverage: Coverage }

pub ControlRoom is verbs.Caller<Text> {
  checks = ["member", "not field"]

  fn admit(take by: SignedIn<Text>, given: InPlant, edit tx: Tx) -> ControlRoom {
    (plant, member) = admit_as([:operator, :supervisor], edit tx, by, given)
    if member.role is :supervisor { return ControlRoom { plant, coverage: :every_area } }

    areas = tx.all<Area>("""
      select distinct unnest(areas) from {Members.readable(plant)} where id = {by.id}::int8
      order by 1
      """)
    ControlRoom { plant, coverage: :only(areas) }
  }
}

pub check Supervisor { pub readonly plant: Tenant, pub readonly name: Text }

pub Supervisor is verbs.Caller<Text> {
  checks = ["member", "not field", "not operator"]

  fn admit(take by: SignedIn<Text>, given: InPlant, edit tx: Tx) -> Supervisor {
    (plant, member) = admit_as([:supervisor], edit tx, by, given)
    Supervisor { plant, name: member.name }
  }
}

pub check FieldSystem { pub readonly plant: Tenant }

pub FieldSystem is verbs.Caller<Text> {
  checks = ["member", "not operator", "not supervisor"]

  fn admit(take by: SignedIn<Text>, given: InPlant, edit tx: Tx) -> FieldSystem {
    FieldSystem { plant: admit_as([:field], edit tx, by, given).0 }
  }
}

pub trait PlantMember: verbs.Caller<Text> {
  tenant(self) -> Tenant uses nothing
  member_id(by: Self.By) -> Text uses nothing
}

pub ControlRoom is PlantMember {
  fn tenant(self) -> Tenant { @plant }
  fn member_id(by: SignedIn<Text>) -> Text { by.id }
}

pub Supervisor is PlantMember {
  fn tenant(self) -> Tenant { @plant }
  fn member_id(by: SignedIn<Text>) -> Text { by.id }
}

pub FieldSystem is PlantMember {
  fn tenant(self) -> Tenant { @plant }
  fn member_id(by: SignedIn<Text>) -> Text { by.id }
}

// ## Plants and their members

pub type Plant {}
pub Plant is auth.TenantKind { name = "plant" }
pub type Tenant = owned.TenantOf<Plant>

pub type Plants {}

Plants is tables.OfTenant {
  Tenant = Plant
  name = "plant"
  tenant_column = "id"
}

pub Plants is row_ids.Table {
  Key = Int
  fn column() -> row_ids.Column { Plants.whole().ids_in("id") }
}

pub type Members {}

Members is tables.OfTenant {
  Tenant = Plant
  name = "member"
  tenant_column = "plant_id"
}

Members is tables.Admits {
  Row = Membership
  member_column = "id"
}

pub fn all_plants(admin: Staff<Text>) -> sql.Writable<Plants, sql.Everyone> {
  Plants.whole().for_staff(admin)
}

pub fn all_members(admin: Staff<Text>) -> sql.Writable<Members, sql.Everyone> {
  Members.whole().for_staff(admin)
}

pub fn row_of(plant: Tenant) -> sql.Rows<Plants> { Plants.readable(plant) }

// Alarms, floods and periods have random ids, since the gaps between counted ones would tell an
// operator what other areas hold. JavaScript can read a number of this size exactly.
pub fn random_id() -> Int { 1 + Random.below((1 << 53) - 1) }

// ## Alarms

pub type Alarms {}

Alarms is tables.OfTenant {
  Tenant = Plant
  name = "alarm"
  tenant_column = "plant_id"
}

pub Alarms is row_ids.Table {
  Key = Int
  fn column() -> row_ids.Column { Alarms.whole().ids_in("id") }
}

pub fn Supervisor.alarms(self) -> sql.Writable<Alarms> { Alarms.writable(@plant) }

pub fn FieldSystem.alarms(self) -> sql.Writable<Alarms> { Alarms.writable(@plant) }

pub fn ControlRoom.alarms(self) -> sql.Writable<Alarms> {
  match @coverage {
    :every_area => Alarms.writable(@plant)
    :only(areas) => Alarms.writable(@plant).where("area = any({areas})")
  }
}

// ## Nuisance periods

pub type Periods {}

Periods is tables.OfTenant {
  Tenant = Plant
  name = "nuisance_period"
  tenant_column = "plant_id"
  mentions = ["tag"]
}

pub Periods is row_ids.Table {
  Key = Int
  fn column() -> row_ids.Column { Periods.whole().ids_in("id") }
}

pub fn Supervisor.periods(self) -> sql.Writable<Periods> { Periods.writable(@plant) }

// `offset 0` has Postgres look each alarm up in the index, whatever its statistics say.
pub fn ControlRoom.periods(self) -> sql.Rows<Periods> {
  Periods.readable(@plant)
    .where("exists (select 1 from {@alarms()} where alarm.tag = nuisance_period.tag offset 0)")
}

// ## History and floods
// A flood is the whole plant's, so these functions don't look at areas. package.stet says which
// modules may call them.

pub type Signals {}

Signals is tables.OfTenant {
  Tenant = Plant
  name = "signal"
  tenant_column = "plant_id"
  mentions = ["tag"]
}

pub type PastLimits {}

PastLimits is tables.OfTenant {
  Tenant = Plant
  name = "past_limit"
  tenant_column = "plant_id"
  mentions = ["tag"]
}

pub type Floods {}

Floods is tables.OfTenant {
  Tenant = Plant
  name = "flood"
  tenant_column = "plant_id"
  mentions = ["first_tag"]
}

pub fn alarms_of(plant: Tenant) -> sql.Rows<Alarms> { Alarms.readable(plant) }

pub fn signals_of(plant: Tenant) -> sql.Writable<Signals> { Signals.writable(plant) }

pub fn past_limits_of(plant: Tenant) -> sql.Writable<PastLimits> { PastLimits.writable(plant) }

pub fn periods_of(plant: Tenant) -> sql.Rows<Periods> { Periods.readable(plant) }

pub fn floods_of(plant: Tenant) -> sql.Writable<Floods> { Floods.writable(plant) }

pub fn waiting_floods() -> owned.Due<Floods, Plant> {
  Floods.whole().due_when("latch_at is not null")
}

// ## Saved searches

pub type Searches {}

Searches is tables.OfTenant {
  Tenant = Plant
  name = "search"
  tenant_column = "plant_id"
}

pub Searches is row_ids.Table {
  Key = Int
  fn column() -> row_ids.Column { Searches.whole().ids_in("id") }
}

pub fn Supervisor.searches(self) -> sql.Writable<Searches> { Searches.writable(@plant) }

pub fn ControlRoom.searches(self) -> sql.Rows<Searches> { Searches.readable(@plant) }

// ## Copies of the server

pub type Copies {}
Copies is tables.Shared { name = "server_copy" }

pub fn copies() -> sql.Writable<Copies, sql.Everyone> { Copies.rows() }
