// Who is calling, and which rows they may reach. A statement takes each table from one of these
// functions, and the library adds the plant's condition, so a handler can't forget it.

import keys
import sql
import server/auth
import server/http { Staff }
import server/row_ids
import server/tables

// ## Callers

// The library's role for the admin, who sets up plants and belongs to none.
pub const admin_rank = 1

pub fn sign_in(request: http.SignInRequest, admin_token: keys.Key) -> auth.SignIn<Text> {
  proof = auth.verify_key("ADMIN_TOKEN", request.bearer(), admin_token) catch e {
    return auth.key_unavailable(e)
  }

  auth.by_proof(proof, admin_rank)
}

// ## Tables

pub type Plant {}
pub Plant is auth.TenantKind { name = "plant" }

pub type Plants {}

Plants is tables.OfTenant {
  Tenant = Plant
  name = "plant"
  tenant_column = "id"
}

pub Plants is row_ids.Table {
  Key = Int
  fn column() -> row_ids.Column { Plants.whole().ids_in("id") }
}

pub fn all_plants(admin: Staff<Text>) -> sql.Writable<Plants, sql.Everyone> {
  Plants.whole().for_staff(admin)
}
