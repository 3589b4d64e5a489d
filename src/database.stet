// The tables, and the rules that the database itself keeps.
import server/db
import server/idempotency_sql

pub type Migrations {}

// At startup the server runs any of these that it hasn't run before. To change a table, add a step
// at the end, and never edit one that has run.
pub Migrations is db.Schema {
  steps = [
    // Another app has another id, so neither starts on the other's database. Only change it if you
    // copy this project to begin a new app.
    db.app_id("1d790f99d351fb3a"),
    idempotency_sql.create_table,
    db.step(
      "create_plant",
      "create table plant (id bigserial primary key, name text not null unique)",
    ),
    db.step(
      "create_member",
      """
        create table member (
          id bigserial primary key,
          plant_id bigint not null references plant,
          name text not null,
          role text not null,
          areas bigint[] not null,
          token_hash bytea not null unique)
        """,
    ),
  ]
}
