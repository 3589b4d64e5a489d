// Searches that supervisors save, and that the control room runs against the alarm list.
import error
import filters
import json { Json }
import sql { Row }
import server/db { Page, Tx }
import server/db_query { column }
import server/http { Created }
import server/row_ids { Id }
import server/verbs { Verbs }
import ./access { Alarms, ControlRoom, Searches, Supervisor }
import ./alarms { Alarm, AlarmView }
import ./plants { Name, Paging }
import ./search_text
import ./turns

pub fn add_routes(edit router: http.Router<Text>) {
  turns.change(edit router, "POST /plants/:plant/searches", save)
  turns.change(edit router, "DELETE /plants/:plant/searches/:id", remove)
  router.query("GET /plants/:plant/searches", list)
  router.query("GET /plants/:plant/searches/:id/alarms", run)
}

// Describes the alarms that a search can reach, which are only those in `rows`.
fn alarm_table(rows: sql.Rows<Alarms>) -> db_query.Table {
  db_query.table(
    rows,
    fields: [
      column("id", :int),
      column("tag", :text),
      column("description", :text),
      column("area", :int),
      column("priority", :text),
      column("direction", :text),
      column("setpoint", :decimal),
      column("deadband", :decimal),
      column("state", :text),
      column("value", :decimal),
      column("value_at", :time),
      column("tripped_at", :time),
      column("normal_at", :time),
    ],
    rule: filters.everything(),
    key: ["tag"],
  )
}

type QueryText = Text where 1 <= it.char_count() <= 2000

data NewSearch is Json { name: Name, query: QueryText }
data Search is Json, Row { id: Id<Searches>, name: Text, query: Text }

fn save(caller: Supervisor, edit tx: Tx, new: NewSearch) -> Created<Search> {
  // A mistake is reported now, and not to an operator in the middle of a flood.
  rows = caller.alarms().read_only()
  _ = db_query.build("alarms", search_text.parse(new.query), [], _ => alarm_table(rows))

  added = tx.execute_one<Search>("""
    insert into {caller.searches()} (name, query) values ({new.name}, {new.query})
    on conflict (name) do nothing returning *
    """)
  Created(added else fail error.conflict("A search has that name already.", code: "name_taken"))
}

fn remove(caller: Supervisor, edit tx: Tx, id: Int) {
  tx.must_change("delete from {caller.searches()} where id = {id}")
}

fn list(caller: ControlRoom, edit tx: Tx, paging: Paging) -> Page<Search> {
  tx.page<Search>(caller.searches(), "id", paging.page())
}

data Found is Row { tag: Text }

// The areas are those of whoever runs the search, and not of whoever saved it.
fn run(caller: ControlRoom, edit tx: Tx, id: Int, paging: Paging) -> Page<AlarmView> {
  search = error.found(tx.find<Search>(caller.searches(), id))
  rows = caller.alarms().read_only()
  query =
    db_query.build("alarms", search_text.parse_saved(search.query), [], _ => alarm_table(rows))

  // A query only reads the fields that a search can name, and an Alarm has more.
  page = query.page_in<Found>(edit tx, paging.page())
  tags = page.items.map(found => found.tag)
  items = tx.all<Alarm>("select * from {rows} where tag = any({tags}) order by tag")
  alarms.view_page(Page { items, next: page.next })
}
