// Flood summaries, which are rebuilt from the history.
import error
import json { Json }
import sql { Row }
import server/db { Page, Tx }
import server/http
import server/verbs { Verbs }
import ./access { ControlRoom, Coverage, Floods, Tenant }
import ./plants { Paging }

pub fn add_routes(edit router: http.Router<Text>) {
  router.query("GET /plants/:plant/floods", list)
  router.query("GET /plants/:plant/floods/:id", show)
}

// Counts are the whole plant's, whoever is asking.
data Summary { id: Int, started_at: Moment, ends_at: Moment, alarm_count: Int }

Summary is Json { writes_null = true }

// An operator sees the floods in which an alarm in one of their areas went active.
fn visible_floods(plant: Tenant, coverage: Coverage) -> sql.Rows<Floods> {
  floods = access.floods_of(plant).read_only()
  :only(areas) = coverage else return floods
  floods.where("""
    exists (
      select 1 from {access.signals_of(plant)} join {access.alarms_of(plant)} on alarm.tag = signal.tag
      where signal.went_active and signal.at >= flood.starts_at and signal.at < flood.ends_at
        and alarm.area = any({areas}))
    """)
}

data FloodKey is Row { id: Int, starts_at: Moment }
data Tally is Row { id: Int, starts_at: Moment, ends_at: Moment, alarm_count: Int }

// Returns them newest first.
fn summarize(edit tx: Tx, plant: Tenant, ids: [Int]) -> List<Summary> {
  tallies = tx.all<Tally>("""
    select flood.id, flood.starts_at, flood.ends_at, counted.alarm_count
    from {access.floods_of(plant)}
      cross join lateral (
        select count(distinct signal.tag) as alarm_count
        from {access.signals_of(plant)}
        where signal.went_active and signal.at >= flood.starts_at and signal.at < flood.ends_at
      ) counted
    where flood.id = any({ids})
    order by flood.starts_at desc
    """)
  tallies.map(tally => tally.summary())
}

fn Tally.summary(self) -> Summary {
  Summary { id: @id, started_at: @starts_at, ends_at: @ends_at, alarm_count: @alarm_count }
}

fn list(caller: ControlRoom, edit tx: Tx, paging: Paging) -> Page<Summary> {
  floods = visible_floods(caller.plant, caller.coverage)
  page = tx.page<FloodKey>(floods, "starts_at desc, id desc", paging.page())
  Page { items: summarize(edit tx, caller.plant, page.items.map(key => key.id)), next: page.next }
}

fn show(caller: ControlRoom, edit tx: Tx, id: Int) -> Summary {
  key = error.found(tx.find<FloodKey>(visible_floods(caller.plant, caller.coverage), id))
  summarize(edit tx, caller.plant, [key.id])[0]
}
