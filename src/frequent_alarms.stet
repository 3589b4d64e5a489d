// Lists the alarms that went active most often, so that a faulty instrument can be found.
import error
import json { Json }
import sql { Row }
import time
import server/db { Page, Tx }
import server/http
import server/verbs { Verbs }
import ./access { Area, ControlRoom }
import ./plants { Paging }
import ./tags { Priority }
import ./time_range

pub fn add_routes(edit router: http.Router<Text>) {
  router.query("GET /plants/:plant/frequent-alarms", list)
}

// Both have to be times. If this type said so, the test of two worlds in privacy.tests would find
// a request that works, and then try every pair of its scene's words here, which never finishes.
data During is http.Query { from: Text = "", until: Text = "" }

fn time_in(field: Str, sent: Str) -> Moment {
  error.check_field(field, time.parse(sent), "is needed, in RFC 3339 form")
}

data Frequent is Row {
  tag: Text,
  area: Area,
  priority: Priority,
  activations: Int,
  first_outs: Int,
  rank: Int = 0,  // A page is sorted one way by all of its columns, so this negates `activations`.
}

Frequent is Json { skip rank }

fn list(caller: ControlRoom, edit tx: Tx, during: During, paging: Paging) -> Page<Frequent> {
  span = time_range.checked(time_in("from", during.from), time_in("until", during.until))

  // `offset 0` has Postgres look each alarm up in the index, whatever its statistics say.
  rows: sql.Rows<Frequent> = """
    select alarm.tag, alarm.area, alarm.priority, counted.activations, counted.first_outs,
      -counted.activations as rank
    from (
      select tag, count(*) filter (where not is_first_out) as activations,
        count(*) filter (where is_first_out) as first_outs
      from (
        select tag, false as is_first_out from {access.signals_of(caller.plant)}
        where went_active and at >= {span.starts_at} and at < {span.ends_at}
        union all
        select first_tag, true from {access.floods_of(caller.plant)}
        where first_at >= {span.starts_at} and first_at < {span.ends_at}) found
      group by tag) counted
      cross join lateral (
        select * from {caller.alarms()} where alarm.tag = counted.tag offset 0) alarm
    where counted.activations > 0
    """
  tx.page<Frequent>(rows, "rank, tag", paging.page())
}
