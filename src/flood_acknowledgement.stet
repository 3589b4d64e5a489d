// Acknowledges all of a flood's alarms in one request.
import error
import json { Json }
import sql { Row }
import server/db { Tx }
import server/http
import server/row_ids
import ./access { ControlRoom }
import ./alarms { Alarm }
import ./grouping { Span }
import ./tags { Tag }
import ./history
import ./planner
import ./summaries
import ./turns

pub fn add_routes(edit router: http.Router<Text>) {
  // This saves as many alarms as a batch of events does.
  router.with(http.Options { cpu: 2s }, group => {
    turns.change(edit group, "POST /plants/:plant/floods/:id/acknowledge", acknowledge_flood)
  })
}

data FloodAlarm is Row { alarm: Alarm, newest_activation: Moment, newest_trip: Moment }

data Acknowledged is Json { acknowledged: List<Tag> }
Acknowledged is row_ids.Searchable { skip acknowledged }  // Alarms can't be deleted.

data NoFields is Json {}

fn check_is_empty(body: http.Body) {
  if body.bytes.is_empty() { return }
  _ = json.decode_strict<NoFields>(body.bytes) catch _ {
    fail error.bad_request("The body has to be empty, or an empty JSON object.")
  }
}

fn acknowledge_flood(caller: ControlRoom, edit tx: Tx, id: Int, body: http.Body) -> Acknowledged {
  // It saves nothing but acknowledgements, and the reply lists just the alarms that it saved.
  claim before Alarm.save_status(alarm, _, _, status) {
    alarm.status.state is :unacknowledged and status.state is :acknowledged
  }

  claim if succeeds {
    result.acknowledged.size == Alarm.save_status.calls.size
      and every Alarm.save_status(alarm, _, _, _) returned _ { result.acknowledged.has(alarm.tag) }
  }

  // Someone who sends a body may think that it picks out some of the alarms.
  check_is_empty(body)

  (span, in_flood) = planner.with_fresh_plans(edit tx, same => {
    seen = summaries.span_of(caller, edit same, id)
    (seen, alarms_within(caller, edit same, seen))
  })

  var acknowledged = List<Tag>()
  for found in in_flood {
    var alarm = copy found.alarm, status = copy found.alarm.status
    if status.acknowledge_within(span, found.newest_activation, found.newest_trip) {
      alarm.save_status(edit tx, caller.alarms(), status)
      acknowledged.push(alarm.tag)
    }
  }

  Acknowledged { acknowledged }
}

// Returns the caller's alarms that went active within `span`, in order of tag.
fn alarms_within(caller: ControlRoom, edit tx: Tx, span: Span) -> List<FloodAlarm> {
  // `offset 0` has Postgres look each alarm up in the index, whatever its statistics say.
  tx.all<FloodAlarm>("""
    select alarm.*, active.newest_activation, active.newest_trip
    from {history.active_within(caller.plant, span)} active
      cross join lateral (
        select * from {caller.alarms()} where alarm.tag = active.tag offset 0) alarm
    order by alarm.tag
    """)
}
