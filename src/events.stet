// Takes in the alarm events and process values that field systems post.
import json { Json }
import server/db { Tx }
import server/http
import ./access { FieldSystem }
import ./alarms { Alarm }
import ./batches { Rejection, TaggedEvent }
import ./lifecycle { Event, Signal }
import ./tags { Tag }
import ./history { NewSignal }
import ./floods
import ./past_limits
import ./turns

pub fn add_routes(edit router: http.Router<Text>) {
  router.with(http.Options { max_body: 4 << 20, cpu: 2s }, group => {
    turns.change(edit group, "POST /plants/:plant/events", post)
  })
}

data Receipt is Json { accepted: Int, rejected: List<Rejection> }

fn post(caller: FieldSystem, edit tx: Tx, body: http.Body) -> Receipt {
  // No flood or cached count is left behind by an activation that has appeared or gone.
  claim after history.record(_, _, _) returned changes {
    changes.is_empty() or floods.regroup_after_batch(changes: changes) called
  }

  batch = batches.parse(body.bytes)
  known = load_alarms(caller, edit tx, batch.tags())
  checked = batch.check(known, Clock.now())
  judged = judge(caller, edit tx, known, checked.accepted)

  changes = history.record(edit tx, caller.plant, judged.filter_map(one => one.new_signal()))
  move_states(caller, edit tx, known, judged, changes)
  if not changes.is_empty() { floods.regroup_after_batch(edit tx, caller.plant, changes) }

  Receipt { accepted: checked.accepted.size, rejected: checked.rejected }
}

fn load_alarms(caller: FieldSystem, edit tx: Tx, names: [Tag]) -> Map<Text, Alarm> {
  var known = Map<Text, Alarm>()
  for alarm in take tx.all<Alarm>("select * from {caller.alarms()} where tag = any({names})") {
    known[alarm.tag] = alarm
  }

  known
}

// What an event means to its alarm's history, and to its state. Either may take no notice of it.
data Judged { tag: Tag, at: Moment, for_history: Signal?, for_state: Event? }

// Judges each event by the limit that its alarm had at its time. `accepted` is oldest first.
fn judge(
  caller: FieldSystem,
  edit tx: Tx,
  known: Map<Text, Alarm>,
  accepted: [TaggedEvent],
) -> List<Judged> {
  oldest = accepted.first() else return []
  names = known.map((_, alarm) => copy alarm.tag)
  past = past_limits.load(edit tx, caller.plant, names, since: oldest.event.at)
  accepted.map(tagged => {
    TaggedEvent { tag, event } = tagged
    limit = known[tag].limit()
    own_limit = past.limit_at(tag, event.at, limit)
    Judged {
      tag,
      at: event.at,
      for_history: event.signal(own_limit),
      for_state: event.for_state(own_limit, limit),
    }
  })
}

fn Judged.new_signal(self) -> NewSignal? {
  NewSignal { tag: @tag, at: @at, is_trip: (try @for_history) is :trip }
}

// This goes through every alarm that has an event, even if its state hears none of them, since the
// history may still show that it went active.
fn move_states(
  caller: FieldSystem,
  edit tx: Tx,
  known: Map<Text, Alarm>,
  judged: [Judged],
  changes: history.Changes,
) {
  newest_by_tag = changes.newest_by_tag()
  for tag, own in judged.group_by(one => Text(one.tag)) {
    heard = own.filter_map(one => one.for_state)
    alarms.apply_events(caller, edit tx, known[tag], heard, newest_by_tag.get(tag))
  }
}
