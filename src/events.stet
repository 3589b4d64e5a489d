// Takes in the alarm events and process values that field systems post.
import error
import json { Json }
import server/db { Tx }
import server/http
import server/row_ids
import ./access { FieldSystem }
import ./alarms { Alarm }
import ./lifecycle { Event, Kind, Number, Value }
import ./tags { Tag }
import ./history { NewSignal }
import ./floods
import ./past_limits
import ./turns

pub fn add_routes(edit router: http.Router<Text>) {
  router.with(http.Options { max_body: 4 << 20, cpu: 2s }, group => {
    turns.change(edit group, "POST /plants/:plant/events", post)
  })
}

// How far a field system's clock may run ahead. An event from further on would outrank every real
// one until its time came.
const max_clock_lead = 1m

data Posted is Json { tag: Text, kind: Kind, at: Moment, value: F64? = none }
type Item = readable(Posted) | unreadable(Text)

const max_events = 10_000

// Fails with a 400 unless the body is an object with just a list of events. Each of those is left
// unparsed until it's read, so that even a repeated name in one doesn't refuse the rest.
fn read_batch(body: [u8]) -> List<Item> {
  options = json.Options { max_depth: 2, keep_deeper_raw: true, from_request: true }
  batch = json.parse_with(body, options)
  for member in batch.root().entries() {
    if member.name == "events" { continue }
    fail error.with_field(
      error.bad_request("isn't a known field", code: "unknown_name"),
      member.name,
    )
  }

  batch.at("events").list(max_items: max_events, item => read_item(item))
}

fn read_item(item: json.Node) -> Item {
  :readable(item.decode_strict<Posted>(accepts_non_finite: false) catch e {
    return :unreadable("{e.path}: {e.reason}")
  })
}

// One bad event is left out by itself, so that it can't hold up the alarms that came with it.
type Reason =
  | unreadable
  | unknown_tag
  | in_the_future
  | before_1970
  | needs_value
  | value_out_of_range

data Rejection is Json { index: Int, reason: Reason, error: Text? = none }
Rejection is row_ids.Searchable { skip error }  // It only quotes the request.

data Receipt is Json { accepted: Int, rejected: List<Rejection> }

data TaggedEvent { tag: Tag, event: Event }

fn Posted.check(self, known: Map<Text, Alarm>, now: Moment) -> TaggedEvent {
  alarm = known.get(@tag) else fail Reason.unknown_tag
  if @at > now + max_clock_lead { fail Reason.in_the_future }
  if @at < Moment.epoch() { fail Reason.before_1970 }

  // Without a value, nothing shows that an alarm has left its deadband.
  needs_value = @kind is :value or (@kind is :clear and alarm.limit() is not none)
  if needs_value and @value is none { fail Reason.needs_value }

  var event = Event { kind: @kind, at: @at }
  if @value is some(sent) {
    event.value = rounded(sent) else fail Reason.value_out_of_range
  }

  TaggedEvent { tag: alarm.tag, event }
}

// Instruments send floats, such as 98.30000305175781.
fn rounded(sent: F64) -> Value? { Value.of(try Number.from_float(sent, :half_even)) }

fn post(caller: FieldSystem, edit tx: Tx, body: http.Body) -> Receipt {
  // No flood or cached count is left behind by an activation that has appeared or gone.
  claim after history.record(_, _, _) returned changes {
    changes.is_empty() or floods.regroup_after_batch(changes: changes) called
  }

  items = read_batch(body.bytes)
  names =
    items.filter_map(item => if item is :readable(posted) { Tag.of(posted.tag) } else { none })
  stored = tx.all<Alarm>("select * from {caller.alarms()} where tag = any({names})")
  var known = Map<Text, Alarm>()
  for alarm in stored { known[alarm.tag] = alarm }

  now = Clock.now()
  var accepted = List<TaggedEvent>(), rejected = List<Rejection>()
  for index, item in items {
    match item {
      :unreadable(why) => rejected.push(Rejection { index, reason: :unreadable, error: why })
      :readable(posted) => accepted.push(posted.check(known, now) catch reason {
        rejected.push(Rejection { index, reason })
        continue
      })
    }
  }

  accepted.sort_by(tagged => tagged.event.at)
  past = past_limits.load(edit tx, caller.plant, names, since: accepted.first()?.event.at else now)
  var signals = List<NewSignal>(), events_by_tag = Map<Text, List<Event>>()
  for tagged in accepted {
    TaggedEvent { tag, event } = tagged
    limit = known[tag].limit()
    own_limit = past.limit_at(tag, event.at, limit)
    if event.signal(own_limit) is some(said) {
      signals.push(NewSignal { tag, at: event.at, is_trip: said is :trip })
    }

    // An event that the state doesn't hear may still show that its alarm went active.
    edit followed = events_by_tag.get_or_insert(tag, [])
    if event.for_state(own_limit, limit) is some(heard) { followed.push(heard) }
  }

  changes = history.record(edit tx, caller.plant, signals)
  newest_by_tag = changes.newest_by_tag()
  for tag, events in events_by_tag {
    alarms.apply_events(caller, edit tx, known[tag], events, newest_by_tag.get(tag))
  }

  if not changes.is_empty() { floods.regroup_after_batch(edit tx, caller.plant, changes) }

  Receipt { accepted: accepted.size, rejected }
}
