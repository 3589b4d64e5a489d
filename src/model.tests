// A plain model of one plant, written from SPEC.md and NOTES.md. It keeps every event, works each
// answer out afresh, and calls none of the server's code.
import json { Json }

pub type Number = Decimal(6)

pub type Direction = high | low
pub type Priority = critical | high | medium | low
pub type Kind = active | clear | value
pub type State = unacknowledged | acknowledged | shelved | cleared
pub type Action = acknowledge | shelve | unshelve

pub data Limit { direction: Direction, setpoint: Number, deadband: Number }
pub data Definition is Json { area: Int, priority: Priority, limit: Limit? }
pub data Event is Json { tag: Text, kind: Kind, at: Moment, value: Number? }

// ## Alarms

type Meaning = trip | normal | neither

// An event means what it did under the limit that its alarm had when it arrived.
data Heard { at: Moment, value: Number?, meaning: Meaning }

data Alarm { tag: Text, definition: Definition, state: State = :cleared, heard: List<Heard> = [] }

fn Limit.meaning_of(self, value: Number) -> Meaning {
  past_setpoint = if @direction is :high { value - @setpoint } else { @setpoint - value }
  if past_setpoint >= 0 { :trip } else if -past_setpoint <= @deadband { :neither } else { :normal }
}

// Returns none if the event is rejected.
fn Alarm.meaning_of(self, event: Event) -> Meaning? {
  match (event.kind, @definition.limit, event.value) {
    (:active, _, _) => :trip
    (:clear, none, _) => :normal
    (_, _, none) => none
    (:value, none, _) => :neither
    (_, some(limit), some(value)) => limit.meaning_of(value)
  }
}

fn Alarm.times_of(self, meaning: Meaning) -> List<Moment> {
  @heard.filter(one => one.meaning == meaning).map(one => one.at)
}

fn Alarm.latest_reading(self) -> Heard? {
  @heard.filter(one => one.value is not none).sorted_by(one => one.at).last()
}

fn Alarm.is_normal(self) -> Bool {
  is_every_trip_over = @times_of(:trip).all(trip => @times_of(:normal).any(normal => normal > trip))
  limit = @definition.limit else return is_every_trip_over
  is_every_trip_over
    and @latest_reading()?.value is some(value)
    and limit.meaning_of(value) is :normal
}

fn Alarm.hear(edit self, event: Event, meaning: Meaning) {
  @heard.push(Heard { at: event.at, value: event.value, meaning })
  match (meaning, @state) {
    (:trip, :cleared) if @times_of(:normal).all(at => at <= event.at) => @state = :unacknowledged
    (:normal, :unacknowledged | :acknowledged) if @is_normal() => @state = :cleared
    else => {}
  }
}

// ## The plant

pub data Plant { alarms: List<Alarm> = [] }

pub fn Plant.define(edit self, tag: Str, definition: Definition) {
  if edit @alarms.first_where(alarm => alarm.tag == tag) is some(alarm) {
    alarm.definition = definition
  } else {
    @alarms.push(Alarm { tag, definition })
  }
}

// Returns how many were accepted.
pub fn Plant.post(edit self, events: [Event]) -> Int {
  var accepted = 0
  for event in events.sorted_by(event => event.at) {
    edit alarm = @alarms.first_where(alarm => alarm.tag == event.tag) else continue
    alarm.hear(event, alarm.meaning_of(event) else continue)
    accepted += 1
  }

  accepted
}

// Returns the HTTP status.
pub fn Plant.act(edit self, areas: [Int], tag: Str, action: Action) -> Int {
  edit alarm = @alarms.first_where(alarm => alarm.tag == tag) else return 404
  if not areas.has(alarm.definition.area) { return 404 }
  alarm.state = match (alarm.state, action) {
    (:unacknowledged, :acknowledge) => :acknowledged
    (:unacknowledged | :acknowledged, :shelve) => :shelved
    (:shelved, :unshelve) => if alarm.is_normal() { :cleared } else { :unacknowledged }
    else => return 409
  }

  200
}

pub data AlarmShown is Json {
  tag: Text,
  area: Int,
  priority: Priority,
  limit: Limit?,
  state: State,
  value: Number?,
  value_at: Moment?,
}

pub fn Plant.alarms_shown(self, areas: [Int]) -> List<AlarmShown> {
  @alarms
    .filter(alarm => areas.has(alarm.definition.area))
    .sorted_by(alarm => alarm.tag[..])
    .map(alarm => AlarmShown {
      tag: alarm.tag,
      area: alarm.definition.area,
      priority: alarm.definition.priority,
      limit: alarm.definition.limit,
      state: alarm.state,
      value: alarm.latest_reading()?.value,
      value_at: alarm.latest_reading()?.at,
    })
}
