// A plain model of one plant, written from SPEC.md and NOTES.md. It keeps every event, works each
// answer out afresh, and calls none of the server's code.
import json { Json }

pub type Number = Decimal(6)

pub type Direction = high | low
pub type Priority = critical | high | medium | low
pub type Kind = active | clear | value
pub type State = unacknowledged | acknowledged | shelved | cleared
pub type Action = acknowledge | shelve | unshelve

pub data Limit { direction: Direction, setpoint: Number, deadband: Number }
pub data Definition { area: Int, priority: Priority, limit: Limit? }
pub Definition is Json { writes_null = true }
pub data Event is Json { tag: Text, kind: Kind, at: Moment, value: Number? }

// ## Alarms

type Meaning = trip | normal | neither

data Heard { at: Moment, value: Number?, meaning: Meaning, limit: Limit? }

// `history` has every event that was accepted, and `heard` has those that its state has followed.
data Alarm {
  tag: Text,
  definition: Definition,
  state: State = :cleared,
  history: List<Heard> = [],
  heard: List<Heard> = [],
  acknowledged_trips: List<Moment> = [],
}

fn Limit.meaning_of(self, value: Number) -> Meaning {
  past_setpoint = if @direction is :high { value - @setpoint } else { @setpoint - value }
  if past_setpoint >= 0 { :trip } else if -past_setpoint <= @deadband { :neither } else { :normal }
}

// Returns none if the event lacks a value that it needs.
fn Event.meaning_under(self, limit: Limit?) -> Meaning? {
  match (@kind, limit, @value) {
    (:active, _, _) => :trip
    (:clear, none, _) => :normal
    (_, _, none) => none
    (:value, none, _) => :neither
    (_, some(bounds), some(value)) => bounds.meaning_of(value)
  }
}

// An event is judged by the limit that the alarm had when it first got one as new as that.
fn Alarm.limit_at(self, at: Moment) -> Limit? {
  first = @history.first_where(one => one.at >= at) else return @definition.limit
  first.limit
}

fn times_of(events: [Heard], meaning: Meaning) -> List<Moment> {
  events.filter(one => one.meaning == meaning).map(one => one.at)
}

fn Alarm.latest_reading(self) -> Heard? {
  @heard.filter(one => one.value is not none).sorted_by(one => one.at).last()
}

fn Alarm.is_normal(self) -> Bool {
  is_every_trip_over =
    times_of(@heard, :trip).all(trip => times_of(@heard, :normal).any(normal => normal > trip))
  limit = @definition.limit else return is_every_trip_over
  is_every_trip_over
    and @latest_reading()?.value is some(value)
    and limit.meaning_of(value) is :normal
}

fn Alarm.hear(edit self, event: Event, meaning: Meaning) {
  limit = @limit_at(event.at)
  at_its_time = event.meaning_under(limit) else :neither
  @history.push(Heard { at: event.at, value: event.value, meaning: at_its_time, limit })
  if at_its_time is not :trip and at_its_time != meaning { return }

  @heard.push(Heard { at: event.at, value: event.value, meaning: at_its_time, limit })
  match (at_its_time, @state) {
    (:trip, :cleared) if times_of(@heard, :normal).all(at => at <= event.at) =>
      @state = :unacknowledged
    (:normal, :unacknowledged | :acknowledged) if @is_normal() => @state = :cleared
    else => {}
  }
}

// An alarm goes active at a trip, if it has returned to normal at or since each earlier one. Trips
// at one instant are one trip.
fn Alarm.activations(self) -> List<Moment> {
  (trips, normals) = (times_of(@history, :trip), times_of(@history, :normal))
  Set.of(trips)
    .keys()
    .filter(at => trips.all(other => other >= at or normals.any(normal => other <= normal <= at)))
}

fn Alarm.has_unseen_activation(self) -> Bool {
  @activations().any(at => @acknowledged_trips.all(seen => at > seen))
}

// ## The plant

pub data Rule is Json { flood_alarms: Int, flood_seconds: Int, latch_seconds: Int }

pub data Plant {
  rule: Rule,
  alarms: List<Alarm> = [],
  floods: List<Flood> = [],
  periods: List<Period> = [],
}

pub fn Plant.define(edit self, tag: Str, definition: Definition) {
  if edit @alarms.first_where(alarm => alarm.tag == tag) is some(alarm) {
    alarm.definition = definition
  } else {
    @alarms.push(Alarm { tag, definition })
  }
}

// A definition that leaves out the limit.
pub data Placing is Json { area: Int, priority: Priority }

pub fn Plant.place(edit self, tag: Str, placing: Placing) {
  limit = @alarms.first_where(alarm => alarm.tag == tag)?.definition.limit
  @define(tag, Definition { area: placing.area, priority: placing.priority, limit })
}

// Returns how many were accepted.
pub fn Plant.post(edit self, events: [Event]) -> Int {
  var accepted = 0
  for event in events.sorted_by(event => event.at) {
    edit alarm = @alarms.first_where(alarm => alarm.tag == event.tag) else continue
    alarm.hear(event, event.meaning_under(alarm.definition.limit) else continue)
    if alarm.state is :acknowledged and alarm.has_unseen_activation() {
      alarm.state = :unacknowledged
    }

    accepted += 1
  }

  @regroup()
  accepted
}

// Returns the HTTP status.
pub fn Plant.act(edit self, areas: [Int], tag: Str, action: Action) -> Int {
  edit alarm = @alarms.first_where(alarm => alarm.tag == tag) else return 404
  if not areas.has(alarm.definition.area) { return 404 }
  alarm.state = match (alarm.state, action) {
    (:unacknowledged, :acknowledge) => :acknowledged
    (:unacknowledged | :acknowledged, :shelve) => :shelved
    (:shelved, :unshelve) => if alarm.is_normal() { :cleared } else { :unacknowledged }
    else => return 409
  }

  if action is :acknowledge { alarm.acknowledged_trips = times_of(alarm.history, :trip) }
  200
}

pub data AlarmShown is Json {
  tag: Text,
  area: Int,
  priority: Priority,
  limit: Limit?,
  state: State,
  value: Number?,
  value_at: Moment?,
}

pub fn Plant.alarms_shown(self, areas: [Int]) -> List<AlarmShown> {
  @alarms
    .filter(alarm => areas.has(alarm.definition.area))
    .sorted_by(alarm => alarm.tag[..])
    .map(alarm => AlarmShown {
      tag: alarm.tag,
      area: alarm.definition.area,
      priority: alarm.definition.priority,
      limit: alarm.definition.limit,
      state: alarm.state,
      value: alarm.latest_reading()?.value,
      value_at: alarm.latest_reading()?.at,
    })
}

// ## Nuisance periods

pub data Period is Json { id: Int, tag: Text, from: Moment, until: Moment }

// Returns the HTTP status of a refusal, if this period can't be made, or changed to this.
pub fn Plant.refusal_of(self, period: Period) -> Int? {
  if period.until <= period.from { return 400 }
  overlaps = @periods.any(other => {
    other.id != period.id
      and other.tag == period.tag
      and max(other.from, period.from) < min(other.until, period.until)
  })

  if overlaps { 409 } else { none }
}

pub fn Plant.set_period(edit self, id: Int, period: Period?) {
  @periods.retain(other => other.id != id)
  if period is some(new) { @periods.push(new) }
  @regroup()
}

fn Plant.is_set_aside(self, tag: Str, at: Moment) -> Bool {
  @periods.any(period => period.tag == tag and period.from <= at < period.until)
}

pub fn Plant.periods_shown(self, areas: [Int]) -> List<Period> {
  @periods
    .filter(period => areas.has(@area_of(period.tag)))
    .sorted_by(period => (-period.from.micros(), period.tag[..]))
}

pub data FrequentShown is Json {
  tag: Text,
  area: Int,
  priority: Priority,
  activations: Int,
  first_outs: Int,
}

pub fn Plant.frequent_shown(
  self,
  areas: [Int],
  from: Moment,
  until: Moment,
) -> List<FrequentShown> {
  @alarms
    .map(alarm => FrequentShown {
      tag: alarm.tag,
      area: alarm.definition.area,
      priority: alarm.definition.priority,
      activations: alarm.activations().count(at => from <= at < until),
      first_outs: @floods.count(flood => {
        flood.first_out is some(first) and first.tag == alarm.tag and from <= first.at < until
      }),
    })
    .filter(one => areas.has(one.area) and one.activations > 0)
    .sorted_by(one => (-one.activations, one.tag[..]))
}

// ## Floods

pub data Activation { tag: Text, priority: Priority, at: Moment, area: Int }

data Flood { from: Moment, until: Moment, first_out: Activation? = none }

// Returns those within the flood, in the order that chooses its first-out.
fn Plant.activations_in(self, flood: Flood) -> List<Activation> {
  var found = List<Activation>()
  for alarm in @alarms {
    Definition { area, priority, .. } = alarm.definition
    for at in alarm.activations() {
      if flood.from <= at < flood.until {
        found.push(Activation { tag: alarm.tag, priority, at, area })
      }
    }
  }

  found.sorted_by(one => (one.at, Int(one.priority), one.tag[..]))
}

fn Plant.tags_in(self, flood: Flood) -> Set<Text> {
  Set.of(@activations_in(flood).map(one => copy one.tag))
}

// Leaves out those that are set aside.
fn Plant.counting_in(self, flood: Flood) -> List<Activation> {
  @activations_in(flood).filter(one => not @is_set_aside(one.tag, one.at))
}

fn Plant.counting_tags_in(self, flood: Flood) -> Set<Text> {
  Set.of(@counting_in(flood).map(one => copy one.tag))
}

// Looks at each instant where a crowded window or a latched flood begins or ends. A flood goes on
// through it if one of those does, unless a second latched flood begins there.
fn Plant.regroup(edit self) {
  latched = @floods.filter(flood => flood.first_out is not none)
  crowded = @alarms
    .flat_map(alarm => alarm.activations().filter(at => not @is_set_aside(alarm.tag, at)))
    .map(at => Flood { from: at, until: at + 1s * @rule.flood_seconds })
    .filter(window => @counting_tags_in(window).size >= @rule.flood_alarms)
  pieces = latched + crowded

  var floods = List<Flood>(), open: Flood? = none
  for at in Set.of(pieces.flat_map(piece => [piece.from, piece.until])).keys().sorted() {
    first_out = latched.first_where(flood => flood.from == at)?.first_out
    if open is some(flood) {
      is_second_latch = first_out is not none and flood.first_out is not none
      if is_second_latch or not pieces.any(piece => piece.from < at < piece.until) {
        floods.push(Flood { ..flood, until: at })
        open = none
      }
    }

    if pieces.any(piece => piece.from <= at < piece.until) {
      open = Flood {
        from: open?.from else at,
        until: at,
        first_out: open?.first_out else first_out,
      }
    }
  }

  @floods = floods
}

pub fn Plant.latch(edit self) {
  @floods = @floods.map(flood => {
    Flood { ..flood, first_out: flood.first_out else @counting_in(flood)[0] }
  })
}

// `place` counts from the newest flood. Returns the tags of the alarms that it changed, or none if
// the caller doesn't see that flood.
pub fn Plant.acknowledge_flood(
  edit self,
  areas: [Int],
  is_supervisor: Bool,
  place: Int,
) -> List<Text>? {
  flood = copy @floods[@floods.size - 1 - place]
  theirs = @activations_in(flood).filter(one => areas.has(one.area))
  if theirs.is_empty() and not is_supervisor { return none }

  var changed = List<Text>()
  for edit alarm in @alarms {
    if alarm.state is not :unacknowledged or not theirs.any(one => one.tag == alarm.tag) {
      continue
    }

    alarm.acknowledged_trips =
      times_of(alarm.history, :trip).filter(at => flood.from <= at < flood.until)
    if alarm.has_unseen_activation() { continue }
    alarm.state = :acknowledged
    changed.push(alarm.tag)
  }

  changed.sorted()
}

pub data FirstOut { tag: Text, priority: Priority, at: Moment, area: Int, is_nuisance: Bool }

pub data FloodShown is Json {
  id: Int = 0,
  started_at: Moment,
  ends_at: Moment,
  alarm_count: Int,
  nuisance_count: Int,
  is_latched: Bool,
  first_out: FirstOut?,
  followed_by: Int?,
}

// Returns them newest first, without their ids. Only a supervisor sees a flood that late events
// have left with no activations.
pub fn Plant.floods_shown(self, areas: [Int], is_supervisor: Bool) -> List<FloodShown> {
  @floods
    .filter(flood => is_supervisor or @activations_in(flood).any(one => areas.has(one.area)))
    .map(flood => {
      tags = @tags_in(flood)
      first_out = flood.first_out.map(first => FirstOut {
        tag: first.tag,
        priority: first.priority,
        at: first.at,
        area: @area_of(first.tag),
        is_nuisance: @is_set_aside(first.tag, first.at),
      })

      FloodShown {
        started_at: flood.from,
        ends_at: flood.until,
        alarm_count: tags.size,
        nuisance_count: tags.size - @counting_tags_in(flood).size,
        is_latched: first_out is not none,
        first_out: if first_out is some(first) and areas.has(first.area) { first } else { none },
        followed_by: first_out.map(first => tags.count(tag => tag != first.tag)),
      }
    })
    .reversed()
}

fn Plant.area_of(self, tag: Str) -> Int {
  @alarms.first_where(alarm => alarm.tag == tag)?.definition.area else panic("it's defined")
}
