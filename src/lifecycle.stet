// How one alarm moves between its states. Nothing here reads a clock or the database.
import json { Json }
import sql { Row }
import ./grouping { Span }

// ## Setpoints and deadbands

pub type Number = Decimal(6)
pub type Value = Number where -1_000_000_000_000 <= it <= 1_000_000_000_000
pub type Deadband = Number where 0 <= it <= 1_000_000_000_000

pub type Direction = high | low
pub Direction is Row

// A high alarm goes active at or above its setpoint, and a low one at or below it. An alarm with no
// Limit, such as a pump's trip, follows its events alone.
pub data Limit is Json { direction: Direction, setpoint: Value, deadband: Deadband }

// A `Limit?` as a table holds it. A constraint sees that a row has all three columns, or none.
pub data StoredLimit is Row { direction: Direction?, setpoint: Value?, deadband: Deadband? }

pub fn StoredLimit.limit(self) -> Limit? {
  claim (result is none) == (@direction is none or @setpoint is none or @deadband is none)
  claim if result is some(limit) {
    @direction == limit.direction and @setpoint == limit.setpoint and @deadband == limit.deadband
  }

  Limit { direction: try @direction, setpoint: try @setpoint, deadband: try @deadband }
}

fn Limit.is_reached_by(self, value: Value) -> Bool {
  match @direction {
    :high => value >= @setpoint
    :low => value <= @setpoint
  }
}

// The deadband's edge is inside it.
fn Limit.is_safe(self, value: Value) -> Bool {
  match @direction {
    :high => value < @setpoint - @deadband
    :low => value > @setpoint + @deadband
  }
}

// Says whether there's a value, and it's both outside the deadband and short of the setpoint.
spec fn allows_clearing(limit: Limit?, value: Value?) -> Bool {
  bounds = limit else return true
  known = value else return false
  above = known.units - bounds.setpoint.units
  above.abs() > bounds.deadband.units and (above < 0) == (bounds.direction is :high)
}

// ## Events

// A `value` is a process value by itself. The other two are alarm events, which may carry one.
pub type Kind = active | clear | value
pub Kind is Json

pub data Event { kind: Kind, at: Moment, value: Value? = none }

// What an event says of its alarm. Of two at the same instant, the trip counts as the later, so
// that a doubt leaves the alarm active.
pub type Signal = normal | trip

// Returns none if the event settles nothing, as when its value is inside the deadband.
pub fn Event.signal(self, limit: Limit?) -> Signal? {
  claim if @kind is :active { result == some(:trip) }
  claim if @kind is not :active and (limit is none or @value is none) {
    result == if limit is none and @kind is :clear { some(:normal) } else { none }
  }

  claim if limit is some(bounds) and @value is some(value) and @kind is not :active {
    above = value.units - bounds.setpoint.units
    is_reached = if bounds.direction is :high { above >= 0 } else { above <= 0 }
    (result == some(:trip)) == is_reached
      and (result == some(:normal)) == allows_clearing(limit, @value)
  }

  if @kind is :active { return :trip }
  bounds = limit else return if @kind is :clear { :normal } else { none }
  value = try @value
  if bounds.is_reached_by(value) { :trip } else if bounds.is_safe(value) { :normal } else { none }
}

// The history judges an event by the limit of its own time, and the state by the present one. This
// returns the event as the state is to hear it, or none if the present limit would misread it.
pub fn Event.for_state(self, own_limit: Limit?, present_limit: Limit?) -> Event? {
  // The state hears every trip that the history does, and nothing that the history doesn't.
  claim if result is some(heard) {
    heard.signal(present_limit) == @signal(own_limit) and heard.at == @at and heard.value == @value
  } else {
    @signal(own_limit) != some(:trip) and @signal(own_limit) != @signal(present_limit)
  }

  signal = @signal(own_limit)
  if signal is some(:trip) { return Event { ..self, kind: :active } }
  if signal == @signal(present_limit) { self } else { none }
}

// ## States

pub type State = unacknowledged | acknowledged | shelved | cleared
pub State is Json
pub State is Row

// Events can arrive in any order, so each time here is the latest timestamp, and not that of the
// last event to arrive.
pub type Status {
  pub readonly state: State = :cleared,
  pub readonly value: Value? = none,
  pub readonly value_at: Moment? = none,
  pub readonly tripped_at: Moment? = none,
  pub readonly normal_at: Moment? = none,
  pub readonly went_active_at: Moment? = none,   // as the history has shown it
  pub readonly acknowledged_to: Moment? = none,  // the newest trip that was last acknowledged
}
  // An alarm is never shown as cleared while the latest word from the field is that it's active.
  claim if @state is :cleared and @tripped_at is some(tripped) {
    @normal_at is some(normal) and normal > tripped
  }

  // Nor is it shown as acknowledged if it has gone active since the last trip that was.
  claim if @state is :acknowledged { not is_newer(@went_active_at, @acknowledged_to) }

pub Status is Row

pub fn Status.new() -> Status { Status {} }

// Returns the time of the newest event that has left a mark here.
pub fn Status.latest_at(self) -> Moment? {
  [@value_at, @tripped_at, @normal_at].filter_map(at => at).max()
}

fn is_before(time: Moment, other: Moment?) -> Bool { other is some(later) and time < later }

// Any time is newer than none.
fn is_newer(time: Moment?, other: Moment?) -> Bool {
  claim result == (time is some(at) and not (other is some(known) and known >= at))

  at = time else return false
  at > (other else return true)
}

fn newest(one: Moment?, other: Moment?) -> Moment? {
  if is_newer(one, other) { one } else { other }
}

fn Status.may_clear(self, limit: Limit?) -> Bool {
  if @tripped_at is some(tripped) and not is_before(tripped, @normal_at) { return false }
  bounds = limit else return true
  @value is some(value) and bounds.is_safe(value)
}

spec fn latest_of(known: Moment?, new: Moment, counts: Bool) -> Moment? {
  if counts { max(known else new, new) } else { known }
}

spec fn is_back_to_normal(status: Status, limit: Limit?) -> Bool {
  if not allows_clearing(limit, status.value) { return false }
  tripped = status.tripped_at else return true
  status.normal_at is some(normal) and normal > tripped
}

pub fn Status.apply(edit self, limit: Limit?, event: Event) {
  // An event can only make a cleared alarm active, or clear one that isn't shelved.
  claim @state == old @state or match old @state {
    :cleared => @state is :unacknowledged and event.signal(limit) == some(:trip)
    :unacknowledged | :acknowledged => @state is :cleared and event.signal(limit) == some(:normal)
    :shelved => false
  }

  claim if @state is :cleared and old @state is not :cleared { allows_clearing(limit, @value) }

  // That value is the one with the latest timestamp.
  claim (@value, @value_at)
    == if event.value is none or (old @value_at is some(latest) and latest > event.at) {
      (old @value, old @value_at)
    } else {
      (event.value, some(event.at))
    }

  claim @tripped_at == latest_of(old @tripped_at, event.at, event.signal(limit) == some(:trip))
  claim @normal_at == latest_of(old @normal_at, event.at, event.signal(limit) == some(:normal))

  // No trip is missed, unless a later event has said that the alarm is normal again.
  claim if event.signal(limit) == some(:trip) and @state is :cleared {
    old @normal_at is some(normal) and normal > event.at
  }

  // No alarm is stuck: it clears on a return to normal that's later than all else.
  claim if event.signal(limit) == some(:normal)
      and not (old @tripped_at is some(tripped) and tripped >= event.at)
      and not (old @value_at is some(latest) and latest > event.at) {
    @state is :cleared | :shelved
  }

  if event.value is not none and not is_before(event.at, @value_at) {
    @value = event.value
    @value_at = event.at
  }

  match event.signal(limit) else return {
    :trip => {
      if @state is :cleared and not is_before(event.at, @normal_at) { @state = :unacknowledged }
      if not is_before(event.at, @tripped_at) { @tripped_at = event.at }
    }
    :normal => {
      if not is_before(event.at, @normal_at) { @normal_at = event.at }
      if @state is not :shelved and @may_clear(limit) { @state = :cleared }
    }
  }
}

// Only the history can show that an alarm went active, if the events around that came out of order.
fn Status.note_activation(edit self, at: Moment?) {
  if @state is :acknowledged and is_newer(at, @acknowledged_to) { @state = :unacknowledged }
  @went_active_at = newest(at, @went_active_at)
}

pub type Action = acknowledge | shelve | unshelve

// Returns false, and changes nothing, if the alarm's state doesn't allow the action. `newest_trip`
// is the history's, which also has the late trips that older builds kept from the status.
pub fn Status.act(edit self, limit: Limit?, action: Action, newest_trip: Moment? = none) -> Bool {
  claim result == match old @state {
    :unacknowledged => action is :acknowledge | :shelve
    :acknowledged => action is :shelve
    :shelved => action is :unshelve
    :cleared => false
  }

  claim if not result { self == old self }
  claim if result {
    match action {
      :acknowledge => @state is :acknowledged
      :shelve => @state is :shelved
      :unshelve => @state
        == if is_back_to_normal(old self, limit) { :cleared } else { :unacknowledged }
    }
  }

  // An acknowledgement covers every trip that has arrived, and no time after them.
  claim if result and action is :acknowledge {
    trips = [newest_trip, @tripped_at, @went_active_at]
    trips.has(@acknowledged_to) and every trip in trips { not is_newer(trip, @acknowledged_to) }
  } else {
    @acknowledged_to == old @acknowledged_to
  }

  claim self == Status { ..old self, state: @state, acknowledged_to: @acknowledged_to }
  claim if @state is :cleared and old @state is not :cleared { allows_clearing(limit, @value) }

  @state = match (action, @state) {
    (:acknowledge, :unacknowledged) => :acknowledged
    (:shelve, :unacknowledged | :acknowledged) => :shelved
    (:unshelve, :shelved) => if @may_clear(limit) { :cleared } else { :unacknowledged }
    else => return false
  }

  if action is :acknowledge {
    @acknowledged_to = newest(newest_trip, newest(@tripped_at, @went_active_at))
  }

  true
}

// Acknowledges the alarm as part of a flood, or else returns false and changes nothing.
// `activation` is the newest in all of its history, and `trip` is its newest within `flood`.
pub fn Status.acknowledge_within(edit self, flood: Span, activation: Moment, trip: Moment) -> Bool {
  require flood.starts_at <= trip < flood.ends_at

  claim result == (old @state is :unacknowledged and flood.starts_at <= activation < flood.ends_at)
  claim if not result { self == old self }
  claim if result {
    @state is :acknowledged and @acknowledged_to == max(activation, trip)
  }

  claim self == Status {
    ..old self,
    state: @state,
    went_active_at: @went_active_at,
    acknowledged_to: @acknowledged_to,
  }

  if @state is not :unacknowledged { return false }
  if activation < flood.starts_at or activation >= flood.ends_at { return false }

  @state = :acknowledged
  @acknowledged_to = max(activation, trip)

  // A late trip may have shown that the one noted here, after the flood, wasn't an activation.
  @went_active_at = activation
  true
}

// Having seen a flood never hides that an alarm went active after it, whenever that comes to light.
pub proof fn flood_hides_no_later_activation(
  before: Status,
  flood: Span,
  activation: Moment,
  trip: Moment,
  limit: Limit?,
  events: [Event],
  later: Moment,
) {
  require flood.starts_at <= trip < flood.ends_at <= later
  require before.state is not :acknowledged

  claim if activation >= flood.ends_at {
    after_flood(before, flood, activation, trip).state is not :acknowledged
  }

  claim after_flood(before, flood, activation, trip).after_events(limit, events, later).at_end.state
    is not :acknowledged
}

spec fn after_flood(before: Status, flood: Span, activation: Moment, trip: Moment) -> Status {
  require flood.starts_at <= trip < flood.ends_at

  var status = before
  _ = status.acknowledge_within(flood, activation, trip)
  status
}

// ## Saving

spec fn has_newer_trip(before: Status, after: Status) -> Bool {
  latest = after.tripped_at else return false
  earlier = before.tripped_at else return true
  latest > earlier
}

// One saved status may follow another only by README.md's transitions, and past the deadband.
pub spec fn may_follow(limit: Limit?, before: Status, after: Status) -> Bool {
  before.state == after.state or match after.state {
    :unacknowledged => before.state is :shelved
      or (before.state is :cleared and has_newer_trip(before, after))
      or (before.state is :acknowledged and is_newer(after.went_active_at, before.acknowledged_to))
    :acknowledged => before.state is :unacknowledged
    :shelved => before.state is :unacknowledged | :acknowledged
    :cleared => allows_clearing(limit, after.value)
  }
}

spec fn is_all_before(status: Status, at: Moment) -> Bool {
  not (status.tripped_at is some(tripped) and tripped >= at)
    and not (status.value_at is some(latest) and latest > at)
}

// Later events can hide that an acknowledged alarm cleared, or the value that cleared an alarm. If
// they do, `on_clearing` is its status when it last cleared, which has to be saved first.
pub data Outcome { on_clearing: Status?, at_end: Status }

// `activation` is the newest that these events have added to the history.
pub fn Status.after_events(self, limit: Limit?, events: [Event], activation: Moment?) -> Outcome {
  claim may_follow(limit, self, result.on_clearing else self)
  claim may_follow(limit, result.on_clearing else self, result.at_end)

  // However many events there are, they can't silence an alarm without a safe value, lose a trip,
  // or do an operator's job.
  claim if @state is not :cleared and result.at_end.state is :cleared {
    any event in events { allows_clearing(limit, event.value) }
  }

  claim every event in events {
    if event.signal(limit) == some(:trip) and result.at_end.state is :cleared {
      result.at_end.normal_at is some(normal) and normal > event.at
    }
  }

  claim result.at_end.state == @state
    or (@state is not :shelved and result.at_end.state is :unacknowledged | :cleared)

  // An acknowledgement never hides a later activation. Nothing else ends it but a return to normal.
  claim result.at_end.acknowledged_to == @acknowledged_to
  claim if is_newer(activation, @acknowledged_to) {
    result.at_end.state is not :acknowledged
  } else if @state is :acknowledged and result.at_end.state is not :acknowledged {
    (result.on_clearing else result.at_end).state is :cleared
      and any event in events { event.signal(limit) == some(:normal) }
  }

  // No alarm is stuck: it clears if the batch ends with a return to normal, later than all else.
  claim if events.last() is some(last)
      and last.signal(limit) == some(:normal)
      and is_all_before(self, last.at)
      and every i in 0..events.size - 1 { events[i].at < last.at } {
    result.at_end.state is :cleared | :shelved
  }

  // No event's value is newer than the one that's kept.
  claim every event in events {
    event.value is none or (result.at_end.value_at is some(latest) and latest >= event.at)
  }

  var status = self, on_clearing: Status? = none
  for done, event in events {
    invariant if @state is :cleared or on_clearing is not none {
      status.state is :cleared | :unacknowledged
    } else {
      status.state == @state
    }

    spec midway = on_clearing else self

    invariant status.tripped_at == midway.tripped_at or has_newer_trip(midway, status)
    invariant if on_clearing is some(cleared) {
      cleared.state is :cleared and @state is not :cleared
    }

    invariant every earlier in events[..done] {
      earlier.signal(limit) != some(:trip)
        or (status.tripped_at is some(tripped) and tripped >= earlier.at)
    }

    invariant if events.last() is some(last)
        and last.signal(limit) == some(:normal)
        and is_all_before(self, last.at)
        and every i in 0..events.size - 1 { events[i].at < last.at } {
      if done < events.size {
        is_all_before(status, last.at)
      } else {
        status.state is :cleared | :shelved
      }
    }

    was_active = status.state is not :cleared
    status.apply(limit, event)
    if was_active and status.state is :cleared and @state is not :cleared { on_clearing = status }
  }

  status.note_activation(activation)
  is_hidden = if status.state is :cleared {
    not status.may_clear(limit)
  } else {
    @state is :acknowledged
  }

  Outcome { on_clearing: if is_hidden { on_clearing } else { none }, at_end: status }
}
