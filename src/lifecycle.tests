const high = Limit { direction: :high, setpoint: 100, deadband: 2 }
const low = Limit { direction: :low, setpoint: 10, deadband: 0.5 }

fn event(kind: Kind, second: Int, value: Value? = none) -> Event {
  Event { kind, at: Moment.from_seconds(second), value }
}

fn after(limit: Limit?, events: [Event]) -> Status {
  var status = Status.new()
  for each_event in events { status.apply(limit, each_event) }
  status
}

fn state_after_values(limit: Limit, values: [Value]) -> State {
  after(limit, List.filled_by(values.size, at => event(:value, at, values[at]))).state
}

test "an alarm goes active at its setpoint, and clears only past the deadband" {
  expect state_after_values(high, [99.999999]) == :cleared
  expect state_after_values(high, [100]) == :unacknowledged
  expect state_after_values(high, [100, 98]) == :unacknowledged
  expect state_after_values(high, [100, 97.999999]) == :cleared
  expect state_after_values(high, [100, 97, 99]) == :cleared

  expect state_after_values(low, [10.000001]) == :cleared
  expect state_after_values(low, [10, 10.5]) == :unacknowledged
  expect state_after_values(low, [10, 10.500001]) == :cleared
}

test "a clear event can't override the deadband" {
  value: Value? = each(none, some(99), some(101), some(500))
  expect after(high, [event(:active, 1), event(:clear, 2, value)]).state == :unacknowledged
}

test "an alarm with no setpoint follows its events" {
  expect after(none, [event(:value, 1, 500)]).state == :cleared
  expect after(none, [event(:active, 1), event(:value, 2, 0)]).state == :unacknowledged
  expect after(none, [event(:active, 1), event(:clear, 2)]).state == :cleared
}

test "a late event doesn't undo a newer one" {
  expect after(high, [event(:value, 5, 105), event(:value, 4, 50)]).state == :unacknowledged
  expect after(high, [event(:value, 5, 50), event(:value, 4, 105)]).state == :cleared

  // The newest value is inside the deadband, so it doesn't hide the trip, or let the alarm clear.
  held = after(high, [event(:value, 5, 99), event(:value, 1, 105), event(:value, 2, 50)])
  expect held.state == :unacknowledged and held.value == some(99)
}

test "a trip and a clear at one instant leave the alarm active" {
  expect after(none, [event(:active, 1), event(:clear, 1)]).state == :unacknowledged
  expect after(none, [event(:clear, 1), event(:active, 1)]).state == :unacknowledged
}

test "a shelved alarm stays shelved, and comes back as the field has left it" {
  var status = after(high, [event(:value, 1, 105)])
  expect status.act(high, :acknowledge) and status.act(high, :shelve)
  status.apply(high, event(:value, 2, 50))

  latest: Value = each(50, 99, 105)
  status.apply(high, event(:value, 3, latest))
  expect status.state == :shelved and not status.act(high, :acknowledge)
  expect status.act(high, :unshelve)
  expect status.state == if latest == 50 { :cleared } else { :unacknowledged }
}
