import sim

fn second(number: Int) -> Moment { Moment.from_seconds(number) }

with Lines = Board(1, second(0))

test "a write holds back every report from when it arrives until its turn has ended" {
  expect Lines.advance(second(1)) == Report { writes_ended_to: second(1), backlogs: [] }
  while_arriving(() => {
    for now in 2..5 {
      expect Lines.advance(second(now)).writes_ended_to == second(1)
    }
  })

  expect Lines.advance(second(5)).writes_ended_to == second(1)
  in_turn("7", turn => {
    expect turn.writes_ended_to == second(1)
    expect Lines.advance(second(6))
      == Report { writes_ended_to: second(6), backlogs: [Backlog { plant: "7", since: second(1) }] }
  })

  expect Lines.advance(second(7)) == Report { writes_ended_to: second(7), backlogs: [] }
}

test "turns go in order, and a write that waits too long leaves the line" {
  sim.set_max_delay(0ms)
  began = Clock.monotonic()
  turns: List<Duration?> = tasks.map([0s, 1s, 2s, 15s], delay => {
    _ = tasks.sleep(delay)
    in_turn("7", _ => {
      started = Clock.monotonic() - began
      _ = tasks.sleep(20s)
      some(started)
    }) catch _ {
      none
    }
  })

  expect turns == [some(0s), some(20s), none, some(40s)]
  expect Lines.advance(second(1)).backlogs.is_empty()
}
