// A latch counts what any copy of the server had received in time, however busy a plant is.
import keys
import net
import random
import tasks
import unix
import server/db
import server/scenarios { HostProcess }
import server/test_db
import ./access { Role }
import ./scene { Site, add_site, put_until, reading, trips, wait_for_latch, with_server }

with scenarios
with Keys, keys.KeyChecks = scene.fake_keys()

// A wins a tie, and B wins it otherwise.
fn tied_site(name: Str = "North") -> Site {
  site = add_site(name)
  site.define_all("B C D E P")
  site.define("A", priority: :critical)
  site
}

fn start_second_copy() -> HostProcess {
  process = scenarios.main_host().start_command("PORT=9000")
  scenarios.wait(3s)
  process
}

fn on_copy(site: Site, number: Int) -> Site {
  port: net.Port = if number == 0 { 8090 } else { 9000 }
  Site {
    ..site,
    field: site.field.with_port(port),
    operator: site.operator.with_port(port),
    supervisor: site.supervisor.with_port(port),
  }
}

// These are more writes than there are connections, and last past a latch's time.
fn keep_busy(site: Site) { tasks.each_index(60, _ => site.send([reading("P", 0s, 50)])) }

fn with_slow_database(scene: fn()) {
  scenarios.set_peer("sql", :slow(25ms))
  scene()
  scenarios.set_peer("sql", :ok)
}

fn after(delay: Duration, act: fn()) {
  scenarios.wait(delay)
  act()
}

fn first_out(site: Site) -> Text { site.floods().text_at("items.0.first_out.tag") }

type Decider = event | new_period | longer_period | deleted_period

test "a latch counts each kind of write that either copy received in time, behind any queue" {
  set_time_limit(5m)
  decider = each(Decider.all)
  (busy_copy, deciding_copy) = each((0, 0), (1, 1), (0, 1))
  var rng = random.new(10 * Int(decider) + busy_copy + deciding_copy)
  with_server(() => {
    _ = start_second_copy()
    site = tied_site()
    (from, until) = (-1m, if decider is :deleted_period { 1m } else { 0s })
    period = site.make_period("B", from, until)
    on_copy(site, rng.below(2)).send(trips("B C D E", 0s))

    (sender, delay) = (on_copy(site, deciding_copy), 1ms * (500 + rng.below(3500)))
    with_slow_database(
      () => _ = tasks.all(
        () => keep_busy(on_copy(site, busy_copy)),
        () => after(delay, () => {
          reply = match decider {
            :event => sender.post_events(trips("A", 0s))
            :new_period => site.post_period(sender.supervisor, "B", 0s, 1m)
            :longer_period => put_until(sender.supervisor, period, 1m)
            :deleted_period => sender.supervisor.delete(period)
          }

          expect reply.status() is 200 | 201 | 204
        }),
      )
    )

    wait_for_latch()
    expect first_out(site) == match decider {
      :event => "A"
      :new_period | :longer_period => "C"
      :deleted_period => "B"
    }
  })
}

fn expect_quick(act: fn()) {
  began = Clock.monotonic()
  act()
  expect Clock.monotonic() - began < 2s
}

test "one plant's queue holds up neither reads, nor another plant's writes and latches" {
  with_server(() => {
    (site, other) = (tied_site(), tied_site("South"))
    with_slow_database(
      () => _ = tasks.all(
        () => keep_busy(site),
        () => after(1s, () => {
          expect_quick(() => other.send(trips("B C D", 0s)))
          expect_quick(() => expect site.state_of("A") == "cleared")
          wait_for_latch()
          expect first_out(other) == "B"
        }),
      )
    )
  })
}

test "a batch reaches only its sender's plant, however that's spelled, and waits for no other" {
  with_server(() => {
    (site, other) = (tied_site(), tied_site("South"))
    with_slow_database(() => {
      _ = tasks.all(
        () => keep_busy(site),
        () => after(1s, () => {
          for outsider in [other.field, scene.admin()] {
            sender = Site { ..site, field: outsider }
            expect_quick(() => expect sender.post_events(trips("A", 0s)).status() == 404)
          }
        }),
      )
    })

    expect site.state_of("A") == "cleared" and other.state_of("A") == "cleared"
    Site { ..site, path: "/plants/0{site.id}" }.send(trips("A", 0s))
    expect site.state_of("A") == "unacknowledged" and other.state_of("A") == "cleared"
  })
}

test "a write that's received after the latch is due isn't latched because the plant is busy" {
  busy_copy = each(0, 1)
  with_server(() => {
    _ = start_second_copy()
    site = on_copy(tied_site(), busy_copy)
    site.send(trips("B C D", 0s))
    with_slow_database(() => {
      _ = tasks.all(() => keep_busy(site), () => after(7s, () => site.send(trips("A", 0s))))
    })

    wait_for_latch()
    expect first_out(site) == "B" and site.floods().int_at("items.0.alarm_count") == 4
  })
}

test "a batch that's still being sent holds up neither the line nor the latch" {
  size = each(1, 2000)
  with_server(() => {
    site = tied_site()
    slow = Site { ..site, field: site.field.with_slow_body(15s) }
    _ = tasks.all(
      () => slow.send(List.filled(size, reading("A", 0s, 105))),
      () => after(1s, () => {
        expect_quick(() => site.send(trips("B C D", 0s)))
        wait_for_latch()
        expect first_out(site) == "B"
      }),
    )
  })
}

test "a batch is counted though other plants have all of its copy's connections" {
  size = each(1, 2000)
  with_server(() => {
    _ = start_second_copy()
    site = tied_site()
    others = List.filled_by(16, number => add_site("Other {number}"))
    site.send(trips("B C D", 0s))
    _ = tasks.all(
      () => lock_searches_for(8s),
      () => tasks.each_index(others.size, at => after(500ms, () => {
        search = `{"name":"All","query":"true"}`
        expect others[at].supervisor.post("{others[at].path}/searches", search).status() == 201
      })),
      () => after(2s, () => site.send(List.filled(size, reading("A", 0s, 105)))),
    )

    wait_for_latch()
    expect first_out(site) == "A"
  })
}

// A line only orders one copy's writes. Here the first write is stuck on a table that the second
// doesn't use, and no flood is due, so nothing but the plant's lock can make the second wait.
test "admitting a writer takes the plant's lock, so its writes take turns across copies" {
  role = each(Role.all)
  with_server(() => {
    _ = start_second_copy()
    (site, other) = (tied_site(), tied_site("South"))
    for one in [site, other] { one.send(trips("A", 0s)) }

    began = Clock.monotonic()
    _ = tasks.all(
      () => lock_searches_for(8s),
      () => after(500ms, () => {
        search = `{"name":"All","query":"true"}`
        expect site.supervisor.post("{site.path}/searches", search).status() == 201
      }),
      () => after(2s, () => {
        expect_quick(() => write_as(role, on_copy(other, 1)))
        write_as(role, on_copy(site, 1))
        expect Clock.monotonic() - began >= 8s
      }),
    )
  })
}

fn write_as(role: Role, site: Site) {
  match role {
    :field => site.send(trips("B", 0s))
    :operator => expect site.act("A", "acknowledge").status() == 200
    :supervisor => site.define("F")
  }
}

fn lock_searches_for(time: Duration) {
  with db.Pool = db.new_pool(), db.Db = test_db.of_scene() {
    db.transaction_no_retry(tx => {
      for _ in 0..time.seconds() {
        _ = tx.execute_and_count(db.unchecked("lock table search"))
        scenarios.wait(1s)
      }
    })
  }
}

// ## Copies that stop

test "a copy that dies delays a latch by under a minute, and one that's stopped doesn't delay it" {
  (signal, longest): (unix.SignalKind, Duration) = each((:kill, 1m), (:stop, 1m), (:term, 0s))
  with_server(() => {
    second = start_second_copy()
    site = tied_site()
    on_copy(site, 1).send(trips("B C D", 0s))
    second.signal(signal)
    wait_for_latch()
    expect scenarios.becomes_true(longest, () => is_latched(site))

    site.send(trips("A E P", 1m))
    wait_for_latch()
    expect first_out(site) == "A"
    second.signal(:kill)
  })
}

fn is_latched(site: Site) -> Bool { site.floods().json_at("items.0.is_latched") == "true" }

test "a write in a frozen copy's line is counted, or else refused if the latch gave up on it" {
  (frozen_for, status, latched) = each((10s, 200, "A"), (23s, 503, "B"))
  with_server(() => {
    second = start_second_copy()
    site = tied_site()
    frozen = on_copy(site, 1)
    site.send(trips("B C D", 0s))
    with_slow_database(() => {
      _ = tasks.all(
        // The one that's under way loses its transaction.
        () => tasks.each_index(6, _ => { _ = frozen.post_events([reading("P", 0s, 50)]) }),
        () => after(500ms, () => expect frozen.post_events(trips("A", 0s)).status() == status),
        () => {
          after(1s, () => second.signal(:stop))
          after(frozen_for, () => second.signal(:cont))
        },
      )
    })

    wait_for_latch()
    frozen.send(trips("A", 0s))
    expect first_out(site) == latched
  })
}
