// Each copy of the server keeps saying how far it has got with the writes that it has received, so
// that a latch can wait for those that haven't reached the database yet. See latches.stet.
import error
import sql { Row }
import tasks
import server/db { Tx }
import server/row
import ./access { Tenant }
import ./lines { Board, Lines, Report, Turn }

const report_interval = 250ms

// A copy that has been silent for this long is taken for dead.
const longest_silence = 20s

// Call this before serving.
pub fn join() -> Board {
  id = access.random_id()
  Board(id, save(id, Report { writes_ended_to: Moment.epoch(), backlogs: [] }))
}

// Returns the database's time. A copy that had been taken for dead joins afresh. The table's name
// for `writes_ended_to` is `settled_to`.
fn save(id: Int, report: Report) -> Moment {
  plants = report.backlogs.map(backlog => backlog.plant)
  times = report.backlogs.map(backlog => backlog.since)
  row.required(db.execute_one<Moment>("""
    insert into {access.copies()} (id, joined_at, reported_at, settled_to, busy_plants, busy_since)
    values ({id}, now(), now(), {report.writes_ended_to}, {plants}::text[], {times}::timestamptz[])
    on conflict (id) do update set reported_at = now(), settled_to = excluded.settled_to,
      busy_plants = excluded.busy_plants, busy_since = excluded.busy_since
    returning reported_at
    """))
}

// Each report goes only up to the time of the one before. That gives a request which had reached
// this machine by then a moment to be read.
pub fn report_until_stopped() {
  id = Lines.copy_id()
  var now = Lines.now(), is_failing = false
  while tasks.sleep(report_interval) is :woke {
    report = Lines.advance(now)
    now = tasks.limit_waits(longest_silence / 4, () => save(id, report)) catch e {
      if not is_failing {
        Log.line("latches will wait, since this copy can't report: {e}")
      }

      is_failing = true
      continue
    }

    is_failing = false
  }
}

// Call this after serving, so that no latch waits for this copy.
pub fn leave() {
  statement: sql.Statement = "delete from {access.copies()} where id = {Lines.copy_id()}"
  _ = tasks.limit_waits(1s, () => db.execute(statement)) catch e {
    Log.line("latches will wait until this copy is taken for dead: {e}")
  }
}

pub fn forget_dead() {
  _ = db.execute("""
    delete from {access.copies()}
    where id <> {Lines.copy_id()} and reported_at < now() - {longest_silence}
    """)
}

data Progress is Row { id: Int, joined_at: Moment, writes_ended_to: Moment }

// Returns a time before which no copy has received a write of this plant that it may still accept.
// Call it under the plant's lock, in every write. It fails with 503 if this copy has been taken for
// dead since the write was received, because a latch may have passed that over.
pub fn writes_ended_to(edit tx: Tx, plant: Tenant, turn: Turn) -> Moment {
  copies = tx.all<Progress>("""
    select id, joined_at, greatest(joined_at,
      least(settled_to, busy_since[array_position(busy_plants, {plant.id}::text)])
      ) as writes_ended_to
    from {access.copies()}
    """)
  slowest_among(copies, turn)
    else fail error.new(503, "this copy was taken for dead", code: "rejoining")
}

fn slowest_among(copies: [Progress], turn: Turn) -> Moment? {
  claim (result is not none) == any one in copies {
    one.id == turn.copy_id and one.joined_at <= turn.writes_ended_to
  }

  // It's as far as the slowest copy has got.
  claim if result is some(time) {
    time <= turn.writes_ended_to
      and every one in copies { one.id == turn.copy_id or time <= one.writes_ended_to }
      and (time == turn.writes_ended_to or any one in copies { time == one.writes_ended_to })
  }

  if not copies.any(one => one.id == turn.copy_id and one.joined_at <= turn.writes_ended_to) {
    return none
  }

  var earliest = turn.writes_ended_to
  for one in copies {
    if one.id != turn.copy_id { earliest = min(earliest, one.writes_ended_to) }
  }

  earliest
}
