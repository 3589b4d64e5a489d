// Latches each flood's first-out. A latch has to count every write that any copy of the server
// received before it was due, even one that hasn't reached the database yet. This is how:
//
// 1. A write arrives. Until its token has been looked up, it may be any plant's, so
//    `lines.while_arriving` holds back all that its copy says of its progress.
// 2. It joins its plant's line on that copy (`turns.change`), and waits there with no connection.
//    It then holds back only what the copy says of that plant.
// 3. In its turn, it begins a transaction, and takes the plant's lock as its caller is admitted.
//    That keeps out the other copies. If it makes a flood, floods.stet saves that with a
//    `latch_at`, which is when the latch is due.
// 4. Meanwhile, each copy keeps reporting the time up to which it has ended the writes that it
//    received (`copies.report_until_stopped`). `copies.writes_ended_to` gives the slowest copy's.
// 5. Once that time has reached `latch_at`, the history has all that the latch must count. So
//    `latch_all` chooses the first-out from it, in a turn and under the plant's lock.
//
// The last step is taken by whichever comes first: the plant's next write, before it changes
// anything (`latch_before_write`), or a job that starts at `latch_at` (`latch_when_due`).
import error
import sql { Row }
import tasks
import server/db { Tx }
import server/jobs
import server/jobs_sql
import ./access { Tenant }
import ./copies
import ./first_out { Candidate }
import ./grouping { StoredFlood }
import ./history
import ./lines { Turn }
import ./planner
import ./summaries

// A backlog is latched this many at a time, so that it doesn't keep the operators waiting. The
// newest go first, so that a flood that's going on isn't held up by those that a period uncovers.
const latches_per_turn = 200

// A write that finds some due latches just the newest, and leaves any backlog to the job.
const latches_per_write = 4

data DueFlood is Row { id: Int, latch_at: Moment? }

// A latch stands in its plant's line, and takes the plant's lock. A job's own steps can't do that,
// since they've locked the flood, and regrouping would deadlock.
pub fn latch_when_due() {
  jobs_sql.run_due_as_owner(
    "latches",
    () => access.waiting_floods(),
    "latch_at",
    once_per: "id",
    (_: Tenant, edit _: Tx, flood: DueFlood, _: Bool) => some(flood),
    (plant: Tenant, job: jobs.Job<DueFlood>) => latch_once_writes_end(plant, job.value),
    (_: Tenant, edit _: Tx, _: DueFlood?, _: ()) => {},
    jobs.Options { max_concurrent_per_owner: 1 },
  )
}

// Waits until every copy has ended the writes that it received before the flood was due. The first
// pause lets other copies' writes in between the turns of a backlog.
fn latch_once_writes_end(plant: Tenant, flood: DueFlood) {
  due_at = flood.latch_at else panic("a job begins only while its flood is due")
  while tasks.sleep(100ms) is :woke {
    writes_ended_to = lines.in_turn(plant.id, turn => db.transaction(tx => {
      tx.lock(plant)
      ended_to = copies.writes_ended_to(edit tx, plant, turn)
      due = floods_due_by(edit tx, plant, ended_to, latches_per_turn, first_id: flood.id)
      latch_all(edit tx, plant, due)
      ended_to
    }))

    if writes_ended_to >= due_at { return }
    copies.forget_dead()
  }

  fail error.new(503, "a latch is still waiting for another copy's writes")
}

// A write that came too late for a latch mustn't get into it because the plant was busy.
pub fn latch_before_write(edit tx: Tx, plant: Tenant, turn: Turn) {
  ended_to = copies.writes_ended_to(edit tx, plant, turn)
  due = floods_due_by(edit tx, plant, ended_to, latches_per_write)
  if due.is_empty() { return }

  // Admitting the caller has taken this already, but the claim in main.stet can't see that. It's
  // a round trip, so only a write that latches pays for it.
  tx.lock(plant)
  latch_all(edit tx, plant, due)
}

// Returns the newest, except that `first_id` goes ahead of the rest.
fn floods_due_by(
  edit tx: Tx,
  plant: Tenant,
  time: Moment,
  most: Int,
  first_id: Int? = none,
) -> List<StoredFlood> {
  tx.all<StoredFlood>("""
    select * from {access.floods_of(plant)} where latch_at <= {time}
    order by id = {first_id} desc, starts_at desc limit {most}
    """)
}

fn latch_all(edit tx: Tx, plant: Tenant, due: [StoredFlood]) {
  claim after latch(_, _, _) returned _ { summaries.forget called }

  if due.is_empty() { return }
  planner.with_fresh_plans(edit tx, same => {
    for flood in due {
      same.savepoint(nested => latch(edit nested, plant, flood)) catch e {
        Log.line("couldn't latch flood {flood.id}, which will be tried again: {e}")
      }
    }
  })

  summaries.forget(edit tx, plant)
}

fn latch(edit tx: Tx, plant: Tenant, flood: StoredFlood) {
  // The rest of the flood can't have come first, and may be too much to read.
  activations = history.activations_of(plant)
  earliest = tx.all<Candidate>("""
    select tied.*, (select priority from {access.alarms_of(plant)} where alarm.tag = tied.tag)
    from {activations} tied
    where at = (
      select at from {activations} activation
      where not is_set_aside and at >= {flood.span.starts_at} and at < {flood.span.ends_at}
      order by at limit 1)
    """)
  first = first_out.choose(earliest)
    else panic("until it's latched, a flood starts at an activation that counts")

  tx.must_change("""
    update {access.floods_of(plant)} set latch_at = null,
      first_tag = {first.tag}, first_priority = {first.priority}, first_at = {first.at}
    where id = {flood.id}
    """)
}
