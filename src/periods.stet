// Nuisance periods, for which a supervisor sets an alarm's activations aside.
import error
import json { Json }
import sql { Row }
import server/db { Page, Tx }
import server/http { Created }
import server/row
import server/row_ids { Id }
import server/verbs { Verbs }
import ./access { ControlRoom, Periods, Supervisor }
import ./grouping { Span }
import ./plants { Paging }
import ./tags { Tag }
import ./floods
import ./summaries
import ./time_range
import ./turns

pub fn add_routes(edit router: http.Router<Text>) {
  // These regroup floods, as a batch of events does.
  router.with(http.Options { cpu: 2s }, group => {
    turns.change(edit group, "POST /plants/:plant/alarms/:tag/nuisance-periods", make)
    turns.change(edit group, "PUT /plants/:plant/nuisance-periods/:id", change)
    turns.change(edit group, "DELETE /plants/:plant/nuisance-periods/:id", remove)
  })

  router.query("GET /plants/:plant/nuisance-periods", list)
}

data Period is Row {
  id: Id<Periods>,
  tag: Tag,
  starts_at: Moment,
  ends_at: Moment,
  reason: Text,
  marked_by: Text,
}

Period is Json {
  starts_at as "from"
  ends_at as "until"
}

type Reason = Text where it.char_count() <= 200 and not it.is_blank()

data NewPeriod is Json { from: Moment, until: Moment, reason: Reason }
data NewEnd is Json { until: Moment }

fn make(caller: Supervisor, edit tx: Tx, tag: Tag, new: NewPeriod) -> Created<Period> {
  claim if succeeds { floods.regroup called and summaries.forget called }

  span = time_range.checked(new.from, new.until)
  _ = error.found(tx.one<Int>("select id from {caller.alarms()} where tag = {tag}"))
  check_is_free(caller, edit tx, tag, span)

  made = row.required(tx.execute_one<Period>("""
    insert into {caller.periods()} (id, tag, starts_at, ends_at, reason, marked_by)
    values ({access.random_id()}, {tag}, {new.from}, {new.until}, {new.reason}, {caller.name})
    returning *
    """))
  floods.regroup_after_period(
    edit tx,
    caller.plant,
    tag,
    old_end: made.starts_at,
    new_end: made.ends_at,
  )
  Created(made)
}

fn change(caller: Supervisor, edit tx: Tx, id: Int, new: NewEnd) -> Period {
  claim if succeeds { floods.regroup called and summaries.forget called }

  before = error.found(tx.find<Period>(caller.periods(), id))
  span = time_range.checked(before.starts_at, new.until)
  if span.ends_at > before.ends_at {
    check_is_free(caller, edit tx, before.tag, Span { ..span, starts_at: before.ends_at })
  }

  after = Period { ..before, ends_at: span.ends_at }
  tx.save(caller.periods(), before, after)
  floods.regroup_after_period(
    edit tx,
    caller.plant,
    after.tag,
    old_end: before.ends_at,
    new_end: after.ends_at,
  )
  after
}

fn remove(caller: Supervisor, edit tx: Tx, id: Int) {
  claim if succeeds { floods.regroup called and summaries.forget called }

  period = error.found(tx.find<Period>(caller.periods(), id))
  tx.delete(caller.periods(), period)
  floods.regroup_after_period(
    edit tx,
    caller.plant,
    period.tag,
    old_end: period.ends_at,
    new_end: period.starts_at,
  )
}

// Fails with a 409 if one of the alarm's periods overlaps `span`.
fn check_is_free(caller: Supervisor, edit tx: Tx, tag: Tag, span: Span) {
  other = tx.one<Int>("""
    select id from {caller.periods()}
    where tag = {tag} and starts_at < {span.ends_at} and ends_at > {span.starts_at} limit 1
    """)
  if other is not none {
    fail error.conflict("That overlaps another of this alarm's periods.", code: "overlap")
  }
}

// A page is sorted one way by all of its columns, so `rank` is the start, negated.
data Ranked is Row { period: Period, rank: Int }

fn list(caller: ControlRoom, edit tx: Tx, paging: Paging) -> Page<Period> {
  rows: sql.Rows<Ranked> = """
    select *, -(extract(epoch from starts_at) * 1000000)::int8 as rank from {caller.periods()}
    """
  page = tx.page<Ranked>(rows, "rank, tag", paging.page())
  Page { items: page.items.map(ranked => copy ranked.period), next: page.next }
}
