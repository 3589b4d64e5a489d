// Flood summaries, which are rebuilt from the history, and cached until that changes.
import error
import json { Json }
import sql { Row }
import server/cached
import server/db { Page, Tx }
import server/http
import server/verbs { Verbs }
import ./access { Area, ControlRoom, Coverage, Floods, Tenant }
import ./grouping { Span }
import ./history
import ./plants { Paging }
import ./tags { Priority }

pub fn add_routes(edit router: http.Router<Text>) {
  router.query("GET /plants/:plant/floods", list)
  router.query("GET /plants/:plant/floods/:id", show)
}

// `is_nuisance` says whether one of the alarm's periods now covers `at`.
data FirstOut { tag: Text, priority: Priority, at: Moment, area: Area, is_nuisance: Bool }

// Counts are the whole plant's, whoever is asking. `followed_by` leaves out the first-out alarm.
// `nuisance_count` is how many of the alarms had all their activations in the flood set aside.
data Summary {
  id: Int,
  started_at: Moment,
  ends_at: Moment,
  alarm_count: Int,
  nuisance_count: Int,
  is_latched: Bool,
  first_out: FirstOut?,
  followed_by: Int?,
}

Summary is Json { writes_null = true }

// An operator sees the floods in which an alarm in one of their areas went active. `offset 0`
// has Postgres look each flood up in the index, whatever its statistics say.
fn visible_floods(plant: Tenant, coverage: Coverage) -> sql.Rows<Floods> {
  floods = access.floods_of(plant).read_only()
  :only(areas) = coverage else return floods
  floods.where("""
    exists (
      select 1 from {access.signals_of(plant)}
      where signal.went_active and signal.at >= flood.starts_at and signal.at < flood.ends_at
        and (select area from {access.alarms_of(plant)} where alarm.tag = signal.tag) = any({areas})
      offset 0)
    """)
}

// A flood that the caller doesn't see gets 404, as if it didn't exist.
pub fn span_of(caller: ControlRoom, edit tx: Tx, id: Int) -> Span {
  floods = visible_floods(caller.plant, caller.coverage)
  error.found(tx.one<Span>("select * from {floods} where id = {id}"))
}

data FloodKey is Row { id: Int, starts_at: Moment }

data Tally is Row {
  id: Int,
  starts_at: Moment,
  ends_at: Moment,
  alarm_count: Int,
  others: Int,
  nuisance_count: Int,
  first_tag: Text?,
  first_priority: Priority?,
  first_at: Moment?,
  first_area: Area?,
  first_is_nuisance: Bool,
}

// Returns them newest first. Without `offset 0`, Postgres may read a new plant's whole history for
// each flood, to have it in order of tag.
fn summarize(edit tx: Tx, plant: Tenant, coverage: Coverage, ids: [Int]) -> List<Summary> {
  tallies = tx.all<Tally>("""
    select flood.*, alarm.area as first_area, counted.*,
      exists (
        select 1 from {access.periods_of(plant)} period
        where period.tag = flood.first_tag
          and period.starts_at <= flood.first_at and flood.first_at < period.ends_at
      ) as first_is_nuisance
    from {access.floods_of(plant)}
      left join {access.alarms_of(plant)} on alarm.tag = flood.first_tag
      cross join lateral (
        select count(*) as alarm_count,
          count(*) filter (where within.tag <> flood.first_tag) as others,
          count(*) filter (where within.is_set_aside) as nuisance_count
        from (
          select tag, bool_and(is_set_aside) as is_set_aside
          from (
            select * from {history.activations_of(plant)} activation
            where activation.at >= flood.starts_at and activation.at < flood.ends_at offset 0) found
          group by tag) within
      ) counted
    where flood.id = any({ids})
    order by flood.starts_at desc
    """)
  tallies.map(tally => tally.summary(coverage))
}

// Which alarm came first, its priority, its area and whether it's a nuisance make no difference to
// what an operator who doesn't cover it is shown.
pub proof fn withheld_first_out_leaves_no_trace(ours: Tally, theirs: Tally, areas: List<Area>) {
  require ours.first_out() is some(first) and not areas.has(first.area)
  require theirs.first_out() is some(first) and not areas.has(first.area)
  require (ours.id, ours.starts_at, ours.ends_at, ours.alarm_count, ours.others)
    == (theirs.id, theirs.starts_at, theirs.ends_at, theirs.alarm_count, theirs.others)
  require ours.nuisance_count == theirs.nuisance_count

  claim ours.summary(:only(areas)) == theirs.summary(:only(areas))
}

fn Tally.first_out(self) -> FirstOut? {
  claim (result is none)
    == (@first_tag is none or @first_priority is none or @first_at is none or @first_area is none)
  claim if result is some(first) {
    @first_tag == first.tag
      and @first_priority == first.priority
      and @first_at == first.at
      and @first_area == first.area
      and @first_is_nuisance == first.is_nuisance
  }

  FirstOut {
    tag: try @first_tag,
    priority: try @first_priority,
    at: try @first_at,
    area: try @first_area,
    is_nuisance: @first_is_nuisance,
  }
}

fn Tally.summary(self, coverage: Coverage) -> Summary {
  // A first-out alarm is withheld from just those who don't cover its area.
  claim result.first_out
    == if coverage is :only(areas) and @first_area is some(area) and not areas.has(area) {
      none
    } else {
      @first_out()
    }

  // The span and the counts are passed on as they were found, whoever is asking.
  claim (result.id, result.started_at, result.ends_at) == (@id, @starts_at, @ends_at)
  claim (result.alarm_count, result.nuisance_count) == (@alarm_count, @nuisance_count)
  claim result.is_latched == (@first_out() is not none)
  claim result.followed_by == if result.is_latched { some(@others) } else { none }

  first = @first_out()
  Summary {
    id: @id,
    started_at: @starts_at,
    ends_at: @ends_at,
    alarm_count: @alarm_count,
    nuisance_count: @nuisance_count,
    is_latched: first is not none,
    followed_by: if first is none { none } else { @others },
    first_out: if first is some(alarm) and coverage.includes(alarm.area) { first } else { none },
  }
}

// Screens that cover the same areas share an entry.
data FloodPage is Json { coverage: Coverage, after: Text?, limit: Int }

FloodPage is cached.Question<Tenant> {
  name = "flood_summaries"
  ttl = 10m

  // Process values are written all the time, and few of them change a summary. See `forget`.
  ends_at_changes = false

  fn answer(self, plant: Tenant, edit tx: Tx) -> Page<Summary> {
    wanted = db.PageRequest { after: @after, limit: @limit }
    page = tx.page<FloodKey>(visible_floods(plant, @coverage), "starts_at desc, id desc", wanted)
    ids = page.items.map(key => key.id)
    Page { items: summarize(edit tx, plant, @coverage, ids), next: page.next }
  }
}

// Ends the plant's cached summaries, on every copy of the server, when `tx` commits. Call it after
// changing a flood, an activation, a nuisance period or an alarm's area.
pub fn forget(edit tx: Tx, plant: Tenant) { cached.forget<FloodPage, Tenant>(edit tx, plant) }

fn list(caller: ControlRoom, edit tx: Tx, paging: Paging) -> Page<Summary> {
  wanted = paging.page()
  question = FloodPage { coverage: caller.coverage, after: wanted.after, limit: wanted.limit }
  cached.get(edit tx, caller.plant, question)
}

fn show(caller: ControlRoom, edit tx: Tx, id: Int) -> Summary {
  key = error.found(tx.find<FloodKey>(visible_floods(caller.plant, caller.coverage), id))
  summarize(edit tx, caller.plant, caller.coverage, [key.id])[0]
}
