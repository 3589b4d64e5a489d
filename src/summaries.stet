// Flood summaries, which are rebuilt from the history, and cached until that changes.
import error
import json { Json }
import sql { Row }
import server/cached
import server/db { Page, Tx }
import server/http
import server/verbs { Verbs }
import ./access { Area, ControlRoom, Coverage, Floods, Tenant }
import ./grouping { Span, StoredFlood }
import ./history
import ./plants { Paging }
import ./tags { Priority }

pub fn add_routes(edit router: http.Router<Text>) {
  router.query("GET /plants/:plant/floods", list)
  router.query("GET /plants/:plant/floods/:id", show)
}

// `is_nuisance` says whether one of the alarm's periods now covers `at`.
data FirstOut { tag: Text, priority: Priority, at: Moment, area: Area, is_nuisance: Bool }

// Counts are the whole plant's, whoever is asking. `followed_by` leaves out the first-out alarm.
// `nuisance_count` is how many of the alarms had all their activations in the flood set aside.
data Summary {
  id: Int,
  started_at: Moment,
  ends_at: Moment,
  alarm_count: Int,
  nuisance_count: Int,
  is_latched: Bool,
  first_out: FirstOut?,
  followed_by: Int?,
}

Summary is Json { writes_null = true }

// An operator sees the floods in which an alarm in one of their areas went active. This returns
// their ids. `floods` are newest first.
fn seen_among(edit tx: Tx, plant: Tenant, areas: [Area], floods: [StoredFlood]) -> List<Int> {
  in_order = floods.reversed()
  places = history.spans_with_activations(edit tx, plant, areas, in_order.map(one => one.span))
  places.map(place => in_order[place].id)
}

// A flood that the caller doesn't see gets 404, as if it didn't exist.
pub fn span_of(caller: ControlRoom, edit tx: Tx, id: Int) -> Span {
  flood = error.found(tx.find<StoredFlood>(access.floods_of(caller.plant), id))
  if caller.coverage is :only(areas)
      and seen_among(edit tx, caller.plant, areas, [flood]).is_empty() {
    fail error.not_found()
  }

  flood.span
}

const most_floods_at_once = 1000

fn visible_page(
  edit tx: Tx,
  plant: Tenant,
  coverage: Coverage,
  wanted: db.PageRequest,
) -> Page<StoredFlood> {
  floods = access.floods_of(plant).read_only()
  :only(areas) = coverage else return newest_first(edit tx, floods, wanted)

  // One more flood than was asked for shows that there's another page.
  var ids = List<Int>(), unread = copy floods
  var next = db.PageRequest { after: wanted.after, limit: wanted.limit + 1 }
  loop {
    page = newest_first(edit tx, unread, next)
    ids.append(seen_among(edit tx, plant, areas, page.items))
    if ids.size > wanted.limit or page.next is none { break }

    // This skips the floods during which the areas were quiet.
    oldest = page.items[page.items.size - 1]
    active_at =
      history.newest_activation(edit tx, plant, areas, before: oldest.span.starts_at) else break
    unread = floods.where("starts_at <= {active_at}")
    next = db.PageRequest { limit: min(4 * next.limit, most_floods_at_once) }
  }

  newest_first(edit tx, floods.where("id = any({ids})"), wanted)
}

fn newest_first(
  edit tx: Tx,
  floods: sql.Rows<Floods>,
  wanted: db.PageRequest,
) -> Page<StoredFlood> {
  tx.page<StoredFlood>(floods, "starts_at desc, id desc", wanted)
}

data Tally is Row {
  id: Int,
  starts_at: Moment,
  ends_at: Moment,
  alarm_count: Int,
  others: Int,
  nuisance_count: Int,
  first_tag: Text?,
  first_priority: Priority?,
  first_at: Moment?,
  first_area: Area?,
  first_is_nuisance: Bool,
}

// Returns them newest first. Without `offset 0`, Postgres may read a new plant's whole history for
// each flood, to have it in order of tag.
fn summarize(edit tx: Tx, plant: Tenant, coverage: Coverage, ids: [Int]) -> List<Summary> {
  tallies = tx.all<Tally>("""
    select flood.*, alarm.area as first_area, counted.*,
      exists (
        select 1 from {access.periods_of(plant)} period
        where period.tag = flood.first_tag
          and period.starts_at <= flood.first_at and flood.first_at < period.ends_at
      ) as first_is_nuisance
    from {access.floods_of(plant)}
      left join {access.alarms_of(plant)} on alarm.tag = flood.first_tag
      cross join lateral (
        select count(*) as alarm_count,
          count(*) filter (where within.tag <> flood.first_tag) as others,
          count(*) filter (where within.is_set_aside) as nuisance_count
        from (
          select tag, bool_and(is_set_aside) as is_set_aside
          from (
            select * from {history.activations_of(plant)} activation
            where activation.at >= flood.starts_at and activation.at < flood.ends_at offset 0) found
          group by tag) within
      ) counted
    where flood.id = any({ids})
    order by flood.starts_at desc
    """)
  tallies.map(tally => tally.summary(coverage))
}

// Which alarm came first, its priority, its area and whether it's a nuisance make no difference to
// what an operator who doesn't cover it is shown.
pub proof fn withheld_first_out_leaves_no_trace(ours: Tally, theirs: Tally, areas: List<Area>) {
  require ours.first_out() is some(first) and not areas.has(first.area)
  require theirs.first_out() is some(first) and not areas.has(first.area)
  require (ours.id, ours.starts_at, ours.ends_at, ours.alarm_count, ours.others)
    == (theirs.id, theirs.starts_at, theirs.ends_at, theirs.alarm_count, theirs.others)
  require ours.nuisance_count == theirs.nuisance_count

  claim ours.summary(:only(areas)) == theirs.summary(:only(areas))
}

fn Tally.first_out(self) -> FirstOut? {
  claim (result is none)
    == (@first_tag is none or @first_priority is none or @first_at is none or @first_area is none)
  claim if result is some(first) {
    @first_tag == first.tag
      and @first_priority == first.priority
      and @first_at == first.at
      and @first_area == first.area
      and @first_is_nuisance == first.is_nuisance
  }

  FirstOut {
    tag: try @first_tag,
    priority: try @first_priority,
    at: try @first_at,
    area: try @first_area,
    is_nuisance: @first_is_nuisance,
  }
}

fn Tally.summary(self, coverage: Coverage) -> Summary {
  // A first-out alarm is withheld from just those who don't cover its area.
  claim result.first_out
    == if coverage is :only(areas) and @first_area is some(area) and not areas.has(area) {
      none
    } else {
      @first_out()
    }

  // The span and the counts are passed on as they were found, whoever is asking.
  claim (result.id, result.started_at, result.ends_at) == (@id, @starts_at, @ends_at)
  claim (result.alarm_count, result.nuisance_count) == (@alarm_count, @nuisance_count)
  claim result.is_latched == (@first_out() is not none)
  claim result.followed_by == if result.is_latched { some(@others) } else { none }

  first = @first_out()
  Summary {
    id: @id,
    started_at: @starts_at,
    ends_at: @ends_at,
    alarm_count: @alarm_count,
    nuisance_count: @nuisance_count,
    is_latched: first is not none,
    followed_by: if first is none { none } else { @others },
    first_out: if first is some(alarm) and coverage.includes(alarm.area) { first } else { none },
  }
}

// Screens that cover the same areas share an entry.
data FloodPage is Json { coverage: Coverage, after: Text?, limit: Int }

FloodPage is cached.Question<Tenant> {
  name = "flood_summaries"
  ttl = 10m

  // Process values are written all the time, and few of them change a summary. See `forget`.
  ends_at_changes = false

  fn answer(self, plant: Tenant, edit tx: Tx) -> Page<Summary> {
    wanted = db.PageRequest { after: @after, limit: @limit }
    page = visible_page(edit tx, plant, @coverage, wanted)
    ids = page.items.map(flood => flood.id)
    Page { items: summarize(edit tx, plant, @coverage, ids), next: page.next }
  }
}

// Ends the plant's cached summaries, on every copy of the server, when `tx` commits. Call it after
// changing a flood, an activation, a nuisance period or an alarm's area.
pub fn forget(edit tx: Tx, plant: Tenant) { cached.forget<FloodPage, Tenant>(edit tx, plant) }

fn list(caller: ControlRoom, edit tx: Tx, paging: Paging) -> Page<Summary> {
  wanted = paging.page()
  question = FloodPage { coverage: caller.coverage, after: wanted.after, limit: wanted.limit }
  cached.get(edit tx, caller.plant, question)
}

fn show(caller: ControlRoom, edit tx: Tx, id: Int) -> Summary {
  _ = span_of(caller, edit tx, id)
  summarize(edit tx, caller.plant, caller.coverage, [id])[0]
}
