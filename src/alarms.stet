// The alarm list: supervisors define alarms, and operators acknowledge and shelve them.
import error
import json { Json }
import sql { Row }
import server/db { Page, Tx }
import server/http
import server/row
import server/row_ids { Id }
import server/verbs { Verbs }
import ./access { Alarms, Area, ControlRoom, FieldSystem, Supervisor }
import ./lifecycle { Action, Event, Limit, State, Status, StoredLimit, Value }
import ./plants { Paging }
import ./tags { Priority, Tag }
import ./history
import ./past_limits
import ./summaries
import ./turns

pub fn add_routes(edit router: http.Router<Text>) {
  turns.change(edit router, "PUT /plants/:plant/alarms/:tag", define)
  router.query("GET /plants/:plant/alarms", list)
  router.query("GET /plants/:plant/alarms/:tag", show)
  turns.change(edit router, "POST /plants/:plant/alarms/:tag/acknowledge", acknowledge)
  turns.change(edit router, "POST /plants/:plant/alarms/:tag/shelve", shelve)
  turns.change(edit router, "POST /plants/:plant/alarms/:tag/unshelve", unshelve)
}

pub data Alarm is Row {
  id: Id<Alarms>,
  tag: Tag,
  description: Text,
  area: Area,
  priority: Priority,
  stored_limit: StoredLimit,
  status: Status,
}

pub fn Alarm.limit(self) -> Limit? {
  claim result == @stored_limit.limit()

  @stored_limit.limit()
}

pub data AlarmView {
  id: Id<Alarms>,
  tag: Tag,
  description: Text,
  area: Area,
  priority: Priority,
  limit: Limit?,
  state: State,
  value: Value?,
  value_at: Moment?,
}

pub AlarmView is Json { writes_null = true }

fn Alarm.view(self) -> AlarmView {
  AlarmView {
    id: @id,
    tag: @tag,
    description: @description,
    area: @area,
    priority: @priority,
    limit: @limit(),
    state: @status.state,
    value: @status.value,
    value_at: @status.value_at,
  }
}

pub fn view_page(page: Page<Alarm>) -> Page<AlarmView> {
  Page { items: page.items.map(alarm => alarm.view()), next: page.next }
}

type Description = Text where it.char_count() <= 500

// A field that's left out is none, and stays as it was. A null limit is `some(none)`.
data Definition { description: Description?, area: Area, priority: Priority, limit: Limit?? }
Definition is Json { null_is_none = false }

// An alarm that's defined again keeps its state. Its new limit applies to newer events than it has.
fn define(caller: Supervisor, edit tx: Tx, tag: Str, new: Definition) -> AlarmView {
  // Who may see a flood, and its first-out, depends on its alarms' areas.
  claim if succeeds { summaries.forget called }

  name = error.check_field("tag", Tag.of(copy tag), "must be 1 to 100 letters, digits and _-.:")
  stored = tx.one<Alarm>("select * from {caller.alarms()} where tag = {name}")
  description = new.description else stored?.description else ""
  limit: Limit? = if new.limit is some(sent) { sent } else { stored?.limit() }
  if stored is some(before)
      and before.limit() != limit
      and before.status.latest_at() is some(until) {
    past_limits.keep(edit tx, caller.plant, name, before.limit(), until)
  }

  summaries.forget(edit tx, caller.plant)
  row.required(tx.execute_one<Alarm>("""
    insert into {caller.alarms()}
      (id, tag, description, area, priority, direction, setpoint, deadband)
    values ({access.random_id()}, {name}, {description}, {new.area}, {new.priority},
      {limit?.direction}, {limit?.setpoint}, {limit?.deadband})
    on conflict (tag) do update set
      description = excluded.description, area = excluded.area, priority = excluded.priority,
      direction = excluded.direction, setpoint = excluded.setpoint, deadband = excluded.deadband
    returning *
    """))
    .view()
}

fn list(caller: ControlRoom, edit tx: Tx, paging: Paging) -> Page<AlarmView> {
  view_page(tx.page<Alarm>(caller.alarms(), "tag", paging.page()))
}

// An alarm in an area that the caller doesn't cover gets 404, as if it didn't exist.
fn find(caller: ControlRoom, edit tx: Tx, tag: Tag) -> Alarm {
  error.found(tx.one<Alarm>("select * from {caller.alarms()} where tag = {tag}"))
}

fn show(caller: ControlRoom, edit tx: Tx, tag: Tag) -> AlarmView {
  find(caller, edit tx, tag).view()
}

fn acknowledge(caller: ControlRoom, edit tx: Tx, tag: Tag) -> AlarmView {
  act(caller, edit tx, tag, :acknowledge)
}

fn shelve(caller: ControlRoom, edit tx: Tx, tag: Tag) -> AlarmView {
  act(caller, edit tx, tag, :shelve)
}

fn unshelve(caller: ControlRoom, edit tx: Tx, tag: Tag) -> AlarmView {
  act(caller, edit tx, tag, :unshelve)
}

fn act(caller: ControlRoom, edit tx: Tx, tag: Tag, action: Action) -> AlarmView {
  var alarm = find(caller, edit tx, tag)
  var status = copy alarm.status

  // An alarm that isn't active may have months of normal values to look through.
  newest_trip = if action is :acknowledge and status.state is :unacknowledged {
    history.newest_trip(edit tx, caller.plant, tag, since: status.tripped_at)
  } else {
    none
  }

  if not status.act(alarm.limit(), action, newest_trip) {
    fail error.conflict(
      "You can't {action} an alarm that's {alarm.status.state}.",
      code: "wrong_state",
    )
  }

  alarm.save_status(edit tx, caller.alarms(), status)
  alarm.view()
}

pub fn apply_events(
  caller: FieldSystem,
  edit tx: Tx,
  take alarm: Alarm,
  events: [Event],
  activation: Moment?,
) {
  outcome = alarm.status.after_events(alarm.limit(), events, activation)
  if outcome.on_clearing is some(cleared) { alarm.save_status(edit tx, caller.alarms(), cleared) }
  alarm.save_status(edit tx, caller.alarms(), outcome.at_end)
}

// Every change to an alarm's status is saved here, under the plant's lock.
pub fn Alarm.save_status(edit self, edit tx: Tx, rows: sql.Writable<Alarms>, status: Status) {
  proved require lifecycle.may_follow(@limit(), @status, status)

  before = copy self
  @status = status
  tx.save(rows, before, self)
}
