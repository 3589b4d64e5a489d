// Each plant's writes wait in a line here, where they hold no connection. The lines also show up to
// when this copy of the server has dealt with all that it has received. Times are the database's.
// latches.stet says what that's for.
import error
import tasks { Notify }

// Every plant shares this. It holds only ids and times, and none of them goes in a reply.
pub locked port Lines = Board {
  arrive,
  end_arrival,
  note_member,
  plant_of,
  join,
  is_first,
  leave,
  advance,
  copy_id,
  now,
}

// Every write of its plant that was received before `since` is ahead of it, or has ended.
data Waiter { key: Notify, since: Moment }

pub type Board {
  id: Int,
  clock: Moment,                           // It's always a little behind.
  arriving: Map<Notify, Moment> = Map(),   // the writes whose tokens are being looked up
  just_arrived: Moment? = none,            // the earliest that's been looked up since `advance`
  lined_up_to: Moment,                     // No write that's still arriving is from before this.
  plants: Map<Text, Text> = Map(),         // by the id of each member who has sent a write
  lines: Map<Text, List<Waiter>> = Map(),  // by the plant's id
}

pub fn Board.new(id: Int, now: Moment) -> Board { Board { id, clock: now, lined_up_to: now } }

fn Board.copy_id(self) -> Int { @id }

fn Board.now(self) -> Moment { @clock }

// ## Arriving

unique type Arrival { key: Notify } cleanup Lines.end_arrival(key)

// Until its token has been looked up, a write may be any plant's.
pub fn while_arriving<R>(look_up: fn() -> R) -> R {
  arrival = Arrival { key: Notify.new() }
  Lines.arrive(arrival.key)
  look_up()
}

fn Board.arrive(edit self, key: Notify) { @arriving[key] = @clock }

// The write is still on its way to its line, so it counts for one more report.
fn Board.end_arrival(edit self, key: Notify) {
  since = @arriving.swap_remove(key) else return
  @just_arrived = min(since, @just_arrived else since)
}

fn Board.note_member(edit self, member: Str, plant: Str) { @plants[member] = plant }

fn Board.plant_of(self, member: Str) -> Text? { @plants.get(member) }

// ## Taking turns

// A turn that comes late still gets all of its time, or an overloaded line would finish nothing.
pub const longest_wait = 30s
pub const longest_turn = 30s

unique type Place { plant: Text, key: Notify } cleanup Lines.leave(plant, key)

// The copy has ended every write of the plant that it received before `writes_ended_to`.
pub check Turn { pub readonly copy_id: Int, pub readonly writes_ended_to: Moment }

// Runs `work` once all who came before have gone. Fails with 503 if that takes too long.
pub fn in_turn<R: Owned, E>(plant: Str, work: fn(Turn) -> R fails E | error.Error) -> R {
  place = Place { plant, key: Notify.new() }
  since = Lines.join(plant, place.key)
  if not place.key.wait_until(longest_wait, () => Lines.is_first(plant, place.key)) {
    fail error.new(503, "the plant's line of writes is too long", code: "busy")
  }

  turn = Turn { copy_id: Lines.copy_id(), writes_ended_to: since }
  tasks.limit_waits(longest_turn, () => work(turn))
}

fn Board.join(edit self, plant: Str, key: Notify) -> Moment {
  @lines.get_or_insert(plant, []).push(Waiter { key, since: @lined_up_to })
  @lined_up_to
}

fn Board.is_first(self, plant: Str, key: Notify) -> Bool {
  @lines.get(plant)?.first() is some(first) and first.key == key
}

fn Board.leave(edit self, plant: Str, key: Notify) {
  edit line = @lines.get(plant) else return
  line.retain(waiter => waiter.key != key)
  if line.first() is some(next) { next.key.wake_all() } else { _ = @lines.swap_remove(plant) }
}

// ## Reporting

pub data Backlog { plant: Text, since: Moment }

// Every write that was received before `writes_ended_to` has ended, apart from those in `backlogs`.
pub data Report { writes_ended_to: Moment, backlogs: List<Backlog> }

fn Board.advance(edit self, now: Moment) -> Report {
  var earliest = min(now, @just_arrived.take() else now)
  for _, since in @arriving { earliest = min(earliest, since) }
  (@clock, @lined_up_to) = (now, earliest)

  backlogs = @lines.filter_map((plant, line) => Backlog { plant, since: (try line.first()).since })
  Report { writes_ended_to: earliest, backlogs }
}
