// Reads a batch of events, and decides which to accept. Nothing here reads a clock or the database.
import error
import json { Json }
import server/row_ids
import ./alarms { Alarm }
import ./lifecycle { Event, Kind, Number, Value }
import ./tags { Tag }

// How far a field system's clock may run ahead. An event from further on would outrank every real
// one until its time came.
const max_clock_lead = 1m

data Posted is Json { tag: Text, kind: Kind, at: Moment, value: F64? = none }
type Item = readable(Posted) | unreadable(Text)

pub type Batch { items: List<Item> }

const max_events = 10_000

// Fails with a 400 unless the body is an object with just a list of events. Each of those is left
// unparsed until it's read, so that even a repeated name in one doesn't refuse the rest.
pub fn parse(body: [u8]) -> Batch {
  options = json.Options { max_depth: 2, keep_deeper_raw: true, from_request: true }
  batch = json.parse_with(body, options)
  for member in batch.root().entries() {
    if member.name == "events" { continue }
    fail error.with_field(
      error.bad_request("isn't a known field", code: "unknown_name"),
      member.name,
    )
  }

  Batch { items: batch.at("events").list(max_items: max_events, item => read_item(item)) }
}

fn read_item(item: json.Node) -> Item {
  :readable(item.decode_strict<Posted>(accepts_non_finite: false) catch e {
    return :unreadable("{e.path}: {e.reason}")
  })
}

// Returns the tags that its events name, whether or not they're defined.
pub fn Batch.tags(self) -> List<Tag> {
  @items.filter_map(item => if item is :readable(posted) { Tag.of(posted.tag) } else { none })
}

// One bad event is left out by itself, so that it can't hold up the alarms that came with it.
pub type Reason =
  | unreadable
  | unknown_tag
  | in_the_future
  | before_1970
  | needs_value
  | value_out_of_range

pub data Rejection is Json { index: Int, reason: Reason, error: Text? = none }
pub Rejection is row_ids.Searchable { skip error }  // It only quotes the request.

pub data TaggedEvent { tag: Tag, event: Event }

// The accepted events are in the order of their timestamps, and then of their places in the batch.
pub data Checked { accepted: List<TaggedEvent>, rejected: List<Rejection> }

// `known` has the alarms that it names, by tag.
pub fn Batch.check(self, known: Map<Text, Alarm>, now: Moment) -> Checked {
  var accepted = List<TaggedEvent>(), rejected = List<Rejection>()
  for index, item in @items {
    match item {
      :unreadable(why) => rejected.push(Rejection { index, reason: :unreadable, error: why })
      :readable(posted) => accepted.push(posted.check(known, now) catch reason {
        rejected.push(Rejection { index, reason })
        continue
      })
    }
  }

  accepted.sort_by(tagged => tagged.event.at)
  Checked { accepted, rejected }
}

fn Posted.check(self, known: Map<Text, Alarm>, now: Moment) -> TaggedEvent {
  alarm = known.get(@tag) else fail Reason.unknown_tag
  if @at > now + max_clock_lead { fail Reason.in_the_future }
  if @at < Moment.epoch() { fail Reason.before_1970 }

  // Without a value, nothing shows that an alarm has left its deadband.
  needs_value = @kind is :value or (@kind is :clear and alarm.limit() is not none)
  if needs_value and @value is none { fail Reason.needs_value }

  var event = Event { kind: @kind, at: @at }
  if @value is some(sent) {
    event.value = rounded(sent) else fail Reason.value_out_of_range
  }

  TaggedEvent { tag: alarm.tag, event }
}

// Instruments send floats, such as 98.30000305175781.
fn rounded(sent: F64) -> Value? { Value.of(try Number.from_float(sent, :half_even)) }
