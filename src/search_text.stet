// Reads a search, in either of two forms:
//
//     priority high, area 3, unacknowledged
//     priority = "high" and area in (3, 4) and state != "cleared"
import error
import filters { Filter, Operand, Value }
import ./lifecycle { Direction, State }
import ./tags { Priority }

// Fails with a 400 that says what's wrong.
pub fn parse(text: Str) -> Filter {
  filter = parse_saved(text)
  check_choices(filter)
  filter
}

// A search that's saved already goes on running, even if it would be refused today.
pub fn parse_saved(text: Str) -> Filter { short_form(text) else filters.parse(text) }

// An alarm has one priority, one area and one state, so several terms about the same one are
// alternatives, as in "area 3, area 4".
fn short_form(text: Str) -> Filter? {
  var wanted = Map<Text, List<Value>>()
  for term in text.lower_ascii().split(',') {
    (field, value) = try short_term(term)
    wanted.get_or_insert(field, []).push(value)
  }

  :all_of(
    wanted.map((field, values) => Filter.one_of(:field(filters.Name { text: field }), values))
  )
}

fn short_term(term: Str) -> (Text, Value)? {
  match term.words().list() {
    ["priority", name] => ("priority", :text(name))
    ["area", number] => ("area", :int(try number.to_int()))
    [name] if State.from_name(name) is not none => ("state", :text(name))
    else => none
  }
}

// A misspelled priority, state or direction would match nothing, and an empty alarm list looks like
// good news. Their names aren't in order either, so `priority >= "high"` would find the low ones.
fn check_choices(filter: Filter) {
  match filter {
    :all_of(parts) | :any_of(parts) | :none_of(parts) => for part in parts { check_choices(part) }
    :one_of(operand, values) => for value in values { check_choice(operand, value) }
    :compare(left, :equal, :value(value)) => check_choice(left, value)
    :compare(:value(value), :equal, right) => check_choice(right, value)
    :compare(left, _, right) => error.check(
      choices(left) is none and choices(right) is none,
      "Compare a priority, a state or a direction with a name, by =, != or in.",
    )
    :is_null(_) | :exists(_, _) => {}
  }
}

fn check_choice(operand: Operand, value: Value) {
  names = choices(operand) else return
  error.check(
    value is :text(name) and names.has(name),
    "A priority is critical, high, medium or low, a state is unacknowledged, acknowledged, shelved or cleared, and a direction is high or low.",
  )
}

fn choices(operand: Operand) -> List<Text>? {
  :field(name) = operand else return none
  match name.text {
    "priority" => Priority.all.map(priority => copy priority.name)
    "state" => State.all.map(state => copy state.name)
    "direction" => Direction.all.map(direction => copy direction.name)
    else => none
  }
}
