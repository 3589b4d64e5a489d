// Which of a flood's alarms came first.
import sql { Row }
import ./tags { Priority }

// An activation that may be the first-out.
pub data Candidate is Row { tag: Text, priority: Priority, at: Moment, is_set_aside: Bool }

spec fn urgency(priority: Priority) -> Int {
  match priority {
    :critical => 4
    :high => 3
    :medium => 2
    :low => 1
  }
}

// Tag names are compared byte by byte, so T10 comes before T9.
spec fn beats(one: Candidate, other: Candidate) -> Bool {
  if one.at != other.at { return one.at < other.at }
  if one.priority != other.priority { return urgency(one.priority) > urgency(other.priority) }
  one.tag < other.tag
}

pub fn choose(activations: [Candidate]) -> Candidate? {
  claim (result is none) == every one in activations { one.is_set_aside }
  claim if result is some(first) {
    activations.has(first)
      and every other in activations { other.is_set_aside or other == first or beats(first, other) }
  }

  // No alarm is blamed for a flood while it's set aside, or if one that isn't went active before
  // it.
  claim if result is some(first) {
    not first.is_set_aside
      and every other in activations { other.is_set_aside or first.at <= other.at }
  }

  activations
    .filter(one => not one.is_set_aside)
    .min_by(one => (one.at, Int(one.priority), one.tag[..]))
}

// Neither their order nor a repeat makes any difference.
pub proof fn same_activations_same_choice(ours: [Candidate], theirs: [Candidate]) {
  require every one in ours { theirs.has(one) }
  require every one in theirs { ours.has(one) }

  claim choose(ours) == choose(theirs)
}

test "a tie is broken by priority, and then by tag name, among those that aren't set aside" {
  at = Moment.epoch()
  winner = Candidate { tag: "T10", priority: :high, at, is_set_aside: false }
  var activations = [
    Candidate { tag: "A", priority: :critical, at: at + 1us, is_set_aside: false },
    Candidate { tag: "N", priority: :critical, at, is_set_aside: true },
    Candidate { tag: "B", priority: :medium, at, is_set_aside: false },
    Candidate { tag: "T9", priority: :high, at, is_set_aside: false },
    copy winner,
  ]

  activations.swap(each(0..5), 4)
  expect choose(activations) == some(winner)
}
