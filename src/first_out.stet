// Which of a flood's alarms came first.
import sql { Row }
import ./tags { Priority }

// An activation that may be the first-out.
pub data Candidate is Row { tag: Text, priority: Priority, at: Moment }

spec fn urgency(priority: Priority) -> Int {
  match priority {
    :critical => 4
    :high => 3
    :medium => 2
    :low => 1
  }
}

// Tag names are compared byte by byte, so T10 comes before T9.
spec fn beats(one: Candidate, other: Candidate) -> Bool {
  if one.at != other.at { return one.at < other.at }
  if one.priority != other.priority { return urgency(one.priority) > urgency(other.priority) }
  one.tag < other.tag
}

pub fn choose(activations: [Candidate]) -> Candidate? {
  claim (result is none) == activations.is_empty()
  claim if result is some(first) {
    activations.has(first) and every other in activations { other == first or beats(first, other) }
  }

  // No alarm is blamed for a flood if another went active before it.
  claim if result is some(first) {
    every other in activations { first.at <= other.at }
  }

  activations.min_by(one => (one.at, Int(one.priority), one.tag[..]))
}

// Neither their order nor a repeat makes any difference.
pub proof fn same_activations_same_choice(ours: [Candidate], theirs: [Candidate]) {
  require every one in ours { theirs.has(one) }
  require every one in theirs { ours.has(one) }

  claim choose(ours) == choose(theirs)
}

test "a tie is broken by priority, and then by tag name" {
  at = Moment.epoch()
  winner = Candidate { tag: "T10", priority: :high, at }
  var activations = [
    Candidate { tag: "A", priority: :critical, at: at + 1us },
    Candidate { tag: "B", priority: :medium, at },
    Candidate { tag: "T9", priority: :high, at },
    copy winner,
  ]

  activations.swap(each(0..4), 3)
  expect choose(activations) == some(winner)
}
