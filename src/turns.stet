// The kind of route that changes a plant. latches.stet says why its requests take turns.
import error
import json
import type_parts
import server/db { Tx }
import server/http { Input }
import server/marks
import server/repeats
import server/row_ids { Searchable }
import server/verbs { Outcome }
import ./access { PlantMember }
import ./lines { Lines }
import ./latches

// Like `router.change`, but the request waits in its plant's line before it takes a connection.
pub fn change<W: PlantMember, A: record of Input, O: Searchable + Outcome of db.Recorded>(
  edit router: http.Router<Text>,
  route: Route<W, A>,
  handler: pure fn(W, edit Tx, ..A) -> O fails error.Error | json.Error allowing marks.InTx,
) {
  from handler

  // With a time limit, requests have slots of their own, so a long line can't use up the reads'.
  options = http.Options { time_limit: lines.longest_wait + lines.longest_turn }
  router.with(options, group => group.writes(route.planned, call => run<W, A, O>(call, handler)))
}

// Nothing may wait for the database between signing in and joining the line, or a latch could miss
// the request. So unlike `router.change`, this doesn't admit the caller ahead of a large body.
fn run<W: PlantMember, A: record of Input, O: Searchable + Outcome of db.Recorded>(
  call: http.Call<W.By>,
  handler: pure fn(W, edit Tx, ..A) -> O fails error.Error | json.Error allowing marks.InTx,
) -> http.Response {
  from handler

  plant = error.found(Lines.plant_of(W.member_id(call.by)))  // The admin has none.
  key = repeats.key_sent(call)
  lines.in_turn(plant, turn => {
    verbs.change_once<http.Router<Text>, W, A, O>(call, key, :optional, (caller, tx) => {
      latches.latch_before_write(edit tx, caller.tenant(), turn)
      handler(caller, edit tx, ..call.inputs<A>())
    })
  })
}

// A method and a path, which has a `:plant`. It doesn't compile unless each other `:name` is read.
pub type Route<W: PlantMember, A> { planned: read http.Planned<http.Writes, W.By> }

pub Route<W: PlantMember, A: record of Input> is FromLiteral<()> {
  fn plan(pieces: [Str], _known: [type_parts.Nothing?]) -> http.Planned<http.Writes, W.By>
      fails type_parts.Refused {
    http.plan<http.Writes, Text, W.By>(
      pieces[0],
      W.checks,
      http.taken_by<A>,
      http.taken_by<W.Given>,
    )
  }

  fn fill(plan: http.Planned<http.Writes, W.By>, .._holes: ()) -> Route<W, A> {
    Route { planned: plan }
  }
}
