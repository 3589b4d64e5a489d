// The settings that steer Postgres's query planner. No other module changes one. A function that
// takes `work` puts its setting back after that, so don't call it inside another call of itself.
import server/db { Tx }

// Plans each statement for its own values. One batch can multiply a young table's size, so a plan
// that was kept from before may be slow.
//
// Save alarms outside this. A plan of its own for each would be slow, and may read the whole plant.
pub inline fn with_fresh_plans<R, E>(edit tx: Tx, work: fn(edit Tx) -> R fails E) -> R {
  tx.execute("set local plan_cache_mode = force_custom_plan")
  answer = work(edit tx)
  tx.execute("set local plan_cache_mode to default")
  answer
}

// Has Postgres take rows in an index's order, where it could sort them instead.
pub inline fn without_sorting<R, E>(edit tx: Tx, work: fn(edit Tx) -> R fails E) -> R {
  tx.execute("set local enable_sort = off")
  answer = work(edit tx)
  tx.execute("set local enable_sort to default")
  answer
}

// Postgres compiles a query that it expects to be costly, which can take longer than running it.
//
// This one lasts until the transaction ends, since it's also for those that only read. They can't
// queue `set local` with their next statement, so each change of a setting costs a round trip.
pub fn turn_off_jit_until_commit(edit tx: Tx) {
  _ = tx.one<Text>("select set_config('jit', 'off', true)")
}
