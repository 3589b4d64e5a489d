// Keeps the limits that alarms used to have, so that an event means the same whenever it's sent.
import sql { Row }
import server/db { Tx }
import ./access { Tenant }
import ./lifecycle { Deadband, Direction, Limit, Value }
import ./tags { Tag }

// `until` is the time of the newest event that the alarm had when this limit was replaced. So it's
// by the field's clock, and no event that the limit has judged is later.
data PastLimit is Row {
  tag: Tag,
  until: Moment,
  direction: Direction?,
  setpoint: Value?,
  deadband: Deadband?,
}

// A limit that was replaced before it had any newer event isn't kept, since it judged none.
pub fn keep(edit tx: Tx, plant: Tenant, tag: Tag, limit: Limit?, until: Moment) {
  tx.execute("""
    insert into {access.past_limits_of(plant)} (tag, until, direction, setpoint, deadband)
    values ({tag}, {until}, {limit?.direction}, {limit?.setpoint}, {limit?.deadband})
    on conflict (tag, until) do nothing
    """)
}

// Each alarm's are oldest first.
pub type PastLimits { by_tag: Map<Text, List<PastLimit>> }

pub fn load(edit tx: Tx, plant: Tenant, tags: [Tag], since: Moment) -> PastLimits {
  found = tx.all<PastLimit>("""
    select * from {access.past_limits_of(plant)}
    where tag = any({tags}) and until >= {since} order by until
    """)
  PastLimits { by_tag: found.group_by(past => Text(past.tag)) }
}

pub fn PastLimits.limit_at(self, tag: Tag, at: Moment, current: Limit?) -> Limit? {
  kept = @by_tag.get(tag) else return current
  past = kept.first_where(one => at <= one.until) else return current
  Limit { direction: try past.direction, setpoint: try past.setpoint, deadband: try past.deadband }
}
