// Keeps the limits that alarms used to have, so that an event means the same whenever it's sent.
import sql { Row }
import server/db { Tx }
import ./access { Tenant }
import ./lifecycle { Limit, StoredLimit }
import ./tags { Tag }

// `until` is the time of the newest event that the alarm had when this limit was replaced. So it's
// by the field's clock, and no event that the limit has judged is later.
data PastLimit is Row { tag: Tag, until: Moment, stored_limit: StoredLimit }

// A limit that was replaced before it had any newer event isn't kept, since it judged none.
pub fn keep(edit tx: Tx, plant: Tenant, tag: Tag, limit: Limit?, until: Moment) {
  tx.execute("""
    insert into {access.past_limits_of(plant)} (tag, until, direction, setpoint, deadband)
    values ({tag}, {until}, {limit?.direction}, {limit?.setpoint}, {limit?.deadband})
    on conflict (tag, until) do nothing
    """)
}

// Each alarm's are oldest first.
pub type LimitsByTag { by_tag: Map<Text, List<PastLimit>> }

pub fn load(edit tx: Tx, plant: Tenant, tags: [Tag], since: Moment) -> LimitsByTag {
  found = tx.all<PastLimit>("""
    select * from {access.past_limits_of(plant)}
    where tag = any({tags}) and until >= {since} order by until
    """)
  LimitsByTag { by_tag: found.group_by(past => Text(past.tag)) }
}

pub fn LimitsByTag.limit_at(self, tag: Tag, at: Moment, current: Limit?) -> Limit? {
  kept = @by_tag.get(tag) else return current
  past = kept.first_where(one => at <= one.until) else return current
  past.stored_limit.limit()
}
