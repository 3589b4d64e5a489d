// The tables, and the rules that the database itself keeps.
import server/cached
import server/db
import server/db_rules
import server/idempotency_sql
import server/jobs_sql

pub type Migrations {}

// At startup the server runs any of these that it hasn't run before. To change a table, add a step
// at the end, and never edit one that has run.
pub Migrations is db.Schema {
  steps = [
    // Another app has another id, so neither starts on the other's database. Only change it if you
    // copy this project to begin a new app.
    db.app_id("1d790f99d351fb3a"),
    idempotency_sql.create_table,
    db.step(
      "create_plant",
      "create table plant (id bigserial primary key, name text not null unique)",
    ),
    db.step(
      "create_member",
      """
        create table member (
          id bigserial primary key,
          plant_id bigint not null references plant,
          name text not null,
          role text not null,
          areas bigint[] not null,
          token_hash bytea not null unique)
        """,
    ),
    db.step(
      "create_alarm",
      """
        create table alarm (
          id bigserial primary key,
          plant_id bigint not null references plant,
          tag text collate "C" not null,
          description text not null,
          area bigint not null,
          priority text not null,
          direction text,
          setpoint numeric(19, 6),
          deadband numeric(19, 6),
          state text not null default 'cleared',
          value numeric(19, 6),
          value_at timestamptz,
          tripped_at timestamptz,
          normal_at timestamptz,
          unique (plant_id, tag),
          constraint whole_limit check (num_nulls(direction, setpoint, deadband) in (0, 3)))
        """,
    ),
    // With the function check_new_state, this allows just the transitions in README.md.
    db_rules.on_update(
      "alarm_moves_as_allowed",
      "alarm",
      """
        (old.state, new.state) not in
          (('shelved', 'acknowledged'), ('cleared', 'acknowledged'), ('cleared', 'shelved'))
        """,
    ),
    db.step(
      "create_signal",
      """
        create table signal (
          plant_id bigint not null,
          tag text collate "C" not null,
          at timestamptz not null,
          is_trip boolean not null,
          went_active boolean not null default false,
          primary key (plant_id, tag, at, is_trip),
          foreign key (plant_id, tag) references alarm (plant_id, tag));
        create index activation_by_time on signal (plant_id, at, tag) where went_active
        """,
    ),
    db.step(
      "create_flood",
      """
        alter table plant
          add flood_alarms bigint not null default 10,
          add flood_seconds bigint not null default 60,
          add latch_seconds bigint not null default 5;
        create table flood (
          id bigserial primary key,
          plant_id bigint not null references plant,
          starts_at timestamptz not null,
          ends_at timestamptz not null check (ends_at > starts_at),
          latch_at timestamptz,
          constraint floods_never_overlap exclude using gist (
            int8range(plant_id, plant_id, '[]') with &&, tstzrange(starts_at, ends_at) with &&)
            deferrable initially deferred);
        create index flood_by_start on flood (plant_id, starts_at, id);
        create index flood_to_latch on flood (latch_at, id) where latch_at is not null
        """,
    ),
    jobs_sql.create_calls_table,
    db.step(
      "add_first_out",
      """
        alter table flood
          add first_tag text collate "C",
          add first_priority text,
          add first_at timestamptz,
          add foreign key (plant_id, first_tag) references alarm (plant_id, tag),
          add constraint latched_or_waiting check (
            num_nulls(first_tag, first_priority, first_at) = case when latch_at is null then 0 else 3 end),
          add constraint first_out_is_within check (first_at >= starts_at and first_at < ends_at)
        """,
    ),
    db_rules.on_update(
      "first_out_never_changes",
      "flood",
      """
        old.first_tag is null
          or (new.first_tag, new.first_priority, new.first_at)
            is not distinct from (old.first_tag, old.first_priority, old.first_at)
        """,
    ),
    db_rules.on_delete("latched_flood_is_kept", "flood", "old.first_tag is null"),
    cached.create_table,
    db.step(
      "create_search",
      """
        create table search (
          id bigserial primary key,
          plant_id bigint not null references plant,
          name text not null,
          query text not null,
          unique (plant_id, name))
        """,
    ),
    // A flood starts at its earliest activation until it's latched.
    //
    // The plant's lock keeps its activations as they are. db_rules doesn't know that, so it would
    // add a trigger to every signal, and have all plants' batches take turns to commit.
    db.step(
      "check_first_out_came_first",
      """
        create function check_first_out() returns trigger language plpgsql
        set plan_cache_mode = force_custom_plan as $$
        begin
          if (new.first_at, new.first_priority, new.first_tag) = (
            select tied.at, tied.priority, tied.tag
            from (
              select signal.at, signal.tag,
                (select alarm.priority from alarm
                  where alarm.plant_id = signal.plant_id and alarm.tag = signal.tag) as priority
              from signal
              where signal.plant_id = new.plant_id and signal.went_active and signal.at = new.starts_at
            ) tied
            order by array_position(array['critical', 'high', 'medium', 'low'], tied.priority), tied.tag
            limit 1)
          then
            return null;
          end if;
          raise 'flood % would latch an alarm that did not come first', new.id;
        end $$;
        create trigger first_out_came_first after update on flood for each row
          when (old.first_tag is null and new.first_tag is not null)
          execute function check_first_out()
        """,
    ),
    db_rules.on_update(
      "latched_flood_only_grows",
      "flood",
      "old.first_tag is null or (new.starts_at <= old.starts_at and new.ends_at >= old.ends_at)",
    ),
    // As db_rules rules, these would slow every update of an alarm, and most only change its value.
    // An older build saves just where a batch leaves an alarm, which this can refuse.
    db.step(
      "check_alarm_clears_and_returns",
      """
        create function check_new_state() returns trigger language plpgsql as $$
        begin
          if new.state = 'cleared' and old.state <> 'cleared' and (
            (new.tripped_at is null or new.normal_at > new.tripped_at)
            and case new.direction
              when 'high' then new.value < new.setpoint - new.deadband
              when 'low' then new.value > new.setpoint + new.deadband
              else true
            end) is not true
          then
            raise 'alarm % would clear while it is active or inside its deadband', new.id;
          end if;

          if new.state = 'unacknowledged' and old.state not in ('unacknowledged', 'shelved')
            and (old.state = 'cleared' and new.tripped_at > coalesce(old.tripped_at, '-infinity'))
              is not true
          then
            raise 'alarm % would return without clearing and going active again', new.id;
          end if;

          return null;
        end $$;
        create trigger alarm_clears_and_returns after update of state on alarm for each row
          execute function check_new_state()
        """,
    ).block_rollback(),
    db.step(
      "create_past_limit",
      """
        create table past_limit (
          plant_id bigint not null,
          tag text collate "C" not null,
          until timestamptz not null,
          direction text,
          setpoint numeric(19, 6),
          deadband numeric(19, 6),
          primary key (plant_id, tag, until),
          foreign key (plant_id, tag) references alarm (plant_id, tag),
          constraint whole_limit check (num_nulls(direction, setpoint, deadband) in (0, 3)))
        """,
    ),
    // An alarm that's acknowledged already is covered up to its newest trip. An older build would
    // leave later ones acknowledged.
    db.step(
      "add_acknowledged_to",
      """
        alter table alarm
          add went_active_at timestamptz,
          add acknowledged_to timestamptz,
          add constraint acknowledgement_hides_nothing check (state <> 'acknowledged'
            or went_active_at is null or went_active_at <= coalesce(acknowledged_to, '-infinity'));

        update alarm set acknowledged_to = greatest(tripped_at, (
          select max(at) from signal
          where signal.plant_id = alarm.plant_id and signal.tag = alarm.tag
            and is_trip and at >= alarm.tripped_at))
        where state = 'acknowledged';

        create or replace function check_new_state() returns trigger language plpgsql as $$
        begin
          if new.state = 'cleared' and old.state <> 'cleared' and (
            (new.tripped_at is null or new.normal_at > new.tripped_at)
            and case new.direction
              when 'high' then new.value < new.setpoint - new.deadband
              when 'low' then new.value > new.setpoint + new.deadband
              else true
            end) is not true
          then
            raise 'alarm % would clear while it is active or inside its deadband', new.id;
          end if;

          if new.state = 'unacknowledged' and (
            case old.state
              when 'cleared' then new.tripped_at > coalesce(old.tripped_at, '-infinity')
              when 'acknowledged' then new.went_active_at > coalesce(old.acknowledged_to, '-infinity')
              else old.state in ('unacknowledged', 'shelved')
            end) is not true
          then
            raise 'alarm % would return without going active again', new.id;
          end if;

          return null;
        end $$
        """,
    ).block_rollback(),
    // An exclusion constraint can only compare tags as ranges, unless btree_gist is installed.
    db.step(
      "create_nuisance_period",
      """
        create type tag_range as range (subtype = text, collation = "C");
        create table nuisance_period (
          id bigint primary key,
          plant_id bigint not null,
          tag text collate "C" not null,
          starts_at timestamptz not null,
          ends_at timestamptz not null,
          reason text not null,
          marked_by text not null,
          unique (plant_id, tag, starts_at),
          foreign key (plant_id, tag) references alarm (plant_id, tag),
          constraint up_to_30_days check (
            ends_at > starts_at and ends_at - starts_at <= interval '720 hours'),
          constraint periods_never_overlap exclude using gist (
            int8range(plant_id, plant_id, '[]') with &&, tag_range(tag, tag, '[]') with &&,
            tstzrange(starts_at, ends_at) with &&))
        """,
    ),
    // A flood that's waiting starts at an activation that isn't set aside, but one that is may tie
    // with it. An older build would count those towards a flood.
    db.step(
      "check_first_out_is_not_set_aside",
      """
        create or replace function check_first_out() returns trigger language plpgsql
        set plan_cache_mode = force_custom_plan as $$
        begin
          if (new.first_at, new.first_priority, new.first_tag) = (
            select tied.at, tied.priority, tied.tag
            from (
              select signal.at, signal.tag,
                (select alarm.priority from alarm
                  where alarm.plant_id = signal.plant_id and alarm.tag = signal.tag) as priority
              from signal
              where signal.plant_id = new.plant_id and signal.went_active and signal.at = new.starts_at
                and not exists (
                  select 1 from nuisance_period period
                  where period.plant_id = signal.plant_id and period.tag = signal.tag
                    and period.starts_at <= signal.at and signal.at < period.ends_at
                  offset 0)
            ) tied
            order by array_position(array['critical', 'high', 'medium', 'low'], tied.priority), tied.tag
            limit 1)
          then
            return null;
          end if;
          raise 'flood % would latch an alarm that did not come first, or is set aside', new.id;
        end $$
        """,
    ).block_rollback(),
    // Its condition is spelled unlike activation_by_time's, so a query can use only one of the two.
    // Postgres can't tell which is better for a plant that its statistics don't know.
    db.step(
      "index_activation_by_tag",
      """
        create index concurrently if not exists activation_by_tag on signal (plant_id, tag, at)
        where went_active::int = 1
        """,
    ),
    // A copy has ended every write that it received before `settled_to`, or for each of its
    // `busy_plants`, before the matching time in `busy_since`. An older build wouldn't wait for
    // that.
    db.step(
      "create_server_copy",
      """
        create table server_copy (
          id bigint primary key,
          joined_at timestamptz not null,
          reported_at timestamptz not null,
          settled_to timestamptz not null,
          busy_plants text[] not null,
          busy_since timestamptz[] not null)
        """,
    ).block_rollback(),
  ]
}
