// The clock, the tables, and the rules that the database keeps whichever route or program writes to
// it.
import server/db { Tx }
import server/db_rules
import server/idempotency_sql
import server/row

// Every copy of the server goes by the database's clock. It stands still during a transaction, so
// this is also the time that the transaction's records are given.
pub fn now(edit tx: Tx) -> Moment { row.required(tx.one<Moment>("select now()")) }

pub type Migrations {}

// At startup the server runs any of these that it hasn't run before. To change a table, add a step
// at the end, and never edit one that has run.
pub Migrations is db.Schema {
  steps = [
    db.app_id("7a51ccff47a75f75"),
    idempotency_sql.create_table,
    db.step(
      "create_track",
      """
        create table track (
          id bigserial primary key,
          name text not null unique,
          from_milepost numeric(8, 3) not null,
          to_milepost numeric(8, 3) not null,
          normal_mph integer not null check (normal_mph between 1 and 500),
          check (0 <= from_milepost and from_milepost < to_milepost))
        """,
    ),
    db.step(
      "create_account",
      """
        create table account (
          id bigserial primary key,
          name text not null,
          role text not null check (role in ('dispatcher', 'inspector', 'supervisor', 'admin')),
          token_hash bytea unique check (token_hash is null or role <> 'admin'));
        insert into account (name, role) values ('admin', 'admin')
        """,
    ),
    db.step(
      "create_defect",
      """
        create table defect (
          id bigserial primary key,
          track_id bigint not null references track,
          milepost numeric(8, 3) not null,
          description text not null,
          logged_by bigint not null references account,
          logged_at timestamptz not null default now(),
          unique (track_id, id))
        """,
    ),
    db_rules.on_update("defect_is_final", "defect", "false"),
    db_rules.on_delete("defect_is_kept", "defect", "false"),
    db.step(
      "create_restriction",
      """
        create table restriction (
          id bigserial primary key,
          track_id bigint not null,
          defect_id bigint not null,
          from_milepost numeric(8, 3) not null,
          to_milepost numeric(8, 3) not null,
          mph integer not null check (mph between 0 and 500),
          starts_at timestamptz,
          placed_by bigint not null references account,
          placed_at timestamptz not null default now(),
          foreign key (track_id, defect_id) references defect (track_id, id),
          check (0 <= from_milepost and from_milepost < to_milepost));
        create index restriction_by_track on restriction (track_id, id);
        create index restriction_by_defect on restriction (defect_id, id)
        """,
    ),
    db_rules.on_delete("restriction_is_kept", "restriction", "false"),
    db.step(
      "create_repair",
      """
        create table repair (
          defect_id bigint primary key references defect,
          description text not null,
          recorded_by bigint not null references account,
          recorded_at timestamptz not null default now())
        """,
    ),
    db_rules.on_update("repair_is_final", "repair", "false"),
    db_rules.on_delete("repair_is_kept", "repair", "false"),
    db.step(
      "add_lift",
      """
        alter table restriction
          add lifted_by bigint references account,
          add lifted_at timestamptz,
          add check ((lifted_by is null) = (lifted_at is null));
        create index restriction_standing on restriction (track_id, id) where lifted_at is null
        """,
    ),
    db_rules.always(
      "lift_needs_repair",
      "restriction",
      "lifted_at is null or exists (select 1 from repair where defect_id = restriction.defect_id)",
    ),
    db_rules.on_update(
      "restriction_is_only_lifted",
      "restriction",
      """
        old.lifted_at is null
          and new.id = old.id
          and new.defect_id = old.defect_id
          and new.from_milepost = old.from_milepost
          and new.to_milepost = old.to_milepost
          and new.mph = old.mph
          and new.starts_at is not distinct from old.starts_at
          and new.placed_by = old.placed_by
          and new.placed_at = old.placed_at
        """,
    ),
    // A foreign key alone would let a row be deleted and another put in its place.
    db_rules.on_delete("account_is_kept", "account", "false"),
    db_rules.on_update(
      "account_is_the_same_person",
      "account",
      "new.id = old.id and new.name = old.name and new.role = old.role",
    ),
    db_rules.on_delete("track_is_kept", "track", "false"),
    db_rules.on_update(
      "track_is_the_same_ground",
      "track",
      """
        new.id = old.id
          and new.name = old.name
          and new.from_milepost = old.from_milepost
          and new.to_milepost = old.to_milepost
        """,
    ),
    // Serializable transactions alone would let a restriction commit just after the repair.
    db_rules.on_insert(
      "restriction_precedes_repair",
      "restriction",
      "not exists (select 1 from repair where defect_id = new.defect_id)",
    ),
    // A record's author has to have the right role, so each gets a column that holds just that
    // role. As rules, these made one person's writes take turns. `not valid` leaves old rows
    // unchecked, since a bad one can't be mended and would stop the server from starting.
    db.step("add_account_role_key", "alter table account add unique (id, role)"),
    db.step(
      "add_logged_as",
      """
        alter table defect
          add logged_as text not null default 'inspector' check (logged_as = 'inspector'),
          add constraint logged_by_inspector
            foreign key (logged_by, logged_as) references account (id, role) not valid
        """,
    ),
    db.step(
      "add_placed_as",
      """
        alter table restriction
          add placed_as text not null default 'inspector' check (placed_as = 'inspector'),
          add constraint placed_by_inspector
            foreign key (placed_by, placed_as) references account (id, role) not valid
        """,
    ),
    db.step(
      "add_recorded_as",
      """
        alter table repair
          add recorded_as text not null default 'inspector' check (recorded_as = 'inspector'),
          add constraint recorded_by_inspector
            foreign key (recorded_by, recorded_as) references account (id, role) not valid
        """,
    ),
    db.step(
      "add_lifted_as",
      """
        alter table restriction
          add lifted_as text not null default 'supervisor' check (lifted_as = 'supervisor'),
          add constraint lifted_by_supervisor
            foreign key (lifted_by, lifted_as) references account (id, role) not valid
        """,
    ),
    // The trigger works this column out, whatever a statement sets it to, so it's also right after
    // a write by another program or an older copy of this one. The update fills it for old tracks.
    db.step(
      "add_highest_normal_mph",
      """
        alter table track add highest_normal_mph integer not null default 0;
        create function keep_highest_normal_mph() returns trigger language plpgsql as $$
          begin
            new.highest_normal_mph := greatest(old.highest_normal_mph, new.normal_mph);
            return new;
          end $$;
        create trigger keep_highest_normal_mph before insert or update on track
          for each row execute function keep_highest_normal_mph();
        update track set highest_normal_mph = normal_mph
        """,
    ),
    // A check constraint would also refuse to lift an older restriction that starts later.
    db_rules.on_insert(
      "restriction_starts_in_time",
      "restriction",
      "new.starts_at is null or new.starts_at <= new.placed_at + interval '2160 hours'",
    ),
    // Two names match if they have the same key. `translate` drops the spaces, which have nothing
    // to replace them, and unlike `lower` it doesn't depend on the database's locale. Of old tracks
    // that already match, only the first is in the index, where it holds the name for them all.
    db.step(
      "add_track_name_key",
      """
        create function name_key(name text) returns text language sql immutable
          return translate(
            name,
            'ABCDEFGHIJKLMNOPQRSTUVWXYZ' || ' ' || chr(9) || chr(10) || chr(13) || chr(160),
            'abcdefghijklmnopqrstuvwxyz');
        alter table track add is_old_twin boolean not null default true;
        alter table track alter is_old_twin set default false;
        create unique index track_by_name_key on track (name_key(name)) where not is_old_twin;
        update track set is_old_twin = false
          where id in (select min(id) from track group by name_key(name))
        """,
    ),
    db_rules.on_insert("new_track_is_no_twin", "track", "not new.is_old_twin"),
    db_rules.on_update("old_twins_are_fixed", "track", "new.is_old_twin = old.is_old_twin"),
    // `restriction_ids` are the defect's restrictions that had been saved when this was recorded.
    // Neither times nor ids could tell that later, since a restriction gets both before it's saved.
    db.step(
      "create_temporary_repair",
      """
        create table temporary_repair (
          id bigserial primary key,
          track_id bigint not null,
          defect_id bigint not null,
          restriction_ids bigint[] not null,
          description text not null,
          mph integer not null check (mph between 1 and 500),
          expires_at timestamptz not null,
          recorded_by bigint not null,
          recorded_as text not null default 'inspector' check (recorded_as = 'inspector'),
          recorded_at timestamptz not null default now(),
          foreign key (track_id, defect_id) references defect (track_id, id),
          constraint recorded_by_inspector
            foreign key (recorded_by, recorded_as) references account (id, role),
          constraint expires_in_time
            check (recorded_at < expires_at and expires_at - recorded_at <= interval '720 hours'));
        create index temporary_repair_by_track on temporary_repair (track_id, id);
        create index temporary_repair_by_defect on temporary_repair (defect_id, id)
        """,
    ),
    db_rules.on_delete("temporary_repair_is_kept", "temporary_repair", "false"),
    db_rules.on_insert(
      "temporary_repair_precedes_repair",
      "temporary_repair",
      "not exists (select 1 from repair where defect_id = new.defect_id)",
    ),
    db.step(
      "add_approval_and_withdrawal",
      """
        alter table temporary_repair
          add approved_by bigint,
          add approved_as text not null default 'supervisor' check (approved_as = 'supervisor'),
          add approved_at timestamptz,
          add check ((approved_by is null) = (approved_at is null)),
          add constraint approved_by_supervisor
            foreign key (approved_by, approved_as) references account (id, role),
          add withdrawn_by bigint,
          add withdrawn_as text not null default 'inspector' check (withdrawn_as = 'inspector'),
          add withdrawn_at timestamptz,
          add check ((withdrawn_by is null) = (withdrawn_at is null)),
          add constraint withdrawn_by_inspector
            foreign key (withdrawn_by, withdrawn_as) references account (id, role);
        create index temporary_repair_approved on temporary_repair (defect_id, id)
          where approved_at is not null
        """,
    ),
    // One update can't both approve and withdraw, since no caller may do both.
    db_rules.on_update(
      "temporary_repair_is_never_rewritten",
      "temporary_repair",
      """
        old.withdrawn_at is null
          and ((old.approved_at is null and new.withdrawn_at is null)
            or (new.approved_by is not distinct from old.approved_by
              and new.approved_at is not distinct from old.approved_at))
          and new.id = old.id
          and new.defect_id = old.defect_id
          and new.restriction_ids = old.restriction_ids
          and new.description = old.description
          and new.mph = old.mph
          and new.expires_at = old.expires_at
          and new.recorded_by = old.recorded_by
          and new.recorded_at = old.recorded_at
        """,
    ),
    // This is only for new ones, since an older one may have been recorded with no restriction.
    db_rules.on_insert(
      "temporary_repair_is_restricted",
      "temporary_repair",
      """
        exists (
          select 1 from restriction
          where defect_id = new.defect_id and mph <= new.mph
            and (starts_at is null or starts_at <= new.recorded_at))
        """,
    ),
  ]
}
