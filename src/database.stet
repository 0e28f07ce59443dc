// The tables.
import server/db
import server/db_rules
import server/idempotency_sql

pub type Migrations {}

// At startup the server runs any of these that it hasn't run before. To change a table, add a step
// at the end, and never edit one that has run.
pub Migrations is db.Schema {
  steps = [
    // Another app has another id, so neither starts on the other's database.
    db.app_id("daa624c4b0a28e39"),
    idempotency_sql.create_table,
    db.step(
      "create_account",
      """
        create table account (
          id bigserial primary key,
          name text not null,
          rank text not null,
          token_hash bytea unique);
        insert into account (name, rank) values ('admin', 'director')
        """,
    ),
    db.step(
      "create_abilities",
      """
        create table abilities (
          dancer_id bigint primary key references account,
          skills text[] not null,
          crossing_seconds integer not null check (crossing_seconds between 0 and 86400))
        """,
    ),
    db.step(
      "create_piece",
      "create table piece (id bigserial primary key, title text not null, script jsonb not null)",
    ),
    db_rules.on_update("piece_never_changes", "piece", "false"),
    db_rules.on_delete("piece_is_never_deleted", "piece", "false"),
    db.step(
      "create_tour",
      """
        create table tour (
          id bigserial primary key,
          name text not null,
          piece_id bigint not null references piece,
          dancer_ids bigint[] not null check (cardinality(dancer_ids) > 0),
          changes jsonb not null)
        """,
    ),
    db.step(
      "admin_has_no_stored_token",
      """
        update account set token_hash = null where id = 1;
        alter table account
          add constraint admin_has_no_stored_token check (id <> 1 or token_hash is null)
        """,
    ),
    db.step(
      "add_limits",
      """
        alter table abilities
          add column rest_seconds integer check (rest_seconds between 0 and 86400),
          add column max_stage_seconds integer check (max_stage_seconds between 0 and 86400)
        """,
    ),
  ]
}
