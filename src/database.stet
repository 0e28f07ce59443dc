// The tables.
import server/db
import server/idempotency_sql

pub type Migrations {}

// At startup the server runs any of these that it hasn't run before. To change a table, add a step
// at the end, and never edit one that has run.
pub Migrations is db.Schema {
  steps = [
    // Another app has another id, so neither starts on the other's database.
    db.app_id("daa624c4b0a28e39"),
    idempotency_sql.create_table,
    db.step(
      "create_account",
      """
        create table account (
          id bigserial primary key,
          name text not null,
          rank text not null,
          token_hash bytea unique);
        insert into account (name, rank) values ('admin', 'director')
        """,
    ),
    db.step(
      "create_abilities",
      """
        create table abilities (
          dancer_id bigint primary key references account,
          skills text[] not null,
          crossing_seconds integer not null check (crossing_seconds between 0 and 86400))
        """,
    ),
  ]
}
