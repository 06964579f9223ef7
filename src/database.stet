// The tables.
import server/db
import server/idempotency_sql

pub type Migrations {}

// At startup the server runs any of these that it hasn't run before. To change a table, add a step
// at the end, and never edit one that has run.
pub Migrations is db.Schema {
  steps = [
    db.app_id("a46f8df6480152dd"),
    idempotency_sql.create_table,
    db.step(
      "create_account",
      """
        create table account (
          id bigserial primary key,
          name text not null,
          role text not null check (role in ('merchant', 'collector', 'engineer')),
          merchant text,
          token_hash bytea unique,
          constraint only_merchants_have_a_label check ((role = 'merchant') = (merchant is not null)))
        """,
    ),
  ]
}
