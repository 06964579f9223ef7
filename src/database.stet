// The tables.
import server/db
import server/idempotency_sql

pub type Migrations {}

// At startup the server runs any of these that it hasn't run before. To change a table, add a step
// at the end, and never edit one that has run.
pub Migrations is db.Schema {
  steps = [
    db.app_id("a46f8df6480152dd"),
    idempotency_sql.create_table,
    db.step(
      "create_account",
      """
        create table account (
          id bigserial primary key,
          name text not null,
          role text not null check (role in ('merchant', 'collector', 'engineer')),
          merchant text,
          token_hash bytea unique,
          constraint only_merchants_have_a_label check ((role = 'merchant') = (merchant is not null)))
        """,
    ),
    // The labels are compared as bytes, which is the quickest way to index and group them.
    db.step(
      "create_minute_count",
      """
        create table minute_count (
          minute timestamptz not null,
          collector_id bigint not null references account,
          method text collate "C" not null,
          bank text collate "C" not null,
          region text collate "C" not null,
          app_version text collate "C" not null,
          merchant text collate "C" not null,
          attempts bigint not null,
          failures bigint not null,
          primary key (minute, collector_id, method, bank, region, app_version, merchant),
          constraint failures_are_attempts check (0 <= failures and failures <= attempts));
        create index minute_count_by_merchant on minute_count (merchant, minute)
        """,
    ),
    // A null label stands for any value.
    db.step(
      "create_incident",
      """
        create table incident (
          id bigserial primary key,
          title text not null,
          starts_at timestamptz not null,
          ends_at timestamptz not null,
          method text collate "C",
          bank text collate "C",
          region text collate "C",
          app_version text collate "C",
          merchant text collate "C",
          constraint ends_after_it_starts check (starts_at < ends_at));
        create index incident_by_time on incident using gist (tstzrange(starts_at, ends_at))
        """,
    ),
  ]
}
