// The tables, and the rules that the database itself keeps.
import server/db
import server/idempotency_sql

pub type Migrations {}

// At startup the server runs any of these that it hasn't run before. To change a table, add a step
// at the end, and never edit one that has run.
pub Migrations is db.Schema {
  steps = [
    // Another app has another id, so neither starts on the other's database.
    db.app_id("1a11efd1b118c348"),
    idempotency_sql.create_table,
    db.step(
      "create_account",
      """
        create table account (
          id bigserial primary key,
          name text not null,
          role text not null,
          token_hash bytea unique);
        insert into account (name, role) values ('admin', 'manager')
        """,
    ),
    db.step(
      "create_kiosk",
      """
        create table kiosk (
          id bigserial primary key,
          code text not null unique,
          terminal text not null)
        """,
    ),
    db.step(
      "create_terms",
      """
        create table terms (
          id bigserial primary key,
          since timestamptz not null,
          call_out_fee numeric(9, 2) not null,
          printer_labor numeric(9, 2) not null,
          scanner_labor numeric(9, 2) not null,
          screen_labor numeric(9, 2) not null,
          repair_hours int not null,
          guarantee_days int not null,
          delay_credit_per_hour numeric(9, 2) not null)
        """,
    ),
  ]
}
