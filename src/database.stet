// The tables. To change one, add a step at the end, and never edit a step that has run.
import server/db
import server/idempotency_sql

pub type Migrations {}

pub Migrations is db.Schema {
  steps = [
    db.app_id("7ba385cb23c68c9b"),
    idempotency_sql.create_table,
    db.step(
      "create_site",
      """
        create table site (
          id bigserial primary key,
          name text not null unique,
          kind text not null check (kind in ('gin', 'spinner', 'mill', 'sewing', 'buyer')))
        """,
    ),
    db.step(
      "create_account",
      """
        create table account (
          id bigserial primary key,
          name text not null unique,
          role text not null check (role in ('site', 'auditor')),
          site_id bigint references site,
          token_hash bytea unique,
          check ((role = 'site') = (site_id is not null)));
        insert into account (name, role) values ('admin', 'auditor')
        """,
    ),
  ]
}
