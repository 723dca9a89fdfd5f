// The tables. To change one, add a step at the end, and never edit a step that has run.
import server/db
import server/db_rules
import server/idempotency_sql

pub type Migrations {}

pub Migrations is db.Schema {
  steps = [
    db.app_id("7ba385cb23c68c9b"),
    idempotency_sql.create_table,
    db.step(
      "create_site",
      """
        create table site (
          id bigserial primary key,
          name text not null unique,
          kind text not null check (kind in ('gin', 'spinner', 'mill', 'sewing', 'buyer')))
        """,
    ),
    db.step(
      "create_account",
      """
        create table account (
          id bigserial primary key,
          name text not null unique,
          role text not null check (role in ('site', 'auditor')),
          site_id bigint references site,
          token_hash bytea unique,
          check ((role = 'site') = (site_id is not null)));
        insert into account (name, role) values ('admin', 'auditor')
        """,
    ),
    db.step(
      "create_certificate",
      """
        create table certificate (
          id bigserial primary key,
          number text not null,
          site_id bigint not null references site,
          grams bigint not null check (grams > 0),
          available_at timestamptz not null,
          recorded_by bigint not null references account,
          recorded_at timestamptz not null default now(),
          withdrawn_by bigint references account,
          withdrawn_at timestamptz,
          withdrawal_reason text,
          check (num_nulls(withdrawn_by, withdrawn_at, withdrawal_reason) in (0, 3)));
        create unique index certificate_counts_once on certificate (lower(number))
          where withdrawn_at is null;
        create index certificate_by_site on certificate (site_id, id)
        """,
    ),
    db_rules.on_update(
      "certificate_is_only_withdrawn",
      "certificate",
      """
        old.withdrawn_at is null
        and (new.id, new.number, new.site_id, new.grams, new.available_at, new.recorded_by, new.recorded_at)
          = (old.id, old.number, old.site_id, old.grams, old.available_at, old.recorded_by, old.recorded_at)
        """,
    ),
    db_rules.on_delete("certificate_is_kept", "certificate", "false"),
  ]
}
