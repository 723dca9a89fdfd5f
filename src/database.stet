// The tables. To change one, add a step at the end, and never edit a step that has run.
import server/db
import server/db_rules
import server/idempotency_sql

pub type Migrations {}

pub Migrations is db.Schema {
  steps = [
    db.app_id("7ba385cb23c68c9b"),
    idempotency_sql.create_table,
    db.step(
      "create_site",
      """
        create table site (
          id bigserial primary key,
          name text not null unique,
          kind text not null check (kind in ('gin', 'spinner', 'mill', 'sewing', 'buyer')))
        """,
    ),
    db.step(
      "create_account",
      """
        create table account (
          id bigserial primary key,
          name text not null unique,
          role text not null check (role in ('site', 'auditor')),
          site_id bigint references site,
          token_hash bytea unique,
          check ((role = 'site') = (site_id is not null)));
        insert into account (name, role) values ('admin', 'auditor')
        """,
    ),
    db.step(
      "create_certificate",
      """
        create table certificate (
          id bigserial primary key,
          number text not null,
          site_id bigint not null references site,
          grams bigint not null check (grams > 0),
          available_at timestamptz not null,
          recorded_by bigint not null references account,
          recorded_at timestamptz not null default now(),
          withdrawn_by bigint references account,
          withdrawn_at timestamptz,
          withdrawal_reason text,
          check (num_nulls(withdrawn_by, withdrawn_at, withdrawal_reason) in (0, 3)));
        create unique index certificate_counts_once on certificate (lower(number))
          where withdrawn_at is null;
        create index certificate_by_site on certificate (site_id, id)
        """,
    ),
    db_rules.on_update(
      "certificate_is_only_withdrawn",
      "certificate",
      """
        old.withdrawn_at is null
        and (new.id, new.number, new.site_id, new.grams, new.available_at, new.recorded_by, new.recorded_at)
          = (old.id, old.number, old.site_id, old.grams, old.available_at, old.recorded_by, old.recorded_at)
        """,
    ),
    db_rules.on_delete("certificate_is_kept", "certificate", "false"),
    db.step(
      "create_transfer",
      """
        create table transfer (
          id bigserial primary key,
          sender_id bigint not null references site,
          receiver_id bigint not null references site,
          reference text not null,
          unique (sender_id, receiver_id, reference),
          check (sender_id <> receiver_id));
        create index transfer_by_sender on transfer (sender_id, id);
        create index transfer_by_receiver on transfer (receiver_id, id)
        """,
    ),
    db_rules.on_update("transfer_is_final", "transfer", "false"),
    db.step(
      "create_declaration",
      """
        create table declaration (
          id bigserial primary key,
          transfer_id bigint not null references transfer,
          side text not null check (side in ('shipment', 'receipt')),
          happened_at timestamptz not null,
          grams bigint not null check (grams >= 0),
          certified_percent numeric(5, 2) not null check (certified_percent between 0 and 100),
          loss_percent numeric(4, 2) check (loss_percent >= 0),
          garments bigint not null check (garments >= 0),
          declared_by bigint not null references account,
          declared_at timestamptz not null default now(),
          check ((side = 'shipment') = (loss_percent is not null)));
        create unique index declaration_counts_once on declaration (transfer_id, side)
        """,
    ),
    db_rules.on_update("declaration_is_final", "declaration", "false"),
    db_rules.on_delete("declaration_is_kept", "declaration", "false"),
    db.step(
      "create_ruling",
      """
        create table ruling (
          id bigserial primary key,
          shipment_id bigint not null references declaration,
          receipt_id bigint not null references declaration,
          certified_grams bigint not null check (certified_grams >= 0),
          garments bigint not null check (garments >= 0),
          reason text not null,
          decided_by bigint not null references account,
          decided_at timestamptz not null default now());
        create index ruling_by_dispute on ruling (shipment_id, receipt_id, id)
        """,
    ),
    db_rules.on_update("ruling_is_final", "ruling", "false"),
    db_rules.on_delete("ruling_is_kept", "ruling", "false"),
    db_rules.drop("declaration_is_final"),
    db.step(
      "void_declarations",
      """
        alter table declaration
          add voided_by bigint references account,
          add voided_at timestamptz,
          add void_reason text,
          add check (num_nulls(voided_by, voided_at, void_reason) in (0, 3));
        drop index declaration_counts_once;
        create unique index declaration_counts_once on declaration (transfer_id, side)
          where voided_at is null;
        create index declaration_by_transfer on declaration (transfer_id)
        """,
    ),
    db_rules.on_update(
      "declaration_is_only_voided",
      "declaration",
      """
        old.voided_at is null
        and (new.id, new.transfer_id, new.side, new.happened_at, new.grams, new.certified_percent,
          new.loss_percent, new.garments, new.declared_by, new.declared_at)
        is not distinct from
          (old.id, old.transfer_id, old.side, old.happened_at, old.grams, old.certified_percent,
          old.loss_percent, old.garments, old.declared_by, old.declared_at)
        """,
    ),
    db.step(
      "rule_on_times",
      """
        alter table ruling
          add shipped_at timestamptz,
          add received_at timestamptz,
          add check (num_nulls(shipped_at, received_at) in (0, 2)),
          add check (shipped_at <= received_at)
        """,
    ),
    db.step(
      "create_loss_floor",
      """
        create table loss_floor (
          id bigserial primary key,
          kind text check (kind in ('gin', 'spinner', 'mill', 'sewing')),
          site_id bigint references site,
          shipment_id bigint references declaration,
          loss_percent numeric(4, 2) not null check (loss_percent >= 0),
          starts_at timestamptz,
          ends_at timestamptz,
          reason text not null,
          recorded_by bigint not null references account,
          recorded_at timestamptz not null default now(),
          withdrawn_by bigint references account,
          withdrawn_at timestamptz,
          withdrawal_reason text,
          check (num_nonnulls(kind, site_id, shipment_id) = 1),
          check (num_nonnulls(shipment_id, starts_at) = 1),
          check (num_nonnulls(shipment_id, ends_at) <= 1),
          check (starts_at < ends_at),
          check (num_nulls(withdrawn_by, withdrawn_at, withdrawal_reason) in (0, 3)));
        create unique index loss_floor_once_for_kind on loss_floor (kind, starts_at)
          where withdrawn_at is null;
        create unique index loss_floor_once_for_site on loss_floor (site_id, starts_at)
          where withdrawn_at is null;
        create unique index loss_floor_once_for_shipment on loss_floor (shipment_id)
          where withdrawn_at is null
        """,
    ),
    db_rules.on_update(
      "loss_floor_is_only_withdrawn",
      "loss_floor",
      """
        old.withdrawn_at is null
        and (new.id, new.kind, new.site_id, new.shipment_id, new.loss_percent, new.starts_at,
          new.ends_at, new.reason, new.recorded_by, new.recorded_at)
        is not distinct from
          (old.id, old.kind, old.site_id, old.shipment_id, old.loss_percent, old.starts_at,
          old.ends_at, old.reason, old.recorded_by, old.recorded_at)
        """,
    ),
    db_rules.on_delete("loss_floor_is_kept", "loss_floor", "false"),

    // This can't be unique, since certificates that were saved earlier may clash. Under the
    // collation "C", `lower` doesn't depend on the database's locale.
    db.step(
      "index_certificate_numbers",
      """
        create index concurrently if not exists certificate_by_number
          on certificate (lower(regexp_replace(number collate "C", '[^0-9A-Za-z]', '', 'g')))
          where withdrawn_at is null
        """,
    ),
    db_rules.on_insert(
      "certificate_number_is_new",
      "certificate",
      """
        not exists (
          select 1 from certificate other
          where other.id <> new.id and other.withdrawn_at is null and other.number ~ '^[ -~]*$'
            and lower(regexp_replace(other.number collate "C", '[^0-9A-Za-z]', '', 'g'))
              = lower(regexp_replace(new.number collate "C", '[^0-9A-Za-z]', '', 'g')))
        """,
      message: "That certificate is already recorded.",
    ),
  ]
}
