// The tables. To change one, add a step at the end, and never edit a step that has run.
import server/db
import server/idempotency_sql

pub type Migrations {}

pub Migrations is db.Schema {
  steps = [
    db.app_id("7ba385cb23c68c9b"),
    idempotency_sql.create_table,
    db.step(
      "create_site",
      """
        create table site (
          id bigserial primary key,
          name text not null unique,
          kind text not null check (kind in ('gin', 'spinner', 'mill', 'sewing', 'buyer')))
        """,
    ),
  ]
}
