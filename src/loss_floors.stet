// A declared loss is taken on trust, so auditors record floors under the losses, and withdraw them.
import error
import json { Json }
import sql { Row }
import server/db { Page, Tx }
import server/http { Created }
import server/row_ids { Id }
import server/verbs { Verbs }
import ./access { Auditor, Login, LossFloors, Viewer }
import ./fiber { LossPercent }
import ./fields { Explanation, Paging, Reason, SentTime }
import ./sites { Kind }
import ./withdrawals

pub fn add_routes(edit router: http.Router<Login>) {
  router.change("POST /loss-floors", add_floor)
  router.query("GET /loss-floors", list_floors)
  router.change("POST /loss-floors/:id/withdrawal", withdraw_floor)
}

data LossFloor is Json, Row {
  id: Id<LossFloors>,
  kind: Kind?,
  site_id: Int?,
  shipment_id: Int?,
  loss_percent: LossPercent,
  starts_at: Moment?,
  ends_at: Moment?,
  reason: Text,
  recorded_by: Int,
  recorded_at: Moment,
  withdrawn_by: Int?,
  withdrawn_at: Moment?,
  withdrawal_reason: Text?,
}

data NewFloor is Json {
  kind: Kind?,
  site_id: Int?,
  shipment_id: Int?,  // a declaration's, and not its transfer's
  loss_percent: LossPercent,
  starts_at: SentTime?,
  ends_at: SentTime?,
  reason: Reason,
}

fn add_floor(
  auditor: Auditor,
  edit tx: Tx,
  sent: http.Later<json.Doc>,
  body: http.Later<NewFloor>,
) -> Created<LossFloor> {
  // This comes before the fields are read, so that it's named whatever else is wrong.
  require_one_target(sent.read())
  new = body.read()
  new.check_target(auditor, edit tx)
  (starts_at, ends_at) = new.period()

  added = tx.execute_one<LossFloor>("""
    insert into {access.all_floors(auditor)}
      (kind, site_id, shipment_id, loss_percent, starts_at, ends_at, reason, recorded_by)
    values ({new.kind}, {new.site_id}, {new.shipment_id}, {new.loss_percent}, {starts_at},
      {ends_at}, {new.reason}, {auditor.account})
    on conflict do nothing returning *
    """)
  Created(
    added else fail error.conflict("That floor is already recorded.", code: "already_recorded")
  )
}

fn require_one_target(body: json.Doc) {
  if ["kind", "site_id", "shipment_id"].count(name => body.at(name).has_value()) != 1 {
    fail fields.invalid("kind", "or site_id or shipment_id is needed, and only one of them")
  }
}

fn NewFloor.check_target(self, auditor: Auditor, edit tx: Tx) {
  if @kind is some(:buyer) { fail fields.invalid("kind", "can't be a buyer") }
  if @site_id is some(id) and sites.named_by(edit tx, "site_id", id).kind == :buyer {
    fail fields.invalid("site_id", "can't be a buyer")
  }

  if @shipment_id is some(id) {
    _ = tx.one<Int>("""
      select id from {access.all_declarations(auditor)}
      where id = {id} and side = 'shipment' and voided_at is null
      """)
      else fail fields.invalid("shipment_id", "isn't a standing shipment declaration's id")
  }
}

fn NewFloor.period(self) -> (Moment?, Moment?) {
  if @shipment_id is not none {
    if @starts_at is not none {
      fail fields.invalid("starts_at", "isn't allowed for a shipment")
    }

    if @ends_at is not none {
      fail fields.invalid("ends_at", "isn't allowed for a shipment")
    }

    return (none, none)
  }

  start = @starts_at else fail fields.invalid("starts_at", "is needed for a kind or a site")
  starts_at = start.checked("starts_at")
  end = @ends_at else return (starts_at, none)
  ends_at = end.checked("ends_at")
  if ends_at <= starts_at {
    fail fields.invalid("ends_at", "must be later than starts_at")
  }

  (starts_at, ends_at)
}

fn list_floors(viewer: Viewer, edit tx: Tx, paging: Paging) -> Page<LossFloor> {
  tx.page<LossFloor>(access.visible_floors(viewer), "id", paging.page())
}

fn withdraw_floor(auditor: Auditor, edit tx: Tx, id: Int, why: Explanation) -> LossFloor {
  withdrawals.withdraw(auditor, edit tx, access.all_floors(auditor), id, why.reason, "floor")
}
