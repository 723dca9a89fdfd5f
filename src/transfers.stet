// A transfer sets the sender's declaration beside the receiver's, and says whether they agree.
import error
import json { Json }
import sql { Row }
import server/db { Page, Tx }
import server/http
import server/row_ids { Id }
import server/verbs { Verbs }
import ./access { Declarations, Login, Rulings, Scope, Transfers, Viewer }
import ./counting { Garments, Quantity }
import ./fiber { Grams, LossPercent, Percent }
import ./fields { Paging }

pub fn add_routes(edit router: http.Router<Login>) {
  router.query("GET /transfers", list_transfers)
  router.query("GET /transfers/:id", show_transfer)
}

pub type Side = shipment | receipt
pub Side is Json
pub Side is Row

pub type Status = awaiting_receipt | awaiting_shipment | confirmed | disputed | decided | void
pub Status is Json
pub Status is Row

pub data Declaration is Json, Row {
  id: Id<Declarations>,
  side: Side,
  happened_at: Moment,
  grams: Grams,
  certified_percent: Percent,
  loss_percent: LossPercent?,
  garments: Garments,
  declared_by: Int,
  declared_at: Moment,
  voided_by: Int?,
  voided_at: Moment?,
  void_reason: Text?,
}

pub fn Declaration.quantity(self) -> Quantity {
  Quantity {
    certified_grams: fiber.certified_grams(@grams, @certified_percent),
    garments: @garments,
  }
}

pub data Ruling is Json, Row {
  id: Id<Rulings>,
  shipment_id: Int,
  receipt_id: Int,
  certified_grams: Grams,
  garments: Garments,
  shipped_at: Moment?,
  received_at: Moment?,
  reason: Text,
  decided_by: Int,
  decided_at: Moment,
}

fn Ruling.quantity(self) -> Quantity {
  Quantity { certified_grams: @certified_grams, garments: @garments }
}

pub data Transfer is Json {
  id: Id<Transfers>,
  sender_id: Int,
  receiver_id: Int,
  reference: Text,
  status: Status,
  shipment: Declaration?,
  receipt: Declaration?,
  ruling: Ruling?,
  counted: Quantity?,  // once both sides have declared
}

// A site doesn't see the other side's figures until it has given its own, so it can't just copy
// them. A receiver never sees its supplier's production loss.
fn Transfer.shown_in(self, scope: Scope) -> Transfer {
  claim if scope is :every_site { result == self }
  claim if scope is :one_site(site) and site != @sender_id and result.shipment is some(shipment) {
    @receipt is not none and shipment.loss_percent is none
  }

  claim if scope is :one_site(site) and site != @receiver_id and result.receipt is not none {
    @shipment is not none
  }

  // Nothing else is hidden.
  claim result == Transfer { ..self, shipment: result.shipment, receipt: result.receipt }
  claim if scope == :one_site(@sender_id) {
    result.shipment == @shipment and (@shipment is none or result.receipt == @receipt)
  }

  claim if scope == :one_site(@receiver_id) and @receipt is not none {
    result.receipt == @receipt
      and result.shipment.map(each => each.quantity()) == @shipment.map(each => each.quantity())
  }

  :one_site(site) = scope else return self
  var shown = self
  if site != @sender_id {
    if edit shown.shipment is some(shipment) { shipment.loss_percent = none }
    if @receipt is none { shown.shipment = none }
  }

  if site != @receiver_id and @shipment is none { shown.receipt = none }
  shown
}

// ## Reading transfers

data Match is Row {
  id: Id<Transfers>,
  sender_id: Int,
  receiver_id: Int,
  reference: Text,
  status: Status,
  shipment_id: Int?,
  receipt_id: Int?,
  ruling_id: Int?,
}

fn matches(viewer: Viewer) -> sql.Rows<Match> {
  declarations = access.standing_declarations()
  """
    select t.id, t.sender_id, t.receiver_id, t.reference, s.id as shipment_id, r.id as receipt_id,
      g.id as ruling_id,
      case
        when s.id is null and r.id is null then 'void'
        when r.id is null then 'awaiting_receipt'
        when s.id is null then 'awaiting_shipment'
        when g.id is not null then 'decided'
        when (s.grams, s.certified_percent, s.garments) = (r.grams, r.certified_percent, r.garments)
          and s.happened_at <= r.happened_at then 'confirmed'
        else 'disputed'
      end as status
    from {access.visible_transfers(viewer)} t
    left join {declarations} s on s.transfer_id = t.id and s.side = 'shipment'
    left join {declarations} r on r.transfer_id = t.id and r.side = 'receipt'
    left join {access.current_rulings()} g on g.shipment_id = s.id and g.receipt_id = r.id
    """
}

fn with_details(edit tx: Tx, viewer: Viewer, found: [Match]) -> List<Transfer> {
  ids = found.filter_map(each => each.shipment_id) + found.filter_map(each => each.receipt_id)
  rows = tx.all<Declaration>("select * from {access.standing_declarations()} where id = any({ids})")
  declarations = Map.of(rows, each => (each.id.value, each))
  ruling_ids = found.filter_map(each => each.ruling_id)
  ruling_rows =
    tx.all<Ruling>("select * from {access.current_rulings()} where id = any({ruling_ids})")
  rulings = Map.of(ruling_rows, each => (each.id.value, each))

  found.map(each => {
    shipment = each.shipment_id.map(id => declarations[id])
    receipt = each.receipt_id.map(id => declarations[id])
    ruling = each.ruling_id.map(id => rulings[id])
    transfer = Transfer {
      id: each.id,
      sender_id: each.sender_id,
      receiver_id: each.receiver_id,
      reference: each.reference,
      status: each.status,
      shipment,
      receipt,
      ruling,
      counted: counted(shipment, receipt, ruling),
    }

    transfer.shown_in(viewer.scope)
  })
}

fn counted(shipment: Declaration?, receipt: Declaration?, ruling: Ruling?) -> Quantity? {
  counting.count(
    (try shipment).quantity(),
    (try receipt).quantity(),
    ruling.map(each => each.quantity()),
  )
}

// Another site's transfer gets 404, as if it didn't exist.
pub fn find(edit tx: Tx, viewer: Viewer, id: Int) -> Transfer {
  found = error.found(tx.find<Match>(matches(viewer), id))
  with_details(edit tx, viewer, [found])[0]
}

fn show_transfer(viewer: Viewer, edit tx: Tx, id: Int) -> Transfer { find(edit tx, viewer, id) }

data Filter is http.Query { status: Status?, site_id: Int? }

fn list_transfers(viewer: Viewer, edit tx: Tx, filter: Filter, paging: Paging) -> Page<Transfer> {
  var rows = matches(viewer)
  if filter.status is some(status) { rows = rows.where("status = {status}") }
  if filter.site_id is some(site) {
    rows = rows.where("(sender_id = {site} or receiver_id = {site})")
  }

  page = tx.page<Match>(rows, "id", paging.page())
  Page { items: with_details(edit tx, viewer, page.items), next: page.next }
}
