// Sites declare what they ship and what they receive. Either side may declare first, and the two
// meet in the transfer that has their sender, receiver and reference.
import error
import json { Json }
import unicode
import server/db { Tx }
import server/http { Created }
import server/row
import server/verbs { Verbs }
import ./access { Declarer, Login }
import ./counting { Garments }
import ./fiber { Grams, LossPercent, Percent }
import ./fields { Name, SentTime, Weight }
import ./sites
import ./transfers { Side, Transfer }

pub fn add_routes(edit router: http.Router<Login>) {
  router.change("POST /shipments", declare_shipment)
  router.change("POST /receipts", declare_receipt)
}

// Two references that look the same have to match, or a sender could keep the receiver's smaller
// figure from counting.
type Reference = Name
  where not it.chars.any(is_unseen), "can't have a control character, or one that's invisible"

fn is_unseen(c: Char) -> Bool {
  unicode.category(c) is :control | :line_separator | :paragraph_separator
    or unicode.is_default_ignorable(c)
}

data Parties { sender: sites.Site, receiver: sites.Site, reference: Text }

data Figures {
  side: Side,
  happened_at: Moment,
  grams: Grams,
  certified_percent: Percent,
  loss_percent: LossPercent?,
  garments: Garments,
}

data NewShipment is Json {
  receiver_id: Int,
  reference: Reference,
  shipped_at: SentTime,
  grams: Weight,
  certified_percent: Percent,
  loss_percent: LossPercent,
  garments: Garments = 0,
}

fn declare_shipment(declarer: Declarer, edit tx: Tx, new: NewShipment) -> Created<Transfer> {
  happened_at = new.shipped_at.checked_as_past("shipped_at")
  (sender, receiver) = own_and_other_site(edit tx, declarer, "receiver_id", new.receiver_id)
  if sender.kind == :buyer {
    fail error.forbidden("A buyer is the end of the chain, and can't ship.")
  }

  parties = Parties { sender, receiver, reference: new.reference }
  if parties.carry_garments() and new.garments == 0 {
    fail fields.invalid("garments", "is needed when a sewing factory ships to a buyer")
  }

  Created(declare(edit tx, declarer, parties, Figures {
    side: :shipment,
    happened_at,
    grams: new.grams,
    certified_percent: new.certified_percent,
    loss_percent: new.loss_percent,
    garments: new.garments,
  }))
}

data NewReceipt is Json {
  sender_id: Int,
  reference: Reference,
  received_at: SentTime,
  grams: Grams,  // With 0, the receiver says that nothing came.
  certified_percent: Percent,
  garments: Garments?,
}

fn declare_receipt(declarer: Declarer, edit tx: Tx, new: NewReceipt) -> Created<Transfer> {
  happened_at = new.received_at.checked_as_past("received_at")
  (receiver, sender) = own_and_other_site(edit tx, declarer, "sender_id", new.sender_id)
  if sender.kind == :buyer { fail fields.invalid("sender_id", "can't be a buyer") }

  parties = Parties { sender, receiver, reference: new.reference }
  if parties.carry_garments() and new.garments is none {
    fail fields.invalid("garments", "is needed when a buyer receives from a sewing factory")
  }

  Created(declare(edit tx, declarer, parties, Figures {
    side: :receipt,
    happened_at,
    grams: new.grams,
    certified_percent: new.certified_percent,
    loss_percent: none,
    garments: new.garments else 0,
  }))
}

fn own_and_other_site(
  edit tx: Tx,
  declarer: Declarer,
  field: Str,
  other: Int,
) -> (sites.Site, sites.Site) {
  if other == declarer.site { fail fields.invalid(field, "can't be your own site") }
  own = row.required(tx.find<sites.Site>(access.sites(), declarer.site))
  (own, sites.named_by(edit tx, field, other))
}

// A garment is finished when it goes to a buyer. Nothing leaves a buyer, so it's counted once.
fn Parties.carry_garments(self) -> Bool { @sender.kind == :sewing and @receiver.kind == :buyer }

fn declare(edit tx: Tx, declarer: Declarer, parties: Parties, figures: Figures) -> Transfer {
  // A site gives only its own side's word.
  require declarer.site
    == if figures.side == :shipment { parties.sender.id.value } else { parties.receiver.id.value }

  if figures.garments > 0 and not parties.carry_garments() {
    fail fields.invalid("garments", "are only counted from a sewing factory to a buyer")
  }

  id = find_or_add_transfer(edit tx, declarer, parties)
  added = tx.execute_and_count("""
    insert into {access.own_declarations(declarer)}
      (transfer_id, side, happened_at, grams, certified_percent, loss_percent, garments, declared_by)
    values ({id}, {figures.side}, {figures.happened_at}, {figures.grams}, {figures.certified_percent},
      {figures.loss_percent}, {figures.garments}, {declarer.account})
    on conflict do nothing
    """)
  if added == 0 {
    fail error.conflict("Your site has already declared that transfer.", code: "already_declared")
  }

  transfers.find(edit tx, declarer.as_viewer(), id)
}

fn find_or_add_transfer(edit tx: Tx, declarer: Declarer, parties: Parties) -> Int {
  own = access.own_transfers(declarer)
  (sender, receiver) = (parties.sender.id, parties.receiver.id)
  added = tx.execute_one<Int>("""
    insert into {own} (sender_id, receiver_id, reference) values ({sender}, {receiver}, {parties.reference})
    on conflict do nothing returning id
    """)
  added else row.required(tx.one<Int>("""
    select id from {own}
    where sender_id = {sender} and receiver_id = {receiver} and reference = {parties.reference}
    """))
}
