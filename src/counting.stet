// What counts, and from when, given what a sender and a receiver have each declared.
import json { Json }
import ./fiber { Grams, LossPercent }
import ./floors { Floor, Floors }
import ./ledger { Event }
import ./sites { Kind }

pub type Garments = Int where 0 <= it <= 10_000_000

pub data Quantity { certified_grams: Grams, garments: Garments }
pub Quantity is Json

pub data Receipt { declared_arrival: Moment, quantity: Quantity }

// When goods left, and when they arrived.
pub data Times { shipped_at: Moment, received_at: Moment } where shipped_at <= received_at

pub data Ruling { quantity: Quantity, times: Times? = none }

// A shipment, with the receiver's declaration and an auditor's ruling if it has them.
pub data Shipment {
  id: Int,  // its transfer's
  sender: Int,
  receiver: Int,
  declared_departure: Moment,  // `shipped_at()` is when the goods are taken to have left.
  sent: Quantity,
  loss: LossPercent,  // as declared
  receipt: Receipt? = none,
  ruling: Ruling? = none,
}

// What the sender has to support. A receiver's smaller figure doesn't lower it, or the sender
// could sell the difference again.
pub fn Shipment.claimed(self) -> Quantity {
  claim if @ruling is some(decided) { result == decided.quantity } else { result == @sent }

  @ruling?.quantity else @sent
}

// The most that the receiver can be credited with, which is none until it has confirmed.
pub fn Shipment.counted(self) -> Quantity? {
  claim if @receipt is some(receipt) {
    result == count(@sent, receipt.quantity, @ruling?.quantity)
  } else {
    result is none
  }

  count(@sent, (try @receipt).quantity, @ruling?.quantity)
}

pub fn count(sent: Quantity, received: Quantity, ruling: Quantity?) -> Quantity {
  claim if ruling is some(decided) {
    result == decided
  } else {
    is_smaller(result.certified_grams, sent.certified_grams, received.certified_grams)
      and is_smaller(result.garments, sent.garments, received.garments)
  }

  ruling else Quantity {
    certified_grams: min(sent.certified_grams, received.certified_grams),
    garments: min(sent.garments, received.garments),
  }
}

spec fn is_smaller(chosen: Int, a: Int, b: Int) -> Bool {
  chosen <= a and chosen <= b and (chosen == a or chosen == b)
}

// A garment is supported if there's fiber for all that was claimed of it, so a shipment with half
// of its fiber has half of its garments. Until it's received, the sender's figures are all there
// is.
pub fn Shipment.supported_garments(self, supported: Grams) -> Garments {
  spec claimed = @claimed()
  spec counted = @counted() else claimed
  spec grams = min(supported, counted.certified_grams)
  claim result <= counted.garments <= claimed.garments
  claim result * claimed.certified_grams <= claimed.garments * grams
  claim if claimed.certified_grams == 0 {
    result == 0
  } else {
    result == counted.garments or (result + 1) * claimed.certified_grams > claimed.garments * grams
  }

  promised = @claimed()
  if promised.certified_grams == 0 { return 0 }
  limit = @counted() else promised
  covered = promised.garments * min(supported, limit.certified_grams) / promised.certified_grams
  min(covered, limit.garments)
}

// Within an instant, fiber arrives before shipments leave, so it can support them. But goods that
// leave and arrive in one instant come last, so that a chain of them doesn't depend on their ids.
const arrival_turn: u8 = 0
const departure_turn: u8 = 1
const instant_arrival_turn: u8 = 2

// If a receipt is dated before its shipment, one of them is wrong. Until a ruling gives the times,
// the goods are taken to have left at the earlier and arrived at the later, so that neither side
// can use fiber too soon.
fn Shipment.times(self) -> Times? {
  if @ruling?.times is some(ruled) { return ruled }
  received_at = (try @receipt).declared_arrival
  Times {
    shipped_at: min(@declared_departure, received_at),
    received_at: max(@declared_departure, received_at),
  }
}

pub fn Shipment.shipped_at(self) -> Moment {
  claim result
    == if @ruling?.times is some(ruled) {
      ruled.shipped_at
    } else if @receipt is some(receipt) {
      min(@declared_departure, receipt.declared_arrival)
    } else {
      @declared_departure
    }

  @times()?.shipped_at else @declared_departure
}

// The floor that applies, if it's above the declared loss. The shipment is then understated.
pub fn Shipment.higher_floor(self, floors: Floors, senders_kind: Kind?) -> Floor? {
  spec applying = floors.applying(@id, @sender, senders_kind, @shipped_at())
  claim (result is not none) == (applying is some(least) and least.loss.units > @loss.units)
  claim result is none or result == applying

  floor = try floors.applying(@id, @sender, senders_kind, @shipped_at())
  if floor.loss > @loss { floor } else { none }
}

pub fn Shipment.departure(self, floors: Floors, senders_kind: Kind?) -> Event {
  claim result.site == @sender and result.id == @id
  claim result.at == @shipped_at() and result.turn == departure_turn
  claim result.action is :ship(claimed, charged)
    and claimed == (@ruling?.quantity else @sent).certified_grams
    and charged.units
      == max(@loss.units, floors.applying(@id, @sender, senders_kind, result.at)?.loss.units else 0)

  Event {
    at: @shipped_at(),
    turn: departure_turn,
    id: @id,
    site: @sender,
    action: :ship(@claimed().certified_grams, @higher_floor(floors, senders_kind)?.loss else @loss),
  }
}

pub fn Shipment.arrival(self) -> Event? {
  claim (result is none) == (@receipt is none)
  claim if result is some(event) and @receipt is some(receipt) {
    counted = count(@sent, receipt.quantity, @ruling?.quantity)
    event.site == @receiver
      and event.id == @id
      and event.action == :receive(counted.certified_grams)
      and event.at
        == (@ruling?.times?.received_at else max(receipt.declared_arrival, @declared_departure))
  }

  // Goods never arrive before they leave.
  claim if result is some(event) { (event.at, event.turn) > (@shipped_at(), departure_turn) }

  Times { shipped_at, received_at } = try @times()
  Event {
    at: received_at,
    turn: if received_at == shipped_at { instant_arrival_turn } else { arrival_turn },
    id: @id,
    site: @receiver,
    action: :receive((try @counted()).certified_grams),
  }
}

pub data Certificate { id: Int, site: Int, available_at: Moment, grams: Grams, is_withdrawn: Bool }

pub fn Certificate.event(self) -> Event {
  claim result.at == @available_at and result.site == @site and result.id == @id
  claim result.action == :certify(if @is_withdrawn { 0 } else { @grams })

  grams: Grams = if @is_withdrawn { 0 } else { @grams }
  Event { at: @available_at, turn: arrival_turn, id: @id, site: @site, action: :certify(grams) }
}
