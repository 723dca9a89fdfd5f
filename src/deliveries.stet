// The list of deliveries, as each reader may see it.
import json { Json }
import ./access { Scope }
import ./audit { Delivery }
import ./counting { Garments }
import ./fiber { LossPercent }

pub data Listing is Json {
  transfer_id: Int,
  sender_id: Int,
  receiver_id: Int,

  // A buyer doesn't see these until it has declared its own figures, so it can't just copy them.
  at: Moment? = none,
  claimed_garments: Garments? = none,
  supported_garments: Garments? = none,

  // Only an understated shipment has these. A buyer never sees them, since the floor isn't its own,
  // and is the loss that its supplier was charged.
  floor_id: Int? = none,
  floor_percent: LossPercent? = none,
}

fn shown_in(scope: Scope, delivery: Delivery) -> Listing? {
  Delivery { transfer_id, sender_id, receiver_id, floor, .. } = delivery
  bare = Listing { transfer_id, sender_id, receiver_id }
  with_figures = Listing {
    ..bare,
    at: delivery.at,
    claimed_garments: delivery.claimed_garments,
    supported_garments: delivery.supported_garments,
  }

  if scope is :one_site(site) and site != sender_id {
    if site != receiver_id { return none }
    return if delivery.is_received { with_figures } else { bare }
  }

  Listing { ..with_figures, floor_id: floor?.id, floor_percent: floor?.loss }
}

fn Listing.is_unsupported(self) -> Bool {
  @supported_garments is some(supported)
    and @claimed_garments is some(claimed)
    and supported < claimed
}

// Earliest first, and then those whose time is hidden.
fn Listing.place(self) -> (Bool, Moment, Int) {
  (@at is none, @at else Moment.from_seconds(0), @transfer_id)
}

// The order and the filter go by what's shown, so that neither gives away what's hidden.
pub fn list(all: [Delivery], scope: Scope, only_unsupported: Bool) -> List<Listing> {
  var shown = all.filter_map(delivery => shown_in(scope, delivery))
  if only_unsupported { shown.retain(each => each.is_unsupported()) }
  shown.sort_by(each => each.place())
  shown
}
