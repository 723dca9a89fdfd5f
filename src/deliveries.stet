// The list of deliveries, as each reader may see it.
import json { Json }
import ./access { Scope }
import ./books { Delivery }
import ./counting { Garments }
import ./fiber { LossPercent }

pub data Listing is Json {
  transfer_id: Int,
  sender_id: Int,
  receiver_id: Int,

  // A buyer doesn't see these until it has declared its own figures, so it can't just copy them.
  at: Moment? = none,
  claimed_garments: Garments? = none,
  supported_garments: Garments? = none,

  // Only an understated shipment has these. A buyer never sees them, since the floor isn't its own,
  // and is the loss that its supplier was charged.
  floor_id: Int? = none,
  floor_percent: LossPercent? = none,
}

spec fn Listing.has_figures_of(self, delivery: Delivery) -> Bool {
  @at == delivery.at
    and @claimed_garments == delivery.claimed_garments
    and @supported_garments == delivery.supported_garments
}

spec fn Listing.has_no_figures(self) -> Bool {
  @at is none and @claimed_garments is none and @supported_garments is none
}

fn shown_in(scope: Scope, delivery: Delivery) -> Listing? {
  spec sees_all = scope is :every_site or scope == :one_site(delivery.sender_id)
  claim (result is not none) == (sees_all or scope == :one_site(delivery.receiver_id))
  claim if result is some(row) {
    (row.transfer_id, row.sender_id, row.receiver_id)
        == (delivery.transfer_id, delivery.sender_id, delivery.receiver_id)
      and (if sees_all or delivery.is_received {
        row.has_figures_of(delivery)
      } else {
        row.has_no_figures()
      })
      and row.floor_id == (if sees_all { delivery.floor?.id } else { none })
      and row.floor_percent == (if sees_all { delivery.floor?.loss } else { none })
  }

  Delivery { transfer_id, sender_id, receiver_id, floor, .. } = delivery
  bare = Listing { transfer_id, sender_id, receiver_id }
  with_figures = Listing {
    ..bare,
    at: delivery.at,
    claimed_garments: delivery.claimed_garments,
    supported_garments: delivery.supported_garments,
  }

  if scope is :one_site(site) and site != sender_id {
    if site != receiver_id { return none }
    return if delivery.is_received { with_figures } else { bare }
  }

  Listing { ..with_figures, floor_id: floor?.id, floor_percent: floor?.loss }
}

fn Listing.is_unsupported(self) -> Bool {
  @supported_garments is some(supported)
    and @claimed_garments is some(claimed)
    and supported < claimed
}

// Earliest first, and then those whose time is hidden. Ties go by id.
spec fn Listing.may_come_before(self, other: Listing) -> Bool {
  if @at == other.at { return @transfer_id <= other.transfer_id }
  @at is some(own) and (other.at is not some(others) or own < others)
}

fn Listing.place(self) -> (Bool, Moment, Int) {
  (@at is none, @at else Moment.from_seconds(0), @transfer_id)
}

spec fn has_garments_of(site: Int, rows: [Listing], all: [Delivery]) -> Bool {
  shown = rows.filter(row => row.sender_id == site)
  sent = all.filter(each => each.sender_id == site)
  shown.sum(row => row.claimed_garments else 0) == sent.sum(each => each.claimed_garments)
    and shown.sum(row => row.supported_garments else 0) == sent.sum(each => each.supported_garments)
}

// The order and the filter go by what's shown, so that neither gives away what's hidden.
pub fn list(all: [Delivery], scope: Scope, only_unsupported: Bool) -> List<Listing> {
  spec visible = all.filter_map(delivery => shown_in(scope, delivery))
  claim if only_unsupported {
    is_permutation(
      result,
      visible.filter(row => (row.supported_garments else 0) < (row.claimed_garments else 0)),
    )
  } else {
    is_permutation(result, visible)
  }

  claim every j in 0..result.size {
    every i in 0..j { result[i].may_come_before(result[j]) }
  }

  // An auditor misses none, and gets none twice.
  claim if scope is :every_site and not only_unsupported {
    is_permutation(result.map(row => row.transfer_id), all.map(each => each.transfer_id))
  }

  // A factory's rows have all of its garments, in its own list and in an auditor's.
  claim every site: Int {
    if not only_unsupported and (scope is :every_site or scope == :one_site(site)) {
      has_garments_of(site, result, all)
    }
  } by {
    if not only_unsupported and (scope is :every_site or scope == :one_site(site)) {
      senders_garments_are_shown(all, scope, site)
      order_keeps_garments(site, result, visible, all)
    }
  }

  // A site learns of no other site's deliveries, and of no floor but on its own shipments.
  claim if scope is :one_site(site) {
    every row in result {
      row.sender_id == site
        or (row.receiver_id == site and row.floor_id is none and row.floor_percent is none)
    }
  }

  var shown = all.filter_map(delivery => shown_in(scope, delivery))
  if only_unsupported { shown.retain(each => each.is_unsupported()) }
  shown.sort_by(each => each.place())
  shown
}

proof fn senders_garments_are_shown(all: [Delivery], scope: Scope, site: Int) {
  require scope is :every_site or scope == :one_site(site)
  claim has_garments_of(site, all.filter_map(delivery => shown_in(scope, delivery)), all)

  if not all.is_empty() { senders_garments_are_shown(all[..all.size - 1], scope, site) }
}

proof fn order_keeps_garments(site: Int, sorted: [Listing], rows: [Listing], all: [Delivery]) {
  require is_permutation(sorted, rows), has_garments_of(site, rows, all)
  claim has_garments_of(site, sorted, all)
}
