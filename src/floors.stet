// Which floor applies to a shipment. Withdrawn floors, and those that have lapsed, aren't here.
import ./fiber { LossPercent }
import ./sites { Kind }

pub data Floor { id: Int, loss: LossPercent }

// A kind's or a site's floor, which is for the shipments that leave in a period.
pub data Term { floor: Floor, starts_at: Moment, ends_at: Moment? = none }

pub spec fn Term.covers(self, time: Moment) -> Bool {
  @starts_at <= time and (@ends_at is not some(end) or time < end)
}

fn Term.has_ended(self, time: Moment) -> Bool { @ends_at is some(end) and end <= time }

// The floors of one kind, or of one site.
pub type Schedule { pub readonly terms: List<Term> = [] }
  // Each shipment searches them, so they're kept in order.
  claim every j in 0..@terms.size {
    every i in 0..j { @terms[i].starts_at <= @terms[j].starts_at }
  }

pub fn Schedule.new() -> Schedule {
  claim result.terms.is_empty()

  Schedule {}
}

pub fn Schedule.add(edit self, term: Term) {
  claim is_permutation(@terms, old @terms + [term])

  @terms.insert(@terms.partition_point(each => each.starts_at <= term.starts_at), term)
}

// Whether, of the floors that cover that time, that's one that starts last.
spec fn is_latest(floor: Floor, terms: [Term], time: Moment) -> Bool {
  any term in terms {
    term.floor == floor and term.covers(time) and every other in terms {
      if other.covers(time) { other.starts_at <= term.starts_at }
    }
  }
}

spec fn any_covers(terms: [Term], time: Moment) -> Bool {
  any term in terms { term.covers(time) }
}

fn Schedule.floor_at(self, time: Moment) -> Floor? {
  claim (result is not none) == any_covers(@terms, time)
  claim if result is some(floor) { is_latest(floor, @terms, time) }

  started = @terms[..@terms.partition_point(term => term.starts_at <= time)]
  started.last_where(term => not term.has_ended(time))?.floor
}

pub data Floors {
  of_shipment: Map<Int, Floor> = Map(),  // by its transfer's id
  of_site: Map<Int, Schedule> = Map(),
  of_kind: Map<Kind, Schedule> = Map(),
}

pub type TargetedFloor = kind(Kind, Term) | site(Int, Term) | shipment(transfer: Int, Floor)

pub fn Floors.add(edit self, targeted: TargetedFloor) {
  match targeted {
    :kind(kind, term) => @of_kind.get_or_insert(kind, Schedule()).add(term)
    :site(site, term) => @of_site.get_or_insert(site, Schedule()).add(term)
    :shipment(transfer, floor) => @of_shipment[transfer] = floor
  }
}

spec fn Floors.sites_terms(self, site: Int) -> [Term] {
  schedule = @of_site.get(site) else return []
  schedule.terms
}

spec fn Floors.kinds_terms(self, kind: Kind?) -> [Term] {
  known = kind else return []
  schedule = @of_kind.get(known) else return []
  schedule.terms
}

// The first target that has a floor for the shipment decides, even if that floor is the lowest.
pub fn Floors.applying(
  self,
  transfer: Int,
  sender: Int,
  senders_kind: Kind?,
  shipped_at: Moment,
) -> Floor? {
  claim if @of_shipment.get(transfer) is some(own) {
    result == own
  } else if any_covers(@sites_terms(sender), shipped_at) {
    result is some(floor) and is_latest(floor, @sites_terms(sender), shipped_at)
  } else if any_covers(@kinds_terms(senders_kind), shipped_at) {
    result is some(floor) and is_latest(floor, @kinds_terms(senders_kind), shipped_at)
  } else {
    result is none
  }

  @of_shipment.get(transfer)
    else @of_site.get(sender)?.floor_at(shipped_at)
    else (try @of_kind.get(try senders_kind)).floor_at(shipped_at)
}
