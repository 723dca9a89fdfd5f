// Which floor applies to a shipment. Withdrawn floors, and those that have lapsed, aren't here.
import ./fiber { LossPercent }
import ./sites { Kind }

pub data Floor { id: Int, loss: LossPercent }

// A kind's or a site's floor, which is for the shipments that leave in a period.
pub data Term { floor: Floor, starts_at: Moment, ends_at: Moment? = none }

fn Term.has_ended(self, time: Moment) -> Bool { @ends_at is some(end) and end <= time }

// The floors of one kind, or of one site.
pub type Schedule { terms: List<Term> = [] }
  // Each shipment searches them, so they're kept in order.
  claim every j in 0..@terms.size {
    every i in 0..j { @terms[i].starts_at <= @terms[j].starts_at }
  }

pub fn Schedule.new() -> Schedule { Schedule {} }

pub fn Schedule.add(edit self, term: Term) {
  @terms.insert(@terms.partition_point(each => each.starts_at <= term.starts_at), term)
}

// Of the floors that cover that time, the one that starts last.
fn Schedule.floor_at(self, time: Moment) -> Floor? {
  started = @terms[..@terms.partition_point(term => term.starts_at <= time)]
  started.last_where(term => not term.has_ended(time))?.floor
}

pub data Floors {
  of_shipment: Map<Int, Floor> = Map(),  // by its transfer's id
  of_site: Map<Int, Schedule> = Map(),
  of_kind: Map<Kind, Schedule> = Map(),
  kinds: Map<Int, Kind> = Map(),  // by site
}

pub fn Floors.applying(self, transfer: Int, sender: Int, shipped_at: Moment) -> Floor? {
  @of_shipment.get(transfer)
    else @of_site.get(sender)?.floor_at(shipped_at)
    else (try @of_kind.get(try @kinds.get(sender))).floor_at(shipped_at)
}
