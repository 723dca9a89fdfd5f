// One site's running balance, with a line for each certificate, departure and arrival.
import json { Json }
import ../books { Books }
import ../fiber { LossPercent }
import ../ledger { Entry }

pub data CertificateLine { certificate_id: Int, at: Moment, added_grams: Int, balance_grams: Int }

pub data ReceiptLine {
  transfer_id: Int,
  at: Moment,
  counted_grams: Int,
  added_grams: Int,  // less than counted, if the sender couldn't support it
  balance_grams: Int,
}

pub data ShipmentLine {
  transfer_id: Int,
  at: Moment,
  claimed_grams: Int,
  supported_grams: Int,
  lost_grams: Int,
  balance_grams: Int,
  loss_percent: LossPercent,  // as charged

  // Only an understated shipment has these.
  declared_loss_percent: LossPercent?,
  floor_id: Int?,
}

pub type Line = certificate(CertificateLine) | receipt(ReceiptLine) | shipment(ShipmentLine)
pub Line is Json { tag = :member("type") }

// Whether the line has that entry's figures.
spec fn Line.shows(self, entry: Entry) -> Bool {
  event = entry.event
  @balance() == entry.balance and match self {
    :certificate(line) => event.action is :certify(_)
      and (line.certificate_id, line.at) == (event.id, event.at)
      and line.added_grams == entry.added
    :receipt(line) => event.action is :receive(counted)
      and (line.transfer_id, line.at) == (event.id, event.at)
      and line.counted_grams == counted
      and line.added_grams == entry.added
    :shipment(line) => event.action is :ship(claimed, charged)
      and (line.transfer_id, line.at) == (event.id, event.at)
      and line.claimed_grams == claimed
      and line.loss_percent == charged
      and line.supported_grams == entry.supported
      and line.supported_grams + line.lost_grams == entry.drawn
  }
}

spec fn Line.balance(self) -> Int {
  match self {
    :certificate(line) => line.balance_grams
    :receipt(line) => line.balance_grams
    :shipment(line) => line.balance_grams
  }
}

// What a reader would add to the last line's balance.
spec fn Line.change(self) -> Int {
  match self {
    :certificate(line) => line.added_grams
    :receipt(line) => line.added_grams
    :shipment(line) => -(line.supported_grams + line.lost_grams)
  }
}

// Whether a shipment's line names its floor and its declared loss just if it's understated.
spec fn is_explained_in(books: Books, entry: Entry, line: Line) -> Bool {
  :shipment(shown) = line else return true
  floor = books.understated_by(entry)
  shown.floor_id == floor?.id
    and shown.declared_loss_percent
      == if floor is none { none } else { books.shipments.by_id.get(entry.event.id)?.loss }
}

fn line_of(books: Books, entry: Entry) -> Line {
  claim result.shows(entry) and is_explained_in(books, entry, result)

  (id, at, balance_grams) = (entry.event.id, entry.event.at, entry.balance)
  match entry.event.action {
    :certify(_) => :certificate(CertificateLine {
      certificate_id: id,
      at,
      added_grams: entry.added,
      balance_grams,
    })
    :receive(counted_grams) => :receipt(ReceiptLine {
      transfer_id: id,
      at,
      counted_grams,
      added_grams: entry.added,
      balance_grams,
    })
    :ship(claimed_grams, loss_percent) => {
      shipment = books.shipments.by_id[id]
      floor = books.higher_floor_of(shipment)
      :shipment(ShipmentLine {
        transfer_id: id,
        at,
        claimed_grams,
        supported_grams: entry.supported,
        lost_grams: entry.drawn - entry.supported,
        balance_grams,
        loss_percent,
        declared_loss_percent: floor.map(_ => shipment.loss),
        floor_id: floor?.id,
      })
    }
  }
}

pub fn lines(books: Books, site: Int) -> List<Line> {
  // There's a line for each of the site's own entries, in order.
  claim if books.ledger() returns whole {
    own = whole.entries.filter(entry => entry.event.site == site)
    result.size == own.size
      and every i, line in result { line.shows(own[i]) and is_explained_in(books, own[i], line) }
  }

  // An auditor who adds up the lines gets each balance that's shown.
  claim every i, line in result { line.balance() == result[..i + 1].sum(each => each.change()) }

  entries = books.ledger().entries
  lines = entries.filter(entry => entry.event.site == site).map(entry => line_of(books, entry))
  proof lines_add_up(entries, site, lines)
  lines
}

proof fn lines_add_up(entries: [Entry], site: Int, lines: [Line]) {
  spec own = entries.filter(entry => entry.event.site == site)

  require ledger.adds_up(entries), lines.size == own.size
  require every i, line in lines { line.shows(own[i]) }

  claim lines.sum(line => line.change()) == ledger.held(entries, site)
  claim every i, line in lines { line.balance() == lines[..i + 1].sum(each => each.change()) }

  last = entries.last() else return
  lines_add_up(
    entries[..entries.size - 1],
    site,
    if last.event.site == site { lines[..lines.size - 1] } else { lines },
  )
}
