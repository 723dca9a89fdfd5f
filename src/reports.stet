// The reports' routes. Each waits for its turn, and loads the books as they are at one moment. A
// file in reports/ then works out the answer.
import error
import format
import json { Json }
import sql { Row }
import server/db { Page }
import server/http
import server/rate
import server/slots
import server/verbs { Verbs }
import ./access { Auditor, Login, Scope, Viewer }
import ./loading
import ./paging { Window }
import ./reports/balances { Totals }
import ./reports/deliveries { Listing }
import ./reports/impact { Affected }
import ./reports/shortfalls { ShortSite }
import ./reports/site_ledger { Line }
import ./sites { Site }

pub fn add_routes(edit router: http.Router<Login>) {
  router.with(http.Options { time_limit: 2m, cpu: 10s, memory: 2 << 30 }, group => {
    group.read("GET /balances", list_balances)
    group.read("GET /sites/:id/ledger", show_ledger)
    group.read("GET /deliveries", list_deliveries)
    group.read("GET /shortfalls", list_shortfalls)
    group.read("GET /certificates/:id/impact", show_impact)
    group.read("GET /loss-floors/impact", show_floors_impact)
  })
}

// A report is costly, so sites mustn't be able to keep the auditors waiting.
const report_rate = rate.Rate { name: "reports", n: 120, per: 1h }

// Each report holds all of the books in memory, so only this many run at once.
const most_reports = 3

// Sites first queue among themselves, for all but one of those places.
fn in_turn<R>(scope: Scope, make_report: fn() -> R fails error.Error) -> R {
  :one_site(site) = scope else return in_slot("reports", most_reports, make_report)
  rate.enforce(report_rate, "{site}")
  in_slot("sites' reports", most_reports - 1, () => in_slot("reports", most_reports, make_report))
}

// No account gets all of a queue's slots.
fn in_slot<R>(queue: Str, size: Int, work: fn() -> R fails error.Error) -> R {
  slots.run_when_free(queue, () => size, 1m, max_per_tenant: size - 1, work)
    else fail error.unavailable("Too many reports are waiting.", code: "busy")
}

data Listed<T> { items: List<T> }
Listed<T: Json> is Json

fn list_balances(viewer: Viewer, request: http.Request) -> Listed<Totals> {
  in_turn(viewer.scope, () => {
    site_ids = db.all<Int>("select id from {access.reported_sites(viewer)} order by id")
    books = loading.load()
    Listed { items: request.compute(() => balances.totals(books, site_ids)) }
  })
}

fn show_ledger(viewer: Viewer, request: http.Request, id: Int, window: Window) -> Page<Line> {
  in_turn(viewer.scope, () => {
    _ = error.found(db.find<Site>(access.reported_sites(viewer), id))
    books = loading.load()
    request.compute(() => window.page_of(site_ledger.lines(books, id)))
  })
}

// A Bool would take other words too, such as 1.
type TrueOrFalse = Text where it is "true" | "false", "must be true or false"

data DeliveryFilter is http.Query { unsupported: TrueOrFalse = "false" }

data DeliveryRow is Json { reference: Text, listing: format.Flat<Listing> }

fn list_deliveries(
  viewer: Viewer,
  request: http.Request,
  filter: DeliveryFilter,
  window: Window,
) -> Page<DeliveryRow> {
  in_turn(viewer.scope, () => {
    books = loading.load()
    page = request.compute(() => {
      window.page_of(
        deliveries.list(deliveries.all_in(books), viewer.scope, filter.unsupported == "true")
      )
    })

    Page { items: with_references(viewer, page.items), next: page.next }
  })
}

data ReferenceRow is Row { id: Int, reference: Text }

// Large books have no room for every reference. A transfer never changes, so a page's can be read
// after the books, and its `next` needn't cover them.
fn with_references(viewer: Viewer, listings: [Listing]) -> List<DeliveryRow> {
  ids = listings.map(each => each.transfer_id)
  found = db.all<ReferenceRow>(
    "select id, reference from {access.visible_transfers(viewer)} where id = any({ids})"
  )
  references = Map.of(found, each => (each.id, each.reference))
  listings.map(each => DeliveryRow {
    reference: references[each.transfer_id],
    listing: format.Flat(each),
  })
}

fn list_shortfalls(_: Auditor, request: http.Request) -> Listed<ShortSite> {
  in_turn(:every_site, () => {
    books = loading.load()
    Listed { items: request.compute(() => shortfalls.short_sites(books)) }
  })
}

data Impact is Json {
  garments_losing_support: Int,
  shipments_losing_support: Int,
  shipments: Page<Affected>,
}

fn Impact.new(affected: [Affected], window: Window) -> Impact {
  Impact {
    garments_losing_support: affected.sum(each => each.garments_losing_support),
    shipments_losing_support: affected.size,
    shipments: window.page_of(affected),
  }
}

data CertificateImpact is Json {
  certificate_id: Int,
  is_withdrawn: Bool,
  impact: format.Flat<Impact>,
}

// For a certificate that still stands, this is what would happen.
fn show_impact(_: Auditor, request: http.Request, id: Int, window: Window) -> CertificateImpact {
  in_turn(:every_site, () => {
    books = loading.load()
    is_withdrawn = error.found(books.certificates.by_id.get(id)).is_withdrawn
    lost = request.compute(() => Impact(impact.resting_on(books, id), window))
    CertificateImpact { certificate_id: id, is_withdrawn, impact: format.Flat(lost) }
  })
}

fn show_floors_impact(_: Auditor, request: http.Request, window: Window) -> Impact {
  in_turn(:every_site, () => {
    books = loading.load()
    request.compute(() => Impact(impact.lost_to_floors(books), window))
  })
}
