// The places that fiber passes through.
import error
import json { Json }
import sql { Row }
import server/db { Page, Tx }
import server/http { Created }
import server/row_ids { Id }
import server/verbs { Verbs }
import ./access { Auditor, Login, Sites, Viewer }
import ./fields { Name, Paging }

pub fn add_routes(edit router: http.Router<Login>) {
  router.change("POST /sites", add_site)
  router.read("GET /sites", list_sites)
}

// A buyer is the end of the chain: the brand's warehouse, or any other customer.
pub type Kind = gin | spinner | mill | sewing | buyer
pub Kind is Json
pub Kind is Row

pub data Site is Json, Row { id: Id<Sites>, name: Text, kind: Kind }

data NewSite is Json { name: Name, kind: Kind }

fn add_site(auditor: Auditor, edit tx: Tx, new: NewSite) -> Created<Site> {
  added = tx.execute_one<Site>("""
    insert into {access.all_sites(auditor)} (name, kind) values ({new.name}, {new.kind})
    on conflict (name) do nothing returning *
    """)
  Created(added else fail error.conflict("Another site has that name.", code: "name_taken"))
}

fn list_sites(_: Viewer, paging: Paging) -> Page<Site> {
  db.page<Site>(access.sites(), "id", paging.page())
}

// Returns the site that a request's `field` names.
pub fn named_by(edit tx: Tx, field: Str, id: Int) -> Site {
  tx.find<Site>(access.sites(), id) else fail fields.invalid(field, "isn't a site's id")
}
