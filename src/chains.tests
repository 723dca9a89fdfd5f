// Supply chains that several files' scenes start from.
import server/scenarios { Reply }
import ./scenes { Goods, Party, add_party, auditor, certify, floor_for_kind, on }

pub data Chain { spinner: Party, mill: Party, sewing: Party, brand: Party }

fn Chain.new() -> Chain {
  Chain {
    spinner: add_party("Spinner", "spinner"),
    mill: add_party("Mill", "mill"),
    sewing: add_party("Sewing", "sewing"),
    brand: add_party("Brand", "buyer"),
  }
}

// Two certificates, of 60 kg and 40 kg, are just enough for 324 shirts with 200 g in each.
pub fn honest_chain() -> Chain {
  chain = Chain()
  _ = certify("TC-1", chain.spinner.id, 60_000, on("02-01"))
  _ = certify("TC-2", chain.spinner.id, 40_000, on("02-02"))
  _ = chain.spinner.deliver(chain.mill, "yarn", Goods { at: on("02-03"), grams: 90_000 }, loss: 10)
  _ = chain.mill.deliver(
    chain.sewing,
    "cloth",
    Goods { at: on("02-05"), grams: 162_000, percent: 50 },
    loss: 10,
  )
  shirts = Goods { at: on("02-07"), grams: 129_600, percent: 50, garments: 324 }
  _ = chain.sewing.deliver(chain.brand, "shirts", shirts, loss: 20)
  chain
}

pub fn tonne(date: Str) -> Goods { Goods { at: on(date), grams: 1_000_000 } }

// Three sites that each declare no loss turn 1,000 kg into 5,000 shirts, by transfers A, B and C.
pub fn lossless_chain() -> Chain {
  chain = Chain()
  _ = certify("TC-1", chain.spinner.id, 1_000_000, on("01-01"))
  _ = chain.spinner.deliver(chain.mill, "A", tonne("01-10"))
  _ = chain.mill.deliver(chain.sewing, "B", tonne("01-20"))
  _ = chain.sewing.deliver(chain.brand, "C", Goods { ..tonne("02-01"), garments: 5000 })
  chain
}

// The floors' ids.
pub data KindsFloors { spinners: Int, mills: Int, sewing: Int }

// Under these, the lossless chain can support 3,128 of its shirts.
pub fn add_kinds_floors() -> KindsFloors {
  KindsFloors {
    spinners: floor_for_kind("spinner", 15, on("01-01")).int_at("id"),
    mills: floor_for_kind("mill", 8, on("01-01")).int_at("id"),
    sewing: floor_for_kind("sewing", 20, on("01-01")).int_at("id"),
  }
}

// The first transfer that the site sent, as an auditor sees it.
pub fn first_sent_by(site: Party) -> Reply {
  listed = auditor().get("/transfers")
  for i in 0..listed.int_at("items.size") {
    if listed.int_at("items.{i}.sender_id") == site.id {
      return auditor().get("/transfers/{listed.int_at("items.{i}.id")}")
    }
  }

  panic("the site has sent something")
}
