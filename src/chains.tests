// Supply chains that several files' scenes start from.
import ./scenes { Goods, Party, add_party, certify, on }

pub data Chain { spinner: Party, mill: Party, sewing: Party, brand: Party }

fn Chain.new() -> Chain {
  Chain {
    spinner: add_party("Spinner", "spinner"),
    mill: add_party("Mill", "mill"),
    sewing: add_party("Sewing", "sewing"),
    brand: add_party("Brand", "buyer"),
  }
}

// Two certificates, of 60 kg and 40 kg, are just enough for 324 shirts with 200 g in each.
pub fn honest_chain() -> Chain {
  chain = Chain()
  _ = certify("TC-1", chain.spinner.id, 60_000, on("02-01"))
  _ = certify("TC-2", chain.spinner.id, 40_000, on("02-02"))
  _ = chain.spinner.deliver(chain.mill, "yarn", Goods { at: on("02-03"), grams: 90_000 }, loss: 10)
  _ = chain.mill.deliver(
    chain.sewing,
    "cloth",
    Goods { at: on("02-05"), grams: 162_000, percent: 50 },
    loss: 10,
  )
  shirts = Goods { at: on("02-07"), grams: 129_600, percent: 50, garments: 324 }
  _ = chain.sewing.deliver(chain.brand, "shirts", shirts, loss: 20)
  chain
}
