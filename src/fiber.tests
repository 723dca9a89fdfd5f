expect certified_grams(1000, 60) == 600
expect certified_grams(1000, 33.33) == 333
expect certified_grams(1, 99.99) == 0
expect certified_grams(100_000_000_000, 100) == 100_000_000_000

test "a loss is a share of the input, so 900 g at a loss of 10% takes 1,000 g" {
  expect draw(5000, 900, 10) == Draw { drawn: 1000, supported: 900 }
  expect draw(1000, 900, 10) == Draw { drawn: 1000, supported: 900 }
  expect draw(999, 900, 10) == Draw { drawn: 999, supported: 899 }
  expect draw(0, 900, 10) == Draw { drawn: 0, supported: 0 }
}

test "small shipments can't round their losses away" {
  expect draw(10, 1, 0.01) == Draw { drawn: 2, supported: 1 }
}

test "the largest claim at the largest loss doesn't overflow" {
  expect draw(Int.max_value(), 100_000_000_000, 99.99).drawn == 1_000_000_000_000_000
  expect draw(999_999_999_999_999, 100_000_000_000, 99.99).supported == 99_999_999_999
}
