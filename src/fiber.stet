// The arithmetic of certified fiber: blends, production losses, and what a balance can support.
// Weights are whole grams, and every rounding is away from creating fiber.

// Up to 100,000 tonnes in one certificate or declaration.
pub type Grams = Int where 0 <= it <= 100_000_000_000

// How much of a blend is certified fiber.
pub type Percent = Decimal(2) where 0 <= it <= 100

// How much of the fiber that went into production never reached the goods.
pub type LossPercent = Decimal(2) where 0 <= it < 100

// 100%, in the hundredths of a percent that `units` counts.
const whole = 10_000

pub fn certified_grams(weight: Grams, percent: Percent) -> Grams {
  claim result * 10_000 <= weight * percent.units < (result + 1) * 10_000
  claim result <= weight

  weight * percent.units / whole
}

// What a shipment takes from its sender's balance, and how much of that is left in the goods.
pub data Draw { drawn: Int, supported: Grams }

// Whether `input` grams are enough to make `output` grams, given the loss.
pub spec fn can_make(input: Int, output: Int, loss: LossPercent) -> Bool {
  output * 10_000 <= input * (10_000 - loss.units)
}

// A site that has enough is never short, and isn't charged a gram more than it needed. One that
// hasn't gives all that it has, and is supported as far as that goes.
pub spec fn is_fair_draw(
  drawn: Int,
  supported: Int,
  balance: Int,
  claimed: Int,
  loss: LossPercent,
) -> Bool {
  if can_make(balance, claimed, loss) {
    supported == claimed
      and can_make(drawn, claimed, loss)
      and not can_make(drawn - 1, claimed, loss)
  } else {
    drawn == balance
      and can_make(drawn, supported, loss)
      and not can_make(drawn, supported + 1, loss)
  }
}

pub fn draw(balance: Int, claimed: Grams, loss: LossPercent) -> Draw {
  require balance >= 0
  claim is_fair_draw(result.drawn, result.supported, balance, claimed, loss)
  claim (result.supported == claimed) == can_make(balance, claimed, loss)

  // Processing never increases the fiber, and nobody ships fiber that they don't have.
  claim 0 <= result.supported <= result.drawn <= balance and result.supported <= claimed

  kept = whole - loss.units
  needed = (claimed * whole).ceil_div(kept)
  if balance >= needed { return Draw { drawn: needed, supported: claimed } }
  Draw { drawn: balance, supported: balance * kept / whole }
}

// A smaller balance or a higher loss never supports more, and never leaves more behind.
pub proof fn less_gives_less(
  claimed: Grams,
  high_loss: LossPercent,
  small: Int,
  small_drawn: Int,
  small_supported: Int,
  low_loss: LossPercent,
  large: Int,
  large_drawn: Int,
  large_supported: Int,
) {
  require 0 <= small <= large, high_loss >= low_loss
  require is_fair_draw(small_drawn, small_supported, small, claimed, high_loss)
  require is_fair_draw(large_drawn, large_supported, large, claimed, low_loss)
  claim small_supported <= large_supported and small - small_drawn <= large - large_drawn
}
