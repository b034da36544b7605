// Stain and flux, which change a scoop's color and its number, and what they cost.
import ./panel { Scoop }

// Each of a panel's supplies costs this many dollars more than the one before it.
pub const price_step = 5

// The price of one more supply, for a panel that has used this many.
pub fn next_price(used: Size) -> Int { price_step * (used + 1) }

// What a panel has paid for this many supplies.
pub fn bill(used: Size) -> Int { price_step * used * (used + 1) / 2 }

// How many supplies it takes to make one scoop into another.
pub fn needed(dealt: Scoop, treated: Scoop) -> Size {
  stains = if treated.pigment == dealt.pigment { 0 } else { 1 }
  fluxes = if treated.expansion == dealt.expansion { 0 } else { 1 }
  stains + fluxes
}

// A panel's first supply costs $5, its second $10, and so on, and its bill is the sum of those.
pub proof fn prices_add_up(used: Size, one_more: Size) {
  require one_more == used + 1
  claim bill(0) == 0 and next_price(used) == 5 * one_more
  claim bill(one_more) == bill(used) + next_price(used)
}

expect [0, 1, 2, 4].map(used => next_price(used)) == [5, 10, 15, 25]
expect [0, 1, 2, 4, 60].map(used => bill(used)) == [0, 5, 15, 50, 9150]
