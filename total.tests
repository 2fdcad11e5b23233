import big { Integer }
import random

fn total_of(costs: [F64]) -> Total {
  var total = Total(0.0)
  for cost in costs { total = total.plus(Total(cost)) }
  total
}

// Every number in these tests is a whole number of units of 2^-200.
fn exactly(number: F64) -> Integer {
  Integer.from_float(number.ldexp(200)) else panic("it's finite")
}

fn Total.value(self) -> Integer { exactly(@high).add(exactly(@low)) }

// A cost of either sign, with up to 53 bits that lie anywhere among `span`.
fn random_cost(edit rng: random.Rng, span: Int) -> F64 {
  bits = rng.between(1, 53)
  F64(rng.between(-(1 << bits), 1 << bits)).ldexp(rng.between(0, span - bits) - 100)
}

test "a small cost isn't lost beside a huge one" {
  huge = each(1e12, 1e18, 1e100)
  expect total_of([huge, 0.1, -huge]) == Total(0.1)
  expect total_of([huge, 0.1]).exceeds(Total(huge)) and Total(huge).exceeds(total_of([-0.1, huge]))
  expect not Total(huge).exceeds(Total(huge))
}

test "sums are exact up to 100 bits, and beyond that within their error" (seed: Int) {
  var rng = random.new(seed)
  for span in [60, 100, 120, 300] {
    var totals = [Total(0.0); 2], sums = [exactly(0.0), exactly(0.0)]
    for at in 0..8 {
      cost = random_cost(edit rng, span)
      totals[at % 2] = totals[at % 2].plus(Total(cost))
      sums[at % 2] = sums[at % 2].add(exactly(cost))
    }

    (difference, truth) = (totals[0].minus(totals[1]), sums[0].sub(sums[1]))
    expect difference.value().sub(truth).abs().compare(exactly(difference.error * 1.001)) <= 0
    if span <= 100 {
      expect difference.error == 0.0 and totals[0].exceeds(totals[1]) == (truth.sign() > 0)
    }
  }
}

test "a rounded total is in doubt unless it's plainly a loss" {
  expect not total_of([1e60, 1.0]).is_doubtful_gain()
  expect total_of([1e60, 1e30, 1.0]).is_doubtful_gain()
  expect total_of([1e60, 1e30, 1.0, -1e60, -1e30, -0.5]).is_doubtful_gain()
  expect not total_of([-1e60, 1e30, 1.0]).is_doubtful_gain()
}

test "the lesser of two totals is in doubt if either is" {
  (exact, rounded) = (Total(0.5), total_of([1e60, 1e30, 1.0, -1e60, -1e30, 0.75]))
  expect exact.least(Total(2.0)) == exact and Total(2.0).least(exact) == exact
  expect exact.least(rounded).is_doubtful_gain() and rounded.least(exact).is_doubtful_gain()
}

test "a total is only exact in units that are small enough" {
  total = total_of([1e18, -0.25])
  expect total.in_units(-2) == (3_999_999_999_999_999_999, true)
  expect total.in_units(0) == (1_000_000_000_000_000_000, false)
  expect Total(2.75).in_units(0) == (3, false)
  expect Total(1e-300).in_units(200) == (0, false)
  expect Total(5e-324).in_units(-1100) == (1 << 26, true)
  expect total_of([1e60, 1e30, 1.0, -1e60, -1e30]).in_units(0) == (0, false)
}
