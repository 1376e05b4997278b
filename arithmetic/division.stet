// Divides long numbers by multiplying with a reciprocal, which takes about half of `big`'s time.
//
// That only gives an estimate, which `big`'s own division then corrects. So a poor estimate would
// be slow, and never wrong.

import big { Nat, NatDivision }

// With a shorter divisor or quotient than this many bits, `big` is as fast.
const shortest_estimated = 150_000

spec fn is_division(found: NatDivision, x: Int, divisor: Int) -> Bool {
  found.quotient.value() * divisor + found.remainder.value() == x
    and found.remainder.value() < divisor
}

pub fn divide(x: Nat, divisor: Nat, shortest: Size = shortest_estimated) -> NatDivision {
  require not divisor.is_zero(), shortest >= 3
  claim result.quotient.value() == x.value() / divisor.value()
    and result.remainder.value() == x.value() % divisor.value()

  length = divisor.bit_length()
  precision = min(length, (x.bit_length() - length + 1) / 2)
  if precision < shortest { return divide_plainly(x, divisor) }

  // Rounding the divisor's top bits up keeps every estimate from being too large.
  top = divisor.shr(length - precision).add(Nat.from_u64(1))

  // allow(may-not-terminate): each reciprocal needs one of about half its precision.
  reciprocal = divide(Nat.from_u64(1).shl(2 * precision), top, shortest).quotient
  divide_in_steps(x, divisor, reciprocal, precision)
}

fn divide_plainly(x: Nat, divisor: Nat) -> NatDivision {
  require not divisor.is_zero()
  claim is_division(result, x.value(), divisor.value())

  x.div_rem(divisor) else panic("the divisor isn't zero")
}

// `reciprocal` is a little below 2^precision * 2^(the divisor's length) / divisor, so it's good for
// about `precision` bits of the quotient at a time.
fn divide_in_steps(x: Nat, divisor: Nat, reciprocal: Nat, precision: Size) -> NatDivision {
  require not divisor.is_zero()
  claim is_division(result, x.value(), divisor.value())

  length = divisor.bit_length()
  steps = (x.bit_length() - length).ceil_div(precision + 1)
  if steps > 1 {
    cut = steps / 2 * precision

    // allow(may-not-terminate): each half has about half of the steps.
    high = divide_in_steps(x.shr(cut), divisor, reciprocal, precision)
    rest = high.remainder.shl(cut).add(x.low_bits(cut))
    low = divide_in_steps(rest, divisor, reciprocal, precision)
    return NatDivision { ..low, quotient: high.quotient.shl(cut).add(low.quotient) }
  }

  estimate = x.shr(length).mul(reciprocal).shr(precision)
  left = x.checked_sub(estimate.mul(divisor)) else return divide_plainly(x, divisor)
  correction = divide_plainly(left, divisor)
  NatDivision { ..correction, quotient: estimate.add(correction.quotient) }
}
