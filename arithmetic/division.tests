import ../plain { nat, special }

type Bits = Int where 1 <= it <= 1500

test "estimates of any precision give big's answer" (bits: Bits, extra: Bits, seed: Int) {
  divisor = each(plain.random_number(seed, bits), special(1, bits, 0), special(1, bits, -1))
  quotient = each(plain.random_number(~seed, extra), special(1, extra, -1))
  last = divisor.checked_sub(nat(1)) else panic("the divisor is positive")
  for remainder in [nat(0), last, plain.random_residue(seed, divisor)] {
    x = quotient.mul(divisor).add(remainder)
    expect divide(x, divisor, each(3, 100)) == NatDivision { quotient, remainder }
  }
}

test "a number that's below the divisor is all remainder" {
  x = each(nat(0), special(1, 900, -1))
  expect divide(x, special(1, 900, 0), 3) == NatDivision { quotient: nat(0), remainder: x }
}

test "a reciprocal that's far out, either way, still gives the right answer" {
  (x, divisor) = (plain.random_number(1, 900), plain.random_number(2, 300))
  expect divide_in_steps(x, divisor, each(nat(0), special(1, 150, 0)), 100) == x.div_rem(divisor)
}
