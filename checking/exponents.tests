import ../plain { nat }

expect Exponent.of(nat(0b1101)).rest == Bits { count: 3, number: nat(0b101) }
expect Exponent.of(nat(1).shl(200)) == Exponent.two_to_the(200)
expect Exponent.of(nat(0)).is_zero and not Exponent.of(nat(1)).is_zero

// These damage an exponent as faulty memory would, for the tests of whole runs.
pub fn with_flipped_bit(exponent: Exponent, bit: Size) -> Exponent {
  Exponent {
    ..exponent,
    rest: Bits { ..exponent.rest, number: plain.flipped(exponent.rest.number, bit) },
  }
}

pub fn with_damaged_length(exponent: Exponent, bit: Size) -> Exponent {
  Exponent { ..exponent, rest: Bits { ..exponent.rest, count: exponent.rest.count ^ (1 << bit) } }
}
