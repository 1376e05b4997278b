// Moduli of the form k * 2^n + 1 and k * 2^n - 1, which are the ones that prime hunters test. A
// number can be reduced by one of them in linear time.

import big { Integer, Nat, NatDivision, is_congruent, power }
import ../checking/checksums { mix_ints }

pub table Ending | wrap: Int {
  // `wrap` is what k * 2^n is worth, modulo the number.
  plus_one       | -1
  minus_one      | 1
}

pub data Form { k: u64, n: Size, ending: Ending } where k > 0

pub spec fn Form.value(self) -> Int { @k * power(2, @n) - @ending.wrap }

// Returns the form with the smallest k, or none if no k fits in a word.
pub fn Form.of(modulus: Nat) -> Form? {
  one = Nat.from_u64(1)
  above = factor_out_twos(modulus.add(one), :minus_one)
  below = factor_out_twos(try modulus.checked_sub(one), :plus_one)
  if above is some(a) and below is some(b) and b.k < a.k { b } else { above else below }
}

fn factor_out_twos(number: Nat, ending: Ending) -> Form? {
  n = try number.trailing_zeros()
  Form { k: try number.shr(n).to_u64(), n, ending }
}

pub fn Form.checksum(self) -> u64 {
  Form { k, n, ending } = self
  mix_ints(k, [n, Int(ending)])
}

// Returns the number that has this form.
pub fn Form.number(self) -> Nat {
  claim result.value() == @value()

  Nat.from_u64(@k).shl(@n).to_integer().sub_int(@ending.wrap).magnitude
}

// Returns a number that's congruent to x. If x is a product of two residues, it's at most a few
// bits longer than the modulus.
pub fn Form.fold(self, x: Nat) -> Integer {
  claim if @value() > 0 { is_congruent(result.value(), x.value(), @value()) }

  // One flipped bit turns a k of 1 into 0, so that isn't divided by.
  var high = NatDivision { quotient: x.shr(@n), remainder: Nat.zero() }
  if @k > 1 {
    high = high.quotient.div_rem(Nat.from_u64(@k)) else panic("k is positive")
  }

  kept = high.remainder.shl(@n).add(x.low_bits(@n))
  wrapped = Integer.from_sign_and_magnitude(@ending is :plus_one, high.quotient)
  kept.to_integer().add(wrapped)
}

// Returns x modulo the modulus. It takes linear time if x isn't much longer than the modulus.
pub fn residue(x: Integer, modulus: Nat) -> Nat {
  require not modulus.is_zero()
  claim result.value() < modulus.value()
    and is_congruent(result.value(), x.value(), modulus.value())

  division = x.magnitude.long_div_rem(modulus) else panic("the modulus isn't zero")
  if not x.negative or division.remainder.is_zero() { return division.remainder }
  modulus.checked_sub(division.remainder) else panic("a remainder is less than its divisor")
}
