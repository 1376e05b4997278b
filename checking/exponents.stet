// The exponent of a run.

import big { Nat, power }
import ../arithmetic/bits { Bits }
import ./powers { raised, times }

// A run starts from the base, which stands for the top bit, and does a squaring for each of the
// `rest`. So 2^n takes no memory, however large n is.
pub data Exponent { is_zero: Bool = false, rest: Bits } where not is_zero or rest.count == 0

pub spec fn Exponent.value(self) -> Int {
  if @is_zero {
    0
  } else {
    power(2, @rest.count) + @rest.number.value() % power(2, @rest.count)
  }
}

// Returns the plain calculation's value after `done` squarings, for a base below m.
pub spec fn Exponent.value_after(self, done: Int, base: Int, m: Int) -> Int {
  if @is_zero { times(1, 1, m) } else { raised(base, base, @rest.list().first_items(done), m) }
}

pub fn Exponent.of(number: Nat) -> Exponent {
  claim result.value() == number.value()

  if number.is_zero() { return Exponent { is_zero: true, rest: Bits.zeros(0) } }
  count = number.bit_length() - 1
  Exponent { rest: Bits { count, number: number.low_bits(count) } }
}

pub fn Exponent.two_to_the(n: Size) -> Exponent {
  claim result.value() == power(2, n) and result.rest.count == n

  Exponent { rest: Bits.zeros(n) }
}
