// The exponent of a run.

import big { Nat, power }
import ../arithmetic/bits { Bits }
import ./powers { raised, times }

// A run starts from the base, which stands for the top bit, and does a squaring for each of the
// `rest`. So 2^n takes no memory, however large n is.
pub type Exponent { pub readonly is_zero: Bool = false, pub readonly rest: Bits }
  claim @rest.number.value() < power(2, @rest.count) and (not @is_zero or @rest.count == 0)

pub spec fn Exponent.value(self) -> Int {
  if @is_zero { 0 } else { power(2, @rest.count) + @rest.number.value() }
}

// Returns the plain calculation's value after `done` squarings, for a base below m.
pub spec fn Exponent.value_after(self, done: Int, base: Int, m: Int) -> Int {
  if @is_zero { times(1, 1, m) } else { raised(base, base, @rest.list().first_items(done), m) }
}

// That's the base raised to the exponent's top bits, of which there's one more than `done`.
pub proof fn Exponent.gives_power(self, done: Int, base: Int, m: Int) {
  require 0 <= done <= @rest.count, base >= 0, m > 0
  claim @value_after(done, base % m, m) == power(base, @value() / power(2, @rest.count - done)) % m

  if not @is_zero {
    (n, left) = (@rest.number.value(), @rest.count - done)
    powers.raising_gives_power(base, @rest.list()[..done], m)
    bits.dividing_drops_bits(n, @rest.count, left)
    bits.worth_of_lowest_bits(n / power(2, left), done)
    big.exponents_add(2, done, left)
    top_of_number(n, power(2, done), power(2, left))
  }
}

proof fn top_of_number(n: Int, high: Int, low: Int) {
  require n >= 0, high > 0, low > 0
  claim (high * low + n % (high * low)) / low == high + n / low % high
}

// There's only one way to split a number into its top bit and the rest.
pub proof fn Exponent.has_one_split(self, count: Int, rest: Nat) {
  require count >= 0
  claim if rest.value() < power(2, count) and @value() == power(2, count) + rest.value() {
    not @is_zero and @rest.count == count and @rest.number == rest
  }

  rest.equals_by_value(@rest.number)
}

pub proof fn Exponent.equals_by_value(self, other: Exponent) {
  claim (self == other) == (@value() == other.value())

  @has_one_split(other.rest.count, other.rest.number)
  @rest.number.equals_by_value(other.rest.number)
}

pub fn Exponent.of(number: Nat) -> Exponent {
  claim result.value() == number.value() and result.rest.count == max(number.bit_length() - 1, 0)

  if number.is_zero() { return Exponent { is_zero: true, rest: Bits.zeros(0) } }
  count = number.bit_length() - 1
  Exponent { rest: Bits { count, number: number.low_bits(count) } }
}

pub fn Exponent.two_to_the(n: Size) -> Exponent {
  claim result.value() == power(2, n) and result.rest.count == n

  Exponent { rest: Bits.zeros(n) }
}
