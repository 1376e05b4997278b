// A run of an exponent's bits. From the highest down, each calls for a squaring, and each 1 for a
// multiplication by the base after it.

import big { Nat, power }

// These are the lowest `count` bits of the number.
pub data Bits { count: Size, number: Nat }

// Returns them with the highest first.
pub spec fn Bits.list(self) -> [Bool] {
  range_list(0, @count).map(i => @number.value() / power(2, @count - 1 - i) % 2 == 1)
}

pub fn Bits.zeros(count: Size) -> Bits { Bits { count, number: Nat.zero() } }

// Whether the squaring that follows `done` others has a multiplication.
pub fn Bits.is_set(self, done: Size) -> Bool {
  require done < @count

  @number.has_bit(@count - 1 - done)
}

// Returns the bits that take a value from `from` squarings to `to`.
pub fn Bits.slice(self, from: Size, to: Size) -> Bits {
  require from <= to <= @count

  Bits { count: to - from, number: @number.shr(@count - to).low_bits(to - from) }
}
