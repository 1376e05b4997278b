// A run of an exponent's bits. From the highest down, each calls for a squaring, and each 1 for a
// multiplication by the base after it.

import big { Nat, power }

// These are the lowest `count` bits of the number.
pub data Bits { count: Size, number: Nat }

// Returns them with the highest first.
pub spec fn Bits.list(self) -> [Bool] { lowest_bits(@number.value(), @count) }

pub spec fn lowest_bits(n: Int, count: Int) -> [Bool] {
  claim result.size == max(count, 0)

  if count <= 0 { [] } else { lowest_bits(n / 2, count - 1) + [n % 2 == 1] }
}

// Returns the number that has these bits.
pub spec fn worth(bits: [Bool]) -> Int {
  claim result >= 0

  last = bits.last() else return 0
  2 * worth(bits[..bits.size - 1]) + Int(last)
}

pub fn Bits.zeros(count: Size) -> Bits { Bits { count, number: Nat.zero() } }

// Whether the squaring that follows `done` others has a multiplication.
pub fn Bits.is_set(self, done: Size) -> Bool {
  require done < @count
  claim result == @list()[done]

  proof dividing_drops_bits(@number.value(), @count, @count - 1 - done)
  @number.has_bit(@count - 1 - done)
}

// Returns the bits that take a value from `from` squarings to `to`.
pub fn Bits.slice(self, from: Size, to: Size) -> Bits {
  require from <= to <= @count
  claim result.count == to - from and result.list() == @list()[from..to]
  claim result.number.value() == worth(@list()[from..to])

  spec top = @number.value() / power(2, @count - to)
  proof dividing_drops_bits(@number.value(), @count, @count - to)
  proof remainder_keeps_bits(top, to, to - from)
  proof worth_of_lowest_bits(top % power(2, to - from), to - from)
  Bits { count: to - from, number: @number.shr(@count - to).low_bits(to - from) }
}

pub proof fn dividing_drops_bits(n: Int, count: Int, dropped: Int) {
  require n >= 0, 0 <= dropped <= count
  claim lowest_bits(n / power(2, dropped), count - dropped)
    == lowest_bits(n, count)[..count - dropped]
  decreases count

  if dropped > 0 { dividing_drops_bits(n / 2, count - 1, dropped - 1) }
}

proof fn remainder_keeps_bits(n: Int, count: Int, kept: Int) {
  require n >= 0, 0 <= kept <= count
  claim lowest_bits(n % power(2, kept), kept) == lowest_bits(n, count)[count - kept..]
  decreases count

  if kept > 0 { remainder_keeps_bits(n / 2, count - 1, kept - 1) }
}

pub proof fn worth_of_lowest_bits(n: Int, count: Int) {
  require n >= 0, count >= 0
  claim worth(lowest_bits(n, count)) == n % power(2, count)
  decreases count

  if count > 0 { worth_of_lowest_bits(n / 2, count - 1) }
}
