// A gcd that takes little more than linear time, where `big`'s takes time in the square of the
// length.
//
// The steps of Euclid's algorithm that take n bits off two numbers depend only on their top 2n
// bits. So those steps are worked out from the top bits, in the same way, and then taken all at
// once, as a matrix. That's the half-gcd method. Any matrix whose determinant is ±1 keeps the gcd,
// so a step that's a little out costs some time, and is never wrong.

import big { Integer, Nat }
import ../arithmetic/division { divide }
import ./divisors { gcd, is_gcd_right }

// With a shorter number than this many bits, `big` is as fast.
const shortest_halved = 100_000

// Looking at this many more bits keeps the ones below from outweighing what the steps leave.
const spare_bits = 8

// Numbers of up to this many bits, and their steps, fit in an i128.
const longest_in_words = 126

// Takes x and y to a * x + b * y and c * x + d * y.
type Steps { a: Integer, b: Integer, c: Integer, d: Integer }
  claim is_reversible(@a.value(), @b.value(), @c.value(), @d.value())

spec fn is_reversible(a: Int, b: Int, c: Int, d: Int) -> Bool {
  a * d - b * c == 1 or a * d - b * c == -1
}

data Pair { larger: Nat, smaller: Nat }

spec fn Pair.gcd(self) -> Int { gcd(@larger.value(), @smaller.value()) }

pub fn gcd_of(x: Nat, y: Nat, shortest: Size = shortest_halved) -> Nat {
  claim if is_gcd_right() { result.value() == gcd(x.value(), y.value()) }

  if min(x.bit_length(), y.bit_length()) <= shortest { return x.gcd(y) }

  var pair = Pair { larger: copy x, smaller: copy y }
  if x.compare(y) < 0 { swap(edit pair.larger, edit pair.smaller) }
  proof divisors.gcd_is_symmetric(x.value(), y.value())
  while pair.smaller.bit_length() > shortest {
    // This is all that the proof needs, and it holds however poorly the steps are chosen.
    invariant pair.gcd() == gcd(x.value(), y.value())

    var steps = pair.next_steps(pair.larger.bit_length() / 3 + 1)
    pair = pair.after(edit steps)
  }

  pair.larger.gcd(pair.smaller)
}

// Returns steps that make the smaller number at least `gain` bits shorter than the larger is now,
// or one step if it already is.
fn Pair.next_steps(self, gain: Size) -> Steps {
  length = @larger.bit_length()
  if @smaller.bit_length() <= length - gain {
    (zero, one) = (Integer.from_int(0), Integer.from_int(1))
    return Steps {
      a: zero,
      b: one,
      c: one,
      d: divide(@larger, @smaller).quotient.to_integer().neg(),
    }
  }

  dropped = max(length - 2 * gain - spare_bits, 0)
  top = Pair { larger: @larger.shr(dropped), smaller: @smaller.shr(dropped) }
  top.steps_down_to(length - dropped - gain)
}

// Returns steps that leave the smaller number with at most that many bits.
fn Pair.steps_down_to(take self, bits: Size) -> Steps {
  if @larger.bit_length() <= longest_in_words { return @steps_in_words(bits) }

  most = max((@larger.bit_length() - bits + 1) / 2, (longest_in_words - spare_bits) / 2)
  var pair = self
  var all: Steps? = none
  while pair.smaller.bit_length() > bits {
    // allow(may-not-terminate): each call takes off half as many bits, until they fit in words.
    var steps = pair.next_steps(min(pair.larger.bit_length() - bits, most))
    pair = pair.after(edit steps)
    all = if all is some(earlier) { earlier.then(steps) } else { steps }
  }

  all else panic("there was a step to take")
}

fn Pair.steps_in_words(self, bits: Size) -> Steps {
  var x = in_words(@larger), y = in_words(@smaller)
  var a: i128 = 1, b: i128 = 0, c: i128 = 0, d: i128 = 1
  while y >> bits != 0 {
    quotient = x / y
    (x, y) = (y, x - quotient * y)
    (a, b, c, d) = (c, d, a - quotient * c, b - quotient * d)
  }

  Steps {
    a: Integer.from_i128(a),
    b: Integer.from_i128(b),
    c: Integer.from_i128(c),
    d: Integer.from_i128(d),
  }
}

fn in_words(x: Nat) -> i128 { x.to_integer().to_i128() else panic("it's short enough") }

// Takes the steps. If they came from the top bits alone, they may leave a number negative or the
// two out of order, and then both they and the pair are put right.
fn Pair.after(self, edit steps: Steps) -> Pair {
  claim result.gcd() == @gcd()

  (x, y) = ((copy @larger).to_integer(), (copy @smaller).to_integer())
  first = steps.a.mul(x).add(steps.b.mul(y))
  second = steps.c.mul(x).add(steps.d.mul(y))
  if first.negative {
    steps = Steps { ..steps, a: steps.a.neg(), b: steps.b.neg() }
  }

  if second.negative {
    steps = Steps { ..steps, c: steps.c.neg(), d: steps.d.neg() }
  }

  proof divisors.reversible_steps_keep_gcd(
    steps.a.value(),
    steps.b.value(),
    steps.c.value(),
    steps.d.value(),
    x.value(),
    y.value(),
  )
  if first.magnitude.compare(second.magnitude) >= 0 {
    return Pair { larger: first.magnitude, smaller: second.magnitude }
  }

  proof divisors.gcd_is_symmetric(first.magnitude.value(), second.magnitude.value())
  steps = Steps { a: steps.c, b: steps.d, c: steps.a, d: steps.b }
  Pair { larger: second.magnitude, smaller: first.magnitude }
}

fn Steps.then(self, later: Steps) -> Steps {
  Steps {
    a: later.a.mul(@a).add(later.b.mul(@c)),
    b: later.a.mul(@b).add(later.b.mul(@d)),
    c: later.c.mul(@a).add(later.d.mul(@c)),
    d: later.c.mul(@b).add(later.d.mul(@d)),
  }
}
