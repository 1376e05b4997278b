import ../plain { nat, special }

type Bits = Int where 1 <= it <= 3000

test "it agrees with big's gcd" (x_bits: Bits, y_bits: Bits, common_bits: Bits, seed: Int) {
  common = each(nat(1), plain.random_number(seed +% 1, common_bits))
  x = plain.random_number(seed, x_bits).mul(common)
  y = plain.random_number(~seed, each(x_bits, y_bits)).mul(common)
  expect gcd_of(x, y, 0) == x.gcd(y)
}

// Steps that come from the top bits go wrong where a quotient is large, or nearly whole.
test "it finds the gcd of a pair that's built from any quotients" (lengths: List<u8>, seed: Int) {
  common = plain.random_number(seed, each(1, 200))
  var larger = copy common, smaller = nat(0)
  for length in lengths {
    quotient = if length % 3 == 0 { nat(1) } else { special(1, Int(length), Int(length) % 3 - 1) }
    (larger, smaller) = (larger.mul(quotient).add(smaller), larger)
  }

  expect gcd_of(larger, smaller, 0) == common and gcd_of(smaller, larger, 0) == common
}

test "numbers that are equal, next to each other or mostly runs of one bit give big's answer" {
  numbers = [nat(0), nat(1), nat(3).pow(800)]
    + [127, 128, 900, 1200, 1201].flat_map(n => [-1, 0, 1].map(c => special(1, n, c)))

  for x in numbers {
    for y in numbers { expect gcd_of(x, y, 0) == x.gcd(y) }
  }
}

test "Fibonacci numbers, which take the most steps, are coprime" {
  var larger = nat(1), smaller = nat(0)
  for _ in 0..5000 { (larger, smaller) = (larger.add(smaller), larger) }
  expect gcd_of(larger, smaller, 0) == nat(1)
}
