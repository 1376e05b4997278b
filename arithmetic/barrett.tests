import ../plain { Flip, nat, special }

type Bits = Int where 1000 <= it <= 6000

test "what's left is congruent, and below three times the modulus" (bits: Bits, seed: Int) {
  modulus = each(plain.random_number(seed, bits), special(1, bits, 0), special(1, bits, -3))
  var barrett = Barrett.new(modulus) else panic("it's long enough")
  last = modulus.checked_sub(nat(1)) else panic("the modulus is positive")
  for x in [nat(0), nat(1), last, plain.random_residue(seed, modulus)] {
    left = barrett.shorten(x.mul(last)) else panic("rounding was unsafe")
    expect left.compare(modulus.mul(nat(3))) < 0
    expect plain.product(left, nat(1), modulus) == plain.product(x, last, modulus)
  }
}

// Damages the reduction as faulty memory would, in a way that doesn't show in its rounding.
pub fn damage_modulus(edit barrett: Barrett, bit: Size) {
  transform.damage_modulus(edit barrett.narrow, bit)
}

// Damages it in a way that does show.
pub fn damage_table(edit barrett: Barrett) { transform.damage_table(edit barrett.wide) }

// Returns a copy for each number and table that it keeps, with one bit flipped in it.
pub fn with_each_flip(good: Barrett, flip: Flip) -> List<Barrett> {
  [
    Barrett { ..good, reciprocal: transform.with_flip_in_factor(good.reciprocal, flip) },
    Barrett { ..good, modulus: transform.with_flip_in_factor(good.modulus, flip) },
  ]
    + transform.with_each_flip(good.wide, flip).map(wide => Barrett { ..good, wide })
    + transform.with_each_flip(good.narrow, flip).map(narrow => Barrett { ..good, narrow })
}

// The same for its lengths and indexes.
pub fn with_each_bad_index(good: Barrett, flip: Flip) -> List<Barrett> {
  [Barrett { ..good, bits: flip.of_size(good.bits) }]
    + transform.with_each_bad_index(good.wide, flip).map(wide => Barrett { ..good, wide })
    + transform.with_each_bad_index(good.narrow, flip).map(narrow => Barrett { ..good, narrow })
}
