import ../plain { Flip, nat, special }

const squarings = Exponent.two_to_the(100)

test "every tiny modulus and base passes, with the plain answer" {
  number = nat(each(0b1000_0000, 0b1111_1111, 0b1011_0110, 0b1100_1001))
  exponent = Exponent.of(number)
  for modulus in 1..50 {
    for base in 0..modulus + 2 {
      checker = Checker.new(nat(u64(modulus)), nat(u64(base)))
      var machine = Machine.new(nat(u64(modulus)), [])
      var checkpoint = checker.first_checkpoint(exponent)
      for stretch in [Stretch { block: 1, blocks: 1 }, Stretch { block: 2, blocks: 3 }] {
        checkpoint = checker.attempt(edit machine, exponent, checkpoint, stretch)
          else panic("the check failed")
      }

      expect checkpoint.done == 7
      expect checkpoint.value == plain.power(nat(u64(base)), number, nat(u64(modulus)))
    }
  }
}

test "two sides that agree aren't enough" {
  checker = Checker.new(nat(9 * 101), nat(3))
  start = checker.first_checkpoint(squarings)
  end = Checkpoint.seal(2, nat(81))
  expect checker.accepts(squarings, start, end, nat(243), nat(243))
  expect not checker.accepts(squarings, start, end, nat(243), nat(252))
  expect not checker.accepts(squarings, start, end, nat(0), nat(0))
  expect not checker.accepts(squarings, start, end, nat(101), nat(101))
  for wrong in [
    Checkpoint.seal(2, nat(0)),
    Checkpoint.seal(2, nat(81 + 101)),
    Checkpoint.seal(2, nat(81 + 909)),
    Checkpoint { ..end, value: nat(90) },
  ] {
    expect not checker.accepts(squarings, start, wrong, nat(243), nat(243))
  }
}

test "nothing is built on a checkpoint that was damaged while it was held" {
  var machine = Machine.new(special(1, 127, -1), [])
  checker = Checker.new(special(1, 127, -1), nat(3))
  start = checker.first_checkpoint(squarings)
  damaged = each(Checkpoint { ..start, value: nat(7) }, Checkpoint { ..start, done: 1 })
  expect checker.attempt(edit machine, squarings, damaged, Stretch { block: 4, blocks: 4 }) is none
}

test "a base that was damaged before the run began doesn't make a sound first checkpoint" {
  var checker = Checker.new(special(1, 127, -1), nat(3))
  expect checker.first_checkpoint(squarings).is_intact()
  damage_base(edit checker, each(0..127))
  expect not checker.first_checkpoint(squarings).is_intact()
}

test "work that was multiplied by a damaged base is refused, though the identity holds for it" {
  exponent = Exponent.of(special(1, 17, -1))
  var machine = Machine.new(special(1, 127, -1), [])
  var checker = Checker.new(special(1, 127, -1), nat(3))
  start = checker.first_checkpoint(exponent)
  damage_base(edit checker, 2)
  expect checker.attempt(edit machine, exponent, start, Stretch { block: 4, blocks: 4 }) is none
}

test "a multiplication that's skipped or added at any bit breaks the identity" {
  (modulus, base, stretch) = (special(1, 127, -1), nat(3), Stretch { block: 4, blocks: 3 })
  bits = Bits { count: 12, number: nat(0b1111_0110_1001) }
  for slip in 0..=12 {
    // Bit 12 is beyond the stretch, so that work is right.
    done = Bits { ..bits, number: plain.flipped(bits.number, slip) }
    var machine = Machine.new(modulus, []), value = copy base, product = copy base
    for index in 0..3 {
      value = machine.raise_value(value, base, block_of(done, stretch, index))
      product = machine.extend_product(product, value)
    }

    left = machine.side_of_identity(value, 4, base, nat(0), product)
    right = machine.side_of_identity(product, 4, base, sum_of_blocks(bits, stretch), base)
    expect (left == right) == (slip == 12)
  }
}

test "the checksum notices any flipped bit, and any word that's lost or moved" {
  sealed = Checkpoint.seal(77, plain.random_number(1, 64 * 20))
  limbs = sealed.value.limbs
  expect sealed.is_intact()
  for at in 0..limbs.size {
    for bit in 0..64 {
      var flipped = copy limbs
      flipped[at] ^= u64(1) << bit
      expect not Checkpoint { ..sealed, value: Nat.from_limbs(flipped) }.is_intact()
    }

    var moved = copy limbs
    moved.swap(at, (at + 1) % limbs.size)
    expect not Checkpoint { ..sealed, value: Nat.from_limbs(moved) }.is_intact()
    expect not Checkpoint { ..sealed, value: Nat.from_limbs(limbs[..at]) }.is_intact()
  }

  for bit in 0..48 {
    expect not Checkpoint { ..sealed, done: 77 ^ (1 << bit) }.is_intact()
  }
}

test "a checker's checksums notice a flipped bit, even the same one in two of its numbers" {
  damage = each(damage_modulus, damage_base, damage_factors)
  good = Checker.new(special(1, 127, -1), nat(3))
  expect good.is_intact()
  for bit in 1..130 {
    var checker = copy good
    damage(edit checker, bit)
    expect not checker.is_intact()
  }
}

// These damage a checker as faulty memory would, for the tests of whole runs.
pub fn damage_modulus(edit checker: Checker, bit: Size) {
  checker.modulus = plain.flipped(checker.modulus, bit)
}

pub fn damage_base(edit checker: Checker, bit: Size) {
  checker.base = plain.flipped(checker.base, bit)
}

pub fn damage_factors(edit checker: Checker, bit: Size) {
  factors.damage(edit checker.factors, bit)
}

// Returns a copy for each number that a checker keeps, with one bit flipped in it.
pub fn with_each_flip(good: Checker, flip: Flip) -> List<Checker> {
  [
    Checker { ..good, modulus: flip.of_number(good.modulus) },
    Checker { ..good, base: flip.of_number(good.base) },
  ] + factors.with_each_flip(good.factors, flip).map(bad => Checker { ..good, factors: bad })
}

// Gives a checker the checksums of its factors as they are, as if it had found them that way.
pub fn reseal(edit checker: Checker) {
  checker.checksums = checksums_of(checker.modulus, checker.factors)
}
