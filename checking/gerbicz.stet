// The Gerbicz check, and the checkpoints that have passed it.
//
// Let u(0) be a verified value, and u(i) the value after i blocks of L squarings. If a block's bits
// of the exponent make the number c(i), then u(i) is u(i - 1)^(2^L) * base^c(i). So for the running
// product d = u(0) * … * u(n), and the sum s = c(1) + … + c(n),
//
//     d * u(n)^(2^L) = u(0) * d^(2^L) * base^s
//
// That's Li's form of the identity. With plain squarings, s is 0.
//
// A slip in any block breaks it, and testing it costs two blocks. Leaving u(n) out of d would save
// one, but with a single block the check would then repeat the very squarings that it checks, and a
// machine that made the same slip twice would pass.

import big { Nat, bit_size, power }
import bytes { Bytes }
import ../arithmetic/arithmetic { remainder }
import ../arithmetic/bits { Bits, worth }
import ./checksums { checksum, differ_only_at }
import ./divisors { are_coprime, has_no_foreign_prime, is_gcd_right }
import ./exponents { Exponent }
import ./factors { Factors }
import ./faults { Machine }
import ./one_fault { shows_error }
import ./pacing { Stretch }
import ./powers { identity_holds, raised, squared, times }
import ./primes { is_prime }

// The value after `done` squarings. Only this module can make a new one, and it does so only for
// the start of a run and for a value that has passed the check.
//
// The identity takes its starting value on trust, so the checksum guards that while it's held.
pub type Checkpoint { pub readonly done: Size, pub readonly value: Nat, checksum: u64 }

// Earlier releases saved it as it is, which puts the value in decimal.
pub Checkpoint is Bytes

// A number's words, as a Nat holds them.
pub type Limbs = List<u64> where it.size == 0 or it[it.size - 1] != 0

// A checkpoint as it's saved now. The checksum goes with it, and isn't worked out again.
pub data BinaryCheckpoint { done: Size, value: Limbs, checksum: u64 }

pub fn Checkpoint.to_binary(self) -> BinaryCheckpoint {
  BinaryCheckpoint { done: @done, value: @value.limbs, checksum: @checksum }
}

pub fn BinaryCheckpoint.restored(self) -> Checkpoint {
  Checkpoint { done: @done, value: Nat { limbs: @value }, checksum: @checksum }
}

fn Checkpoint.seal(done: Size, take value: Nat) -> Checkpoint {
  Checkpoint { done, checksum: checksum(done, value), value }
}

pub fn Checkpoint.is_intact(self) -> Bool { @checksum == checksum(@done, @value) }

// Damage to any one word of a checkpoint is noticed, whether it's in the value, the count or the
// checksum.
pub proof fn one_damaged_word_is_noticed(good: Checkpoint, bad: Checkpoint, at: Size) {
  require good.is_intact(), bad != good
  claim if bad.done == good.done and bad.value == good.value { not bad.is_intact() }
  claim if bad.checksum == good.checksum and bad.value == good.value { not bad.is_intact() }
  claim if bad.checksum == good.checksum
      and bad.done == good.done
      and differ_only_at(good.value.limbs, bad.value.limbs, at) {
    not bad.is_intact()
  }

  checksums.count_changes_checksum(good.done, bad.done, good.value.limbs)
  checksums.word_changes_checksum(good.done, good.value.limbs, bad.value.limbs, at)
}

pub type Checker {
  pub readonly modulus: Nat,
  pub readonly base: Nat,
  factors: Factors,
  base_checksum: u64,
  checksums: List<u64>,
}
  claim @base.value() < @modulus.value()
  claim if is_gcd_right() { @factors.suit(@modulus.value(), @base.value()) }

// Whether the checkpoint has the plain calculation's value.
pub spec fn Checker.is_true(self, exponent: Exponent, checkpoint: Checkpoint) -> Bool {
  checkpoint.value.value() == exponent.value_after(checkpoint.done, @base.value(), @modulus.value())
}

// Whether the modulus is too long for all its primes to be watched, and the value is a multiple of
// one that the base doesn't have, other than 0.
pub spec fn Checker.may_miss(self, value: Nat) -> Bool {
  bit_size(@modulus.value()) > 8192
    and not value.is_zero()
    and not are_coprime(value.value(), @factors.coprime.value())
}

pub proof fn Checker.misses_nothing_of_a_prime(self, value: Nat) {
  claim if is_gcd_right() and is_prime(@modulus.value()) and value.value() < @modulus.value() {
    not @may_miss(value)
  }

  primes.residue_is_coprime(value.value(), @modulus.value(), @factors.coprime.value())
}

pub fn Checker.new(modulus: Nat, base: Nat) -> Checker {
  require not modulus.is_zero()

  reduced = remainder(base, modulus)
  base_checksum = checksum(0, reduced)
  factors = Factors.new(modulus, reduced)

  // The base is reduced again, or its checksum would vouch for damage from before that was taken.
  Checker {
    base_checksum,
    checksums: checksums_of(modulus, factors),
    modulus,
    base: remainder(base, modulus),
    factors,
  }
}

fn checksums_of(modulus: Nat, factors: Factors) -> List<u64> {
  [checksum(0, modulus)] + factors.checksums()
}

pub fn Checker.is_intact(self) -> Bool {
  @is_base_intact() and @checksums == checksums_of(@modulus, @factors)
}

pub fn Checker.is_base_intact(self) -> Bool { @base_checksum == checksum(0, @base) }

// Whether a power of the base could be this value, as far as the watched primes show.
pub fn Checker.allows(self, value: Nat) -> Bool {
  claim if result and value.is_zero() { @factors.coprime.value() == 1 }
  claim if is_gcd_right() and are_coprime(value.value(), @factors.coprime.value()) { result }
  claim if is_gcd_right() and result and bit_size(@modulus.value()) <= 8192 {
    has_no_foreign_prime(value.value(), @base.value(), @modulus.value())
  } by {
    big.bit_size_is_monotonic(@factors.coprime.value(), @modulus.value())
    divisors.coprime_has_no_foreign_prime(
      value.value(),
      @base.value(),
      @modulus.value(),
      @factors.shared.value(),
      @factors.coprime.value(),
    )
  }

  not @factors.is_any_wiped_out(value)
}

pub fn Checker.first_checkpoint(self, exponent: Exponent) -> Checkpoint {
  claim if is_gcd_right() { are_coprime(result.value.value(), @factors.coprime.value()) } by {
    divisors.whole_power_is_coprime(@base.value(), 0, @factors.coprime.value())
  }

  if exponent.is_zero {
    return Checkpoint.seal(0, remainder(Nat.from_u64(1), @modulus))
  }

  // The base keeps the checksum that it has, since a new one would hide any damage.
  Checkpoint { done: 0, value: @base, checksum: @base_checksum }
}

// Does a stretch of squarings. Returns the checkpoint at its end, or none if the check fails.
pub fn Checker.attempt(
  self,
  edit machine: Machine,
  exponent: Exponent,
  start: Checkpoint,
  stretch: Stretch,
) -> Checkpoint? {
  require start.done + stretch.length() <= exponent.rest.count
  claim if result is some(end) {
    end.done == start.done + stretch.length()
      and end.is_intact()
      and end.value.value() < @modulus.value()
  }

  claim if result is some(kept) { Checker.accepts(end: kept) returned true }

  // The identity holds modulo any number, so it can't show that the machine has the wrong one.
  claim if result is not none { machine.modulus() == @modulus.value() }

  // Nor can it show a damaged table, which may spoil both of its sides alike.
  claim if result is not none {
    (old machine).is_sound() and machine.is_sound() and @is_intact()
  }

  // However many faults strike, the end is a value that the base allows, and a 0 is right.
  claim if result is some(end) { @allows(end.value) }
  claim if is_gcd_right() and result is some(end) and bit_size(@modulus.value()) <= 8192 {
    has_no_foreign_prime(end.value.value(), @base.value(), @modulus.value())
  }

  claim if is_gcd_right() and result is some(end) and end.value.is_zero() {
    @is_true(exponent, end)
  }

  // Each fault that comes due strikes before the verdict, so it's judged with its own stretch.
  claim machine.squarings == (old machine).squarings + stretch.length()
  claim machine.has_faults_of(old machine)
  claim every fault in machine.waiting { fault.after > machine.squarings }

  // If the machine gets every answer right, the two sides agree, and the end is the plain answer.
  spec m = (old machine).modulus()

  claim machine.modulus() == m and machine.is_later_than(old machine)
  claim machine.faults_since(old machine) > 0
    or every Checker.accepts(left: one, right: other) returned _ { one == other }
  claim if machine.faults_since(old machine) == 0 and result is some(end) {
    end.value.value()
      == raised(start.value.value(), @base.value(), exponent.rest.list()[start.done..end.done], m)
  }

  // Right work is always accepted.
  spec is_well_begun = is_gcd_right()
    and m == @modulus.value()
    and @is_base_intact()
    and start.is_intact()
    and @is_true(exponent, start)

  claim if is_well_begun
      and @is_intact()
      and (old machine).is_sound()
      and machine.faults_since(old machine) == 0 {
    result is not none
  }

  // One fault, of any kind, doesn't get a wrong value accepted.
  claim if is_well_begun and machine.faults_since(old machine) <= 1 and result is some(end) {
    @is_true(exponent, end) or @may_miss(end.value)
  }

  spec coprime = @factors.coprime.value()
  spec base = @base.value()
  spec first = start.value.value()
  prove if is_well_begun { are_coprime(first, coprime) } by {
    divisors.raising_keeps_coprime(base, base, exponent.rest.list()[..start.done], coprime, m)
  }

  reached = start.done + stretch.length()
  squarings_before = machine.squarings
  bits = exponent.rest.slice(start.done, reached)
  var value = start.value, product = start.value, seal = u64(0)

  // `good` is the plain calculation's value, and `factor` is u(0) * base^s so far.
  spec var good = first
  spec var factor = first
  for done in 0..stretch.blocks {
    invariant machine.squarings == (old machine).squarings + done * stretch.block
    invariant done == 0 or (machine.has_struck_all(:value) and machine.has_struck_all(:product))
    invariant machine.is_later_than(old machine)
    invariant machine.is_sound() == (old machine).is_sound()
    invariant done == 0 or seal == checksum(reached, value)
    invariant good == raised(first, base, bits.list()[..done * stretch.block], m)
    invariant factor == power(base, worth_of_blocks(bits.list(), stretch.block, done)) * first
      and factor >= 0
    invariant if machine.faults_since(old machine) == 0 {
      value.value() == good
        and identity_holds(factor, value.value(), product.value(), stretch.block, m)
    }

    invariant if is_well_begun and machine.faults_since(old machine) == 0 {
      are_coprime(value.value(), coprime) and are_coprime(product.value(), coprime)
    }

    invariant if is_well_begun and machine.faults_since(old machine) == 1 {
      value.value() == good
        or shows_error(factor, value.value(), product.value(), good, stretch.block, m, coprime)
    }

    block = block_of(bits, stretch, done)
    spec earlier = value.value()
    spec f = power(base, worth(block.list()))
    proof powers.raising_multiplies(earlier, base, block.list(), m)
    proof powers.raising_multiplies(good, base, block.list(), m)
    proof powers.raisings_add_up(
      first,
      base,
      bits.list(),
      0,
      done * stretch.block,
      (done + 1) * stretch.block,
      m,
    )
    proof big.exponents_add(
      base,
      worth_of_blocks(bits.list(), stretch.block, done),
      worth(block.list()),
    )
    proof powers.a_block_keeps_identity(factor, earlier, product.value(), f, stretch.block, m)
    prove if is_well_begun { are_coprime(f, coprime) } by {
      divisors.whole_power_is_coprime(base, worth(block.list()), coprime)
    }

    prove raised(earlier, base, block.list(), m) == times(squared(earlier, stretch.block, m), f, m)
    prove raised(good, base, block.list(), m) == times(squared(good, stretch.block, m), f, m)
    spec faults = machine.faults_since(old machine)
    spec next = raised(good, base, block.list(), m)
    value = machine.raise_value(value, @base, block)
    spec extended = times(product.value(), value.value(), m)
    prove if machine.faults_since(old machine) == faults {
      value.value() == times(squared(earlier, stretch.block, m), f, m)
    }

    prove if machine.faults_since(old machine) == 0 {
      value.value() == next
        and identity_holds(factor * f, value.value(), extended, stretch.block, m)
    }

    proof if is_well_begun {
      divisors.step_is_coprime(earlier, stretch.block, f, coprime, m)
      divisors.step_is_coprime(product.value(), 0, value.value(), coprime, m)
      one_fault.a_wrong_block_shows(
        factor,
        earlier,
        product.value(),
        value.value(),
        f,
        stretch.block,
        m,
        coprime,
      )
      one_fault.a_right_block_hides_nothing(
        factor,
        earlier,
        product.value(),
        good,
        f,
        stretch.block,
        m,
        coprime,
      )
    }

    prove if is_well_begun and machine.faults_since(old machine) == 1 {
      value.value() == next
        or shows_error(factor * f, value.value(), extended, next, stretch.block, m, coprime)
    } by {
      cases faults == 0
    }

    // A value is sealed before the product takes it, so there's no moment when neither guards it.
    seal = checksum(reached, value)
    spec faults_before_product = machine.faults_since(old machine)
    product = machine.extend_product(product, value)
    prove machine.faults_since(old machine) > faults_before_product or product.value() == extended
    spec good = next
    spec factor = factor * f
  }

  end = Checkpoint { done: reached, value, checksum: seal }

  // The exponent is read afresh, or a misreading would reach both the work and its check.
  sum = sum_of_blocks(exponent.rest.slice(start.done, reached), stretch)
  left = machine.side_of_identity(end.value, stretch.block, @base, Nat.zero(), product)
  right = machine.side_of_identity(product, stretch.block, @base, sum, start.value)
  proof divisors.step_is_coprime(end.value.value(), stretch.block, product.value(), coprime, m)
  proof powers.raisings_add_up(base, base, exponent.rest.list(), 0, start.done, reached, m)
  proof left.equals_by_value(right)

  // The identity holds for any number of blocks, so it can't show that one was skipped or repeated.
  if machine.squarings - squarings_before != end.done - start.done { return none }
  if not machine.is_intact() or not machine.works_modulo(@modulus) { return none }
  if not @accepts(exponent, start, end, left, right) { return none }

  proof if is_well_begun {
    big.bit_size_is_monotonic(coprime, m)
    powers.zero_squares_to_zero(stretch.block, m)
    prove if machine.faults_since(old machine) <= 1
        and end.value.value() != good
        and end.value.is_zero() {
      left.is_zero()
    }

    one_fault.equal_sides_decide(
      factor,
      end.value.value(),
      product.value(),
      good,
      stretch.block,
      @factors.shared.value(),
      coprime,
    )
  }

  end
}

fn block_of(bits: Bits, stretch: Stretch, index: Size) -> Bits {
  bits.slice(index * stretch.block, (index + 1) * stretch.block)
}

// Adds up the numbers that the first `blocks` blocks of bits make.
spec fn worth_of_blocks(bits: [Bool], block: Int, blocks: Int) -> Int {
  claim result >= 0

  (from, to) = ((blocks - 1) * block, blocks * block)
  if blocks > 0 and 0 <= from <= to <= bits.size {
    worth_of_blocks(bits, block, blocks - 1) + worth(bits[from..to])
  } else {
    0
  }
}

fn sum_of_blocks(bits: Bits, stretch: Stretch) -> Nat {
  require bits.count == stretch.length()
  claim result.value() == worth_of_blocks(bits.list(), stretch.block, stretch.blocks)

  var sum = Nat.zero()
  for index in 0..stretch.blocks { sum = sum.add(block_of(bits, stretch, index).number) }

  sum
}

// Judges a stretch by the two sides of the identity.
fn Checker.accepts(
  self,
  exponent: Exponent,
  start: Checkpoint,
  end: Checkpoint,
  left: Nat,
  right: Nat,
) -> Bool {
  require 0 < end.done <= exponent.rest.count
  claim if result { left == right and start.is_intact() and end.is_intact() }

  // The identity holds for any base, so it can't show that the work had the wrong one.
  claim if result { @is_intact() }

  // The identity can't tell a value from one that's too large by a multiple of the modulus.
  claim if result { end.value.value() < @modulus.value() }

  // Faults in the check can give the sides any value, so the end is looked at for itself.
  claim if result { @allows(end.value) }
  claim if is_gcd_right() and result and bit_size(@modulus.value()) <= 8192 {
    has_no_foreign_prime(end.value.value(), @base.value(), @modulus.value())
  }

  claim if is_gcd_right() and result and end.value.is_zero() { @is_true(exponent, end) }

  // Two zeros never pass for agreement, unless zero is where the true values lead.
  claim if result and left.is_zero() { @factors.coprime.value() == 1 }

  claim if is_gcd_right() and result {
    end.value.value() % @factors.shared.value()
        == exponent.value_after(end.done, @base.value(), @modulus.value()) % @factors.shared.value()
      and (bit_size(@factors.coprime.value()) > 8192
        or are_coprime(left.value(), @factors.coprime.value()))
  }

  // It refuses nothing that right arithmetic could give it.
  claim if is_gcd_right()
      and left == right
      and are_coprime(left.value(), @factors.coprime.value())
      and are_coprime(end.value.value(), @factors.coprime.value())
      and @is_true(exponent, end)
      and @is_intact()
      and start.is_intact()
      and end.is_intact() {
    result
  }

  proof if is_gcd_right() {
    divisors.raising_modulo_a_divisor(
      @base.value(),
      exponent.rest.list()[..end.done],
      @modulus.value(),
      @factors.shared.value(),
    )
  }

  // The checksums come first, since a damaged factor could be 0.
  left == right
    and @is_intact()
    and end.value.compare(@modulus) < 0
    and @allows(end.value)
    and not @factors.is_any_wiped_out(left)
    and @is_right_modulo_shared(exponent.rest, end)
    and start.is_intact()
    and end.is_intact()
}

// Works out the answer modulo `shared` from the base. It's 0 after a few dozen squarings at most.
fn Checker.is_right_modulo_shared(self, bits: Bits, end: Checkpoint) -> Bool {
  require end.done <= bits.count

  spec m = @factors.shared.value()
  spec first = @base.value() % m

  claim result == (end.value.value() % m == raised(first, first, bits.list()[..end.done], m))

  shared = @factors.shared
  base = remainder(@base, shared)
  var expected = copy base
  for done in 0..end.done {
    invariant expected.value() == raised(first, first, bits.list()[..done], m)

    if expected.is_zero() {
      proof powers.zero_stays_zero(first, first, bits.list(), done, end.done, m)
      break
    }

    expected = remainder(expected.mul(expected), shared)
    if bits.is_set(done) { expected = remainder(expected.mul(base), shared) }
  }

  found = remainder(end.value, shared)
  proof found.equals_by_value(expected)
  found == expected
}
