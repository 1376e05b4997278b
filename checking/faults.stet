// Arithmetic that goes wrong on purpose, to show what the check catches.

import big { Nat, power }
import ../arithmetic/arithmetic { Arithmetic, remainder }
import ../arithmetic/bits { Bits, worth }
import ./divisors
import ./exponents { Exponent }
import ./powers { raised, squared, times }

// What a fault strikes: the value that's being squared, the running product at its next
// multiplication, or the check's own squarings.
pub type Target = value | product | check

// A bit's number is taken modulo the length of the modulus.
pub type Damage = flip_bit(Size) | zero

// A fault strikes once, when the value has been squared `after` times. That count includes the
// squarings that were rolled back, so a fault can strike work that's being redone.
pub data Fault { after: Size, target: Target = :value, damage: Damage = :flip_bit(0) }

pub spec data Slips { count: Int }

// `waiting` has the soonest fault last. `slips` is only for claims, and counts the wrong answers
// that the arithmetic itself has given, whether through the hardware or a bug.
pub type Machine {
  arithmetic: Arithmetic,
  pub readonly squarings: Size,
  pub readonly waiting: List<Fault>,
  pub readonly struck: List<Fault>,
  pub readonly slips: ProofOnly<Slips> = proof_only(Slips { count: 0 }),
}
  claim is_soonest_last(@waiting)
  claim every fault in @waiting { fault.target is not :value or fault.after >= @squarings }
  claim every fault in @struck { fault.after <= @squarings }
  claim every method except [rebuild] { @modulus() == (old self).modulus() }
  claim every method except [rebuild] { @is_sound() == (old self).is_sound() }
  claim every method { @is_later_than(old self) }
  claim every method except [take_struck] { @has_faults_of(old self) }

spec fn is_soonest_last(faults: [Fault]) -> Bool {
  every i in 0..faults.size {
    every j in i..faults.size { faults[j].after <= faults[i].after }
  }
}

pub spec fn Machine.is_later_than(self, earlier: Machine) -> Bool {
  @slips.count >= earlier.slips.count and @waiting.size <= earlier.waiting.size
}

// Counts the faults since then, both real and injected.
pub spec fn Machine.faults_since(self, earlier: Machine) -> Int {
  (@slips.count - earlier.slips.count) + (earlier.waiting.size - @waiting.size)
}

// Whether the faults have only moved from `waiting` to `struck`, with none lost or made up.
pub spec fn Machine.has_faults_of(self, earlier: Machine) -> Bool {
  @waiting.size + @struck.size == earlier.waiting.size + earlier.struck.size
    and every fault: Fault {
      @waiting.count_of(fault) <= earlier.waiting.count_of(fault)
        and @waiting.count_of(fault) + @struck.count_of(fault)
          == earlier.waiting.count_of(fault) + earlier.struck.count_of(fault)
    }
}

// Whether each fault that's due for this target has struck.
pub spec fn Machine.has_struck_all(self, target: Target) -> Bool {
  every fault: Fault {
    if fault.target == target and fault.after <= @squarings { @waiting.count_of(fault) == 0 }
  }
}

pub spec fn Machine.is_sound(self) -> Bool { is_intact(@arithmetic) }

// The checksums' workings would only slow the proofs that pass this along.
spec fn is_intact(arithmetic: Arithmetic) -> Bool {
  opaque
  arithmetic.is_intact()
}

pub spec fn Machine.modulus(self) -> Int { @arithmetic.modulus.value() }

pub fn Machine.new(modulus: Nat, faults: [Fault]) -> Machine {
  require not modulus.is_zero()
  claim result.slips.count == 0 and result.modulus() == modulus.value()
  claim is_permutation(result.waiting, faults)
    and result.struck.is_empty()
    and result.squarings == 0

  waiting = faults.sorted_by(fault => fault.after).reversed()
  Machine { arithmetic: Arithmetic.new(modulus), squarings: 0, waiting, struck: [] }
}

pub fn Machine.works_modulo(self, modulus: Nat) -> Bool {
  claim result == (@modulus() == modulus.value())

  proof modulus.equals_by_value(@arithmetic.modulus)
  @arithmetic.modulus == modulus
}

pub fn Machine.is_intact(self) -> Bool {
  claim result == @is_sound()

  @arithmetic.is_intact()
}

// Sets the arithmetic up afresh, and keeps the faults and the count that times them.
pub fn Machine.rebuild(edit self, modulus: Nat) {
  require not modulus.is_zero()
  claim @modulus() == modulus.value() and @is_sound()

  @arithmetic = Arithmetic.new(modulus)
}

// Does the squarings and multiplications that the bits call for, and pauses wherever a fault is
// due.
pub fn Machine.raise_value(edit self, take x: Nat, base: Nat, bits: Bits) -> Nat {
  spec right = raised((old x).value(), base.value(), bits.list(), old @modulus())

  claim if @faults_since(old self) == 0 { result.value() == right }
  claim @squarings == old @squarings + bits.count and (bits.count == 0 or @has_struck_all(:value))

  start = @squarings
  end = start + bits.count
  var value = x
  while @squarings < end {
    invariant @is_later_than(old self)
      and @squarings >= old @squarings
      and @modulus() == (old self).modulus()
    invariant @squarings <= end
      and if @faults_since(old self) == 0 {
        value.value()
          == raised((old x).value(), base.value(), bits.list()[..@squarings - start], @modulus())
      }

    next = @waiting.last_where(fault => fault.target is :value)?.after else end
    pause = min(next, end)
    proof powers.raisings_add_up(
      (old x).value(),
      base.value(),
      bits.list(),
      0,
      @squarings - start,
      pause - start,
      @modulus(),
    )
    value = @raise(value, base, bits.slice(@squarings - start, pause - start))
    @squarings = pause
    value = @strike(:value, value)
  }

  value
}

pub fn Machine.extend_product(edit self, product: Nat, value: Nat) -> Nat {
  spec right = times(product.value(), value.value(), old @modulus())

  claim if @faults_since(old self) == 0 { result.value() == right }
  claim @squarings == old @squarings and @has_struck_all(:product)

  extended = @multiply(product, value)
  @strike(:product, extended)
}

// Returns x^(2^count) * base^sum * factor, which is the shape of both sides of the identity.
pub fn Machine.side_of_identity(
  edit self,
  x: Nat,
  count: Size,
  base: Nat,
  sum: Nat,
  factor: Nat,
) -> Nat {
  spec m = old @modulus()
  spec right =
    times(squared(x.value(), count, m), power(base.value(), sum.value()) * factor.value(), m)

  claim if @faults_since(old self) == 0 { result.value() == right }
  claim @squarings == old @squarings and @has_struck_all(:check)

  // The sum's lowest bits share x's squarings. The few above them have to be multiplied in first.
  high = Exponent.of(sum.shr(count))
  low = Bits { count, number: sum.low_bits(count) }
  var value = copy x
  if not high.is_zero {
    head_start = @raise(base, base, high.rest)
    proof high.gives_power(high.rest.count, base.value(), m)
    proof divisors.raising_modulo_a_divisor(base.value(), high.rest.list(), m, m)
    proof powers.reducing_one(head_start.value(), x.value(), m)
    proof powers.squarings_shift_a_factor(
      x.value(),
      base.value(),
      high.value(),
      low.number.value(),
      count,
      m,
    )
    value = @multiply(value, head_start)
  }

  proof bits.worth_of_lowest_bits(low.number.value(), count)
  prove worth(low.list()) == low.number.value()
  proof powers.raising_multiplies(value.value(), base.value(), low.list(), m)
  value = @raise(value, base, low)
  prove if @faults_since(old self) == 0 {
    value.value() % m == times(squared(x.value(), count, m), power(base.value(), sum.value()), m)
  }

  value = @strike(:check, value)
  proof powers.times_a_product(
    squared(x.value(), count, m),
    power(base.value(), sum.value()),
    factor.value(),
    m,
  )
  @multiply(value, factor)
}

// This and `multiply` are all that the proofs take on trust.
fn Machine.raise(edit self, take x: Nat, base: Nat, bits: Bits) -> Nat {
  spec right = raised((old x).value(), base.value(), bits.list(), old @modulus())

  claim @slips.count == old @slips.count + Int(result.value() != right)

  value = @arithmetic.raise(x, base, bits)
  @slips = proof_only(Slips { count: @slips.count + Int(value.value() != right) })
  value
}

fn Machine.multiply(edit self, a: Nat, b: Nat) -> Nat {
  spec right = times(a.value(), b.value(), old @modulus())

  claim @slips.count == old @slips.count + Int(result.value() != right)

  product = @arithmetic.multiply(a, b)
  @slips = proof_only(Slips { count: @slips.count + Int(product.value() != right) })
  product
}

// Returns the faults that have struck since the last call.
pub fn Machine.take_struck(edit self) -> List<Fault> {
  claim result == old @struck and @struck.is_empty()
  claim @waiting == old @waiting and @squarings == old @squarings and @slips == old @slips

  replace(edit @struck, [])
}

// Applies the faults that are due for this target.
fn Machine.strike(edit self, target: Target, take x: Nat) -> Nat {
  claim @squarings == old @squarings and @has_struck_all(target) and @slips == old @slips
  claim if @waiting.size == (old @waiting).size { result == old x }

  var value = x
  for at in reverse 0..@waiting.size {
    invariant every i in at..@waiting.size { @waiting[i].target != target }

    if @waiting[at].after > @squarings { break }
    if @waiting[at].target != target { continue }
    fault = @waiting.remove(at)
    value = damaged(value, fault.damage, @arithmetic.modulus)
    @struck.push(fault)
  }

  value
}

fn damaged(take value: Nat, damage: Damage, modulus: Nat) -> Nat {
  match damage {
    :zero => Nat.zero()
    :flip_bit(number) => {
      bit = Nat.from_u64(1).shl(number % modulus.bit_length())
      remainder(value.to_integer().bit_xor(bit.to_integer()).magnitude, modulus)
    }
  }
}
