// Arithmetic that goes wrong on purpose, to show what the check catches.

import big { Nat }
import ../arithmetic/arithmetic { Arithmetic, remainder }
import ./powers { squared, times }

// What a fault strikes: the value that's being squared, the running product at its next
// multiplication, or the check's own squarings.
pub type Target = value | product | check

// A bit's number is taken modulo the length of the modulus.
pub type Damage = flip_bit(Size) | zero

// A fault strikes once, when the value has been squared `after` times. That count includes the
// squarings that were rolled back, so a fault can strike work that's being redone.
pub data Fault { after: Size, target: Target = :value, damage: Damage = :flip_bit(0) }

// `waiting` has the soonest fault last. `is_faultless` is only for claims, and says that every
// answer so far has been right, whether a wrong one would be injected, the hardware's or a bug.
pub type Machine {
  arithmetic: Arithmetic,
  pub readonly squarings: Size,
  pub readonly waiting: List<Fault>,
  pub readonly struck: List<Fault>,
  pub readonly is_faultless: ProofOnly<Bool> = proof_only(true),
}
  claim is_soonest_last(@waiting)
  claim every fault in @struck { fault.after <= @squarings }
  claim every method { @modulus() == (old self).modulus() }
  claim every method except [take_struck] { @has_faults_of(old self) }

spec fn is_soonest_last(faults: [Fault]) -> Bool {
  every i in 0..faults.size {
    every j in i..faults.size { faults[j].after <= faults[i].after }
  }
}

// Whether the faults have only moved from `waiting` to `struck`, with none lost or made up.
pub spec fn Machine.has_faults_of(self, earlier: Machine) -> Bool {
  every fault: Fault {
    @waiting.count_of(fault) <= earlier.waiting.count_of(fault)
      and @waiting.count_of(fault) + @struck.count_of(fault)
        == earlier.waiting.count_of(fault) + earlier.struck.count_of(fault)
  }
}

// Whether each fault that's due for this target has struck.
pub spec fn Machine.has_struck_all(self, target: Target) -> Bool {
  every fault: Fault {
    if fault.target == target and fault.after <= @squarings { @waiting.count_of(fault) == 0 }
  }
}

pub spec fn Machine.modulus(self) -> Int { @arithmetic.modulus.value() }

pub fn Machine.new(modulus: Nat, faults: [Fault]) -> Machine {
  require not modulus.is_zero()
  claim result.is_faultless and result.modulus() == modulus.value()
  claim is_permutation(result.waiting, faults)
    and result.struck.is_empty()
    and result.squarings == 0

  waiting = faults.sorted_by(fault => fault.after).reversed()
  Machine { arithmetic: Arithmetic.new(modulus), squarings: 0, waiting, struck: [] }
}

// Squares the value `count` times, and pauses wherever a fault is due.
pub fn Machine.square_value(edit self, take x: Nat, count: Size) -> Nat {
  spec right = squared((old x).value(), count, old @modulus())

  claim @is_faultless == (old @is_faultless and result.value() == right)
  claim @squarings == old @squarings + count and (count == 0 or @has_struck_all(:value))

  end = @squarings + count
  var value = x
  while @squarings < end {
    invariant @has_faults_of(old self) and @squarings <= end
    invariant @squarings == old @squarings or @has_struck_all(:value)

    next = @waiting.last_where(fault => fault.target is :value)?.after else end
    pause = min(next, end)
    value = @arithmetic.square(value, pause - @squarings)
    @squarings = pause
    value = @strike(:value, value)
  }

  @is_faultless = proof_only(@is_faultless and value.value() == right)
  value
}

pub fn Machine.extend_product(edit self, product: Nat, value: Nat) -> Nat {
  spec right = times(product.value(), value.value(), old @modulus())

  claim @is_faultless == (old @is_faultless and result.value() == right)
  claim @squarings == old @squarings and @has_struck_all(:product)

  extended = @strike(:product, @arithmetic.multiply(product, value))
  @is_faultless = proof_only(@is_faultless and extended.value() == right)
  extended
}

// Returns x^(2^count) * factor, which is the shape of both sides of the identity.
pub fn Machine.side_of_identity(edit self, x: Nat, count: Size, factor: Nat) -> Nat {
  spec right = times(squared(x.value(), count, old @modulus()), factor.value(), old @modulus())

  claim @is_faultless == (old @is_faultless and result.value() == right)
  claim @squarings == old @squarings and @has_struck_all(:check)

  power = @strike(:check, @arithmetic.square(x, count))
  side = @arithmetic.multiply(power, factor)
  @is_faultless = proof_only(@is_faultless and side.value() == right)
  side
}

// Returns the faults that have struck since the last call.
pub fn Machine.take_struck(edit self) -> List<Fault> {
  claim result == old @struck and @struck.is_empty()
  claim @waiting == old @waiting and @squarings == old @squarings

  replace(edit @struck, [])
}

// Applies the faults that are due for this target.
fn Machine.strike(edit self, target: Target, take x: Nat) -> Nat {
  claim @squarings == old @squarings and @has_struck_all(target)

  var value = x
  for at in reverse 0..@waiting.size {
    invariant at <= @waiting.size and is_soonest_last(@waiting) and @has_faults_of(old self)
    invariant every i in at..@waiting.size { @waiting[i].target != target }
    invariant every fault in @struck { fault.after <= @squarings }

    if @waiting[at].after > @squarings { break }
    if @waiting[at].target != target { continue }
    fault = @waiting.remove(at)
    value = damaged(value, fault.damage, @arithmetic.modulus)
    @struck.push(fault)
  }

  value
}

fn damaged(take value: Nat, damage: Damage, modulus: Nat) -> Nat {
  match damage {
    :zero => Nat.zero()
    :flip_bit(number) => {
      bit = Nat.from_u64(1).shl(number % modulus.bit_length())
      remainder(value.to_integer().bit_xor(bit.to_integer()).magnitude, modulus)
    }
  }
}
