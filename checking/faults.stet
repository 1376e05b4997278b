// Arithmetic that goes wrong on purpose, to show what the check catches.

import big { Nat }
import ../arithmetic/arithmetic { Arithmetic, remainder }
import ./powers { squared, times }

// What a fault strikes: the value that's being squared, the running product at its next
// multiplication, or the check's own squarings.
pub type Target = value | product | check

// A bit's number is taken modulo the length of the modulus.
pub type Damage = flip_bit(Size) | zero

// A fault strikes once, when the value has been squared `after` times. That count includes the
// squarings that were rolled back, so a fault can strike work that's being redone.
pub data Fault { after: Size, target: Target = :value, damage: Damage = :flip_bit(0) }

// `waiting` has the soonest fault last. `is_faultless` is only for claims, and says that every
// answer so far has been right, whether a wrong one would be injected, the hardware's or a bug.
pub type Machine {
  arithmetic: Arithmetic,
  squarings: Size,
  waiting: List<Fault>,
  struck: List<Fault>,
  pub readonly is_faultless: ProofOnly<Bool> = proof_only(true),
}
  claim every method { @modulus() == (old self).modulus() }

pub spec fn Machine.modulus(self) -> Int { @arithmetic.modulus.value() }

pub fn Machine.new(modulus: Nat, faults: [Fault]) -> Machine {
  require not modulus.is_zero()
  claim result.is_faultless and result.modulus() == modulus.value()

  waiting = faults.sorted_by(fault => fault.after).reversed()
  Machine { arithmetic: Arithmetic.new(modulus), squarings: 0, waiting, struck: [] }
}

// Squares the value `count` times, and pauses wherever a fault is due.
pub fn Machine.square_value(edit self, take x: Nat, count: Size) -> Nat {
  spec right = squared((old x).value(), count, old @modulus())

  claim @is_faultless == (old @is_faultless and result.value() == right)

  end = @squarings + count
  var value = x
  while @squarings < end {
    next = @waiting.last_where(fault => fault.target is :value)?.after else end
    pause = min(next, end)
    value = @arithmetic.square(value, pause - @squarings)
    @squarings = pause
    value = @strike(:value, value)
  }

  @is_faultless = proof_only(@is_faultless and value.value() == right)
  value
}

pub fn Machine.extend_product(edit self, product: Nat, value: Nat) -> Nat {
  spec right = times(product.value(), value.value(), old @modulus())

  claim @is_faultless == (old @is_faultless and result.value() == right)

  extended = @strike(:product, @arithmetic.multiply(product, value))
  @is_faultless = proof_only(@is_faultless and extended.value() == right)
  extended
}

// Returns x^(2^count) * factor, which is the shape of both sides of the identity.
pub fn Machine.side_of_identity(edit self, x: Nat, count: Size, factor: Nat) -> Nat {
  spec right = times(squared(x.value(), count, old @modulus()), factor.value(), old @modulus())

  claim @is_faultless == (old @is_faultless and result.value() == right)

  power = @strike(:check, @arithmetic.square(x, count))
  side = @arithmetic.multiply(power, factor)
  @is_faultless = proof_only(@is_faultless and side.value() == right)
  side
}

// Returns the faults that have struck since the last call.
pub fn Machine.take_struck(edit self) -> List<Fault> { replace(edit @struck, []) }

// Applies the faults that are due for this target.
fn Machine.strike(edit self, target: Target, take x: Nat) -> Nat {
  var value = x
  for at in reverse 0..@waiting.size {
    if @waiting[at].after > @squarings { break }
    if @waiting[at].target != target { continue }
    fault = @waiting.remove(at)
    value = damaged(value, fault.damage, @arithmetic.modulus)
    @struck.push(fault)
  }

  value
}

fn damaged(take value: Nat, damage: Damage, modulus: Nat) -> Nat {
  match damage {
    :zero => Nat.zero()
    :flip_bit(number) => {
      bit = Nat.from_u64(1).shl(number % modulus.bit_length())
      remainder(value.to_integer().bit_xor(bit.to_integer()).magnitude, modulus)
    }
  }
}
