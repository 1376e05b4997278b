import ../plain { Flip, nat, special }

test "a flip reaches each bit of a long modulus, and no other" {
  modulus = special(1, 1279, -1)
  value = plain.random_residue(1, modulus)
  for bit in 0..1279 {
    worth = nat(1).shl(bit)
    flipped = if value.has_bit(bit) { value.checked_sub(worth) } else { value.add(worth) }
    expect damaged(value, :flip_bit(bit), modulus) == flipped
    expect damaged(value, :flip_bit(bit + 1279), modulus) == flipped
  }
}

test "a flip reaches the top bit of a modulus of real size" {
  modulus = special(1, 1_257_787, -1)
  expect damaged(nat(0), :flip_bit(1_257_786), modulus) == nat(1).shl(1_257_786)
}

// A damaged value is still a residue.
expect damaged(nat(7), :flip_bit(3), nat(11)) == nat(4)
expect damaged(nat(7), :zero, nat(11)) == nat(0)

fn Machine.square_value(edit self, x: Nat, count: Size) -> Nat {
  @raise_value(x, nat(0), Bits.zeros(count))
}

test "a fault strikes its own target, at its own time, and once" {
  fault = Fault { after: 2, target: each(Target.all), damage: :flip_bit(20) }
  var machine = Machine.new(special(1, 127, -1), [fault])
  expect machine.square_value(nat(2), 1) == nat(4)
  expect machine.extend_product(nat(2), nat(3)) == nat(6)
  expect machine.side_of_identity(nat(2), 3, nat(0), nat(0), nat(5)) == nat(5 * 256)
  expect machine.take_struck().is_empty()

  error: u64 = 1 << 20
  value = if fault.target is :value { 16 + error } else { 16 }
  expect machine.square_value(nat(4), 2) == nat(value * value)
  product = if fault.target is :product { 6 + error } else { 6 }
  expect machine.extend_product(nat(2), nat(3)) == nat(product)
  check = if fault.target is :check { 256 + error } else { 256 }
  expect machine.side_of_identity(nat(2), 3, nat(0), nat(0), nat(5)) == nat(5 * check)
  expect machine.take_struck() == [fault] and machine.waiting.is_empty()
}

test "a fault strikes after its squaring's multiplication, and the other bits follow" {
  var machine = Machine.new(special(1, 127, -1), [Fault { after: 1, damage: :flip_bit(2) }])
  struck: u64 = (2 * 2 * 3) ^ 4
  expect machine.raise_value(nat(2), nat(3), Bits { count: 3, number: nat(0b101) })
    == nat(struck.pow(4) * 3)
}

test "a side of the identity takes a sum that's longer than its squarings" {
  modulus = special(1, 127, -1)
  var machine = Machine.new(modulus, [])
  for sum in 0..70 {
    expect machine.side_of_identity(nat(2), 3, nat(3), nat(u64(sum)), nat(5))
      == plain.product(nat(5 * 256), nat(3).pow(sum), modulus)
  }
}

// These damage a machine as faulty memory would, for the tests of whole runs.
pub fn damage_modulus(edit machine: Machine, bit: Size) {
  arithmetic.damage_modulus(edit machine.arithmetic, bit)
}

pub fn damage_transforms(edit machine: Machine, bit: Size) {
  arithmetic.damage_transforms(edit machine.arithmetic, bit)
}

pub fn damage_barrett(edit machine: Machine, bit: Size) {
  arithmetic.damage_barrett(edit machine.arithmetic, bit)
}

pub fn damage_arithmetic(edit machine: Machine, damage: fn(edit Arithmetic)) {
  damage(edit machine.arithmetic)
}

pub fn with_each_flip(good: Machine, flip: Flip) -> List<Machine> {
  arithmetic.with_each_flip(good.arithmetic, flip).map(bad => Machine { ..good, arithmetic: bad })
}

pub fn with_each_bad_index(good: Machine, flip: Flip) -> List<Machine> {
  arithmetic.with_each_bad_index(good.arithmetic, flip)
    .map(bad => Machine { ..good, arithmetic: bad })
}
