import ../plain { Flip, nat, special }
import ./fft { Shape }
import ./forms { Ending }

fn Arithmetic.square(edit self, x: Nat, count: Size) -> Nat { @raise(x, nat(0), Bits.zeros(count)) }

fn Arithmetic.raises_plainly(edit self, x: Nat, base: Nat, bits: u64, count: Size) -> Bool {
  @raise(x, base, Bits { count, number: nat(bits) })
    == plain.raised(x, base, nat(bits), count, @modulus)
}

fn expect_plain_answers(modulus: Nat, seed: Int) {
  var arithmetic = Arithmetic.new(modulus)
  a = plain.random_residue(seed, modulus)
  b = plain.random_residue(seed +% 1, modulus)
  expect arithmetic.multiply(a, b) == plain.product(a, b, modulus)
  expect arithmetic.square(a, 3) == plain.squared(a, 3, modulus)
  expect arithmetic.square(a, 0) == a
  for base in [nat(3), nat(u64.max_value()), b] {
    expect arithmetic.raises_plainly(a, plain.product(base, nat(1), modulus), 0b101, 3)
  }
}

test "every tiny modulus gives the plain answers" {
  for modulus in 1..200 { expect_plain_answers(nat(u64(modulus)), modulus) }
}

test "a modulus of a few words gives the plain answers" (number: Nat, seed: Int) {
  expect_plain_answers(number.add(nat(1)), seed)
}

test "a modulus of a special form gives the plain answers" (k: u64, n: u8, seed: Int) {
  expect_plain_answers(special(k | 1, Int(n) + 1, each(1, -1)), seed)
}

test "a long modulus of a special form gives the plain answers" (seed: Int) {
  k: u64 = each(1, 3, 10223, (1 << 40) + 1)
  expect_plain_answers(special(k, each(959, 960, 9689), each(1, -1)), seed)
}

// Returns a number whose digits are as large as they can be, and all of one sign.
fn worst_digits(n: Size, count: Size) -> Nat {
  var x = nat(0)
  for j in 1..=count { x = x.add(nat(1).shl((n * j).ceil_div(count) - 1)) }
  x
}

test "a value that's made to defeat the rounding still gives the plain answers" {
  form = Form { k: 1, n: transform.capacity(fft.smallest, 1), ending: each(Ending.all) }
  modulus = form.number()
  x = worst_digits(form.n, 240)
  expect Transform.new(form, fft.smallest).square(x, 3) == :unsafe_after(0)

  var arithmetic = Arithmetic.new(modulus)
  expect arithmetic.square(x, 3) == plain.squared(x, 3, modulus)
  expect arithmetic.raises_plainly(x, each(nat(3), x), 0b110, 3)
  expect arithmetic.multiply(x, x) == plain.squared(x, 1, modulus)
}

test "squarings that become unsafe partway are picked up from the last safe one" {
  form = Form { k: 1, n: 6001, ending: :minus_one }
  var arithmetic = Arithmetic.new(form.number())
  var overfull = Transform.new(form, fft.smallest)

  // 3^16 is the first power that fills a 26-bit digit.
  expect overfull.square(nat(3), 20) == :unsafe_after(4)

  arithmetic.direct = overfull
  arithmetic.checksum = arithmetic.checksum_of_parts()
  expect arithmetic.square(nat(3), 20) == plain.squared(nat(3), 20, form.number())
  expect arithmetic.raises_plainly(nat(3), nat(each(3, 17)), 0b1011_0111_0010_1100_1101, 20)
  expect arithmetic.is_intact()
}

type Period = Int where 1 <= it <= 200

test "values with a repeating pattern give the plain answers" (word: u64, period: Period) {
  modulus = special(each(1, 3), transform.capacity(fft.smallest, 1) - each(0, 228), each(1, -1))
  var x = nat(0)
  for at in 0..modulus.bit_length() by period { x = x.add(nat(word).low_bits(period).shl(at)) }
  x = plain.product(x, nat(1), modulus)
  var arithmetic = Arithmetic.new(modulus)
  expect arithmetic.square(x, 2) == plain.squared(x, 2, modulus)
  expect arithmetic.raises_plainly(x, nat(15), 0b11, 2)
  expect arithmetic.raises_plainly(nat(1), x, 0b111, 3)
}

type LongBits = Int where shortest_padded - 2 <= it <= 20_000

test "a long modulus of no special form gives the plain answers" (bits: LongBits, seed: Int) {
  expect_plain_answers(plain.random_number(seed, bits), seed)
}

test "a value that defeats the padded transform still gives the plain answers" {
  n = transform.capacity(Shape { leaf: 14, levels: 1 }, 1)
  modulus = plain.random_number(1, (n - 1) / 2)
  x = worst_digits(n, 840).low_bits(modulus.bit_length() - 1)
  var arithmetic = Arithmetic.new(modulus)
  expect product_by(edit arithmetic.padded, x, x) is none
  expect arithmetic.square(x, 2) == plain.squared(x, 2, modulus)
  expect arithmetic.multiply(x, x) == plain.squared(x, 1, modulus)
}

test "a product that defeats Barrett's transforms is still reduced" {
  n = transform.capacity(Shape { leaf: 14, levels: 1 }, 1) / 2 * 2
  bits = (n - 4) / 2
  worst = worst_digits(n, 840)

  // The modulus is chosen to give its reciprocal the worst digits too.
  reciprocal = worst.low_bits(bits).add(nat(1).shl(bits))
  modulus = nat(1).shl(2 * bits).div_rem(reciprocal)?.quotient else panic("it isn't zero")
  product = worst.low_bits(bits - 1).shl(bits - 1)
  var barrett = Barrett.new(modulus) else panic("it's long enough")
  expect barrett.shorten(product) is none

  var arithmetic = Arithmetic.new(modulus)
  expect arithmetic.reduction is :barrett(_)
  expect arithmetic.reduce(product) == plain.product(product, nat(1), modulus)
}

// Whether a product of random residues needs no fallback.
fn Arithmetic.is_fast(edit self) -> Bool {
  x = plain.random_residue(2, @modulus)
  if edit @reduction is :barrett(found) and found.shorten(x.mul(x)) is none { return false }
  product_by(edit @direct, x, x) is not none or product_by(edit @padded, x, x) is not none
}

test "a damaged table doesn't slow the rest of the run, whichever transform it's in" {
  modulus = each(special(3, 9000, 1), special((1 << 40) + 1, 9000, 1), plain.random_number(1, 9000))
  var arithmetic = Arithmetic.new(modulus)
  if edit arithmetic.direct is some(direct) { transform.damage_table(edit direct) }
  if edit arithmetic.padded is some(padded) { transform.damage_table(edit padded) }
  if edit arithmetic.reduction is :barrett(found) { barrett.damage_table(edit found) }
  expect not arithmetic.is_fast()

  x = plain.random_residue(1, modulus)
  expect arithmetic.square(x, 2) == plain.squared(x, 2, modulus)
  expect arithmetic.is_fast() and not arithmetic.is_intact()
}

test "each modulus gets the fastest method that it allows" {
  expect Arithmetic.new(special(10223, 5000, 1)).direct is not none
  large_k = Arithmetic.new(special((1 << 40) + 1, 9000, 1))
  expect large_k.padded is not none and large_k.reduction is :fold(_)
  general = Arithmetic.new(plain.random_number(1, 9000))
  expect general.padded is not none and general.reduction is :barrett(_)
}

// These damage the arithmetic as faulty memory would, for the tests of whole runs.
pub fn damage_modulus(edit arithmetic: Arithmetic, bit: Size) {
  arithmetic.modulus = plain.flipped(arithmetic.modulus, bit)
}

pub fn damage_transforms(edit arithmetic: Arithmetic, bit: Size) {
  if edit arithmetic.direct is some(direct) { transform.damage_modulus(edit direct, bit) }
  if edit arithmetic.padded is some(padded) { transform.damage_modulus(edit padded, bit) }
}

pub fn damage_barrett(edit arithmetic: Arithmetic, bit: Size) {
  if edit arithmetic.reduction is :barrett(found) { barrett.damage_modulus(edit found, bit) }
}

pub fn damage_direct(edit arithmetic: Arithmetic, damage: fn(edit Transform)) {
  edit direct = arithmetic.direct else panic("it has no direct transform")
  damage(edit direct)
}

pub fn damage_fold_ending(edit arithmetic: Arithmetic) {
  :fold(form) = arithmetic.reduction else panic("it doesn't fold")
  arithmetic.reduction = :fold(Form { ..form, ending: :plus_one })
}

// Returns a copy for each number and table that the arithmetic keeps, with one bit flipped in it.
pub fn with_each_flip(good: Arithmetic, flip: Flip) -> List<Arithmetic> {
  reductions = match good.reduction {
    :fold(form) => forms.with_each_flip(form, flip).map(damaged => Reduction.fold(damaged))
    :barrett(found) =>
      barrett.with_each_flip(found, flip).map(damaged => Reduction.barrett(damaged))
    :divide => []
  }

  [Arithmetic { ..good, modulus: flip.of_number(good.modulus) }]
    + good.with_each(reductions, found => transform.with_each_flip(found, flip))
}

// The same for its lengths and indexes.
pub fn with_each_bad_index(good: Arithmetic, flip: Flip) -> List<Arithmetic> {
  reductions: List<Reduction> = match good.reduction {
    :fold(form) => [:fold(Form { ..form, n: flip.of_size(form.n) })]
    :barrett(found) => barrett.with_each_bad_index(found, flip).map(bad => Reduction.barrett(bad))
    :divide => []
  }

  good.with_each(reductions, found => transform.with_each_bad_index(found, flip))
}

fn Arithmetic.with_each(
  self,
  reductions: [Reduction],
  transforms: fn(Transform) -> List<Transform>,
) -> List<Arithmetic> {
  var copies = reductions.map(reduction => Arithmetic { ..self, reduction })
  if @direct is some(good) {
    for direct in transforms(good) { copies.push(Arithmetic { ..self, direct }) }
  }

  if @padded is some(good) {
    for padded in transforms(good) { copies.push(Arithmetic { ..self, padded }) }
  }

  copies
}
