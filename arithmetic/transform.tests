import ../plain { Flip, nat }
import ./forms { Ending }

fn transform_for(form: Form) -> Transform {
  Transform.new(form, shape_for(form) else panic("no shape fits"))
}

fn expect_plain_answers(edit transform: Transform, a: Nat, b: Nat) {
  modulus = plain.special(transform.form.k, transform.form.n, -transform.form.ending.wrap)
  expect transform.square(a, 1) == :exact(plain.squared(a, 1, modulus))
  expect transform.square(a, 4) == :exact(plain.squared(a, 4, modulus))
  factor = transform.prepare(b)
  expect transform.multiply(a, factor) == plain.product(a, b, modulus)
  for base in [nat(3), nat(largest_scale), b] {
    expect transform.raise(a, base, Bits { count: 4, number: nat(0b1101) })
      == :exact(plain.raised(a, base, nat(0b1101), 4, modulus))
  }
}

type Length = Int where 1000 <= it <= 9000
type SmallK = u64 where 1 <= it <= 2000

test "random residues give the plain answers" (k: SmallK, n: Length, ending: Ending, seed: Int) {
  var transform = transform_for(Form { k, n, ending })
  a = plain.random_residue(seed, transform.modulus)
  expect_plain_answers(edit transform, a, plain.random_residue(seed +% 1, transform.modulus))
}

test "each small shape gives the plain answers when it's full" {
  var shape = fft.smallest
  for _ in 0..each(0..17) { shape = shape.next() }
  k: u64 = each(1, 3, 1001)
  var transform = Transform.new(Form { k, n: capacity(shape, k), ending: each(Ending.all) }, shape)
  a = plain.random_residue(1, transform.modulus)
  expect_plain_answers(edit transform, a, plain.random_residue(2, transform.modulus))
}

test "the residues at the edges give the plain answers" {
  form = Form { k: each(1, 5), n: each(960, 1024, 4423), ending: each(Ending.all) }
  var transform = transform_for(form)
  last = transform.modulus.checked_sub(nat(1)) else panic("the modulus is positive")
  edges = [nat(0), nat(1), nat(3), last, last.shr(1), nat(1).shl(form.n - 1), last.shr(form.n / 15)]
  for a in edges {
    for b in edges { expect_plain_answers(edit transform, a, b) }
  }
}

test "digits that are too wide are reported, and not rounded wrongly" {
  n = capacity(fft.smallest, 1) + each(0..24) * 40
  var transform = Transform.new(Form { k: 1, n, ending: each(Ending.all) }, fft.smallest)
  x = plain.random_residue(n, transform.modulus)
  match transform.square(x, 20) {
    :exact(value) => expect value == plain.squared(x, 20, transform.modulus)
    :unsafe_after(_) => expect n > capacity(fft.smallest, 1)
  }
}

// Returns the residue whose first `count` digits are as large as they can be, and all of one sign.
fn Transform.with_worst_digits(self, count: Size) -> Nat {
  var x = nat(0)
  for j in 1..=count {
    x = x.add(nat(1).shl((@form.n * j).ceil_div(columns * @rows.size) - 1))
  }

  plain.product(x, nat(@form.k), @modulus)
}

// Squares x, and returns what the rounded digits add up to, whether or not that was safe.
fn Transform.rounded_square(edit self, x: Nat, edit strain: Strain) -> Nat {
  @load(x)
  @fft.square(edit @rows)
  var sum = Integer.from_int(0)
  for i, place in @layout.places {
    found = @layout.digits_of(@rows[i], place, edit strain)
    for slot in slot_of_column {
      digit = Integer.from_float(found[slot]) else panic("a digit is finite")
      sum = sum.add(digit.shl(place.start + @layout.patterns[place.pattern].starts[slot]))
    }
  }

  forms.residue(sum.mul_int(Int(@form.k)), @modulus)
}

type ShapeNumber = Int where 0 <= it < 6

// An error of 0.9 looks like one of 0.1, so by bad luck a wrong product may show no large error.
test "a product that's rounded wrongly is refused, even if none of its errors shows" (
  k: SmallK,
  number: ShapeNumber,
  ending: Ending,
) {
  var shape = fft.smallest
  for _ in 0..number { shape = shape.next() }
  var transform = Transform.new(Form { k, n: capacity(shape, k), ending }, shape)
  for full_columns in 1..=columns {
    x = transform.with_worst_digits(full_columns * shape.size())
    var strain = Strain {}
    found = transform.rounded_square(x, edit strain)
    strain.error = no_slots
    expect not transform.layout.is_safe(strain) or found == plain.squared(x, 1, transform.modulus)
  }
}

fn Transform.strain_of_square(edit self, x: Nat) -> Strain {
  @load(x)
  @fft.square(edit @rows)
  var strain = Strain {}
  for i, place in @layout.places { _ = @layout.digits_of(@rows[i], place, edit strain) }
  strain
}

test "a pattern that's trusted for the size of its digits isn't even close to rounding wrongly" {
  shape = Shape { leaf: each(6, 14), levels: 3 }
  k: u64 = each(11, 359, 3417)
  var transform = Transform.new(Form { k, n: capacity(shape, k), ending: each(Ending.all) }, shape)
  for count in 20..400 by 20 {
    strain = transform.strain_of_square(transform.with_worst_digits(count))
    is_trusted = transform.layout.is_safe(Strain { ..strain, error: no_slots })
    expect not is_trusted or strain.error.all(error => error < 0.3)
  }
}

test "values that aren't numbers are reported, and cause no panic" {
  var transform = transform_for(Form { k: 3, n: 2000, ending: :plus_one })
  transform.load(nat(5))
  transform.rows[7].im[2] = each(F64.nan(), F64.infinity(), 1e300)
  expect transform.store(1) is none and not transform.carry(1)
}

expect shape_for(Form { k: 1, n: 959, ending: :minus_one }) is none
expect shape_for(Form { k: 1 << 40, n: 1_000_000, ending: :plus_one }) is none

test "a transform that's shared between cores gives the plain answer" {
  shape = Shape { leaf: 4, levels: 5 }
  expect shape.size() == fft.rows_worth_sharing
  n = capacity(shape, 1)
  var transform = Transform.new(Form { k: 1, n, ending: :minus_one }, shape)

  // Division would be slow at this size. But x^4 needs none, and a shift is a rotation.
  x = plain.random_number(1, n / 4)
  fourth = x.mul(x).pow(2)
  turn = n / 5
  rotated = fourth.shl(4 * turn).low_bits(n).add(fourth.shr(n - 4 * turn))
  expect transform.square(x.shl(turn), 2) == :exact(rotated)

  // A small base is multiplied in by the carries, which cross from each core's part to the next.
  y = x.shr(16)
  expect transform.raise(y, nat(3), Bits { count: 2, number: nat(0b11) })
    == :exact(y.mul(y).pow(2).mul(nat(27)))

  // Damage is reported whichever core's part it's in.
  transform.load(x)
  transform.fft.square(edit transform.rows)
  for part in 0..fft.parts {
    var damaged = copy transform
    damaged.rows[(part * shape.size() + shape.size() / 2) / fft.parts].re[1] += 1e20
    expect not damaged.carry(1)
  }

  expect transform.carry(1)
}

test "a damaged table is reported, and changes the checksum, though work doesn't" {
  var transform = transform_for(Form { k: 1, n: 4423, ending: :minus_one })
  x = plain.random_residue(1, transform.modulus)
  checksum = transform.checksum()
  expect transform.square(x, 5) == :exact(plain.squared(x, 5, transform.modulus))
  expect transform.checksum() == checksum

  damage_table(edit transform)
  expect transform.square(x, 5) == :unsafe_after(0) and transform.checksum() != checksum
}

// Returns the worst rounding error in the square of a random residue that fills this shape.
fn worst_error(shape: Shape, k: u64) -> F64 {
  form = Form { k, n: capacity(shape, k), ending: :minus_one }
  var transform = Transform.new(form, shape)
  strain = transform.strain_of_square(plain.random_number(1, transform.modulus.bit_length() - 1))
  expect transform.layout.is_safe(strain)
  var worst = 0.0
  for error in strain.error { worst = max(worst, error) }
  worst
}

// The exact fallback hides digits that are too wide from any test of the answers. But the run would
// be hundreds of times slower, and the watch on rounding would have no margin.
test "a full transform of any size rounds with half of the safe error to spare" {
  set_time_limit(120s)

  // The last of these is the size that 2^136279841 - 1 needs.
  (leaf, levels) = each((4, 1), (14, 2), (5, 3), (12, 4), (6, 5), (10, 6), (7, 7), (8, 8))
  expect worst_error(Shape { leaf, levels }, each(1, 1001)) < 0.2
}

test "a full transform with a large k needs no fallback" {
  k: u64 = each(10_223, 50_001, 700_001)
  form = Form { k, n: capacity(fft.smallest, k), ending: each(Ending.all) }
  var transform = transform_for(form)
  x = plain.random_residue(1, transform.modulus)
  expect transform.square(x, 300) == :exact(plain.squared(x, 300, transform.modulus))
}

test "a full transform needs no fallback for an exponent of all ones, whatever the base's size" {
  k: u64 = each(1, 3, 10_223, 700_001)
  form = Form { k, n: capacity(fft.smallest, k), ending: each(Ending.all) }
  var transform = transform_for(form)
  x = plain.random_residue(1, transform.modulus)
  ones = plain.special(1, 100, -1)
  for base in [nat(0), nat(3), nat(15), nat(16), plain.random_residue(2, transform.modulus)] {
    expect transform.raise(x, base, Bits { count: 100, number: ones })
      == :exact(plain.raised(x, base, ones, 100, transform.modulus))
  }
}

// Damages a transform as faulty memory would, in a way that doesn't show in its rounding.
pub fn damage_modulus(edit transform: Transform, bit: Size) {
  transform.modulus = plain.flipped(transform.modulus, bit)
}

// Damages it in a way that does show.
pub fn damage_table(edit transform: Transform) { transform.layout.places[3].weight *= 1.0001 }

pub fn damage_width(edit transform: Transform, pattern: Size, slot: Size) {
  transform.layout.patterns[pattern].widths[slot] ^= 1
}

pub fn damage_ending(edit transform: Transform) { transform.form.ending = :plus_one }

// Returns a copy for each number and table that a transform keeps, with one bit flipped in it.
pub fn with_each_flip(good: Transform, flip: Flip) -> List<Transform> {
  [Transform { ..good, modulus: flip.of_number(good.modulus) }]
    + forms.with_each_flip(good.form, flip).map(form => Transform { ..good, form })
    + fft.with_each_flip(good.fft, flip).map(damaged => Transform { ..good, fft: damaged })
    + digits.with_each_flip(good.layout, flip).map(layout => Transform { ..good, layout })
}

// The same for its length and its indexes.
pub fn with_each_bad_index(good: Transform, flip: Flip) -> List<Transform> {
  [Transform { ..good, form: Form { ..good.form, n: flip.of_size(good.form.n) } }]
    + digits.with_each_bad_index(good.layout, flip).map(layout => Transform { ..good, layout })
}

pub fn with_flip_in_factor(take factor: Factor, flip: Flip) -> Factor {
  row = flip.place_in(factor.rows.size)
  fft.flip_in_row(edit factor.rows[row], flip)
  factor
}
