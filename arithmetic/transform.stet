// Multiplies modulo k * 2^n ± 1 in floating point, and says so if rounding may have spoiled the
// answer. A number goes through these steps, and a run of squarings repeats the middle two:
//
//     load: bits to digits to values   fft: values of the product   carry   store: back to bits
//
// Each product comes out multiplied by k, so a number is divided by k as it's loaded, and
// multiplied by k as it's stored.

import big { Integer, Nat }
import parallel
import ../checking/checksums { checksum_words }
import ./bits { Bits }
import ./digits { Layout, Place, Slots, Strain, columns, no_slots, slot_of_column, slots }
import ./fft { Fft, Shape }
import ./forms { Form }
import ./rows { Row, mix_rows, zero }

// With fewer bits in a digit, a carry could outlast the 16 rows of the smallest transform.
const narrowest_digit = 4

// A product's digits are below 2^49, and their carries are no larger. So this many times a digit,
// plus a carry, still fits in a float.
const largest_scale = 15

// A number that a product is multiplied by as it's carried, at no cost.
type Scale = Int where 0 <= it <= largest_scale

const last_slot = slot_of_column[columns - 1]

pub type Transform {
  pub readonly form: Form,
  pub readonly modulus: Nat,
  fft: Fft,
  layout: Layout,
  rows: List<Row>,
}

// Returns the smallest shape that has room for this form, or none if n is too small or k too large.
pub fn shape_for(form: Form) -> Shape? {
  var shape = fft.smallest
  while form.n >= narrowest_digit * columns * shape.size() {
    if form.n <= capacity(shape, form.k) { return shape }
    shape = shape.next()
  }

  none
}

// Returns the largest n that a shape can take. Rounding errors grow with the square of a digit, the
// root of their number, and k^2 times the mean square of k's weights. The constants were
// measured, and leave the worst error in tens of millions of digits near 0.15.
pub fn capacity(shape: Shape, k: u64) -> Int {
  count = F64(columns * shape.size())
  square = F64(k) * F64(k)
  cost_of_k = if k == 1 { 1.0 } else { (square - 1.0) / square.ln() }
  by_error = 24.1 - 0.27 * count.log2() - 0.5 * cost_of_k.log2()

  // The last digit also holds a number up to k, and its square has to be a safe size.
  width = min(by_error, 23.5 - F64(k).log2())
  (count * width).floor().to_int() else panic("a capacity fits in an Int")
}

pub fn Transform.new(form: Form, shape: Shape) -> Transform {
  require form.n >= narrowest_digit * columns * shape.size()

  Transform {
    form,
    modulus: form.number(),
    fft: Fft.new(shape, digits.root_numerators(form), digits.root_denominator),
    layout: Layout.new(form, shape.size(), shape.gain()),
    rows: List.filled(shape.size(), zero),
  }
}

// Returns a transform in which a product of up to `bits` bits doesn't wrap around, or none if
// that's too few.
pub fn Transform.with_room_for(bits: Size) -> Transform? {
  form = Form { k: 1, n: bits + 1, ending: :minus_one }
  Transform.new(form, try shape_for(form))
}

// This leaves out what's in the rows, since each call loads them afresh.
pub fn Transform.checksum(self) -> u64 {
  checksum_words(@rows.size, [
    @form.checksum(),
    checksums.checksum(0, @modulus),
    @fft.checksum(),
    @layout.checksum(),
  ])
}

// The squaring that followed `after` good ones couldn't be rounded safely.
pub type Squared = exact(Nat) | unsafe_after(Size)

// Squares a residue `count` times.
pub fn Transform.square(edit self, x: Nat, count: Size) -> Squared {
  require count > 0
  claim if result is :unsafe_after(good) { good < count }

  @raise(x, Nat.zero(), Bits.zeros(count))
}

// Squares a residue once for each bit, and multiplies it by the base after each 1.
pub fn Transform.raise(edit self, x: Nat, base: Nat, bits: Bits) -> Squared {
  require bits.count > 0
  claim if result is :unsafe_after(good) { good < bits.count }

  multiplier = if bits.number.is_zero() { Multiplier.small(1) } else { @multiplier_for(base) }
  @load(x)
  for done in 0..bits.count - 1 {
    scale = @step(multiplier, bits.is_set(done)) else return :unsafe_after(done)
    if not @carry(scale) { return :unsafe_after(done) }
  }

  last = bits.count - 1
  scale = @step(multiplier, bits.is_set(last)) else return :unsafe_after(last)
  if @store(scale) is some(value) { :exact(value) } else { :unsafe_after(last) }
}

// A base is prepared afresh for each call. If it were kept, damage to it could reach a stretch and
// its check alike.
type Multiplier = small(Scale) | large(Factor)

fn Transform.multiplier_for(edit self, base: Nat) -> Multiplier {
  if base.to_u64() is some(n) and n <= largest_scale {
    :small(Int(n))
  } else {
    :large(@prepare(base))
  }
}

// Does the work of one bit, up to its last carry. Returns the scale for that, or none if an earlier
// carry wasn't safe.
fn Transform.step(edit self, multiplier: Multiplier, is_set: Bool) -> Scale? {
  @fft.square(edit @rows)
  if not is_set { return 1 }
  match multiplier {
    :small(scale) => scale
    :large(factor) => {
      if not @carry(1) { return none }
      @fft.multiply(edit @rows, factor.rows)
      1
    }
  }
}

// A residue that's ready to be multiplied by, any number of times.
pub type Factor { rows: List<Row> }

pub fn Factor.checksum(self) -> u64 { mix_rows(u64(@rows.size), @rows) }

pub fn Transform.prepare(edit self, x: Nat) -> Factor {
  @load(x)
  @fft.prepare(edit @rows)
  Factor { rows: @rows }
}

// Returns the product of two residues, or none if it couldn't be rounded safely.
pub fn Transform.multiply(edit self, x: Nat, factor: Factor) -> Nat? {
  @load(x)
  @fft.multiply(edit @rows, factor.rows)
  @store(1)
}

fn Transform.load(edit self, x: Nat) {
  // Dividing by k is multiplying by ±2^n.
  scaled = if @form.k > 1 { @divided_by_k(x) } else { x }
  words = ([u64(0)] + scaled.low_limbs(@form.n / 64 + 2))
  load_rows(@layout, @layout.places, words, edit @rows)

  // The last digit's top bit counted as negative, and there may be bits above it. They fit in a
  // word unless a copy of the modulus was damaged, and then the infinity makes the product unsafe.
  top = scaled.shr(@form.n - 1).to_u64()
  var carries = no_slots
  carries[last_slot] = if top is some(bits) { F64(bits - bits / 2) } else { F64.infinity() }
  @wrap_carries(carries)
}

fn Transform.divided_by_k(self, x: Nat) -> Nat {
  division = x.div_rem(Nat.from_u64(@form.k)) else panic("k is positive")
  rest = Integer.from_sign_and_magnitude(@form.ending is :plus_one, division.remainder.shl(@form.n))
  forms.residue(rest.add(division.quotient.to_integer()), @modulus)
}

// `words` is the number with a word of zeros on each side. A digit is read as a signed field, plus
// the bit below it, which the digit before counted as negative. So they're balanced with no
// carries.
simd fn load_rows(layout: Layout, places: [Place], words: [u64], edit rows: [Row]) {
  require places.size == rows.size

  for i, place in places {
    pattern = layout.patterns[place.pattern]
    var windows = [u64(0); slots], found = no_slots
    for k in 0..slots {
      at = place.start + pattern.starts[k] + 63
      windows[k] =
        (words[at >> 6] >> (at & 63)) | ((words[(at >> 6) + 1] <<% 1) <<% (63 - (at & 63)))
    }

    for k in 0..slots {
      unused = 63 - (pattern.widths[k] & 63)
      field = Int.wrap(windows[k] <<% unused) >> unused
      found[k] = F64((field >> 1) + (field & 1))
    }

    rows[i] = layout.values_of(found, place)
  }
}

// Scales a product, and turns its values into those of balanced digits. Returns false if that
// wasn't safe.
fn Transform.carry(edit self, scale: Scale) -> Bool {
  parts = if @rows.size < fft.rows_worth_sharing { 1 } else { fft.parts }
  n = @rows.size / parts
  var carries = [no_slots; fft.parts], are_safe = [true; fft.parts]
  edit rows = @rows
  layout = @layout
  parallel.each_index(parts, k => {
    (carries[k], are_safe[k]) =
      carry_rows(layout, layout.places.chunk(k, n), F64(scale), edit rows.chunk(k, n))
  })

  // Each part began with no carries, so it's given those of the part before.
  for k in 1..parts {
    add_carries(@layout, @layout.places.chunk(k, n), carries[k - 1], edit @rows.chunk(k, n))
  }

  @wrap_carries(carries[parts - 1])
  not are_safe.has(false)
}

// Returns the carries out of the last row, and whether the rounding was safe.
simd fn carry_rows(layout: Layout, places: [Place], scale: F64, edit rows: [Row]) -> (Slots, Bool) {
  require places.size == rows.size, rows.size > 0

  var carries = no_slots, strain = Strain {}
  var ready = layout.balanced(
    layout.digits_of(rows[0], places[0], edit strain),
    scale,
    places[0],
    edit carries,
  )

  // Each pass starts one row and finishes the one before, so the processor can overlap the two.
  for i in 1..rows.size {
    whole = layout.digits_of(rows[i], places[i], edit strain)
    rows[i - 1] = layout.values_of(ready, places[i - 1])
    ready = layout.balanced(whole, scale, places[i], edit carries)
  }

  rows[rows.size - 1] = layout.values_of(ready, places[rows.size - 1])

  (carries, layout.is_safe(strain) and carries.all(carry => carry.is_finite()))
}

// Takes each column's carry to the top of the next column. The last column's is worth 2^n: whole
// multiples of k go around to the first column, and the rest stays in the last digit.
fn Transform.wrap_carries(edit self, carries: Slots) {
  var incoming = no_slots
  for column in 1..columns {
    incoming[slot_of_column[column]] = carries[slot_of_column[column - 1]]
  }

  around = (carries[last_slot] / F64(@form.k)).round()
  incoming[0] = around * F64(@form.ending.wrap)
  add_carries(@layout, @layout.places, incoming, edit @rows)
  if @form.k == 1 { return }

  last = @rows.size - 1
  place = @layout.places[last]
  var rest = no_slots
  rest[last_slot] =
    (carries[last_slot] - around * F64(@form.k)) * @layout.patterns[place.pattern].bases[last_slot]
  @rows[last] = @rows[last].plus(@layout.values_of(rest, place))
}

// Spreads carries over the first few rows. Values are linear in digits, so they can just be added.
simd fn add_carries(layout: Layout, places: [Place], incoming: Slots, edit rows: [Row]) {
  require places.size == rows.size

  var carries = incoming
  for i, place in places {
    if not carries.any(carry => carry.abs() >= 1.0) { break }
    rows[i] =
      rows[i].plus(layout.values_of(layout.balanced(no_slots, 1.0, place, edit carries), place))
  }
}

// Returns the residue that a product's values stand for, scaled, or none if rounding them wasn't
// safe.
fn Transform.store(self, scale: Scale) -> Nat? {
  var limbs = List.filled(@form.n / 64 + 2, u64(0))
  carries = try store_rows(@layout, @rows, edit limbs)

  // The carries are added as two numbers, one of each sign, so that each takes a single pass.
  var above = List.filled(limbs.size, u64(0)), below = List.filled(limbs.size, u64(0))
  for column, slot in slot_of_column {
    at = (@form.n * (column + 1)).ceil_div(columns)
    edit side = if carries[slot] < 0 { below } else { above }
    put_bits(edit side, at, u64(carries[slot].abs()))
  }

  sum = Nat.from_limbs(limbs)
    .add(Nat.from_limbs(above))
    .to_integer()
    .sub(Nat.from_limbs(below).to_integer())
  forms.residue(sum.mul(Integer.from_i128(i128(@form.k) * scale)), @modulus)
}

// Writes the digits as bits, and returns the carry out of each column.
simd fn store_rows(layout: Layout, rows: [Row], edit limbs: [u64]) -> [Int; slots]? {
  require layout.places.size == rows.size

  var carries = no_slots, strain = Strain {}
  for i, place in layout.places {
    pattern = layout.patterns[place.pattern]
    whole = layout.digits_of(rows[i], place, edit strain)
    var fields = [u64(0); slots]
    for k in 0..slots {
      sum = whole[k] + carries[k]
      carries[k] = (sum * pattern.inverse_bases[k]).floor()
      digit = (-carries[k]).mul_add(pattern.bases[k], sum)
      fields[k] = (digit + digits.rounder).bits() & 0xffff_ffff
    }

    for k in 0..slots {
      put_bits(edit limbs, place.start + pattern.starts[k], fields[k])
    }
  }

  if not layout.is_safe(strain) { return none }
  var out = [0; slots]
  for k in 0..slots { out[k] = try carries[k].to_int() }
  out
}

inline fn put_bits(edit limbs: [u64], at: Int, bits: u64) {
  limbs[at >> 6] |= bits <<% (at & 63)
  limbs[(at >> 6) + 1] |= (bits >> 1) >> (63 - (at & 63))
}
