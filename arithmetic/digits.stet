// Lays a number out as weighted digits, so that multiplying it modulo k * 2^n ± 1 is multiplying
// polynomials, with no padding. This is Crandall and Fagin's irrational-base weighted transform.
//
// Digit j of N starts at bit ceil(n * j / N). Its weight is 2^(that bit - n * j / N) / k^(j / N).
// The digits fill 15 columns, one column after another, so a carry goes from each row to the next,
// in all the columns at once.
//
// A row of 15 real digits is a polynomial modulo y^15 ± 1. Those roots are one real number and
// seven conjugate pairs, so its values at eight of them say everything, and exactly fill a Row.

import ../checking/checksums { mix_floats, mix_ints }
import ./forms { Form }
import ./rows { Row, by_lane, lanes, mix_rows, on_circle, zero }

pub const columns = 15
pub const slots = 16

// A number for each column. Columns j and 15 - j are 8 slots apart, since the transform adds and
// subtracts them. That leaves slot 8 unused.
pub type Slots = [F64; slots]

pub const no_slots: Slots = [0.0; slots]
pub const slot_of_column = [0, 1, 2, 3, 4, 5, 6, 7, 15, 14, 13, 12, 11, 10, 9]

// The widths and weights of a row's digits. There are only 30 patterns, so they stay in the cache.
// `starts` has each digit's first bit, less the row's own `start`.
pub data Pattern {
  weights: Slots,
  unweights: Slots,
  bases: Slots,
  inverse_bases: Slots,
  starts: [Int; slots],
  widths: [Int; slots],
}

// What's particular to one row. Its weight multiplies those of its pattern.
pub data Place { weight: F64, unweight: F64, start: Size, pattern: u8 }

// `to_values[j]` has the powers j of the eight roots, and `to_digits[lane]` has that lane's share
// of each digit.
pub data Layout {
  k: u64,
  to_values: [Row; lanes],
  to_digits: [Row; lanes],
  patterns: List<Pattern>,
  places: List<Place>,
}

// The roots are these fractions of a turn, over `root_denominator`.
pub fn root_numerators(form: Form) -> [Int; lanes] {
  by_lane(lane => 2 * lane + Int(form.ending is :plus_one))
}

pub const root_denominator = 2 * columns

// `gain` is the factor by which the FFT leaves a product too large.
pub fn Layout.new(form: Form, row_count: Size, gain: Size) -> Layout {
  require row_count > 0

  roots = root_numerators(form)
  var to_values = [zero; lanes], to_digits = [zero; lanes]
  for j in 0..lanes {
    to_values[j] = on_circle(by_lane(lane => roots[lane] * j), root_denominator)
    for lane, root in roots {
      copies = if root % columns == 0 { 1.0 } else { 2.0 }  // A complex root has a conjugate.
      to_digits[lane].re[j] = to_values[j].re[lane] * copies / F64(columns * gain)
      to_digits[lane].im[j] = to_values[j].im[lane] * copies / F64(columns * gain)
    }
  }

  stride = form.n / row_count
  patterns = List.filled_by(2 * columns, i => Pattern.new(form, i / 2, stride + i % 2))
  places = List.filled_by(row_count, row => Place.new(form, row, row_count))
  Layout { k: form.k, to_values, to_digits, patterns, places }
}

// A row's digit in a column starts at bit ceil((n * column + offset) / 15), where the row's offset
// is ceil(n * row / row_count). So its pattern depends only on that offset modulo 15, which is the
// `phase`, and on the `stride` to the next row's offset, which has two values.
fn Pattern.new(form: Form, phase: Size, stride: Size) -> Pattern {
  var out = Pattern {
    weights: no_slots,
    unweights: no_slots,
    bases: no_slots,
    inverse_bases: no_slots,
    starts: [0; slots],
    widths: [0; slots],
  }

  for column, slot in slot_of_column {
    at = form.n * column + phase
    start = at.ceil_div(columns)
    width = (at + stride).ceil_div(columns) - start

    // Column 15 - j is multiplied by root^15 * root^-j, and root^15 is 1 or -1.
    sign = if slot < lanes { 1.0 } else { F64(form.ending.wrap) }
    weight = sign * weight_of(form, start * columns - at, column, columns)
    out.weights[slot] = weight

    // Without k, the digits that wrap wouldn't be whole.
    out.unweights[slot] = F64(form.k) / weight
    out.bases[slot] = F64(1 << width)
    out.inverse_bases[slot] = 1.0 / F64(1 << width)
    out.starts[slot] = start
    out.widths[slot] = width
  }

  out
}

fn Place.new(form: Form, row: Size, row_count: Size) -> Place {
  offset = (form.n * row).ceil_div(row_count)
  stride = (form.n * (row + 1)).ceil_div(row_count) - offset
  weight = weight_of(form, offset * row_count - form.n * row, row, columns * row_count)
  pattern = 2 * (offset % columns) + stride - form.n / row_count
  Place { weight, unweight: 1.0 / weight, start: offset / columns, pattern: u8(pattern) }
}

// Returns (2^twos / k^position)^(1 / count).
fn weight_of(form: Form, twos: Int, position: Int, count: Int) -> F64 {
  (F64(twos) / F64(count)).exp2() / F64(form.k).pow(F64(position) / F64(count))
}

pub fn Layout.checksum(self) -> u64 {
  Layout { k, to_values, to_digits, patterns, places } = self
  var sum = mix_rows(mix_rows(mix_ints(k, [patterns.size, places.size]), to_values), to_digits)
  for pattern in patterns {
    Pattern { weights, unweights, bases, inverse_bases, starts, widths } = pattern
    for floats in [weights, unweights, bases, inverse_bases] { sum = mix_floats(sum, floats) }
    sum = mix_ints(mix_ints(sum, starts), widths)
  }

  for place in places {
    Place { weight, unweight, start, pattern } = place
    sum = mix_ints(mix_floats(sum, [weight, unweight]), [start, Int(pattern)])
  }

  sum
}

// Weighs a row of digits, and returns its values at the roots.
pub inline fn Layout.values_of(self, digits: Slots, place: Place) -> Row {
  pattern = @patterns[place.pattern]
  var weighted = no_slots, pairs = zero, out = zero
  for k in 0..slots {
    weighted[k] = digits[k] * (pattern.weights[k] * place.weight)
  }

  for k in 0..lanes { pairs.re[k] = weighted[k] + weighted[k + lanes] }
  for k in 0..lanes { pairs.im[k] = weighted[k] - weighted[k + lanes] }
  for j in 0..lanes {
    for k in 0..lanes {
      out.re[k] = pairs.re[j].mul_add(@to_values[j].re[k], out.re[k])
    }

    for k in 0..lanes {
      out.im[k] = pairs.im[j].mul_add(@to_values[j].im[k], out.im[k])
    }
  }

  out
}

// What was seen while some rows were rounded. Each slot has its worst error, its largest digit, and
// the sum of the squares of its weighted digits.
pub data Strain {
  rows: Size = 0,
  error: Slots = no_slots,
  size: Slots = no_slots,
  energy: Slots = no_slots,
}

// An error of 0.7 looks like one of 0.3, and goes to the wrong digit. So it isn't enough to watch
// the errors, and what causes them has limits too:
//
// - A lone digit may be too large for a float to hold its fraction.
// - Each digit's error grows with the root mean square of all the weighted digits, and unweighting
//   multiplies it by up to k^2. That product is about 2^46 for a random number in a full transform,
//   but far more for one with a repeating pattern. No digit was seen to go wrong below 2^47.8.
pub fn Layout.is_safe(self, strain: Strain) -> Bool {
  var energy = 0.0
  for slot in slot_of_column { energy += strain.energy[slot] }
  loudness = (energy / F64(columns * strain.rows)).sqrt() * F64(@k) * F64(@k)
  strain.error.all(error => error < 0.4)
    and strain.size.all(size => size < F64(1 << 49))
    and loudness < F64(1 << 47)
}

// Adding this and subtracting it again rounds a float below 2^51 to a whole number.
pub const rounder = F64(3 << 51)

// Turns a row of a product's values back into whole digits, which have yet to be carried.
pub inline fn Layout.digits_of(self, row: Row, place: Place, edit strain: Strain) -> Slots {
  pattern = @patterns[place.pattern]
  var pairs = zero, weighted = no_slots, out = no_slots
  for j in 0..lanes {
    for k in 0..lanes {
      pairs.re[k] = row.re[j].mul_add(@to_digits[j].re[k], pairs.re[k])
    }

    for k in 0..lanes {
      pairs.im[k] = row.im[j].mul_add(@to_digits[j].im[k], pairs.im[k])
    }
  }

  for k in 0..lanes { weighted[k] = pairs.re[k] + pairs.im[k] }
  for k in 0..lanes { weighted[k + lanes] = pairs.re[k] - pairs.im[k] }
  for k in 0..slots {
    unweight = pattern.unweights[k] * place.unweight
    out[k] = weighted[k].mul_add(unweight, rounder) - rounder
    error = weighted[k].mul_add(unweight, -out[k]).abs()
    strain.error[k] = if strain.error[k] > error { strain.error[k] } else { error }
    strain.size[k] = if strain.size[k] > out[k].abs() { strain.size[k] } else { out[k].abs() }
    strain.energy[k] = weighted[k].mul_add(weighted[k], strain.energy[k])
  }

  strain.rows += 1
  out
}

// Scales a row of digits, adds the carries, and carries out enough that each is within half its
// base of 0. Digits of both signs mostly cancel in a product, which keeps its rounding errors
// small.
pub inline fn Layout.balanced(
  self,
  digits: Slots,
  scale: F64,
  place: Place,
  edit carries: Slots,
) -> Slots {
  pattern = @patterns[place.pattern]
  var out = no_slots
  for k in 0..slots {
    sum = digits[k].mul_add(scale, carries[k])
    carries[k] = sum.mul_add(pattern.inverse_bases[k], rounder) - rounder
    out[k] = (-carries[k]).mul_add(pattern.bases[k], sum)
  }

  out
}
