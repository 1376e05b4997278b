// Eight complex numbers side by side, which the compiler keeps in vector registers.

import math { tau }
import ../checking/checksums { mix_floats }

pub const lanes = 8

pub data Row { re: [F64; lanes], im: [F64; lanes] }

pub const zero = Row { re: [0.0; lanes], im: [0.0; lanes] }

pub inline fn Row.plus(self, other: Row) -> Row {
  var out = zero
  for k in 0..lanes { out.re[k] = @re[k] + other.re[k] }
  for k in 0..lanes { out.im[k] = @im[k] + other.im[k] }
  out
}

pub inline fn Row.minus(self, other: Row) -> Row {
  var out = zero
  for k in 0..lanes { out.re[k] = @re[k] - other.re[k] }
  for k in 0..lanes { out.im[k] = @im[k] - other.im[k] }
  out
}

pub inline fn Row.times(self, other: Row) -> Row {
  var out = zero
  for k in 0..lanes {
    out.re[k] = @re[k].mul_add(other.re[k], -(@im[k] * other.im[k]))
  }

  for k in 0..lanes {
    out.im[k] = @re[k].mul_add(other.im[k], @im[k] * other.re[k])
  }

  out
}

pub inline fn Row.times_conjugate(self, other: Row) -> Row {
  var out = zero
  for k in 0..lanes {
    out.re[k] = @re[k].mul_add(other.re[k], @im[k] * other.im[k])
  }

  for k in 0..lanes {
    out.im[k] = @im[k].mul_add(other.re[k], -(@re[k] * other.im[k]))
  }

  out
}

// Returns self + a * b.
pub inline fn Row.plus_product(self, a: Row, b: Row) -> Row {
  var out = zero
  for k in 0..lanes {
    out.re[k] = a.re[k].mul_add(b.re[k], (-a.im[k]).mul_add(b.im[k], @re[k]))
  }

  for k in 0..lanes {
    out.im[k] = a.re[k].mul_add(b.im[k], a.im[k].mul_add(b.re[k], @im[k]))
  }

  out
}

// Returns self - a * b.
pub inline fn Row.minus_product(self, a: Row, b: Row) -> Row {
  var out = zero
  for k in 0..lanes {
    out.re[k] = (-a.re[k]).mul_add(b.re[k], a.im[k].mul_add(b.im[k], @re[k]))
  }

  for k in 0..lanes {
    out.im[k] = (-a.re[k]).mul_add(b.im[k], (-a.im[k]).mul_add(b.re[k], @im[k]))
  }

  out
}

// Returns self + i * other.
pub inline fn Row.plus_turned(self, other: Row) -> Row {
  var out = zero
  for k in 0..lanes { out.re[k] = @re[k] - other.im[k] }
  for k in 0..lanes { out.im[k] = @im[k] + other.re[k] }
  out
}

// Returns self - i * other.
pub inline fn Row.minus_turned(self, other: Row) -> Row {
  var out = zero
  for k in 0..lanes { out.re[k] = @re[k] + other.im[k] }
  for k in 0..lanes { out.im[k] = @im[k] - other.re[k] }
  out
}

pub fn mix_rows(start: u64, rows: [Row]) -> u64 {
  var sum = start
  for row in rows { sum = mix_floats(mix_floats(sum, row.re), row.im) }

  sum
}

// Returns a number for each lane.
pub fn by_lane(number: fn(Int) -> Int) -> [Int; lanes] {
  var out = [0; lanes]
  for k in 0..lanes { out[k] = number(k) }
  out
}

// Returns the points that are these fractions of the way around the unit circle.
pub fn on_circle(numerators: [Int; lanes], denominator: Int) -> Row {
  var out = zero
  for k, numerator in numerators {
    // Whole quarter turns are taken off exactly, since a small angle has a small rounding error.
    quarters = (8 * numerator + denominator).floor_div(2 * denominator)
    angle = tau * F64(4 * numerator - quarters * denominator) / F64(4 * denominator)
    (cos, sin) = (angle.cos(), angle.sin())
    (out.re[k], out.im[k]) = match quarters.floor_mod(4) {
      0 => (cos, sin)
      1 => (-sin, cos)
      2 => (-cos, -sin)
      else => (sin, -cos)
    }
  }

  out
}
