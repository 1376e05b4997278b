import math { tau }
import random
import ../plain { Flip }

const numerators = [0, 1, 2, 3, 7, 15, 22, 29]

fn random_rows(seed: Int, size: Size) -> List<Row> {
  var rng = random.new(seed), out = List.filled(size, zero)
  for edit row in out {
    for k in 0..lanes {
      (row.re[k], row.im[k]) = (rng.float() - 0.5, rng.float() - 0.5)
    }
  }

  out
}

// Compares with long multiplication, one lane and one coefficient at a time.
fn expect_product(found: [Row], a: [Row], b: [Row], gain: Int) {
  for lane, numerator in numerators {
    for k in 0..a.size {
      var re = 0.0, im = 0.0
      for i in 0..a.size {
        j = (k - i).floor_mod(a.size)
        angle = if i > k { tau * F64(numerator) / 30.0 } else { 0.0 }
        x = a[i].re[lane] * b[j].re[lane] - a[i].im[lane] * b[j].im[lane]
        y = a[i].re[lane] * b[j].im[lane] + a[i].im[lane] * b[j].re[lane]
        re += x * angle.cos() - y * angle.sin()
        im += x * angle.sin() + y * angle.cos()
      }

      expect (found[k].re[lane] / F64(gain) - re).abs() < 1e-13
      expect (found[k].im[lane] / F64(gain) - im).abs() < 1e-13
    }
  }
}

test "each leaf size and depth agrees with long multiplication" {
  var shape = smallest
  for _ in 0..each(0..10) { shape = shape.next() }
  fft = Fft.new(shape, numerators, 30)
  a = random_rows(1, shape.size())
  b = random_rows(2, shape.size())

  var squared = copy a, product = copy a, factor = copy b
  fft.square(edit squared)
  expect_product(squared, a, a, shape.gain())

  fft.prepare(edit factor)
  fft.multiply(edit product, factor)
  expect_product(product, a, b, shape.gain())
}

test "each size is at most a quarter more than the last" {
  var shape = smallest
  for _ in 0..80 {
    expect shape.size() < shape.next().size() <= shape.size() * 5 / 4
    shape = shape.next()
  }
}

// Returns a copy for each of a node's twiddles, with one bit flipped in it.
pub fn with_each_flip(fft: Fft, flip: Flip) -> List<Fft> {
  var copies = List.filled(3, fft)
  node = flip.place_in(fft.nodes.size)
  flip_in_row(edit copies[0].nodes[node].w1, flip)
  flip_in_row(edit copies[1].nodes[node].w2, flip)
  flip_in_row(edit copies[2].nodes[node].w3, flip)
  copies
}

pub fn flip_in_row(edit row: Row, flip: Flip) {
  edit half = if flip.slot < lanes { row.re } else { row.im }
  flip.in_float(edit half[flip.slot % lanes])
}
