// Multiplies and squares modulo one number, in the fastest way that the number allows.

import big { Nat }
import ./barrett { Barrett }
import ./forms { Form }
import ./transform { Transform }

// Below this many bits, a padded transform is slower than multiplying word by word.
const shortest_padded = 8192

// How a product is brought back below the modulus.
type Reduction = fold(Form) | barrett(Barrett) | divide

// `direct` multiplies and reduces in one step, if the modulus allows. Otherwise the whole product
// is worked out, by `padded` if it's long, and then reduced. Whenever a transform can't round
// safely, whole-number arithmetic does that step in its place. A squaring also rebuilds it, since
// the cause may be a damaged table, which would otherwise slow the rest of the run.
pub type Arithmetic {
  pub readonly modulus: Nat,
  direct: Transform? = none,
  padded: Transform? = none,
  reduction: Reduction = :divide,
} where not modulus.is_zero()

pub fn Arithmetic.new(modulus: Nat) -> Arithmetic {
  require not modulus.is_zero()

  var out = Arithmetic { modulus }
  if Form.of(modulus) is some(form) {
    out.reduction = :fold(form)
    out.direct = transform.shape_for(form).map(shape => Transform.new(form, shape))
  }

  if out.direct is none and modulus.bit_length() >= shortest_padded {
    out.padded = Transform.with_room_for(2 * modulus.bit_length())
    if out.reduction is :divide and Barrett.new(modulus) is some(barrett) {
      out.reduction = :barrett(barrett)
    }
  }

  out
}

// Returns the product of two residues, which are numbers below the modulus.
pub fn Arithmetic.multiply(edit self, a: Nat, b: Nat) -> Nat {
  if product_by(edit @direct, a, b) is some(product) { return product }
  @reduce(product_by(edit @padded, a, b) else a.mul(b))
}

fn product_by(edit slot: Transform?, a: Nat, b: Nat) -> Nat? {
  edit chosen = try slot
  factor = chosen.prepare(b)
  chosen.multiply(a, factor)
}

// Squares a residue `count` times.
pub fn Arithmetic.square(edit self, take x: Nat, count: Size) -> Nat {
  var value = x, left = count
  while left > 0 {
    if edit @direct is some(direct) { left -= square_while_safe(edit direct, edit value, left) }
    if left == 0 { break }
    value = @reduce(@whole_square(value))
    left -= 1
  }

  value
}

// Squares the value up to `count` times, and returns how many it did.
fn square_while_safe(edit direct: Transform, edit value: Nat, count: Size) -> Size {
  var safe = count
  while safe > 0 {
    match take direct.square(value, safe) {
      :exact(squared) => {
        value = squared
        break
      }
      :unsafe_after(good) => safe = good
    }

    direct.rebuild()
  }

  safe
}

fn Arithmetic.whole_square(edit self, x: Nat) -> Nat {
  if edit @padded is some(padded) {
    if padded.square(x, 1) is :exact(square) { return square }
    padded.rebuild()
  }

  x.mul(x)
}

fn Arithmetic.reduce(edit self, product: Nat) -> Nat {
  match edit @reduction {
    :fold(form) => forms.residue(form.fold(product), @modulus)
    :barrett(barrett) => {
      if barrett.shorten(product) is some(short) { return remainder(short, @modulus) }
      barrett = Barrett.new(@modulus) else panic("it was made from this modulus before")
      remainder(product, @modulus)
    }
    :divide => remainder(product, @modulus)
  }
}

// Returns x modulo the modulus, whatever their sizes.
pub fn remainder(x: Nat, modulus: Nat) -> Nat {
  require not modulus.is_zero()

  x.div_rem(modulus)?.remainder else panic("the modulus isn't zero")
}
