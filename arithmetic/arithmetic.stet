// Multiplies and squares modulo one number, in the fastest way that the number allows.

import big { Nat }
import ./forms { Form }
import ./transform { Transform }

// How a product is brought back below the modulus.
type Reduction = fold(Form) | divide

// `direct` multiplies and reduces in one step, if the modulus allows. Without it, or when it can't
// round safely, the whole product is worked out and then reduced.
pub type Arithmetic { pub readonly modulus: Nat, direct: Transform?, reduction: Reduction }
  where not modulus.is_zero()

pub fn Arithmetic.new(take modulus: Nat) -> Arithmetic {
  require not modulus.is_zero()

  form = Form.of(modulus) else return Arithmetic { modulus, direct: none, reduction: :divide }
  direct = transform.shape_for(form).map(shape => Transform.new(form, shape))
  Arithmetic { modulus, direct, reduction: :fold(form) }
}

// Returns the product of two residues, which are numbers below the modulus.
pub fn Arithmetic.multiply(edit self, a: Nat, b: Nat) -> Nat {
  if edit @direct is some(direct) {
    factor = direct.prepare(b)
    if direct.multiply(a, factor) is some(product) { return product }
  }

  @reduce(a.mul(b))
}

// Squares a residue `count` times.
pub fn Arithmetic.square(edit self, x: Nat, count: Size) -> Nat {
  var value = x, left = count
  while left > 0 {
    if edit @direct is some(direct) { left -= square_while_safe(edit direct, edit value, left) }
    if left == 0 { break }
    value = @reduce(value.mul(value))
    left -= 1
  }

  value
}

// Squares the value up to `count` times, and returns how many it did.
fn square_while_safe(edit direct: Transform, edit value: Nat, count: Size) -> Size {
  var safe = count
  while safe > 0 {
    match take direct.square(value, safe) {
      :exact(squared) => {
        value = squared
        break
      }
      :unsafe_after(good) => safe = good
    }

    // The cause may be a damaged table, which would otherwise slow the rest of the run.
    direct.rebuild()
  }

  safe
}

fn Arithmetic.reduce(edit self, product: Nat) -> Nat {
  match @reduction {
    :fold(form) => forms.residue(form.fold(product), @modulus)
    :divide => remainder(product, @modulus)
  }
}

// Returns x modulo the modulus, whatever their sizes.
pub fn remainder(x: Nat, modulus: Nat) -> Nat {
  require not modulus.is_zero()

  x.div_rem(modulus)?.remainder else panic("the modulus isn't zero")
}
