// Multiplies and squares modulo one number, in the fastest way that the number allows.

import big { Nat }
import ./forms { Form }

// How a product is brought back below the modulus.
type Reduction = fold(Form) | divide

pub type Arithmetic { pub readonly modulus: Nat, reduction: Reduction } where not modulus.is_zero()

pub fn Arithmetic.new(take modulus: Nat) -> Arithmetic {
  require not modulus.is_zero()

  reduction: Reduction = if Form.of(modulus) is some(form) { :fold(form) } else { :divide }
  Arithmetic { modulus, reduction }
}

// Returns the product of two residues, which are numbers below the modulus.
pub fn Arithmetic.multiply(edit self, a: Nat, b: Nat) -> Nat {
  product = a.mul(b)
  match @reduction {
    :fold(form) => forms.residue(form.fold(product), @modulus)
    :divide => remainder(product, @modulus)
  }
}

// Squares a residue `count` times.
pub fn Arithmetic.square(edit self, x: Nat, count: Size) -> Nat {
  var value = x
  for _ in 0..count { value = @multiply(value, value) }
  value
}

// Returns x modulo the modulus, whatever their sizes.
pub fn remainder(x: Nat, modulus: Nat) -> Nat {
  require not modulus.is_zero()

  x.div_rem(modulus)?.remainder else panic("the modulus isn't zero")
}
