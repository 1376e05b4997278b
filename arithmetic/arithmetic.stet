// Multiplies and squares modulo one number, in the fastest way that the number allows.

import big { Nat }
import ./barrett { Barrett }
import ./bits { Bits }
import ./forms { Form }
import ./transform { Transform }

// Below this many bits, a padded transform is slower than multiplying word by word.
const shortest_padded = 8192

// How a product is brought back below the modulus.
type Reduction = fold(Form) | barrett(Barrett) | divide

// `direct` multiplies and reduces in one step, if the modulus allows. Otherwise the whole product
// is worked out, by `padded` if it's long, and then reduced. Whenever a transform can't round
// safely, whole-number arithmetic does that step in its place. A squaring also rebuilds it, since
// the cause may be a damaged table, which would otherwise slow the rest of the run.
pub type Arithmetic {
  pub readonly modulus: Nat,
  direct: Transform? = none,
  padded: Transform? = none,
  reduction: Reduction = :divide,
} where not modulus.is_zero()

pub fn Arithmetic.new(modulus: Nat) -> Arithmetic {
  require not modulus.is_zero()

  var out = Arithmetic { modulus }
  if Form.of(modulus) is some(form) {
    out.reduction = :fold(form)
    out.direct = transform.shape_for(form).map(shape => Transform.new(form, shape))
  }

  if out.direct is none and modulus.bit_length() >= shortest_padded {
    out.padded = Transform.with_room_for(2 * modulus.bit_length())
    if out.reduction is :divide and Barrett.new(modulus) is some(barrett) {
      out.reduction = :barrett(barrett)
    }
  }

  out
}

// Returns the product of two residues, which are numbers below the modulus.
pub fn Arithmetic.multiply(edit self, a: Nat, b: Nat) -> Nat {
  if product_by(edit @direct, a, b) is some(product) { return product }
  @reduce(product_by(edit @padded, a, b) else a.mul(b))
}

fn product_by(edit slot: Transform?, a: Nat, b: Nat) -> Nat? {
  edit chosen = try slot
  factor = chosen.prepare(b)
  chosen.multiply(a, factor)
}

// Squares a residue once for each bit, and multiplies it by the base after each 1.
pub fn Arithmetic.raise(edit self, take x: Nat, base: Nat, bits: Bits) -> Nat {
  var value = x, done = 0
  while done < bits.count {
    if edit @direct is some(direct) {
      done += raise_while_safe(edit direct, edit value, base, bits.slice(done, bits.count))
    }

    if done == bits.count { break }
    value = @reduce(@whole_square(value))
    if bits.is_set(done) { value = @times_base(value, base) }
    done += 1
  }

  value
}

// Does the work of as many of the bits as it can, and returns how many that was.
fn raise_while_safe(edit direct: Transform, edit value: Nat, base: Nat, bits: Bits) -> Size {
  var safe = bits.count
  while safe > 0 {
    match take direct.raise(value, base, bits.slice(0, safe)) {
      :exact(raised) => {
        value = raised
        break
      }
      :unsafe_after(good) => safe = good
    }

    direct.rebuild()
  }

  safe
}

// A base of one word needs no transform, since its product and remainder take linear time.
fn Arithmetic.times_base(edit self, x: Nat, base: Nat) -> Nat {
  if base.limbs.size <= 1 { remainder(x.mul(base), @modulus) } else { @multiply(x, base) }
}

fn Arithmetic.whole_square(edit self, x: Nat) -> Nat {
  if edit @padded is some(padded) {
    if padded.square(x, 1) is :exact(square) { return square }
    padded.rebuild()
  }

  x.mul(x)
}

fn Arithmetic.reduce(edit self, product: Nat) -> Nat {
  match edit @reduction {
    :fold(form) => forms.residue(form.fold(product), @modulus)
    :barrett(barrett) => {
      if barrett.shorten(product) is some(short) { return remainder(short, @modulus) }
      barrett = Barrett.new(@modulus) else panic("it was made from this modulus before")
      remainder(product, @modulus)
    }
    :divide => remainder(product, @modulus)
  }
}

// Returns x modulo the modulus, whatever their sizes.
pub fn remainder(x: Nat, modulus: Nat) -> Nat {
  require not modulus.is_zero()

  x.div_rem(modulus)?.remainder else panic("the modulus isn't zero")
}
