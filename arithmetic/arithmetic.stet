// Multiplies and squares modulo one number, in the fastest way that the number allows.

import big { Nat }
import ../checking/checksums { checksum_words }
import ./barrett { Barrett }
import ./bits { Bits }
import ./forms { Form }
import ./transform { Transform }

// Below this many bits, a padded transform is slower than multiplying word by word.
const shortest_padded = 8192

// How a product is brought back below the modulus.
type Reduction = fold(Form) | barrett(Barrett) | divide

// `direct` multiplies and reduces in one step, if the modulus allows. Otherwise the whole product
// is worked out, by `padded` if it's long, and then reduced. Whenever a transform can't round
// safely, whole-number arithmetic does that step in its place.
//
// A damaged table can make a stretch and its check go wrong in the same way, so everything that's
// kept here has to be in the checksum.
pub type Arithmetic {
  pub readonly modulus: Nat,
  direct: Transform? = none,
  padded: Transform? = none,
  reduction: Reduction = :divide,
  checksum: u64 = 0,
  was_mended: Bool = false,
} where not modulus.is_zero()
  // Work neither spoils a table nor hides that one was spoiled.
  claim every method {
    @is_intact() == (old self).is_intact() and @modulus == old @modulus
  }

pub fn Arithmetic.new(modulus: Nat) -> Arithmetic {
  require not modulus.is_zero()
  claim result.is_intact()

  // The checksum is that of another copy, or it would vouch for damage from before it was taken.
  checksum = Arithmetic.without_checksum(modulus).checksum_of_parts()
  Arithmetic { ..Arithmetic.without_checksum(modulus), checksum }
}

fn Arithmetic.without_checksum(modulus: Nat) -> Arithmetic {
  require not modulus.is_zero()

  var out = Arithmetic { modulus }
  if Form.of(modulus) is some(form) {
    out.reduction = :fold(form)
    out.direct = transform.shape_for(form).map(shape => Transform.new(form, shape))
  }

  if out.direct is none and modulus.bit_length() >= shortest_padded {
    out.padded = Transform.with_room_for(2 * modulus.bit_length())
    if out.reduction is :divide and Barrett.new(modulus) is some(barrett) {
      out.reduction = :barrett(barrett)
    }
  }

  out
}

fn Arithmetic.checksum_of_parts(self) -> u64 {
  (kind, reduction) = match @reduction {
    :fold(form) => (0, form.checksum())
    :barrett(barrett) => (1, barrett.checksum())
    :divide => (2, u64(0))
  }

  checksum_words(kind, [
    reduction,
    checksums.checksum(0, @modulus),
    @direct?.checksum() else 0,
    @padded?.checksum() else 0,
  ])
}

// Whether everything that it has worked with, since it was made, has its checksum.
pub fn Arithmetic.is_intact(self) -> Bool { not @was_mended and @checksum == @checksum_of_parts() }

// A squaring that can't be rounded safely may be due to a damaged table, which would slow the rest
// of the stretch. Mending that doesn't make the arithmetic intact, since earlier answers may have
// been wrong with no sign of it.
fn Arithmetic.mend(edit self) {
  if @checksum == @checksum_of_parts() { return }
  fresh = Arithmetic.new(@modulus)
  self = Arithmetic { ..fresh, was_mended: true }
}

// Returns the product of two residues, which are numbers below the modulus.
pub fn Arithmetic.multiply(edit self, a: Nat, b: Nat) -> Nat {
  if product_by(edit @direct, a, b) is some(product) { return product }
  @reduce(product_by(edit @padded, a, b) else a.mul(b))
}

fn product_by(edit slot: Transform?, a: Nat, b: Nat) -> Nat? {
  edit chosen = try slot
  factor = chosen.prepare(b)
  chosen.multiply(a, factor)
}

// Squares a residue once for each bit, and multiplies it by the base after each 1.
pub fn Arithmetic.raise(edit self, take x: Nat, base: Nat, bits: Bits) -> Nat {
  var value = x, done = 0
  while done < bits.count {
    if edit @direct is some(direct) {
      done += raise_while_safe(edit direct, edit value, base, bits.slice(done, bits.count))
      if done < bits.count { @mend() }
    }

    if done == bits.count { break }
    value = @reduce(@whole_square(value))
    if bits.is_set(done) { value = @times_base(value, base) }
    done += 1
  }

  value
}

// Does the work of as many of the bits as it can, and returns how many that was.
fn raise_while_safe(edit direct: Transform, edit value: Nat, base: Nat, bits: Bits) -> Size {
  var safe = bits.count
  while safe > 0 {
    match take direct.raise(value, base, bits.slice(0, safe)) {
      :exact(raised) => {
        value = raised
        break
      }
      :unsafe_after(good) => safe = good
    }
  }

  safe
}

// A base of one word needs no transform, since its product and remainder take linear time.
fn Arithmetic.times_base(edit self, x: Nat, base: Nat) -> Nat {
  if base.limbs.size <= 1 { remainder(x.mul(base), @modulus) } else { @multiply(x, base) }
}

fn Arithmetic.whole_square(edit self, x: Nat) -> Nat {
  if edit @padded is some(padded) {
    if padded.square(x, 1) is :exact(square) { return square }
    @mend()
  }

  x.mul(x)
}

fn Arithmetic.reduce(edit self, product: Nat) -> Nat {
  match edit @reduction {
    :fold(form) => forms.residue(form.fold(product), @modulus)
    :barrett(barrett) => {
      if barrett.shorten(product) is some(short) { return remainder(short, @modulus) }
      @mend()
      remainder(product, @modulus)
    }
    :divide => remainder(product, @modulus)
  }
}

// Returns x modulo the modulus, whatever their sizes.
pub fn remainder(x: Nat, modulus: Nat) -> Nat {
  require not modulus.is_zero()

  x.div_rem(modulus)?.remainder else panic("the modulus isn't zero")
}
