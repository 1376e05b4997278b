// Reduces by a modulus of no special form, with two products in place of a division.

import big { Nat }
import ../checking/checksums { checksum_words }
import ./division { divide }
import ./forms
import ./transform { Factor, Transform }

// For a modulus of b bits, `reciprocal` is 4^b / modulus, rounded down. `wide` has room for a whole
// product, and `narrow` only for a few times the modulus.
pub type Barrett {
  bits: Size,
  wide: Transform,
  narrow: Transform,
  reciprocal: Factor,
  modulus: Factor,
}

// Returns none if the modulus is too short for a transform.
pub fn Barrett.new(modulus: Nat) -> Barrett? {
  bits = modulus.bit_length()
  var wide = try Transform.with_room_for(2 * bits + 3)
  var narrow = try Transform.with_room_for(bits + 3)
  reciprocal = wide.prepare(divide(Nat.from_u64(1).shl(2 * bits), modulus).quotient)
  factor = narrow.prepare(modulus)
  Barrett { bits, wide, narrow, reciprocal, modulus: factor }
}

pub fn Barrett.checksum(self) -> u64 {
  Barrett { bits, wide, narrow, reciprocal, modulus } = self
  checksum_words(bits, [
    wide.checksum(),
    narrow.checksum(),
    reciprocal.checksum(),
    modulus.checksum(),
  ])
}

// Takes a product of two residues, and returns a congruent number below three times the modulus, or
// none if rounding wasn't safe.
pub fn Barrett.shorten(edit self, x: Nat) -> Nat? {
  // This is at most 2 short of the true quotient.
  quotient = (try @wide.multiply(x.shr(@bits - 1), @reciprocal)).shr(@bits + 1)

  // What's left is small, so it's enough to know it modulo the narrow transform's own modulus.
  multiple = try @narrow.multiply(quotient, @modulus)
  forms.residue(@narrow.form.fold(x).sub(multiple.to_integer()), @narrow.modulus)
}
