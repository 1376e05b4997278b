// The plain calculation that the tests compare with. It calls nothing of the package's.

import big { Nat }
import random

pub fn nat(n: u64) -> Nat { Nat.from_u64(n) }

// Returns k * 2^n + c.
pub fn special(k: u64, n: Size, c: Int) -> Nat { nat(k).shl(n).to_integer().add_int(c).magnitude }

pub fn product(a: Nat, b: Nat, modulus: Nat) -> Nat {
  big.mul_mod(a, b, modulus) else panic("the modulus is zero")
}

pub fn squared(base: Nat, count: Size, modulus: Nat) -> Nat {
  var value = product(base, nat(1), modulus)
  for _ in 0..count { value = product(value, value, modulus) }
  value
}

// Returns x^(2^count) * base^bits, where `bits` is below 2^count.
pub fn raised(x: Nat, base: Nat, bits: Nat, count: Size, modulus: Nat) -> Nat {
  product(squared(x, count, modulus), power(base, bits, modulus), modulus)
}

// This goes from the exponent's lowest bit up, where the package goes down.
pub fn power(base: Nat, exponent: Nat, modulus: Nat) -> Nat {
  var value = product(nat(1), nat(1), modulus), square = copy base
  for bit in 0..exponent.bit_length() {
    if exponent.has_bit(bit) { value = product(value, square, modulus) }
    square = product(square, square, modulus)
  }

  value
}

expect power(nat(3), nat(13), nat(1_000_003)) == nat(594_320)

// Writes the lowest 64 bits in hexadecimal, a digit at a time.
pub fn residue(x: Nat) -> Text {
  var text = ""
  for at in reverse 0..16 {
    digit = x.shr(4 * at).low_bits(4).to_u64() else panic("it has four bits")
    text.push("0123456789ABCDEF"[Int(digit)])
  }

  text
}

// Returns a random number of exactly that many bits.
pub fn random_number(seed: Int, bits: Size) -> Nat {
  require bits > 0

  var rng = random.new(seed)
  Nat.from_bytes(rng.bytes(bits / 8 + 1)).low_bits(bits - 1).add(nat(1).shl(bits - 1))
}

// The seed is changed, since the modulus may have been drawn with it too.
pub fn random_residue(seed: Int, modulus: Nat) -> Nat {
  product(random_number(~seed, modulus.bit_length() + 64), nat(1), modulus)
}

expect random_residue(1, random_number(1, 8300)).bit_length() > 8250

pub fn flipped(x: Nat, bit: Size) -> Nat {
  x.to_integer().bit_xor(nat(1).shl(bit).to_integer()).magnitude
}

// Chooses a bit to flip in any table: the entry, the slot in that entry, and the bit of that word.
pub data Flip { entry: u16, slot: Size, bit: Size } where slot < 16 and bit < 64

pub fn Flip.place_in(self, size: Size) -> Size { Int(@entry) % size }

pub fn Flip.in_float(self, edit x: F64) { x = F64.from_bits(x.bits() ^ (u64(1) << @bit)) }

pub fn Flip.in_int(self, edit n: Int) { n ^= Int.wrap(u64(1) << @bit) }

// A test can't make a number that breaks its type, so this leaves one from 1 to 2^56 in that range.
pub fn Flip.of_size(self, n: Size) -> Size {
  other = n ^ (1 << (@bit % 56))
  if other == 0 { 3 * n } else { other }
}

// In the same way, this never gives 0.
pub fn Flip.of_number(self, x: Nat) -> Nat {
  other = flipped(x, 64 * @place_in(max(x.limbs.size, 1)) + @bit)
  if other.is_zero() { x.mul(nat(3)) } else { other }
}
