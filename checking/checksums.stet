// The checksum that guards a run's numbers and tables while they're held in memory.

import big { Nat }

const odd_factor: u64 = 0x9e37_79b9_7f4a_7c15

// Each step can be undone, so damage to any one word always changes the result.
pub fn checksum(done: Size, value: Nat) -> u64 {
  claim result == checksum_of(done, value.limbs)

  checksum_words(done, value.limbs)
}

pub fn checksum_words(count: Size, words: [u64]) -> u64 {
  claim result == checksum_of(count, words)

  var sum = ~u64(count)
  for word in words { sum = mix(sum, word) }

  sum
}

// Extends a checksum by one word.
pub fn mix(sum: u64, limb: u64) -> u64 { ((sum ^ limb) *% odd_factor).rotate_left(29) }

pub fn mix_floats(start: u64, floats: [F64]) -> u64 {
  var sum = start
  for float in floats { sum = mix(sum, float.bits()) }

  sum
}

pub fn mix_ints(start: u64, ints: [Int]) -> u64 {
  var sum = start
  for int in ints { sum = mix(sum, u64.wrap(int)) }

  sum
}

pub spec fn checksum_of(done: Size, limbs: [u64]) -> u64 {
  last = limbs.last() else return ~u64(done)
  mix(checksum_of(done, limbs[..limbs.size - 1]), last)
}

pub spec fn differ_only_at(a: [u64], b: [u64], at: Int) -> Bool {
  a.size == b.size and 0 <= at < a.size and every i in 0..a.size { (a[i] != b[i]) == (i == at) }
}

pub proof fn count_changes_checksum(a: Size, b: Size, limbs: [u64]) {
  claim if a != b { checksum_of(a, limbs) != checksum_of(b, limbs) }

  if limbs.last() is some(last) {
    rest = limbs[..limbs.size - 1]
    count_changes_checksum(a, b, rest)
    mixing_keeps_one_change(checksum_of(a, rest), last, checksum_of(b, rest), last)
  }
}

pub proof fn word_changes_checksum(done: Size, a: [u64], b: [u64], at: Size) {
  claim if differ_only_at(a, b, at) { checksum_of(done, a) != checksum_of(done, b) }

  if differ_only_at(a, b, at) {
    n = a.size - 1
    word_changes_checksum(done, a[..n], b[..n], at)
    mixing_keeps_one_change(checksum_of(done, a[..n]), a[n], checksum_of(done, b[..n]), b[n])
  }
}

proof fn mixing_keeps_one_change(sum: u64, limb: u64, other_sum: u64, other_limb: u64) {
  claim if (sum == other_sum) != (limb == other_limb) {
    mix(sum, limb) != mix(other_sum, other_limb)
  }

  (a, b) = (sum ^ limb, other_sum ^ other_limb)
  multiplying_can_be_undone(a)
  multiplying_can_be_undone(b)
  prove if (sum == other_sum) != (limb == other_limb) { a != b }
}

proof fn multiplying_can_be_undone(word: u64) {
  spec inverse = 0xf1de_83e1_9937_733d  // This times `odd_factor` is 1, modulo 2^64.
  spec wrap = 1 << 64

  claim Int(word *% odd_factor) * inverse % wrap == word
}
