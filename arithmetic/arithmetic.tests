import ../plain { nat, special }

fn expect_plain_answers(modulus: Nat, seed: Int) {
  var arithmetic = Arithmetic.new(modulus)
  a = plain.random_residue(seed, modulus)
  b = plain.random_residue(seed +% 1, modulus)
  expect arithmetic.multiply(a, b) == plain.product(a, b, modulus)
  expect arithmetic.square(a, 3) == plain.squared(a, 3, modulus)
  expect arithmetic.square(a, 0) == a
}

test "every tiny modulus gives the plain answers" {
  for modulus in 1..200 { expect_plain_answers(nat(u64(modulus)), modulus) }
}

test "a modulus of a few words gives the plain answers" (number: Nat, seed: Int) {
  expect_plain_answers(number.add(nat(1)), seed)
}

test "a modulus of a special form gives the plain answers" (k: u64, n: u8, seed: Int) {
  expect_plain_answers(special(k | 1, Int(n) + 1, each(1, -1)), seed)
}
