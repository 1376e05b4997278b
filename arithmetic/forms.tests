import ../plain { Flip, nat }

test "the numbers that prime hunters test are recognized" {
  form = each(
    Form { k: 1, n: 521, ending: :minus_one },
    Form { k: 1, n: 1024, ending: :plus_one },
    Form { k: 10223, n: 300, ending: :plus_one },
    Form { k: u64.max_value(), n: 100, ending: :minus_one },
  )

  expect Form.of(form.number()) == form
}

expect Form { k: 3, n: 4, ending: :plus_one }.number() == Nat.from_u64(49)
expect Form { k: 3, n: 4, ending: :minus_one }.number() == Nat.from_u64(47)
expect Form.of(Nat.from_u64(10).pow(100).add(Nat.from_u64(267))) is none
expect Form.of(Nat.zero()) is none

test "a form that's found gives its number back" (number: Nat) {
  if Form.of(number) is some(form) { expect form.number() == number }
}

test "folding agrees with division" (k: u64, n: u8, ending: Ending, x: Nat) {
  form = Form { k: k | 1, n: Int(n) + 1, ending }
  expect residue(form.fold(x), form.number()) == x.div_rem(form.number())?.remainder
}

// Returns a copy with a bit flipped in k, and one with the other ending.
pub fn with_each_flip(form: Form, flip: Flip) -> List<Form> {
  k = flip.of_number(nat(form.k)).limbs[0]
  ending: Ending = if form.ending is :plus_one { :minus_one } else { :plus_one }
  [Form { ..form, k }, Form { ..form, ending }]
}
