import ./plain { nat }

const residue_of_one = "0000000000000001"

fn above_ten_to_the_999(n: u64) -> Nat { nat(10).pow(999).add(nat(n)) }

fn verdict_of(wanted: Power, limits: Limits = Limits {}, inject: [Fault] = []) -> Verdict {
  var run = Run.new_power(wanted, limits, inject)
  _ = run.finish()
  run.verdict()
}

fn Verdict.says(self, primality: Str, residue: Str) -> Bool {
  "{@primality}" == primality and @residue == residue
}

test "known primes and composites get their verdicts and residues" {
  (number, primality, residue) = each(
    (above_ten_to_the_999(7), "probably prime", residue_of_one),
    (above_ten_to_the_999(9), "composite", "EB2E9E5C173C1F7C"),
    (riesel(3, 3276), "probably prime", residue_of_one),
    (mersenne(11_213), "probably prime", residue_of_one),
    (mersenne(9973), "composite", "36EA61AE9EBCDE07"),
  )

  verdict = verdict_of(fermat_test(number))
  expect verdict.says(primality, residue) and verdict.history.rollbacks.is_empty()
}

test "the verdict depends on the base, and on the whole result" {
  expect verdict_of(fermat_test(nat(561), nat(2))).says("probably prime", residue_of_one)
  expect verdict_of(fermat_test(nat(561))).says("composite", "0000000000000177")
  expect verdict_of(fermat_test(nat(1).shl(66), proth(1, 64))).says("composite", residue_of_one)
  expect verdict_of(fermat_test(nat(9))).says("composite", "0000000000000000")
}

test "the base has to be from 2 to N - 2" {
  expect verdict_of(fermat_test(nat(5))).primality == :probably_prime
  for n in 0..5 { expect fermat_test(nat(u64(n))) fails :bad_base }
  for base in [2, 99] {
    expect verdict_of(fermat_test(nat(101), nat(u64(base)))).primality == :probably_prime
  }

  for base in [0, 1, 100, 101, 103] { expect fermat_test(nat(101), nat(u64(base))) fails :bad_base }
}

test "a fault in the last squaring gives no verdict until it's redone" {
  fault = Fault { after: 3318, damage: :flip_bit(5) }
  limits = Limits { shortest: 1, first: 1, longest: 1 }
  var run = Run.new_power(fermat_test(above_ten_to_the_999(7)), limits, [fault])
  while run.advance() is :verified {}
  expect run.history.rollbacks == [
    Rollback {
      reached: 3318,
      returned_to: 3317,
      interval_before: 1,
      interval_after: 1,
      caught: [fault],
    },
  ]

  before = run.save()
  expect run.verdict() fails :unfinished
  expect run.save() == before

  _ = run.finish()
  expect run.done() == 3318 and run.history.rollbacks.size == 1
  expect run.verdict()
    == Verdict { primality: :probably_prime, residue: residue_of_one, history: run.history }
}

test "a prime whose value is zeroed is still probably prime" {
  fault = Fault { after: 1000, damage: :zero }
  verdict =
    verdict_of(fermat_test(each(above_ten_to_the_999(7), mersenne(11_213))), inject: [fault])
  expect verdict.primality == :probably_prime
  expect verdict.history.rollbacks.size == 1 and verdict.history.caught() == [fault]
}

test "no single fault makes a small prime composite, with any base" {
  (prime, target) = (each(5, 7, 11, 13, 17, 31, 47), each(Target.all))
  for base in 2..=prime - 2 {
    for after in 0..=5 {
      for damage in [Damage.zero] + List.filled_by(6, bit => Damage.flip_bit(bit)) {
        inject = [Fault { after, target, damage }]
        expect verdict_of(fermat_test(nat(u64(prime)), nat(u64(base))), inject: inject).primality
          == :probably_prime
      }
    }
  }
}

test "a test that's resumed after each check gives the same verdict, and its last save does too" {
  wanted = fermat_test(above_ten_to_the_999(9))
  other = Power { ..wanted, exponent: wanted.modulus }
  var run = Run.new_power(wanted, Limits { shortest: 100, first: 100, longest: 100 })
  while not run.is_finished() {
    expect run.verdict() fails :unfinished
    _ = run.advance()
    expect Run.resume_power(other, run.save()) fails :different_task
    run = Run.resume_power(wanted, run.save())
  }

  expect run.verdict().says("composite", "EB2E9E5C173C1F7C")
  expect Run.resume_power(wanted, run.save()).verdict() == run.verdict()
}

test "a run of any other power has no verdict" {
  wanted = fermat_test(nat(101))
  var run = Run.new_power(
    each(
      Power { ..wanted, exponent: nat(101) },
      Power { ..wanted, exponent: nat(0) },
      Power { ..wanted, base: nat(100) },
      Power { ..wanted, base: nat(104) },
    )
  )

  _ = run.finish()
  expect run.verdict() fails :not_a_fermat_test
}

test "a run that was damaged in memory has no verdict" {
  var run = Run.new_power(fermat_test(nat(101)))
  _ = run.finish()
  if each(true, false) {
    run.checkpoint = BinaryCheckpoint { ..run.checkpoint.to_binary(), value: [3] }.restored()
  } else {
    run.exponent = exponents.with_flipped_bit(run.exponent, 0)
  }

  expect run.verdict() fails :damaged_memory
}

fn Run.has_log(self, entries: [(Int, Str)]) -> Bool {
  @log() == entries.map(((squarings, residue)) => LogEntry { squarings, residue })
}

test "a test's last squaring is logged if it's a multiple, with the verdict's residue" {
  var run = Run.new_power(fermat_test(above_ten_to_the_999(9)), spacing: 1106)
  _ = run.finish()
  expect run.verdict().says("composite", "EB2E9E5C173C1F7C")
  expect run.has_log([
    (1106, "612A80439805DD72"),
    (2212, "5880365F846E16C8"),
    (3318, "EB2E9E5C173C1F7C"),
  ])
}

test "a prime with a log is still probably prime" {
  var run = Run.new_power(fermat_test(riesel(3, 3276)), spacing: 1500)
  _ = run.finish()
  expect run.verdict().says("probably prime", residue_of_one) and run.done() == 3277
  expect run.has_log([(1500, "FBED0497C8F61A3D"), (3000, "E9224FB7AABD1CF8")])
}
