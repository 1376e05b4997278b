import codec
import ./arithmetic/arithmetic
import ./arithmetic/transform { Transform }
import ./plain { nat }

const residue_of_one = "0000000000000001"

fn above_ten_to_the_999(n: u64) -> Nat { nat(10).pow(999).add(nat(n)) }

fn verdict_of(wanted: Power, limits: Limits = Limits {}, inject: [Fault] = []) -> Verdict {
  var run = Run.new_power(wanted, limits, inject)
  _ = run.finish()
  run.verdict()
}

fn Verdict.says(self, primality: Str, residue: Str) -> Bool {
  "{@primality}" == primality and @residue == residue
}

test "known primes and composites get their verdicts and residues" {
  (number, primality, residue) = each(
    (above_ten_to_the_999(7), "probably prime", residue_of_one),
    (above_ten_to_the_999(9), "composite", "EB2E9E5C173C1F7C"),
    (riesel(3, 3276), "probably prime", residue_of_one),
    (mersenne(11_213), "probably prime", residue_of_one),
    (mersenne(9973), "composite", "36EA61AE9EBCDE07"),
  )

  verdict = verdict_of(fermat_test(number))
  expect verdict.says(primality, residue) and verdict.history.rollbacks.is_empty()
}

test "the verdict depends on the base, and on the whole result" {
  expect verdict_of(fermat_test(nat(561), nat(2))).says("probably prime", residue_of_one)
  expect verdict_of(fermat_test(nat(561))).says("composite", "0000000000000177")
  expect verdict_of(fermat_test(nat(1).shl(66), proth(1, 64))).says("composite", residue_of_one)
  expect verdict_of(fermat_test(nat(9))).says("composite", "0000000000000000")
}

test "the base has to be from 2 to N - 2" {
  expect verdict_of(fermat_test(nat(5))).primality == :probably_prime
  for n in 0..5 { expect fermat_test(nat(u64(n))) fails :bad_base }
  for base in [2, 99] {
    expect verdict_of(fermat_test(nat(101), nat(u64(base)))).primality == :probably_prime
  }

  for base in [0, 1, 100, 101, 103] { expect fermat_test(nat(101), nat(u64(base))) fails :bad_base }
}

test "a fault in the last squaring gives no verdict until it's redone" {
  fault = Fault { after: 3318, damage: :flip_bit(5) }
  limits = Limits { shortest: 1, first: 1, longest: 1 }
  var run = Run.new_power(fermat_test(above_ten_to_the_999(7)), limits, [fault])
  while run.advance() is :verified {}
  expect run.history.rollbacks == [
    Rollback {
      reached: 3318,
      returned_to: 3317,
      interval_before: 1,
      interval_after: 1,
      caught: [fault],
    },
  ]

  before = run.save()
  expect run.verdict() fails :unfinished
  expect run.save() == before

  _ = run.finish()
  expect run.done() == 3318 and run.history.rollbacks.size == 1
  expect run.verdict()
    == Verdict { primality: :probably_prime, residue: residue_of_one, history: run.history }
}

test "a prime whose value is zeroed is still probably prime" {
  fault = Fault { after: 1000, damage: :zero }
  verdict =
    verdict_of(fermat_test(each(above_ten_to_the_999(7), mersenne(11_213))), inject: [fault])
  expect verdict.primality == :probably_prime
  expect verdict.history.rollbacks.size == 1 and verdict.history.caught() == [fault]
}

test "no single fault makes a small prime composite, with any base" {
  (prime, target) = (each(5, 7, 11, 13, 17, 31, 47), each(Target.all))
  for base in 2..=prime - 2 {
    for after in 0..=5 {
      for damage in [Damage.zero] + List.filled_by(6, bit => Damage.flip_bit(bit)) {
        inject = [Fault { after, target, damage }]
        expect verdict_of(fermat_test(nat(u64(prime)), nat(u64(base))), inject: inject).primality
          == :probably_prime
      }
    }
  }
}

test "a test that's resumed after each check gives the same verdict, and its last save does too" {
  wanted = fermat_test(above_ten_to_the_999(9))
  other = Power { ..wanted, exponent: wanted.modulus }
  var run = Run.new_power(wanted, Limits { shortest: 100, first: 100, longest: 100 })
  while not run.is_finished() {
    expect run.verdict() fails :unfinished
    _ = run.advance()
    expect Run.resume_power(other, run.save()) fails :different_task
    run = Run.resume_power(wanted, run.save())
  }

  expect run.verdict().says("composite", "EB2E9E5C173C1F7C")
  expect Run.resume_power(wanted, run.save()).verdict() == run.verdict()
}

test "a run of any other power has no verdict" {
  wanted = fermat_test(nat(101))
  var run = Run.new_power(
    each(
      Power { ..wanted, exponent: nat(101) },
      Power { ..wanted, exponent: nat(0) },
      Power { ..wanted, base: nat(100) },
      Power { ..wanted, base: nat(104) },
    )
  )

  _ = run.finish()
  expect run.verdict() fails :not_a_fermat_test
}

test "a run that was damaged in memory has no verdict" {
  var run = Run.new_power(fermat_test(nat(101)))
  _ = run.finish()
  if each(true, false) {
    run.checkpoint = BinaryCheckpoint { ..run.checkpoint.to_binary(), value: [3] }.restored()
  } else {
    run.exponent = exponents.with_flipped_bit(run.exponent, 0)
  }

  expect run.verdict() fails :damaged_memory
}

fn Run.has_log(self, entries: [(Int, Str)]) -> Bool {
  @log() == entries.map(((squarings, residue)) => LogEntry { squarings, residue })
}

test "a test's last squaring is logged if it's a multiple, with the verdict's residue" {
  var run = Run.new_power(fermat_test(above_ten_to_the_999(9)), spacing: 1106)
  _ = run.finish()
  expect run.verdict().says("composite", "EB2E9E5C173C1F7C")
  expect run.has_log([
    (1106, "612A80439805DD72"),
    (2212, "5880365F846E16C8"),
    (3318, "EB2E9E5C173C1F7C"),
  ])
}

test "a prime with a log is still probably prime" {
  var run = Run.new_power(fermat_test(riesel(3, 3276)), spacing: 1500)
  _ = run.finish()
  expect run.verdict().says("probably prime", residue_of_one) and run.done() == 3277
  expect run.has_log([(1500, "FBED0497C8F61A3D"), (3000, "E9224FB7AABD1CF8")])
}

test "a resumed test carries on with its spacing and its log" {
  wanted = fermat_test(above_ten_to_the_999(9))
  var run = Run.new_power(wanted, Limits { shortest: 100, first: 100, longest: 100 }, spacing: 1000)
  for step in 1..=15 {
    expect run.advance() == :verified and run.done() == 100 * step
    run = Run.resume_power(wanted, run.save())
  }

  expect run.has_log([(1000, "7E3D9D79E76AB416")])
  while run.advance() is :verified { run = Run.resume_power(wanted, run.save()) }
  expect run.is_finished()
  expect run.has_log([
    (1000, "7E3D9D79E76AB416"),
    (2000, "D9020D8F63A51626"),
    (3000, "60A3EA94212A21B7"),
  ])
  expect Run.resume_power(wanted, run.save()).log() == run.log()

  var unbroken = Run.new_power(wanted, spacing: 1000)
  _ = unbroken.finish()
  expect unbroken.log() == run.log()
}

test "a save from the last release before logs still resumes, with no spacing" {
  hex = concat([
    "850000b9229b52247caecb0284a54b415f21b322d81864831827bb4bc090186418641864189619780583949182a6",
    "87abeb1834d3156335b1661c4f0b0fbc3aaf5f9bd510cf1f63c3d8a1f7287a2dc359f4b1efadc11eeb3b421df4b4",
    "72437053b5b49138bc29bbdfede78b851679293dc8e009308531a04710c0412bfb2edadb9a53ac3fdf282304454d",
    "3e65a0ee2e82c174bb142208c4895160bc489545dbdd31a6ba80323787548b15f0a6a855fcfeb475fbfe223e9b75",
    "66fa2378c33f79125c8d05b690c4a665ab7320bdb5489c36c0016777fe02c6c2fe34c8eb5d77e5ce48925f6a55ed",
    "704282d84b27b745f3348a6fb70e029d69cc93a0b7492dbfffbf54fecd2749fceb4061d079cdf4c2d11a48c7b8ae",
    "7c05d6389eeb6b632e008e860f14e8eeb7a3b75410693d2dccddb2ce7e08557f9bcbab938d9a10edde0db5b1fcab",
    "6a86e83c08651d9e164303914dc7126073b0bad0c7ebb8964e344ab0c80f23e253885aac4f80f2e3899faef537fb",
    "40b043ae49205e9bbb716fdbce35f59b425312fd6430375f74a016f3539b19cca577c6752725a9a87fc3acc915bc",
    "0c404f8911eddcacbdf3107077fc9659f51014ad4f07a76201f64e11a7f35dbc04b13f05867bb9df280da59d049d",
    "9fc243118e080019dc051feae6d14e624ccb09853a1348451e61426804a9eb183408000000000000000000000000",
    "00000000000000000000000000000000000000000000000000000000000000000000000000000000000000000000",
    "00000000000000000000000000000000000000000000000000000000000000000000000000000000000000000000",
    "0000000000000000000000000000000000000080d6038b7d6cedefc3a8465c8ec8e303920832d00c5b8807544f94",
    "8f7b8e1d7a6b0ca35957fcea3c3f25a7438d80aef2ed90aa5f437214e21bf6931fe9888d139d3ada13bb58f91a57",
    "bc15b9dd4ec5804c7f873c4fc4594f871f088b59460f0d694c1a162e5c6f03f68b34330ca747b6692d5af42395d3",
    "112e1e5f9ea75d11567ff5110df6e152e59f8dc70ea8fbcbc4ab6cac29a6a54a04555509cfdcbce31eb9e3d9a9d9",
    "89a6797e423a26768ba54ce3e724f6d2077ec2a73653f55ee0b9e35c8a0f30b96efbc36fc2dc0ea75c9ca3bd33a4",
    "68f73d6e9249b42122843532d1e393c1794a6c2019410d514b502abc74808633f0774155f2e12298953162834e1e",
    "7168435cc56ef0b1176490ad9e4478c74046547c4b4ad5d5edc99b117f58cae06b210019f60c00eb183409000000",
    "00000000000000000000000000000000000000000000000000000000000000000000000000000000000000000000",
    "00000000000000000000000000000000000000000000000000000000000000000000000000000000000000000000",
    "0000000000000000000000000000000000000000000000000000000080d6038b7d6cedefc3a8465c8ec8e3039208",
    "32d00c5b8807544f948f7b8e1d7a6b0ca35957fcea3c3f25a7438d80aef2ed90aa5f437214e21bf6931fe9888d13",
    "9d3ada13bb58f91a57bc15b9dd4ec5804c7f873c4fc4594f871f088b59460f0d694c1a162e5c6f03f68b34330ca7",
    "47b6692d5af42395d3112e1e5f9ea75d11567ff5110df6e152e59f8dc70ea8fbcbc4ab6cac29a6a54a04555509cf",
    "dcbce31eb9e3d9a9d989a6797e423a26768ba54ce3e724f6d2077ec2a73653f55ee0b9e35c8a0f30b96efbc36fc2",
    "dc0ea75c9ca3bd33a468f73d6e9249b42122843532d1e393c1794a6c2019410d514b502abc74808633f0774155f2",
    "e12298953162834e1e7168435cc56ef0b1176490ad9e4478c74046547c4b4ad5d5edc99b117f58cae06b61004103",
    "83b816589f79cc0fa1050728b475b48f7ad72cdea103a915a76628bac1401b001896c09491186418c81864186460",
    "e0d5fac338b1f540",
  ])

  saved = codec.from_hex(hex) else panic("it's hex")
  var run = Run.resume_power(fermat_test(above_ten_to_the_999(9)), saved)
  expect run.done() == 1500 and run.history.caught() == [Fault { after: 150 }]
  _ = run.finish()
  expect run.verdict().says("composite", "EB2E9E5C173C1F7C") and run.log().is_empty()
}

fn Run.advance_to(edit self, done: Size) {
  while @done() < done { _ = @advance() }
  expect @done() == done
}

fn Run.expect_prime(edit self) {
  _ = @finish()
  expect @verdict().says("probably prime", residue_of_one)
}

fn Run.damage_direct(edit self, damage: fn(edit Transform)) {
  faults.damage_arithmetic(edit @machine, found => arithmetic.damage_direct(edit found, damage))
}

test "a flipped bit in a digit's width doesn't make a prime composite" {
  (prime, done, pattern) = each((mersenne(9941), 9898, 4), (proth(3, 3912), 3906, 7))
  var run = Run.new_power(fermat_test(prime))
  run.advance_to(done)
  run.damage_direct(direct => transform.damage_width(edit direct, pattern, 11))
  run.expect_prime()
}

test "a transform whose - 1 has become + 1 spoils neither the verdict nor the log" {
  set_time_limit(120s)

  var run = Run.new_power(fermat_test(mersenne(9941)), spacing: 1)
  run.advance_to(47)
  run.damage_direct(transform.damage_ending)
  run.expect_prime()
  expect run.log()[47] == LogEntry { squarings: 48, residue: "8F9F25AEB9CDB671" }
}

test "nor does that damage to the form that products are reduced by" {
  var run = Run.new_power(fermat_test(mersenne(521)), spacing: 1)
  run.advance_to(17)
  faults.damage_arithmetic(edit run.machine, arithmetic.damage_fold_ending)
  run.expect_prime()
  expect run.log()[17] == LogEntry { squarings: 18, residue: "08BE4A64E25708EB" }
}

test "three faults that make a prime's last value 0 are all caught" {
  spacing: Spacing? = each(none, some(1), some(2), some(3912))
  (prime, after) = each((riesel(3, 3276), 3277), (proth(3, 3912), 3913))
  inject = Target.all.map(target => Fault { after, target })
  var run = Run.new_power(fermat_test(prime), inject: inject, spacing: spacing)
  run.expect_prime()
  expect run.history.caught() == inject
}

// A test can't break a type, so slow/flips.py tries the flip that makes the interval 0.
test "a run whose limits were damaged fails, and a save from before that is prime" {
  wanted = fermat_test(mersenne(9941))
  var run = Run.new_power(wanted, Limits { shortest: 16, first: 16, longest: 16 })
  run.advance_to(160)
  saved = run.save()
  pacing.damage_longest(edit run.pace, 5)
  expect run.finish() fails :damaged_memory

  run = Run.resume_power(wanted, saved)
  run.expect_prime()
}
