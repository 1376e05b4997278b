import codec
import ./checking/pacing { Stretch }
import ./plain { Flip, flipped, nat }

type Short = Int where 1 <= it <= 40
type Count = Int where 0 <= it <= 300

fn limits_of(a: Short, b: Short, c: Short) -> Limits {
  sorted = [a, b, c].sorted()
  Limits { shortest: sorted[0], first: sorted[1], longest: sorted[2] }
}

fn plain_answer(task: Task) -> Nat { plain.squared(task.base, task.squarings, task.modulus) }

fn finished(task: Task, limits: Limits = Limits {}, inject: [Fault] = []) -> Outcome {
  var run = Run.new(task, limits, inject)
  run.finish()
}

expect mersenne(7) == nat(127) and proth(5, 7) == nat(641) and riesel(3, 4) == nat(47)

test "a run without faults gives the plain answer and never rolls back" (
  number: Nat,
  base: Nat,
  squarings: Count,
  a: Short,
  b: Short,
  c: Short,
) {
  task = Task { modulus: number.add(nat(1)), base, squarings }
  outcome = finished(task, limits_of(a, b, c))
  expect outcome.value == plain_answer(task)
  expect outcome.history.rollbacks.is_empty()
}

test "it finds the Mersenne primes below 2^130" {
  var found = List<Int>()
  for p in 3..130 {
    task = Task { modulus: mersenne(p), base: nat(3), squarings: p }
    if finished(task).value == plain.product(nat(9), nat(1), task.modulus) { found.push(p) }
  }

  expect found == [3, 5, 7, 13, 17, 19, 31, 61, 89, 107, 127]
}

// Once a power of 2 has wrapped around, its bits repeat like those of 1/7.
test "a run whose value has a repeating pattern doesn't roll back" {
  task = Task { modulus: proth(7, 54_927), base: nat(2), squarings: 20 }
  var run = Run.new(task)
  expect run.advance() == :verified
  expect run.finish(0).value == plain_answer(task)
}

test "no squarings give the base, reduced" {
  expect finished(Task { modulus: nat(7), base: nat(10), squarings: 0 })
    == Outcome { value: nat(3), history: History {} }
}

test "the last, partial stretch gets a check of its own" {
  task = Task { modulus: mersenne(61), base: nat(3), squarings: 203 }
  var run = Run.new(task, Limits { first: 100, longest: 100 })
  for done in [100, 200, 203] {
    expect run.advance() == :verified and run.done() == done
    expect run.value() == plain_answer(Task { ..task, squarings: done })
  }

  expect run.is_finished() and run.advance() == :finished and run.history.checks_passed == 3
}

test "a task or limits that make no sense are refused" {
  task = Task { modulus: nat(7), base: nat(3), squarings: 1 }
  expect Run.new(Task { ..task, modulus: nat(0) }) fails :zero_modulus
  expect Run.new(task, Limits { shortest: 9, first: 8 }) fails :limits_out_of_order
  expect Run.new(task, Limits { first: 21, longest: 20 }) fails :limits_out_of_order
}

// This stops compiling if either type gains a part, as a caller's program would.
test "a caller can still take a Task apart, and match on every Problem" {
  Task { modulus, base, squarings } = prime_task(1)
  expect modulus == mersenne(127) and base == nat(3) and squarings == 1
  for problem in Problem.all {
    match problem {
      :zero_modulus | :limits_out_of_order | :damaged_memory | :too_many_failures | :damaged_save
        | :different_task => expect not "{problem}".is_empty()
    }
  }
}

const tight = Limits { shortest: 1, first: 16, longest: 64 }

fn prime_task(squarings: Size) -> Task { Task { modulus: mersenne(127), base: nat(3), squarings } }

test "a fault is caught wherever it strikes, up to the last squaring" {
  target = each(Target.all)
  damage = each(Damage.flip_bit(0), Damage.flip_bit(126), Damage.zero)
  task = prime_task(59)
  for after in 0..=59 {
    fault = Fault { after, target, damage }
    outcome = finished(task, tight, [fault])
    expect outcome.value == plain_answer(task)
    expect outcome.history.rollbacks.size == 1 and outcome.history.caught() == [fault]
    expect outcome.history.unnoticed.is_empty()
  }
}

test "a fault is caught when the base shares factors with the modulus" {
  (modulus, base) = each(
    (proth(1, 127), nat(3)),
    (nat(1).shl(200), nat(2)),
    (nat(3).shl(200), nat(2)),
    (mersenne(127), nat(0)),
  )

  task = Task { modulus, base, squarings: 16 }
  for bit in 0..130 {
    fault = Fault { after: 16, damage: :flip_bit(bit) }
    outcome = finished(task, tight, [fault])
    expect outcome.value == plain_answer(task) and outcome.history.caught() == [fault]
  }
}

// Each of these gave wrong answers while the check only looked for a product that was wholly zero.
test "a fault that wipes out one factor, and is harmless modulo the rest, is caught" {
  (modulus, base, first_bit) = each(
    (nat(10).pow(30), nat(3), 60),
    (nat(3).shl(200), nat(5), 180),
    (mersenne(32), nat(7), 0),
    (nat(10).pow(2600), nat(3), 8000),
  )

  task = Task { modulus, base, squarings: 64 }
  right = plain_answer(task)
  for bit in first_bit..first_bit + 22 {
    fault = Fault { after: 20, damage: :flip_bit(bit) }
    expect finished(task, inject: [fault]).value == right
  }
}

test "no single fault gets a wrong answer past the check, with any tiny modulus and base" {
  modulus = each(1..=42)
  for base in 0..modulus {
    task = Task { modulus: nat(u64(modulus)), base: nat(u64(base)), squarings: 16 }
    right = plain_answer(task)
    for after in [0, 7, 16] {
      for bit in 0..task.modulus.bit_length() {
        expect finished(task, tight, [Fault { after, damage: :flip_bit(bit) }]).value == right
      }
    }
  }
}

test "a rollback says what was lost and why" {
  fault = Fault { after: 150, damage: :flip_bit(5) }
  var run = Run.new(prime_task(1000), Limits { first: 100, longest: 100 }, [fault])
  expect run.advance() == :verified
  rollback = Rollback {
    reached: 200,
    returned_to: 100,
    interval_before: 100,
    interval_after: 50,
    caught: [fault],
  }

  expect run.advance() == :rolled_back(rollback)
  expect run.done() == 100 and run.value() == plain_answer(prime_task(100))
  expect run.finish().history.rollbacks == [rollback]
}

test "faults that cancel, or that never strike, aren't called caught" {
  flip = Fault { after: 9, damage: :flip_bit(3) }
  outcome = finished(prime_task(30), tight, [flip, Fault { after: 31 }, flip])
  expect outcome.value == plain_answer(prime_task(30))
  expect outcome.history.rollbacks.is_empty() and outcome.history.unnoticed == [flip, flip]
}

// Runs to the end, and compares each step with the plain calculation.
fn expect_rules_kept(task: Task, limits: Limits, inject: [Fault]) {
  expect_run_keeps_rules(Run.new(task, limits, inject), nat(1).shl(task.squarings), inject)
}

fn expect_run_keeps_rules(take new_run: Run, exponent: Nat, inject: [Fault]) {
  var run = new_run, worked = 0
  Task { modulus, base, squarings } = copy run.task
  var right = plain.power(base, exponent.shr(squarings), modulus)
  while not run.is_finished() {
    (done, interval, worked_before) = (run.done(), run.interval(), worked)
    if run.advance() is :rolled_back(rollback) {
      expect run.done() == done and run.interval() <= interval and not rollback.caught.is_empty()
      worked += rollback.reached - done

      // It lists just the faults that came due in its own stretch.
      expect rollback.caught.map(fault => fault.after).sorted()
        == inject
          .map(fault => fault.after)
          .filter(after => (worked_before == 0 or worked_before < after) and after <= worked)
          .sorted()
    } else {
      expect done < run.done() <= done + interval
      worked += run.done() - done
    }

    count = run.done() - done
    right = plain.raised(
      right,
      base,
      exponent.shr(squarings - run.done()).low_bits(count),
      count,
      modulus,
    )
    expect run.value() == right
  }

  // Each fault that came due is in the history exactly once.
  listed = run.history.caught() + run.history.unnoticed
  due = inject.filter(fault => worked > 0 and fault.after <= worked)
  expect listed.size == due.size
  expect due.all(fault => listed.count(x => x == fault) == due.count(x => x == fault))
}

test "whatever strikes, only right values are seen and none is lost" (
  strikes: List<(Count, Target, Damage)>,
  squarings: Count,
  a: Short,
  b: Short,
  c: Short,
) {
  inject = strikes.map(((after, target, damage)) => Fault { after, target, damage })
  task = Task { ..prime_task(squarings), base: plain.random_residue(1, mersenne(127)) }
  expect_rules_kept(task, limits_of(a, b, c), inject)
}

// There's a kind for each way that a modulus is split, and each way that it's multiplied.
type Kind =
  | two_primes
  | power_of_ten
  | shares_factors
  | weighted_composite
  | weighted_with_k
  | padded_and_folded
  | padded_with_barrett

// The base is random, since small values could make two faults exact inverses.
fn task_of(kind: Kind, squarings: Size) -> Task {
  (modulus, factor_of_base) = match kind {
    :two_primes => (mersenne(61).mul(mersenne(89)), 1)
    :power_of_ten => (nat(10).pow(60), 1)
    :shares_factors => (nat(12).pow(40).mul(mersenne(127)), 6)
    :weighted_composite => (proth(1, 1277), 3)
    :weighted_with_k => (riesel(1001, 2000), 1)
    :padded_and_folded => (proth((1 << 40) + 1, 8200), 1)
    :padded_with_barrett => (plain.random_number(1, 8300), 1)
  }

  odd = plain.random_residue(1, modulus).mul(nat(10)).add(nat(1))
  Task { modulus, base: odd.mul(nat(u64(factor_of_base))), squarings }
}

type Strikes = List<(Short, Target, Damage)> where it.size <= 8

test "whatever strikes a composite or a long modulus, only right values are seen" (
  strikes: Strikes,
  squarings: Short,
  a: Short,
  b: Short,
  c: Short,
) {
  inject = strikes.map(((after, target, damage)) => Fault { after: after - 1, target, damage })
  expect_rules_kept(task_of(each(Kind.all), squarings), limits_of(a, b, c), inject)
}

test "one fault never gets a wrong value past the check, with any modulus and base" (
  number: Nat,
  base: Nat,
  after: Short,
  target: Target,
  damage: Damage,
  a: Short,
  b: Short,
  c: Short,
) {
  task = Task { modulus: number.add(nat(1)), base, squarings: 40 }
  expect_rules_kept(task, limits_of(a, b, c), [Fault { after, target, damage }])
}

test "a machine that's always wrong is given up on, and the run can go on later" {
  storm = List.filled_by(400, i => Fault { after: 17 + i, damage: :zero })
  var run = Run.new(prime_task(40), tight, storm)
  expect run.finish() fails :too_many_failures
  expect run.history.rollbacks.size == 101 and run.done() == 16 and run.interval() == 1
  expect run.finish(none).value == plain_answer(prime_task(40))
}

test "only failures in a row count toward giving up" {
  inject = List.filled_by(5, i => Fault { after: 1 + 100 * i })
  var run = Run.new(prime_task(600), tight, inject)
  expect run.finish(1).history.caught() == inject
}

test "the same slip in a squaring and in its check doesn't cancel" {
  inject = [Fault { after: 1, target: :value }, Fault { after: 1, target: :check }]
  outcome = finished(prime_task(1), tight, inject)
  expect outcome.value == nat(9) and outcome.history.caught() == inject
}

test "a run that's resumed after every check ends like one that never stopped" {
  task = prime_task(200)
  fault = Fault { after: 5, target: :product }
  var run = Run.new(task, tight, [fault])
  while not run.is_finished() {
    _ = run.advance()
    run = Run.resume(task, run.save())
    expect run.value() == plain_answer(Task { ..task, squarings: run.done() })
  }

  expect run.finish() == finished(task, tight, [fault]) and run.history.caught() == [fault]
}

test "a resumed run takes new faults" {
  var run = Run.new(prime_task(100), tight)
  _ = run.advance()
  run = Run.resume(run.task, run.save(), [Fault { after: 1 }])
  expect run.advance() is :rolled_back(Rollback { returned_to: 16, .. })
}

test "a save with any bit flipped, or cut short anywhere, is refused" {
  task = prime_task(100)
  var run = Run.new(task, tight, [Fault { after: 1 }], each(none, some(2)))
  for _ in 0..3 { _ = run.advance() }
  saved = run.save()
  for at in 0..saved.size {
    expect Run.resume(task, saved[..at]) fails :damaged_save
    for bit in 0..8 {
      var damaged = copy saved
      damaged[at] ^= u8(1) << bit
      expect Run.resume(task, damaged) fails :damaged_save
    }
  }
}

// A run may last longer than a release, so neither the format nor the checksum may drift.
test "a save from the first release still resumes" {
  hex = concat([
    "84b9229b52247caecb84a54b415f21b322d811831827bb4bc09001184010081283949182a687ab5826383637",
    "3730363433333638363632383333303733373632343931323133313530333236343935121f00ca0b5e71911a",
    "c0834845426804a9186458273137303134313138333436303436393233313733313638373330333731353838",
    "34313035373237413383b816589f79cc02a1050728b475b48f7ad72cdea103a915a76628bac1401b0001c094",
    "9110100008606a13dc0365b49d6c",
  ])

  var run = Run.resume(prime_task(100), codec.from_hex(hex) else panic("it's hex"))
  expect run.value() == plain_answer(prime_task(run.done())) and run.done() > 0
  expect run.finish() == finished(prime_task(100), tight, [Fault { after: 1 }])
  expect run.log().is_empty()
}

test "a save from the last release that wrote decimal still resumes, and can be saved again" {
  hex = concat([
    "84b9229b52247caecb84a54b415f21b322d8181d831827bb4bc090011840101820182883949182a687ab583e",
    "3336303636333230383038333930373839363136343334393530363334343931373237323639353834373536",
    "33343932303939393032353031353630333518381feb692fd617835fb5834845426804a918ce583f33303835",
    "3332313034343937373236313332393034303536373231373239353033323139363834323632393734383036",
    "3239363232343337373836343139315847313030303030303030303030303030303030303030303030303030",
    "3030303030303030303030303030303030303030303030303030303030303030303030303030303030303030",
    "83b816589f79cc03a1050728b475b48f7ad72cdea103a915a76628bac00c6c14c064a4182018301010600668",
    "36be7398976a",
  ])

  saved = codec.from_hex(hex) else panic("it's hex")
  task = Task { modulus: riesel(3, 206), base: nat(10).pow(70), squarings: 206 }
  expect Run.resume(Task { ..task, squarings: 207 }, saved) fails :different_task

  var run = Run.resume(task, Run.resume(task, saved).save())
  expect run.done() == 56
  outcome = run.finish()
  expect outcome.value == plain_answer(task)
  expect outcome == finished(task, tight, [Fault { after: 20, target: :product, damage: :zero }])
}

test "a save holds its numbers in binary" {
  task = Task { modulus: mersenne(80_000), base: mersenne(79_999), squarings: 1 }
  expect Run.new(task).save().size < 3 * 10_000 + 200
}

test "another task's save is refused" {
  task = prime_task(100)
  other = each(prime_task(101), Task { ..task, base: nat(5) }, Task { ..task, modulus: nat(11) })
  expect Run.resume(other, Run.new(task).save()) fails :different_task
}

fn with_value(checkpoint: Checkpoint, value: Nat) -> Checkpoint {
  BinaryCheckpoint { ..checkpoint.to_binary(), value: value.limbs }.restored()
}

data ForgedPace { limits: Limits, interval: Size, quiet: Size = 0, usual_gap: Size? = none }

ForgedPace is Bytes

fn pace_with(limits: Limits) -> Pace {
  forged = ForgedPace { limits, interval: limits.longest }
  bytes.try_decode<Pace>(bytes.encode(forged)) else panic("same fields")
}

fn written(saved: SavedV1, is_binary: Bool) -> List<u8> {
  binary = Saved {
    task: BinaryTask.new(saved.task, Exponent.two_to_the(saved.task.squarings)),
    checkpoint: saved.checkpoint.to_binary(),
    pace: saved.pace,
    history: saved.history,
  }

  with_crc(if is_binary { bytes.encode(binary) } else { bytes.encode(saved) })
}

fn with_crc(take encoded: List<u8>) -> List<u8> {
  var out = encoded
  out.put_le64(crc.crc64(0, out))
  out
}

test "a save whose CRC is right is still refused if its value, count or limits are impossible" {
  var run = Run.new(prime_task(100), tight)
  _ = run.advance()
  good = SavedV1 {
    task: run.task,
    checkpoint: run.checkpoint,
    pace: run.pace,
    history: run.history,
  }

  value = good.checkpoint.value
  bad = each(
    SavedV1 { ..good, checkpoint: with_value(good.checkpoint, value.add(nat(1))) },
    SavedV1 { ..good, task: prime_task(run.done() - 1) },
    SavedV1 { ..good, task: Task { ..good.task, modulus: value } },
    SavedV1 { ..good, task: Task { ..good.task, modulus: nat(11) } },
    SavedV1 { ..good, task: Task { ..good.task, modulus: nat(0) } },
    SavedV1 { ..good, pace: pace_with(Limits { ..tight, first: tight.longest + 1 }) },
  )

  // It's the same in either format.
  is_binary = each(false, true)
  expect Run.resume(good.task, written(good, is_binary)).done() == run.done()
  expect Run.resume(bad.task, written(bad, is_binary)) fails :damaged_save
}

test "a value that was damaged in memory is never returned, saved or built on" {
  var run = Run.new(prime_task(each(16, 100)), tight)
  _ = run.advance()
  run.checkpoint = with_value(run.checkpoint, run.value().add(nat(1).shl(each(0, 100))))

  expect run.value() fails :damaged_memory
  expect run.save() fails :damaged_memory
  expect run.advance() fails :damaged_memory
  expect run.finish() fails :damaged_memory
}

test "a modulus that was damaged in memory isn't saved" {
  var run = Run.new(prime_task(100), tight)
  _ = run.advance()
  run.task.modulus = flipped(run.task.modulus, 5)
  expect run.save() fails :damaged_memory
}

test "a number of squarings that was damaged in memory doesn't end the run early" {
  var run = Run.new(prime_task(100), tight)
  _ = run.advance()
  run.task.squarings ^= 64
  expect run.finish() fails :damaged_memory
}

// The numbers that a run can't work out again.
type Held = verified_value | modulus | base | squarings

fn Run.damage(edit self, held: Held, bit: Size) {
  match held {
    :verified_value => @checkpoint = with_value(@checkpoint, flipped(@checkpoint.value, bit))
    :modulus => @task.modulus = flipped(@task.modulus, bit)
    :base => @task.base = flipped(@task.base, bit)
    :squarings => @task.squarings = max(@task.squarings ^ (1 << (bit % 40)), @done())
  }
}

test "nothing is given out or built on, whichever of a run's numbers is damaged, and whenever" (
  bit: u8,
  steps: Short,
) {
  var run = Run.new(task_of(each(Kind.all), 40), Limits { shortest: 1, first: 4 })
  for _ in 0..steps % 4 { _ = run.advance() }
  run.damage(each(Held.all), Int(bit))

  expect run.value() fails :damaged_memory
  expect run.save() fails :damaged_memory
  expect run.advance() fails :damaged_memory
  expect run.finish() fails :damaged_memory
}

test "a damaged copy of the modulus doesn't give the answer modulo another number" {
  task = task_of(:two_primes, 40)
  var run = Run.new(task, tight)
  faults.damage_modulus(edit run.machine, 100)
  expect run.finish().value == plain_answer(task)
}

test "a run gets over damage to its transform" {
  task = task_of(:weighted_with_k, 40)
  var run = Run.new(task, tight)
  faults.damage_transforms(edit run.machine, 100)
  expect run.finish().value == plain_answer(task)
}

// The numbers that a run has worked out from its task.
type Derived = arithmetic_modulus | transforms | barrett | checker_modulus | checker_base | factors

fn Run.damage_derived(edit self, derived: Derived, bit: Size) {
  match derived {
    :arithmetic_modulus => faults.damage_modulus(edit @machine, bit)
    :transforms => faults.damage_transforms(edit @machine, bit)
    :barrett => faults.damage_barrett(edit @machine, bit)
    :checker_modulus => gerbicz.damage_modulus(edit @checker, bit)
    :checker_base => gerbicz.damage_base(edit @checker, bit)
    :factors => gerbicz.damage_factors(edit @checker, bit + 1)
  }
}

test "a run ends with the plain answer, whatever is damaged that it can work out again" (
  bit: u8,
  steps: Short,
  kind: Kind,
) {
  set_time_limit(120s)

  task = task_of(kind, 20)
  var run = Run.new(task, Limits { shortest: 1, first: 4 })
  for _ in 0..steps % 3 { _ = run.advance() }
  run.damage_derived(each(Derived.all), Int(bit))
  while not run.is_finished() {
    _ = run.advance()
    expect run.value() == plain_answer(Task { ..task, squarings: run.done() })
    expect run.history.rollbacks.size <= 1
  }
}

// Powers to any exponent.

const every_squaring = Limits { shortest: 1, first: 1, longest: 1 }

fn small_power(modulus: u64, base: u64, exponent: u64) -> Power {
  Power { modulus: nat(modulus), base: nat(base), exponent: nat(exponent) }
}

fn Power.plain_answer(self) -> Nat { plain.power(@base, @exponent, @modulus) }

fn Power.finished(self, limits: Limits = Limits {}, inject: [Fault] = []) -> Outcome {
  var run = Run.new_power(self, limits, inject)
  run.finish()
}

// The base is 3 or of full size, since they're multiplied in different ways.
fn power_of(kind: Kind, squarings: Size, seed: Int, is_base_small: Bool) -> Power {
  task = task_of(kind, squarings)
  base = if is_base_small { nat(3) } else { task.base }
  Power { modulus: task.modulus, base, exponent: plain.random_number(seed, squarings + 1) }
}

test "after each squaring, a power's value is the base raised to the exponent's top bits" {
  var run = Run.new_power(small_power(1_000_003, 3, 13), every_squaring)
  expect run.value() == nat(3) and run.task.squarings == 3
  for at, value in [27, 729, 594_320] {
    expect run.advance() == :verified and run.done() == at + 1 and run.value() == nat(u64(value))
  }

  expect run.is_finished() and run.history == History { checks_passed: 3 }
}

test "a power with exponent 0 or 1 is finished from the start" {
  (wanted, value) = each(
    (small_power(7, 0, 0), nat(1)),
    (small_power(1, 5, 0), nat(0)),
    (small_power(7, 10, 1), nat(3)),
  )

  var run = Run.new_power(wanted)
  expect run.is_finished() and run.done() == 0 and run.value() == value
  expect run.finish() == Outcome { value, history: History {} }
  expect Run.resume_power(wanted, run.save()).value() == value
}

test "the power 2^n is the same run as n squarings, and each resumes the other's saves" {
  wanted = Power { modulus: mersenne(127), base: nat(3), exponent: nat(1).shl(127) }
  expect wanted.finished().value == nat(9)

  inject = [Fault { after: 40 }]
  var run = Run.new_power(wanted, tight, inject)
  var squarings = Run.new(prime_task(127), tight, inject)
  while not run.is_finished() {
    expect run.advance() == squarings.advance() and run.value() == squarings.value()
    expect Run.resume(prime_task(127), run.save()).value() == run.value()
    expect Run.resume_power(wanted, squarings.save()).value() == run.value()
  }
}

test "a task of more squarings than memory has bits still runs and saves" {
  task = prime_task(1 << 56)
  var run = Run.new(task, tight)
  _ = run.advance()
  expect Run.resume(task, run.save()).value() == plain_answer(prime_task(16))
}

test "a power's modulus or limits that make no sense are refused" {
  expect Run.new_power(small_power(0, 3, each(0, 5))) fails :zero_modulus
  expect Run.new_power(small_power(7, 3, 5), Limits {
    shortest: 9,
    first: 8,
  }) fails :limits_out_of_order
}

test "a power without faults gives the plain answer and never rolls back" (
  number: Nat,
  base: Nat,
  exponent: Nat,
  a: Short,
  b: Short,
  c: Short,
) {
  wanted = Power { modulus: number.add(nat(1)), base, exponent }
  outcome = wanted.finished(each(limits_of(a, b, c), Limits {}))
  expect outcome.value == wanted.plain_answer() and outcome.history.rollbacks.is_empty()
}

test "an exponent of all ones gives the plain answer, with each kind of modulus and base" {
  wanted = Power { ..power_of(each(Kind.all), 1, 1, each(true, false)), exponent: mersenne(150) }
  outcome = wanted.finished()
  expect outcome.value == wanted.plain_answer() and outcome.history.rollbacks.is_empty()
}

test "a fault in a power is caught wherever it strikes, from the first bit to the last" {
  (target, damage) = (each(Target.all), each(Damage.flip_bit(0), Damage.zero))
  exponent = each(mersenne(60), plain.random_number(1, 60))
  wanted = Power { modulus: mersenne(127), base: nat(3), exponent }
  for after in 0..=59 {
    fault = Fault { after, target, damage }
    outcome = wanted.finished(tight, [fault])
    expect outcome.value == wanted.plain_answer()
    expect outcome.history.rollbacks.size == 1 and outcome.history.caught() == [fault]
  }
}

test "a fault in a power is caught when the base shares factors with the modulus" {
  wanted = Power { modulus: nat(10).pow(300), base: nat(6), exponent: nat(10).pow(100).add(nat(1)) }
  inject: List<Fault> =
    each([], [Fault { after: 332 }], [Fault { after: 100, damage: :flip_bit(700) }])
  var run = Run.new_power(wanted, inject: inject)
  value = run.finish().value
  expect run.done() == 332 and run.history.caught() == inject
  expect value == wanted.plain_answer() and value.decimal().ends_with("46462440490722656256")
}

test "no single fault gets a wrong power past the check, with any tiny modulus and base" {
  modulus = each(1..=42)
  for base in 0..modulus {
    wanted = small_power(u64(modulus), u64(base), 0b1_1101_0011_1010_0111)
    right = wanted.plain_answer()
    for after in [0, 7, 16] {
      for bit in 0..wanted.modulus.bit_length() {
        expect wanted.finished(tight, [Fault { after, damage: :flip_bit(bit) }]).value == right
      }
    }
  }
}

test "whatever strikes a power, only right values are seen" (
  strikes: Strikes,
  kind: Kind,
  squarings: Short,
  seed: Int,
  a: Short,
  b: Short,
  c: Short,
) {
  inject = strikes.map(((after, target, damage)) => Fault { after: after - 1, target, damage })
  wanted = power_of(kind, squarings, seed, is_base_small: false)
  expect_run_keeps_rules(Run.new_power(wanted, limits_of(a, b, c), inject), wanted.exponent, inject)
}

test "one fault never gets a wrong power past the check, with any modulus and base" (
  number: Nat,
  base: Nat,
  seed: Int,
  after: Short,
  target: Target,
  damage: Damage,
  a: Short,
  b: Short,
  c: Short,
) {
  wanted = Power { modulus: number.add(nat(1)), base, exponent: plain.random_number(seed, 41) }
  inject = [Fault { after, target, damage }]
  expect_run_keeps_rules(Run.new_power(wanted, limits_of(a, b, c), inject), wanted.exponent, inject)
}

test "a power's save is refused if the modulus, the base or any bit of the exponent differs" {
  wanted = Power { modulus: mersenne(127), base: nat(3), exponent: plain.random_number(1, 200) }
  var run = Run.new_power(wanted, tight)
  _ = run.advance()
  saved = run.save()
  var resumed = Run.resume_power(wanted, saved)
  expect resumed.finish() == wanted.finished(tight)

  expect Run.resume(run.task, saved) fails :different_task
  expect Run.resume_power(Power { ..wanted, modulus: mersenne(128) }, saved) fails :different_task
  expect Run.resume_power(
    Power { ..wanted, base: mersenne(127).add(nat(3)) },
    saved,
  ) fails :different_task
  for bit in 0..=200 {
    other = Power { ..wanted, exponent: flipped(wanted.exponent, bit) }
    expect Run.resume_power(other, saved) fails :different_task
  }
}

test "exponents 0 and 1 don't share saves, though neither has a squaring" {
  (one, other) = each((0, 1), (1, 0))
  saved = Run.new_power(small_power(7, 1, u64(one))).save()
  expect Run.resume_power(small_power(7, 1, u64(other)), saved) fails :different_task
}

fn Run.expect_damage_noticed(edit self) {
  expect @value() fails :damaged_memory
  expect @log() fails :damaged_memory
  expect @save() fails :damaged_memory
  expect @advance() fails :damaged_memory
  expect @finish() fails :damaged_memory
}

test "damage to any part of an exponent is noticed, whether or not it has been used yet" {
  var good = Run.new_power(power_of(:two_primes, 130, 1, is_base_small: true), tight)
  for _ in 0..each(0, 2, 20) { _ = good.advance() }
  for bit in 0..200 {
    var run = copy good
    run.exponent = exponents.with_flipped_bit(run.exponent, bit)
    run.expect_damage_noticed()
  }

  for bit in 0..40 {
    var run = copy good
    run.exponent = exponents.with_damaged_length(run.exponent, bit)
    run.expect_damage_noticed()
  }

  var run = Run.new_power(small_power(7, 3, 0))
  run.exponent = Exponent.of(nat(1))
  run.expect_damage_noticed()
}

test "a power ends with the plain answer, whatever is damaged that it can work out again" (
  bit: u8,
  steps: Short,
  kind: Kind,
  derived: Derived,
  is_base_small: Bool,
) {
  wanted = power_of(kind, 20, 1, is_base_small)
  var run = Run.new_power(wanted, Limits { shortest: 1, first: 4 })
  for _ in 0..steps % 3 { _ = run.advance() }
  run.damage_derived(derived, Int(bit))
  while not run.is_finished() {
    _ = run.advance()
    expect run.value()
      == plain.power(wanted.base, wanted.exponent.shr(20 - run.done()), wanted.modulus)
    expect run.history.rollbacks.size <= 1
  }
}

// Residues along the way.

fn entry(squarings: Size, residue: Str) -> LogEntry { LogEntry { squarings, residue } }

// Returns the log that a run should have after `done` squarings.
fn Power.plain_log(self, spacing: Spacing, done: Size) -> List<LogEntry> {
  var entries = List<LogEntry>()
  for count in spacing..=done by spacing {
    value = plain.power(@base, @exponent.shr(@exponent.bit_length() - 1 - count), @modulus)
    entries.push(entry(count, plain.residue(value)))
  }

  entries
}

test "the log has an entry at each multiple of the spacing, and the result is the same" {
  all = [entry(1, "000000000000001B"), entry(2, "00000000000002D9"), entry(3, "0000000000091190")]
  cases: List<(Spacing?, List<LogEntry>)> = [
    (1, [all[0], all[1], all[2]]),
    (2, [all[1]]),
    (4, []),
    (1 << 56, []),
    (none, []),
  ]
  for (spacing, entries) in cases {
    var run = Run.new_power(small_power(1_000_003, 3, 13), spacing: spacing)
    expect run.finish().value == nat(594_320) and run.log() == entries
  }
}

test "plain squarings keep a log, with no entry for a last squaring between multiples" {
  var run = Run.new(Task { modulus: mersenne(9973), base: nat(3), squarings: 9973 }, spacing: 2500)
  expect run.log().is_empty()
  _ = run.finish()
  expect run.log() == [
    entry(2500, "6D0A8D0CA01E4D7F"),
    entry(5000, "B780B152ECF74278"),
    entry(7500, "1E0D124810E56D30"),
  ]
}

test "a power that's finished from the start has an empty log" {
  var run = Run.new_power(small_power(7, 5, each(0, 1)), spacing: 1)
  expect run.is_finished() and run.log().is_empty()
  expect run.advance() == :finished and run.log().is_empty()
}

expect Spacing.of(0) is none and Spacing.of(1) == 1

test "a stretch that's rolled back leaves nothing in the log" {
  wanted = Power { modulus: mersenne(127), base: nat(3), exponent: mersenne(60) }
  fault = Fault { after: each(0..=59), target: each(Target.all) }
  var run = Run.new_power(wanted, tight, [fault], spacing: 20)
  while run.advance() is :verified {}
  expect run.history.caught() == [fault] and run.log() == wanted.plain_log(20, run.done())
  expect run.finish().value == wanted.plain_answer() and run.log() == wanted.plain_log(20, 59)
}

// Modulo 2^60, flipping the top bit doesn't change a square, and modulo 17, 8 is -9. So a check
// that came any later couldn't notice.
test "a wrong value that has the right square isn't logged" {
  (modulus, bit) = each((nat(1).shl(60), 59), (nat(17), 0))
  wanted = Power { modulus, base: nat(3), exponent: nat(1).shl(16) }
  fault = Fault { after: 1, damage: :flip_bit(bit) }
  expect wanted.finished(inject: [fault]).history.unnoticed == [fault]

  var run = Run.new_power(wanted, inject: [fault], spacing: 1)
  expect run.finish().history.caught() == [fault] and run.log() == wanted.plain_log(1, 16)
}

// Runs to the end, and compares the log with the plain calculation's after each step. A save from
// each step has to give the same log.
fn expect_log_kept(wanted: Power, limits: Limits, inject: [Fault], spacing: Spacing) {
  var run = Run.new_power(wanted, limits, inject, spacing)
  right = wanted.plain_log(spacing, run.task.squarings)
  while not run.is_finished() {
    _ = run.advance()
    expect run.log() == right.filter(logged => logged.squarings <= run.done())
    expect Run.resume_power(wanted, run.save()).log() == run.log()
  }

  expect run.finish().value == wanted.plain_answer() and run.log() == right
}

test "one fault never spoils the log or the result, with any modulus and base" (
  number: Nat,
  base: Nat,
  seed: Int,
  spacing: Short,
  after: Short,
  target: Target,
  damage: Damage,
  a: Short,
  b: Short,
  c: Short,
) {
  wanted = Power { modulus: number.add(nat(1)), base, exponent: plain.random_number(seed, 41) }
  expect_log_kept(wanted, limits_of(a, b, c), [Fault { after, target, damage }], spacing)
}

test "whatever strikes a run with a log, it keeps the rules and logs only right residues" (
  strikes: Strikes,
  kind: Kind,
  squarings: Short,
  seed: Int,
  spacing: Short,
  a: Short,
  b: Short,
  c: Short,
) {
  inject = strikes.map(((after, target, damage)) => Fault { after: after - 1, target, damage })
  (wanted, limits) = (power_of(kind, squarings, seed, is_base_small: false), limits_of(a, b, c))
  expect_run_keeps_rules(Run.new_power(wanted, limits, inject, spacing), wanted.exponent, inject)
  expect_log_kept(wanted, limits, inject, spacing)
}

test "a run that's resumed after each step has the log and history of one that never stopped" (
  spacing: Short,
  a: Short,
  b: Short,
  c: Short,
) {
  task = prime_task(100)
  var unbroken = Run.new(task, limits_of(a, b, c), spacing: spacing)
  var run = Run.resume(task, unbroken.save())
  while not run.is_finished() {
    _ = run.advance()
    run = Run.resume(task, run.save())
  }

  expect run.finish() == unbroken.finish()
  expect run.log() == unbroken.log() and run.log().size == 100 / spacing
}

test "a save whose CRC is right is still refused if its log is damaged, short or long" {
  var run = Run.new(prime_task(100), tight, spacing: 10)
  _ = run.advance()
  before = run.state()
  _ = run.advance()
  after = run.state()
  var damaged = copy after
  logs.damage_residue(edit damaged.residue_log, 0, 7)
  bad = each(
    damaged,
    Saved { ..before, residue_log: after.residue_log },
    Saved { ..after, residue_log: before.residue_log },
  )

  expect Run.resume(run.task, with_crc(bytes.encode(after))).log().size == 2
  expect Run.resume(run.task, with_crc(bytes.encode(bad))) fails :damaged_save
}

test "a residue that was damaged in memory is never read or saved, and doesn't stop the run" {
  task = prime_task(50)
  var run = Run.new(task, tight, spacing: 10)
  for _ in 0..3 { _ = run.advance() }
  logs.damage_residue(edit run.residue_log, each(0..3), each(0..64))
  while not run.is_finished() {
    _ = run.advance()
    expect run.log() fails :damaged_memory
    expect run.save() fails :damaged_memory
  }

  expect run.finish().value == plain_answer(task)
}

test "a log that has missed an entry is never read or saved, though it has its checksum" {
  var run = Run.new(prime_task(50), tight, spacing: 10)
  before = copy run.residue_log
  _ = run.advance()
  run.residue_log = before
  _ = run.finish()
  expect run.log() fails :damaged_memory
  expect run.save() fails :damaged_memory
}

test "damage to the spacing is noticed" {
  var run = Run.new(prime_task(50), tight, spacing: each(none, some(10)))
  for _ in 0..each(0, 2) { _ = run.advance() }
  spacing: Spacing? = each(none, some(2), some(11), some(10 + (1 << 40)))
  if spacing == run.residue_log.spacing { return }
  logs.damage_spacing(edit run.residue_log, spacing)
  run.expect_damage_noticed()
}

test "damage to any part of the pace is noticed" (flip: Flip, steps: Short) {
  var good = Run.new(prime_task(100), tight, [Fault { after: 20 }])
  for _ in 0..steps % 5 { _ = good.advance() }
  for pace in pacing.with_each_flip(good.pace, flip) {
    var run = Run { ..good, pace }
    run.expect_damage_noticed()
  }
}

test "no log is read from a run whose other numbers were damaged" {
  var run = Run.new(prime_task(50), tight, spacing: 10)
  _ = run.advance()
  run.damage(each(Held.all), 3)
  run.expect_damage_noticed()
}

// One flipped bit in what a run has worked out from its task.

// Returns a copy for each such number and table, but for lengths and indexes.
fn Run.with_each_flip(self, flip: Flip) -> List<Run> {
  faults.with_each_flip(@machine, flip).map(machine => Run { ..self, machine })
    + gerbicz.with_each_flip(@checker, flip).map(checker => Run { ..self, checker })
}

// The ways of multiplying and reducing, each of which keeps other tables.
type Method = by_words | minus_one | plus_one | with_k | padded_and_folded | padded_with_barrett

fn power_by(method: Method, seed: Int) -> Power {
  modulus = match method {
    :by_words => mersenne(521)
    :minus_one => mersenne(1279)
    :plus_one => proth(1, 1280)
    :with_k => riesel(1001, 2000)
    :padded_and_folded => proth((1 << 40) + 1, 8200)
    :padded_with_barrett => plain.random_number(1, 8300)
  }

  Power { modulus, base: plain.random_residue(seed, modulus), exponent: nat(0b1101) }
}

test "a run gets over a bit that's flipped between stretches, in any table or copy" (
  flip: Flip,
  method: Method,
  seed: Int,
) {
  set_time_limit(120s)

  wanted = power_by(method, seed)
  (answer, log) = (wanted.plain_answer(), wanted.plain_log(1, 3))
  var good = Run.new_power(wanted, spacing: 1)
  _ = good.advance()
  bad_indexes =
    faults.with_each_bad_index(good.machine, flip).map(machine => Run { ..good, machine })
  var runs = good.with_each_flip(flip) + bad_indexes
  for edit run in runs {
    outcome = run.finish()
    expect outcome.value == answer and run.log() == log and outcome.history.rollbacks.size <= 1
  }
}

// Tables may be mended on the way, which mustn't hide the damage.
fn expect_no_damaged_stretch_kept(wanted: Power, flip: Flip) {
  stretch = each(Stretch { block: 1, blocks: 1 }, Stretch { block: 1, blocks: 3 })
  var runs = Run.new_power(wanted).with_each_flip(flip)
  for edit run in runs {
    expect run.checker.attempt(edit run.machine, run.exponent, run.checkpoint, stretch) is none
  }
}

test "a stretch isn't kept if a bit was flipped as it began, in any table or copy" (
  flip: Flip,
  method: Method,
  seed: Int,
) {
  set_time_limit(120s)

  expect_no_damaged_stretch_kept(power_by(method, seed), flip)
}

test "nor does it panic if that bit was the top one of k, a width or a copy of the modulus" {
  wanted = power_by(each(Method.all), 0)
  top = u16(wanted.modulus.limbs.size - 1)
  expect_no_damaged_stretch_kept(wanted, Flip { entry: top, slot: 0, bit: 63 })
}

test "a run gets over factors that were damaged before their checksums were taken" {
  var run = Run.new(prime_task(40), tight)
  gerbicz.damage_factors(edit run.checker, 1)  // The check now refuses any multiple of 3.
  gerbicz.reseal(edit run.checker)
  outcome = run.finish()
  expect outcome.value == plain_answer(prime_task(40)) and outcome.history.rollbacks.size == 2
}

// Values that no power of the base can be.

fn Run.expect_only_ones(edit self) {
  while not @is_finished() {
    _ = @advance()
    expect @done() == 0 or @value() == nat(1)
    expect @history.rollbacks.size <= 2
  }

  expect @log().all(logged => logged.residue == "0000000000000001")
}

test "a 0 isn't verified, though three faults make the identity hold for it" {
  var ones = Run.new(Task { modulus: proth(1, 96), base: nat(1), squarings: 22 }, inject: [
    Fault { after: 13, target: :product },
    Fault { after: 22, target: :value },
    Fault { after: 22, target: :check },
  ])
  ones.expect_only_ones()

  task = Task { modulus: proth(1, 921), base: nat(1).shl(921), squarings: 24 }
  var minus_one = Run.new(task, Limits { shortest: 17, first: 20, longest: 39 }, [
    Fault { after: 12, target: :product, damage: :flip_bit(921) },
    Fault { after: 18, target: :value, damage: :zero },
    Fault { after: 18, target: :check },
  ])
  minus_one.expect_only_ones()

  cube = Power { modulus: mersenne(901), base: nat(1), exponent: nat(3) }
  var logged = Run.new_power(
    cube,
    inject: [
      Fault { after: 0, target: :check },
      Fault { after: 1, target: :value },
      Fault { after: 1, target: :product },
    ],
    spacing: 1,
  )
  logged.expect_only_ones()
  expect logged.log().size == 1
}

test "nor is a multiple of a prime that the modulus has and the base lacks" {
  task = Task { modulus: proth(1, each(101, 9001)), base: nat(1), squarings: 2 }
  var run = Run.new(
    task,
    inject: [
      Fault { after: 1, target: :value, damage: :flip_bit(1) },
      Fault { after: 1, target: :product, damage: :flip_bit(1) },
      Fault { after: 1, target: :check, damage: :flip_bit(3) },
    ],
    spacing: 1,
  )
  run.expect_only_ones()
  expect run.log().size == 2
}

// Faults cancel most easily while the value is tiny. This covers long moduli, as the claim doesn't.
test "no three faults get a value verified that has a small prime of the modulus, or is 0" {
  modulus = each(nat(3 * 5 * 7), mersenne(61), nat(10).pow(30), proth(1, 9001), mersenne(9000))
  task = Task { modulus, base: nat(each(1, 2)), squarings: 1 }
  foreign = [nat(2), nat(3), nat(5), nat(7), modulus].filter(factor => {
    plain.product(modulus, nat(1), factor).is_zero() and factor.gcd(task.base) == nat(1)
  })

  damages = [Damage.zero] + List.filled_by(4, bit => Damage.flip_bit(bit))
  for choice in 0..damages.size.pow(3) {
    inject = Target.all.map(target => {
      Fault {
        after: 1,
        target,
        damage: damages[choice / damages.size.pow(Int(target)) % damages.size],
      }
    })

    value = finished(task, inject: inject).value
    expect not value.is_zero()
    expect foreign.all(factor => not plain.product(value, nat(1), factor).is_zero())
  }
}

test "an earlier release's save is refused if it holds a value that no power of the base can be" {
  zero = concat([
    "860000b9229b52247c29c3aecb0284a54b415f21b322d819204e831827bb4bc090101a40420f191027e01683",
    "949182a687ab40161fe9ffffffffffffff853a1348451e61426804a9401600eb020100000000000000000000",
    "0001000000410183d74d2d6187ab40e01fffffffffffffffff83b816589f79cc0160a303a915a76628bac140",
    "1b0016c09491c1401b000dc064a4c1401b0016c036af28ce61d44348846c",
  ])

  three = concat([
    "860000b9229b52247c29c3aecb0284a54b415f21b322d819204e831827bb4bc090101a40420f191027e00183",
    "949182a687ab4103011f5a32ab2478114470853a1348451e61426804a9400200eb0201000000000000000000",
    "000020000000410183d74d2d6187ab4103011f5a32ab247811447083b816589f79cc0160a303a915a76628ba",
    "c1401b0101c09491c1401b0101c064a4c1401b0301c036afde401c265e1a2388",
  ])

  (hex, n, squarings) = each((zero, 96, 22), (three, 101, 2))
  task = Task { modulus: proth(1, n), base: nat(1), squarings }
  saved = codec.from_hex(hex) else panic("it's hex")
  expect read_saved(saved) is not none
  expect Run.resume(task, saved) fails :damaged_save
}

test "a save of a 0 that's right still resumes" {
  task = Task { modulus: nat(12).pow(each(5, 3000)), base: nat(6), squarings: 20 }
  var run = Run.new(task)
  expect run.finish().value.is_zero() and Run.resume(task, run.save()).value().is_zero()
}
