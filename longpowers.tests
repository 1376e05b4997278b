import ./plain { nat }

type Short = Int where 1 <= it <= 40
type Count = Int where 0 <= it <= 300

fn limits_of(a: Short, b: Short, c: Short) -> Limits {
  sorted = [a, b, c].sorted()
  Limits { shortest: sorted[0], first: sorted[1], longest: sorted[2] }
}

fn plain_answer(task: Task) -> Nat { plain.squared(task.base, task.squarings, task.modulus) }

fn finished(task: Task, limits: Limits = Limits {}) -> Outcome {
  var run = Run.new(task, limits)
  run.finish()
}

expect mersenne(7) == nat(127) and proth(5, 7) == nat(641) and riesel(3, 4) == nat(47)

test "a run without faults gives the plain answer and never rolls back" (
  number: Nat,
  base: Nat,
  squarings: Count,
  a: Short,
  b: Short,
  c: Short,
) {
  task = Task { modulus: number.add(nat(1)), base, squarings }
  outcome = finished(task, limits_of(a, b, c))
  expect outcome.value == plain_answer(task)
  expect outcome.history.rollbacks.is_empty()
}

test "it finds the Mersenne primes below 2^130" {
  var found = List<Int>()
  for p in 3..130 {
    task = Task { modulus: mersenne(p), base: nat(3), squarings: p }
    if finished(task).value == plain.product(nat(9), nat(1), task.modulus) { found.push(p) }
  }

  expect found == [3, 5, 7, 13, 17, 19, 31, 61, 89, 107, 127]
}

test "no squarings give the base, reduced" {
  expect finished(Task { modulus: nat(7), base: nat(10), squarings: 0 })
    == Outcome { value: nat(3), history: History {} }
}

test "the last, partial stretch gets a check of its own" {
  task = Task { modulus: mersenne(61), base: nat(3), squarings: 203 }
  var run = Run.new(task, Limits { first: 100, longest: 100 })
  for done in [100, 200, 203] {
    expect run.advance() == :verified and run.done() == done
    expect run.value() == plain_answer(Task { ..task, squarings: done })
  }

  expect run.is_finished() and run.advance() == :finished and run.history.checks_passed == 3
}

test "a task or limits that make no sense are refused" {
  task = Task { modulus: nat(7), base: nat(3), squarings: 1 }
  expect Run.new(Task { ..task, modulus: nat(0) }) fails :zero_modulus
  expect Run.new(task, Limits { shortest: 9, first: 8 }) fails :limits_out_of_order
  expect Run.new(task, Limits { first: 21, longest: 20 }) fails :limits_out_of_order
}
