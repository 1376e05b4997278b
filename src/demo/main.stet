// Tests whether 2^p - 1 is probably prime, which it is if squaring 3 p times gives 9.

import big { Nat }
import cli
import io
import longpowers { Damage, Fault, Rollback, Run, Target, Task }
import random

// Tests whether 2^P - 1 is probably prime.
data Options {
  exponent: Exponent,
  faults: Size = 0,  // inject this many faults, at random
  seed: Int = 1,     // choose other faults
  file: cli.File?,   // save here after each check, and resume from here
}

// 2^3 - 1 is below 9, and 2^2 - 1 is the base itself.
type Exponent = Size where it >= 4

Options is cli.Cli { exponent as "P" }

fn main() -> u8 {
  options = cli.read<Options>("demo") catch e { return cli.report(e) }
  p = options.exponent
  task = Task { modulus: longpowers.mersenne(p), base: Nat.from_u64(3), squarings: p }
  file = options.file.map(named => named.path())
  var run = start(task, file, random_faults(options))
  while not run.is_finished() {
    if run.advance() is :rolled_back(rollback) { Console.print(describe(rollback)) }
    if file is some(path) { io.save(path, run.save()) }
  }

  history = run.history
  Console.print(
    "checks passed: {history.checks_passed}, rollbacks: {history.rollbacks.size}, faults caught: {history.caught().size}"
  )
  verdict = if run.value() == Nat.from_u64(9) { "probably prime" } else { "composite" }
  Console.print("2^{p} - 1 is {verdict}")
  0
}

fn start(task: Task, file: Path?, inject: [Fault]) -> Run {
  if file is some(path) and io.exists(path) {
    run = Run.resume(task, io.read(path), inject)
    Console.print("resumed at {run.done()}")
    return run
  }

  Run.new(task, inject: inject)
}

fn random_faults(options: Options) -> List<Fault> {
  var rng = random.new(options.seed), faults = List<Fault>()
  for _ in 0..options.faults {
    after = rng.below(options.exponent)
    target = Target.all[rng.below(Target.all.size)]
    damage: Damage = if rng.chance(0.2) { :zero } else { :flip_bit(rng.below(options.exponent)) }
    faults.push(Fault { after, target, damage })
  }

  faults
}

fn describe(rollback: Rollback) -> Text {
  var text = "check failed at {rollback.reached}: back to {rollback.returned_to}"
  text.add(", interval {rollback.interval_before} -> {rollback.interval_after}")
  for fault in rollback.caught {
    damage = match fault.damage {
      :zero => "zeroed"
      :flip_bit(bit) => "bit {bit} flipped"
    }

    text.add("\n  caught: {fault.target.name} {damage} after {fault.after} squarings of work")
  }

  text
}
