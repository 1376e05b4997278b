// Laws about whole runs, made with the calls that a user would make.

import big { power }
import ./checking/divisors { is_gcd_right }
import ./longpowers { Limits, Outcome, Power, Run, Spacing, Task }

spec fn is_answer(outcome: Outcome, task: Task) -> Bool {
  task.modulus.value() > 0
    and outcome.value.value()
      == power(task.base.value(), power(2, task.squarings)) % task.modulus.value()
}

// If the arithmetic never slips, a run with no injected faults succeeds, gives base^(2^squarings)
// modulo the modulus, and never rolls back, whether or not it keeps a log.
pub fn run_without_faults(task: Task, limits: Limits, spacing: Spacing?) -> ProofOnly<Bool> {
  require not task.modulus.is_zero(), limits.is_ordered()
  claim succeeds and (result or not is_gcd_right())

  var run = Run.new(task, limits, spacing: spacing)
  outcome = run.finish() catch _ { return proof_only(run.slips() > 0) }
  proof run.holds_power()
  proof_only(run.slips() > 0 or (is_answer(outcome, task) and outcome.history.rollbacks.is_empty()))
}

// The same goes for base^exponent, with any exponent.
pub fn power_without_faults(wanted: Power, limits: Limits, spacing: Spacing?) -> ProofOnly<Bool> {
  require not wanted.modulus.is_zero(), limits.is_ordered()
  claim succeeds and (result or not is_gcd_right())

  spec answer = power(wanted.base.value(), wanted.exponent.value()) % wanted.modulus.value()
  var run = Run.new_power(wanted, limits, spacing: spacing)
  outcome = run.finish() catch _ { return proof_only(run.slips() > 0) }
  proof run.holds_power()
  proof_only(
    run.slips() > 0 or (outcome.value.value() == answer and outcome.history.rollbacks.is_empty())
  )
}
