// Tests 2^9941 - 1 with all three limits 16, and waits at 160 squarings for flips.py to damage it.

import longpowers { Limits, Run, fermat_test, mersenne }

fn main() {
  wanted = fermat_test(mersenne(9941))
  var run = Run.new_power(wanted, Limits { shortest: 16, first: 16, longest: 16 })
  while run.done() < 160 { _ = run.advance() }
  Console.print("paused")
  _ = Stdout.flush()
  _ = Timer.sleep(300ms)

  _ = run.finish() catch problem {
    Console.print(problem.name)
    return
  }

  Console.print("{run.verdict().primality} after {run.history.checks_passed} checks")
}
