// Fermat's test, which is a power like any other until its result is read.
//
//     var run = Run.new_power(fermat_test(number))
//     _ = run.finish()
//     verdict = run.verdict()

part of longpowers

pub type FermatProblem = bad_base | not_a_fermat_test | unfinished

FermatProblem is Shown {
  fn text(self) -> Text {
    match self {
      :bad_base => "a Fermat test's base has to be from 2 to N - 2"
      :not_a_fermat_test => "the run isn't of base^(N - 1) modulo N, with a base from 2 to N - 2"
      :unfinished => "the last squaring hasn't been verified yet"
    }
  }
}

pub type Primality = probably_prime | composite

pub Primality is Shown {
  fn text(self) -> Text {
    match self {
      :probably_prime => "probably prime"
      :composite => "composite"
    }
  }
}

// `residue` is the result's lowest 64 bits, as 16 hexadecimal digits in upper case.
pub data Verdict { primality: Primality, residue: Text, history: History }

// Returns the power that tests a number N for primality, which is base^(N - 1) modulo N.
pub fn fermat_test(number: Nat, base: Nat = Nat.from_u64(3)) -> Power fails FermatProblem {
  claim if 2 <= base.value() <= number.value() - 2 {
    succeeds
      and result.modulus == number
      and result.base == base
      and result.exponent.value() == number.value() - 1
  } else {
    fails :bad_base
  }

  exponent = fermat_exponent(number, base) else fail :bad_base
  Power { modulus: number, base, exponent }
}

// Returns N - 1, or none if the base would say nothing about N.
fn fermat_exponent(number: Nat, base: Nat) -> Nat? {
  one = Nat.from_u64(1)
  exponent = try number.checked_sub(one)
  if base.compare(one) > 0 and base.compare(exponent) < 0 { exponent } else { none }
}

// Whether the run is of base^(N - 1) modulo N, with a base that says something about N.
spec fn Run.is_fermat_test(self) -> Bool {
  n = @task.modulus.value()
  2 <= @task.base.value() <= n - 2 and @exponent.value() == n - 1
}

// Returns what a finished Fermat test says of its number.
pub fn Run.verdict(self) -> Verdict fails Problem | FermatProblem {
  claim succeeds == (@is_intact() and @is_fermat_test() and @is_finished())
  claim if succeeds {
    (result.primality is :probably_prime) == (@checkpoint.value.value() == 1)
      and result.history == @history
  }

  // `advance` keeps a prime's run right through one fault in each stretch, so it's never called
  // composite.
  claim if succeeds and @is_right() and is_prime(@task.modulus.value()) {
    result.primality is :probably_prime
  }

  proof @holds_power()
  proof primes.fermats_little_theorem(@task.base.value(), @task.modulus.value())
  value = @value()
  exponent = fermat_exponent(@task.modulus, @task.base) else fail FermatProblem.not_a_fermat_test
  wanted = Exponent.of(exponent)
  proof wanted.equals_by_value(@exponent)
  proof value.equals_by_value(Nat.from_u64(1))
  if wanted != @exponent { fail FermatProblem.not_a_fermat_test }
  if not @is_finished() { fail FermatProblem.unfinished }

  Verdict {
    primality: if value == Nat.from_u64(1) { :probably_prime } else { :composite },
    residue: residue_text(residue_of(value)),
    history: @history,
  }
}
