// Fermat's little theorem, which is why a prime passes the test.

import big { power }
import ./divisors { are_coprime, divides }

pub spec fn is_prime(n: Int) -> Bool {
  n >= 2 and every d in 2..n { n % d != 0 }
}

// Any residue of a prime but 0 is coprime to all of its divisors.
pub proof fn residue_is_coprime(x: Int, p: Int, d: Int) {
  claim if is_prime(p) and 0 < x < p and divides(d, p) { are_coprime(x, d) } by {
    divisors.gcd_divides_both(x, p)
  }
}

pub proof fn fermats_little_theorem(x: Int, p: Int) {
  claim if is_prime(p) and 0 < x < p { power(x, p - 1) % p == 1 } by {
    power_of_p_changes_nothing(x, p)
    residue_is_coprime(x, p, p)
    divisors.divides_other_factor(p, x, power(x, p - 1) - 1)
  }
}

proof fn power_of_p_changes_nothing(x: Int, p: Int) {
  require is_prime(p), x >= 0
  claim power(x, p) % p == x % p
  decreases x

  if x > 0 {
    power_of_p_changes_nothing(x - 1, p)
    binomial_theorem(x - 1, p)
    middle_terms_vanish(x - 1, p, p)
  }
}

// Pascal's triangle.
spec fn choose(n: Int, k: Int) -> Int {
  claim result >= 0
  claim if 0 <= n <= k { result == Int(n == k) }

  if n <= 0 or k <= 0 { Int(k == 0) } else { choose(n - 1, k - 1) + choose(n - 1, k) }
}

// Adds up the first `count` terms of (1 + x)^n.
spec fn terms(x: Int, n: Int, count: Int) -> Int {
  decreases count

  if count <= 0 {
    0
  } else {
    terms(x, n, count - 1) + choose(n, count - 1) * power(x, count - 1)
  }
}

proof fn binomial_theorem(x: Int, n: Int) {
  require n >= 0
  claim power(x + 1, n) == terms(x, n, n + 1)
  decreases n

  if n > 0 {
    binomial_theorem(x, n - 1)
    next_row(x, n - 1, n)
  }
}

proof fn next_row(x: Int, n: Int, count: Int) {
  require n >= 0, count >= 0
  claim terms(x, n + 1, count + 1) == terms(x, n, count + 1) + x * terms(x, n, count)
  decreases count

  if count > 0 { next_row(x, n, count - 1) }
}

proof fn middle_terms_vanish(x: Int, p: Int, count: Int) {
  require is_prime(p), x >= 0, 1 <= count <= p
  claim terms(x, p, count) >= 0 and terms(x, p, count) % p == 1
  decreases count

  if count > 1 {
    k = count - 1
    middle_terms_vanish(x, p, k)

    // p divides k * choose(p, k), and has no factor in common with k.
    absorption(p, k)
    residue_is_coprime(k, p, p)
    divisors.divides_other_factor(p, k, choose(p, k))
    big.same_remainder(terms(x, p, count), terms(x, p, k), p)
  }
}

proof fn absorption(n: Int, k: Int) {
  require n >= 1, k >= 1
  claim k * choose(n, k) == n * choose(n - 1, k - 1)
  decreases n

  if n > 1 {
    absorption(n - 1, k)
    if k > 1 { absorption(n - 1, k - 1) }
  }
}
