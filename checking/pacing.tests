import ../plain { Flip }

test "without faults, the interval doubles up to the longest" {
  var pace = Pace.new(Limits { first: 100, longest: 1000 })
  for wanted in [200, 400, 800, 1000, 1000] {
    pace.record_pass(pace.interval)
    expect pace.interval == wanted
  }
}

test "failures shorten the interval down to the shortest" {
  var pace = Pace.new(Limits { shortest: 16, first: 1000 })
  for wanted in [159, 79, 39, 19, 16, 16] {
    pace.record_failure(pace.interval)
    expect pace.interval == wanted
  }
}

// Paces a run on a machine that has a fault every `gap` squarings, and returns the longest
// interval that was used between the last two faults.
fn settle(edit pace: Pace, gap: Int) -> Int {
  var longest = 0
  for _ in 0..30 {
    longest = 0
    var worked = pace.interval
    while worked < gap {
      pace.record_pass(pace.interval)
      worked += pace.interval
      longest = max(longest, pace.interval)
    }

    pace.record_failure(pace.interval)
  }

  longest
}

test "the interval follows the fault rate, both down and up" {
  var pace = Pace.new(Limits {})
  for (gap, cheapest) in [(250_000, 10_000), (2000, 400), (16_000_000, 160_000)] {
    expect cheapest * 9 / 10 <= settle(edit pace, gap) <= cheapest * 11 / 10
  }
}

test "a long quiet spell outweighs old faults" {
  var pace = Pace.new(Limits { longest: 20_000 })
  for _ in 0..10 { pace.record_failure(pace.interval) }
  for _ in 0..500 { pace.record_pass(pace.interval) }
  expect pace.interval == 20_000
}

test "stretches add up to exactly what remains" {
  pace = Pace.new(Limits { shortest: 1, first: each(1, 17, 1000) })
  for total in 1..300 {
    var remaining = total
    while remaining > 0 { remaining -= pace.next_stretch(remaining).length() }
    expect remaining == 0
  }
}

expect Pace.new(Limits {}).next_stretch(1_000_000) == Stretch { block: 200, blocks: 50 }

test "a stretch is only reshaped if it's too long" {
  stretch = Stretch { block: 200, blocks: 100 }
  expect stretch.cut_to(each(20_000, 20_001)) == stretch
  expect stretch.cut_to(10_000) == Stretch { block: 400, blocks: 25 }
}

test "a stop 10,000 squarings away or so takes two stretches at most, and few blocks" {
  long = Stretch { block: 2000, blocks: 500 }
  for stop in 10_000..60_000 {
    first = long.cut_to(stop)
    expect 400 * first.blocks <= stop
    left = stop - first.length()
    expect left == 0 or long.cut_to(left) == Stretch { block: left, blocks: 1 }
  }
}

// Damages the longest interval as faulty memory would, for the tests of whole runs.
pub fn damage_longest(edit pace: Pace, bit: Size) { pace.limits.longest ^= 1 << bit }

// Returns a copy for each number in a pace, with one bit flipped in it, if its type allows that.
pub fn with_each_flip(good: Pace, flip: Flip) -> List<Pace> {
  Pace { limits, interval, quiet, usual_gap } = good
  var copies: List<Pace> = [
    Pace { ..good, limits: Limits { ..limits, first: flip.of_size(limits.first) } },
    Pace { ..good, quiet: flip.of_size(quiet) },
    Pace { ..good, usual_gap: usual_gap.map(gap => flip.of_size(gap)) else 0 },
  ]

  if usual_gap is not none { copies.push(Pace { ..good, usual_gap: none }) }
  (shortest, longest) = (flip.of_size(limits.shortest), flip.of_size(limits.longest))
  if shortest <= interval {
    copies.push(Pace { ..good, limits: Limits { ..limits, shortest } })
  }

  if longest >= interval {
    copies.push(Pace { ..good, limits: Limits { ..limits, longest } })
  }

  other = flip.of_size(interval)
  if limits.shortest <= other <= limits.longest { copies.push(Pace { ..good, interval: other }) }
  copies
}
