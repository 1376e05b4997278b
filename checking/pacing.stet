// Decides how many squarings to do before the next check.

import bytes { Bytes }
import ./checksums { mix_ints }

// A check can't come more often than after every squaring.
pub type Interval = Size where it >= 1

// The bounds on the checking interval, in squarings, and where it starts.
pub data Limits { shortest: Interval = 16, first: Interval = 10_000, longest: Interval = 1_000_000 }

pub fn Limits.is_ordered(self) -> Bool { @shortest <= @first <= @longest }

// `quiet` counts the squarings verified since the last failed check, and `usual_gap` is a moving
// average of the squarings between failures. It's none until there has been one.
pub type Pace {
  pub readonly limits: Limits,
  pub readonly interval: Interval,
  quiet: Size,
  usual_gap: Size?,
} where limits.shortest <= interval <= limits.longest

pub Pace is Bytes

pub fn Pace.new(limits: Limits) -> Pace {
  require limits.is_ordered()
  claim result.limits == limits and result.interval == limits.first

  Pace { limits, interval: limits.first, quiet: 0, usual_gap: none }
}

pub fn Pace.checksum(self) -> u64 {
  Pace { limits, interval, quiet, usual_gap } = self
  Limits { shortest, first, longest } = limits
  mix_ints(0, [shortest, first, longest, interval, quiet, usual_gap else -1])
}

// Records that a stretch of `length` squarings passed its check. The interval at most doubles, and
// once there has been a failure, it only grows as far as the fault rate allows.
pub fn Pace.record_pass(edit self, length: Interval) {
  claim old @interval <= @interval <= 2 * old @interval
  claim @limits == old @limits

  @quiet += length
  var wanted = 2 * @interval
  if @usual_gap is some(gap) { wanted = min(wanted, cheapest_interval(max(gap, @quiet))) }
  @interval = wanted.clamp(@interval, @limits.longest)
}

// Records that a stretch of `length` squarings failed its check. The interval is at least halved,
// down to the shortest.
pub fn Pace.record_failure(edit self, length: Interval) {
  claim @interval <= old @interval
  claim @interval <= old @interval / 2 or @interval == @limits.shortest
  claim @limits == old @limits

  latest = @quiet + length / 2  // On average, the fault was halfway through the stretch.
  gap = if @usual_gap is some(usual) { (3 * usual + latest) / 4 } else { latest }
  @usual_gap = gap
  @quiet = 0
  @interval = max(min(@interval / 2, cheapest_interval(gap)), @limits.shortest)
}

// With a fault every `gap` squarings, an interval of n loses n / gap of the time to rollbacks, and
// about 8 / sqrt(n) to checks. The sum is least at n = (4 * gap)^(2/3).
fn cheapest_interval(gap: Size) -> Int {
  root = (4.0 * F64(gap)).cbrt()
  (root * root).round().to_int() else panic("the root of a size fits in an Int")
}

// The squarings between two checks, as equal blocks. Each block ends with one multiplication into
// the running product, and the check costs two more blocks of squarings.
pub data Stretch { block: Interval, blocks: Interval }

pub fn Stretch.length(self) -> Int { @block * @blocks }

// Returns the next stretch. One that can't end exactly at the last squaring stops short of it, and
// leaves the rest to shorter stretches, which are checked like any other.
pub fn Pace.next_stretch(self, remaining: Interval) -> Stretch {
  claim result.length() <= min(@interval, remaining) < 2 * result.length()

  most = min(@interval, remaining)

  // A multiplication costs several squarings, so blocks are longer than they are many.
  blocks = max(most.isqrt() / 2, 1)
  Stretch { block: most / blocks, blocks }
}

// Returns a stretch of at most that many squarings, for a run that has to stop there.
//
// Such stops may be frequent, and the end of a block costs up to 30 squarings when those are shared
// between cores. So there are half as many blocks as usual, which also leaves less over.
pub fn Stretch.cut_to(self, most: Interval) -> Stretch {
  claim result.length() <= min(@length(), most) < 2 * result.length()

  if @length() <= most { return self }
  blocks = max(most.isqrt() / 4, 1)
  Stretch { block: most / blocks, blocks }
}
