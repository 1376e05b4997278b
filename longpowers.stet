// Long modular powers that check themselves, and roll back when the arithmetic goes wrong.
//
//     task = Task { modulus: mersenne(9941), base: Nat.from_u64(3), squarings: 9941 }
//     var run = Run.new(task)
//     outcome = run.finish()

pub module

part fermat

import big { Nat, bit_size, power }
import bytes { Bytes }
import crc
import parallel
import ./arithmetic/forms { Form }
import ./checking/checksums { checksum, checksum_words }
import ./checking/divisors { has_no_foreign_prime, is_gcd_right }
import ./checking/exponents { Exponent }
import ./checking/faults { Machine }
import ./checking/gerbicz { BinaryCheckpoint, Checker, Checkpoint, Limbs }
import ./checking/logs { ResidueLog, residue_of, residue_text }
import ./checking/pacing { Pace }
import ./checking/powers { raised }
import ./checking/primes { is_prime }

// Asks for base^(2^squarings) modulo `modulus`.
pub data Task { modulus: Nat, base: Nat, squarings: Size }

// Asks for base^exponent modulo `modulus`. It takes a squaring for each bit after the top one.
pub data Power { modulus: Nat, base: Nat, exponent: Nat }

fn Power.task(self) -> Task {
  Task { modulus: @modulus, base: @base, squarings: max(@exponent.bit_length() - 1, 0) }
}

fn checksums_of(task: Task, exponent: Exponent, spacing: Spacing?) -> (u64, u64, u64, u64) {
  (
    checksum(task.squarings, task.modulus),
    checksum(Int(exponent.is_zero), task.base),
    checksum(exponent.rest.count, exponent.rest.number),
    checksum_words(spacing else 0, []),
  )
}

// Returns 2^p - 1.
pub fn mersenne(p: Size) -> Nat {
  claim result.value() == power(2, p) - 1

  riesel(1, p)
}

// Returns k * 2^n + 1.
pub fn proth(k: u64, n: Size) -> Nat {
  require k > 0
  claim result.value() == k * power(2, n) + 1

  Form { k, n, ending: :plus_one }.number()
}

// Returns k * 2^n - 1.
pub fn riesel(k: u64, n: Size) -> Nat {
  require k > 0
  claim result.value() == k * power(2, n) - 1

  Form { k, n, ending: :minus_one }.number()
}

pub type Interval = pacing.Interval
pub type Limits = pacing.Limits
pub type Fault = faults.Fault
pub type Target = faults.Target
pub type Damage = faults.Damage
pub type Spacing = logs.Spacing
pub type LogEntry = logs.LogEntry

// A failed check. The run had `reached` that many squarings, and went back to `returned_to`.
// `caught` has the injected faults that this undid. If it's empty, the fault was a real one.
pub data Rollback {
  reached: Size,
  returned_to: Size,
  interval_before: Size,
  interval_after: Size,
  caught: List<Fault>,
}

// `unnoticed` has the injected faults that struck a stretch which then passed its check, as two
// flips of one bit would.
pub data History {
  checks_passed: Size = 0,
  rollbacks: List<Rollback> = [],
  unnoticed: List<Fault> = [],
}

// Returns the injected faults that were caught, in the order that they struck.
pub fn History.caught(self) -> List<Fault> { @rollbacks.flat_map(rollback => rollback.caught) }

pub data Outcome { value: Nat, history: History }

// What a call of `advance` did. With `finished`, there was nothing left to do.
pub type Step = verified | rolled_back(Rollback) | finished

// A caller may match on every case, so a new one would break their build.
pub type Problem =
  | zero_modulus
  | limits_out_of_order
  | damaged_memory
  | too_many_failures
  | damaged_save
  | different_task

Problem is Shown {
  fn text(self) -> Text {
    match self {
      :zero_modulus => "the modulus is 0"
      :limits_out_of_order => "the limits don't have shortest <= first <= longest"
      :damaged_memory =>
        "the task, the pace, the log or the last verified value was damaged in memory"
      :too_many_failures => "more checks failed in a row than max_failures allows"
      :damaged_save => "the saved run is damaged, or isn't a saved run"
      :different_task => "the saved run has another modulus, base, exponent or number of squarings"
    }
  }
}

// A calculation in progress. Between calls, the only value that it holds is a verified one.
//
// For a Power, `task` has the modulus, the base and the number of squarings, but not the exponent.
pub type Run {
  pub readonly task: Task,
  pub readonly history: History,
  exponent: Exponent,
  task_checksums: (u64, u64, u64, u64),
  checkpoint: Checkpoint,
  residue_log: ResidueLog,
  pace: Pace,
  pace_checksum: u64,
  checker: Checker,
  machine: Machine,
} where checkpoint.done <= task.squarings
  claim @machine.modulus() == @task.modulus.value() and @checker.modulus == @task.modulus
  claim @checkpoint.value.value() < @task.modulus.value() and @pace.limits.is_ordered()
  claim @checker.base.value() == @task.base.value() % @task.modulus.value()
  claim @machine.struck.is_empty() and @exponent.rest.count == @task.squarings
  claim @residue_log.is_complete(@checkpoint.done)
  claim some(@checker) == checker_for(@task.modulus, @task.base)
  claim if @checker.allows(@checkpoint.value) returns is_allowed {
    is_allowed or not is_gcd_right()
  }
  claim every method { @task == old @task and @exponent == old @exponent }
  // No method changes the spacing or an entry, or spoils the log's checksum.
  claim every method {
    @residue_log.spacing == old @residue_log.spacing
      and (old @residue_log.residues).is_prefix_of(@residue_log.residues)
      and (@residue_log.is_intact() or not (old @residue_log).is_intact())
  }
  // No method changes the value, except to one that the check has accepted.
  claim every method {
    @checkpoint == old @checkpoint or any Checker.attempt returned found { found == @checkpoint }
  }

// This is only for claims.
fn checker_for(modulus: Nat, base: Nat) -> Checker? {
  if modulus.is_zero() { none } else { Checker.new(modulus, base) }
}

// Whether the numbers that a run can't work out again still have their checksums. That leaves out
// the logged residues, since no work rests on them, and each step would be slower than the last.
fn Run.is_intact(self) -> Bool {
  @checkpoint.is_intact()
    and checksums_of(@task, @exponent, @residue_log.spacing) == @task_checksums
    and @pace.checksum() == @pace_checksum
}

// Whether this run's value is what the plain calculation gets by going on from an earlier one's.
spec fn Run.follows(self, earlier: Run) -> Bool {
  earlier.done() <= @done() <= @exponent.rest.count
    and @checkpoint.value.value() == raised(
      earlier.checkpoint.value.value(),
      @checker.base.value(),
      @exponent.rest.list()[earlier.done()..@done()],
      @task.modulus.value(),
    )
}

// Whether the run holds the plain calculation's value, undamaged.
spec fn Run.is_right(self) -> Bool {
  m = @task.modulus.value()
  @is_intact()
    and @checker.is_base_intact()
    and m > 0
    and @checkpoint.value.value() == @exponent.value_after(@done(), @task.base.value() % m, m)
}

// Whether each logged residue is the lowest 64 bits of the plain calculation's value at its count.
spec fn Run.is_log_right(self) -> Bool {
  m = @task.modulus.value()
  spacing = @residue_log.spacing else return true
  m > 0 and every at, residue in @residue_log.residues {
    residue == @exponent.value_after((at + 1) * spacing, @task.base.value() % m, m) % (1 << 64)
  }
}

// After d squarings, the right value is the base raised to the exponent's top d + 1 bits.
pub proof fn Run.holds_power(self) {
  claim if @is_right() {
    top = @exponent.value() / power(2, @task.squarings - @done())
    @checkpoint.value.value() == power(@task.base.value(), top) % @task.modulus.value()
  }

  @exponent.gives_power(@done(), @task.base.value(), @task.modulus.value())
}

// So a right log has the lowest 64 bits of such a power at each of its counts.
pub proof fn Run.logs_power(self, at: Size, spacing: Spacing) {
  require @residue_log.spacing == spacing, at < @residue_log.residues.size

  spec count = (at + 1) * spacing

  claim count <= @done()
  claim if @is_log_right() {
    top = @exponent.value() / power(2, @task.squarings - count)
    @residue_log.residues[at] == power(@task.base.value(), top) % @task.modulus.value() % (1 << 64)
  }

  @exponent.gives_power(count, @task.base.value(), @task.modulus.value())
}

// Whether `listed` has just the injected faults that came due since then, each as many times as it
// was injected, and all the others are still waiting.
spec fn Run.lists_faults_since(self, earlier: Run, listed: [Fault]) -> Bool {
  every fault: Fault {
    injected = earlier.machine.waiting.count_of(fault)
    due = if fault.after <= @machine.squarings { injected } else { 0 }
    listed.count_of(fault) == due and @machine.waiting.count_of(fault) == injected - due
  }
}

// Returns how many times the value has been squared since then, whether or not that was kept.
spec fn Run.work_since(self, earlier: Run) -> Int { @machine.squarings - earlier.machine.squarings }

// Counts the wrong answers that the arithmetic has given since the run was made or resumed.
pub spec fn Run.slips(self) -> Int { @machine.slips.count }

// Counts the faults since then: wrong answers from the arithmetic, and injected ones that struck.
spec fn Run.faults_since(self, earlier: Run) -> Int { @machine.faults_since(earlier.machine) }

// Whether this run has done no work, and is waiting for just these faults.
spec fn Run.starts_with(self, inject: [Fault]) -> Bool {
  @machine.squarings == 0 and is_permutation(@machine.waiting, inject)
}

// Whether this run is at its very start, with the right value for that.
spec fn Run.is_new(self, inject: [Fault], spacing: Spacing?) -> Bool {
  @done() == 0
    and @slips() == 0
    and @history == History {}
    and @starts_with(inject)
    and @is_right()
    and @residue_log.spacing == spacing
    and @residue_log.is_intact()
    and @is_log_right()
}

// With a spacing, the run logs a residue at each multiple of it, which `log` returns.
pub fn Run.new(
  task: Task,
  limits: Limits = Limits {},
  inject: [Fault] = [],
  spacing: Spacing? = none,
) -> Run fails Problem {
  claim fails == (task.modulus.is_zero() or not limits.is_ordered())
  claim if succeeds {
    result.task == task
      and result.exponent.value() == power(2, task.squarings)
      and result.is_new(inject, spacing)
  }

  claim if succeeds {
    result.checkpoint.value.value() == task.base.value() % task.modulus.value()
  }

  Run.start(task, Exponent.two_to_the(task.squarings), limits, inject, spacing)
}

pub fn Run.new_power(
  wanted: Power,
  limits: Limits = Limits {},
  inject: [Fault] = [],
  spacing: Spacing? = none,
) -> Run fails Problem {
  claim fails == (wanted.modulus.is_zero() or not limits.is_ordered())
  claim if succeeds { result.power_is(wanted) and result.is_new(inject, spacing) }

  Run.start(wanted.task(), Exponent.of(wanted.exponent), limits, inject, spacing)
}

// Whether this run is working out that power.
spec fn Run.power_is(self, wanted: Power) -> Bool {
  @task.modulus == wanted.modulus
    and @task.base == wanted.base
    and @exponent.value() == wanted.exponent.value()
}

fn Run.start(
  take task: Task,
  take exponent: Exponent,
  limits: Limits,
  inject: [Fault],
  spacing: Spacing?,
) -> Run fails Problem {
  require exponent.rest.count == task.squarings
  claim fails == (task.modulus.is_zero() or not limits.is_ordered())
  claim if succeeds {
    result.task == task and result.exponent == exponent and result.is_new(inject, spacing)
  }

  if task.modulus.is_zero() { fail :zero_modulus }
  if not limits.is_ordered() { fail :limits_out_of_order }

  // These come first, since the rest can take a while.
  task_checksums = checksums_of(task, exponent, spacing)
  pace = Pace.new(limits)
  pace_checksum = pace.checksum()

  (checker, machine) = parallel.both_complete(
    () => Checker.new(task.modulus, task.base),
    () => Machine.new(task.modulus, inject),
  )

  checkpoint = checker.first_checkpoint(exponent)
  Run {
    task_checksums,
    task,
    exponent,
    history: History {},
    checkpoint,
    residue_log: ResidueLog.new(spacing),
    pace,
    pace_checksum,
    checker,
    machine,
  }
}

// Returns how many squarings have been verified.
pub fn Run.done(self) -> Size { @checkpoint.done }

pub fn Run.is_finished(self) -> Bool { @done() == @task.squarings }

// Returns the most squarings that the run will do before its next check.
pub fn Run.interval(self) -> Size { @pace.interval }

// Returns the value after `done()` squarings.
pub fn Run.value(self) -> Nat fails Problem {
  claim if @is_intact() { succeeds and result == @checkpoint.value } else { fails :damaged_memory }

  if not @is_intact() { fail :damaged_memory }
  @checkpoint.value
}

// Returns an entry for each multiple of the spacing up to `done()`, in rising order.
pub fn Run.log(self) -> List<LogEntry> fails Problem {
  claim if @is_intact() and @residue_log.is_intact() { succeeds } else { fails :damaged_memory }
  claim if succeeds and @residue_log.spacing is none { result.is_empty() }

  // Each count is there once, in rising order, and none is skipped.
  claim if succeeds and @residue_log.spacing is some(spacing) {
    result.size == @done() / spacing and every at in 0..result.size {
      result[at].squarings == (at + 1) * spacing
        and result[at].residue == residue_text(@residue_log.residues[at])
    }
  }

  if not @is_intact() or not @residue_log.is_intact() { fail :damaged_memory }

  // An entry that a flipped bit made the run skip would shift all the later ones.
  if not @residue_log.is_complete(@done()) { fail :damaged_memory }
  @residue_log.entries()
}

// Does one stretch of squarings and checks it, and then either keeps it or drops it.
pub fn Run.advance(edit self) -> Step fails Problem {
  claim fails == not (old self).is_intact()
  claim if succeeds { (result is :finished) == (old self).is_finished() }
  claim @task == old @task

  claim if succeeds and result is :verified {
    (old self).done() < @done() <= (old self).done() + (old self).interval()
      and @history.rollbacks == old @history.rollbacks
  }

  claim @machine.is_later_than(old @machine)
  claim if @faults_since(old self) == 0 { @follows(old self) }

  // A stretch without faults never rolls back. So a rollback that lists none had a real one.
  claim if (old self).is_right() and @faults_since(old self) == 0 { @is_right() }
  claim if is_gcd_right()
      and (old self).is_right()
      and succeeds
      and result is :rolled_back(rollback) {
    @faults_since(old self) > 0
      and (not rollback.caught.is_empty() or @slips() > (old self).slips())
  }

  // One fault in a stretch, real or injected, never leaves a wrong value.
  claim if is_gcd_right() and (old self).is_right() and @faults_since(old self) <= 1 {
    @is_right() or (@checker.may_miss(@checkpoint.value) and not is_prime(@task.modulus.value()))
  }

  // However many faults strike, a 0 is only verified if it's right. With a short modulus, no value
  // is that has one of its primes that the base lacks.
  claim if is_gcd_right() and succeeds and result is :verified {
    (m, value) = (@task.modulus.value(), @checkpoint.value.value())
    (value != 0 or @exponent.value_after(@done(), @task.base.value() % m, m) == 0)
      and (bit_size(m) > 8192 or has_no_foreign_prime(value, @task.base.value() % m, m))
  }

  // A new entry is the residue of the value that was just verified, so it's right if that is.
  claim if @residue_log != old @residue_log {
    succeeds
      and result is :verified
      and @residue_log.residues == old @residue_log.residues + [residue_of(@checkpoint.value)]
  }

  claim if (old self).is_log_right() and @is_right() { @is_log_right() }

  // A failed check loses no verified work, never lengthens the interval, and is recorded.
  claim if succeeds and result is :rolled_back(rollback) {
    @checkpoint == old @checkpoint
      and @interval() <= (old self).interval()
      and @history.rollbacks == old @history.rollbacks + [rollback]
  }

  // A rollback says what was lost, and lists just the faults that struck its stretch.
  claim if succeeds and result is :rolled_back(rollback) {
    rollback.returned_to == @done()
      and rollback.reached == @done() + @work_since(old self)
      and rollback.interval_before == (old self).interval()
      and rollback.interval_after == @interval()
      and @lists_faults_since(old self, rollback.caught)
      and @history.unnoticed == old @history.unnoticed
      and @history.checks_passed == old @history.checks_passed
  }

  // Faults in a stretch that passed are listed too, but not as caught.
  claim if succeeds and result is :verified {
    @done() == (old self).done() + @work_since(old self)
      and (old @history.unnoticed).is_prefix_of(@history.unnoticed)
      and @lists_faults_since(old self, @history.unnoticed[(old @history.unnoticed).size..])
      and @history.checks_passed == old @history.checks_passed + 1
  }

  claim if fails or result is :finished { identical(self, old self) }

  if not @is_intact() { fail :damaged_memory }
  if @is_finished() { return :finished }
  @restore_damaged_parts()

  // A stretch stops at the next entry, since the check only vouches for its end. A value on the way
  // could be wrong and still have the right square.
  var stretch = @pace.next_stretch(@task.squarings - @done())
  if @residue_log.squarings_to_entry(@done()) is some(most) { stretch = stretch.cut_to(most) }
  verdict = @checker.attempt(edit @machine, @exponent, @checkpoint, stretch)
  struck = @machine.take_struck()

  // The pace is about to get a new checksum, which would hide damage from during the stretch.
  if @pace.checksum() != @pace_checksum { fail :damaged_memory }
  end = verdict else return :rolled_back(@roll_back(stretch.length(), struck))

  proof powers.raisings_add_up(
    @checker.base.value(),
    @checker.base.value(),
    @exponent.rest.list(),
    0,
    @done(),
    end.done,
    @task.modulus.value(),
  )
  proof @checker.misses_nothing_of_a_prime(end.value)
  proof if @residue_log.spacing is some(spacing) {
    logs.passes_no_multiple(@done(), end.done, spacing)
  }

  @residue_log.record(end.done, end.value)
  @checkpoint = end
  @pace.record_pass(stretch.length())
  @pace_checksum = @pace.checksum()
  @history.checks_passed += 1
  @history.unnoticed.append(struck)
  :verified
}

// Works out again whatever came from the task and has lost its checksum. Damage that comes after
// this fails the stretch's check, and is put right before the retry.
fn Run.restore_damaged_parts(edit self) {
  if not @machine.is_intact() { @machine.rebuild(@task.modulus) }
  if not @checker.is_intact() { @checker = Checker.new(@task.modulus, @task.base) }
}

// The checkpoint was never changed, so there's no value to restore.
fn Run.roll_back(edit self, length: Size, take caught: List<Fault>) -> Rollback {
  // Factors that were damaged while they were being found have their checksums, and may fail every
  // check. Finding them can take a long gcd, so that's only suspected once a retry has failed too.
  if caught.is_empty() and @history.rollbacks.last()?.returned_to == @done() {
    @checker = Checker.new(@task.modulus, @task.base)
  }

  interval_before = @interval()
  @pace.record_failure(length)
  @pace_checksum = @pace.checksum()
  rollback = Rollback {
    reached: @done() + length,
    returned_to: @done(),
    interval_before,
    interval_after: @interval(),
    caught,
  }

  @history.rollbacks.push(rollback)
  rollback
}

// Advances to the last squaring. If more than `max_failures` checks fail in a row, the machine is
// taken to be broken and the call fails, but the run can still be saved or continued.
pub fn Run.finish(edit self, max_failures: Size? = 100) -> Outcome fails Problem {
  claim if succeeds {
    @done() == @task.squarings and result.value == @checkpoint.value
  }

  claim if succeeds { @is_intact() and result.history == @history }
  claim @done() >= (old self).done() and @task == old @task
  claim if @faults_since(old self) == 0 { @follows(old self) }

  claim (old @history.rollbacks).is_prefix_of(@history.rollbacks)
  claim @machine.is_later_than(old @machine)

  // Without faults, it ends with the plain answer and never rolls back.
  claim if (old self).is_right() and @faults_since(old self) == 0 { @is_right() }
  claim if is_gcd_right() and (old self).is_right() and @faults_since(old self) == 0 {
    succeeds and @history.rollbacks == old @history.rollbacks
  }

  claim if (old self).is_right() and (old self).is_log_right() and @faults_since(old self) == 0 {
    @is_log_right()
  }

  var failures = 0
  loop {
    spec before = self
    step = @advance()
    proof powers.raisings_add_up(
      (old @checkpoint).value.value(),
      @checker.base.value(),
      @exponent.rest.list(),
      (old self).done(),
      before.done(),
      @done(),
      @task.modulus.value(),
    )
    match step {
      :verified => failures = 0
      :rolled_back(_) => failures += 1
      :finished => return Outcome { value: @value(), history: @history }
    }

    if max_failures is some(most) and failures > most { fail :too_many_failures }
  }
}

// A saved run is these bytes, and then their CRC-64. It holds no Nat, since that would be written
// in decimal, which takes far longer than the rest of a save.
data Saved {
  task: BinaryTask,
  checkpoint: BinaryCheckpoint,
  pace: Pace,
  history: History,
  residue_log: ResidueLog = ResidueLog.new(none),
}

Saved is Bytes {
  is_saved = true
  version = 2

  fn upgrade(take old: SavedV1) -> Saved {
    Saved {
      task: BinaryTask.new(old.task, Exponent.two_to_the(old.task.squarings)),
      checkpoint: old.checkpoint.to_binary(),
      pace: old.pace,
      history: old.history,
    }
  }
}

// What earlier releases saved.
data SavedV1 { task: Task, checkpoint: Checkpoint, pace: Pace, history: History }

SavedV1 is Bytes

// The exponent is 2^squarings + lower_bits, unless it's zero.
data BinaryTask {
  modulus: Limbs,
  base: Limbs,
  squarings: Size,
  lower_bits: Limbs,
  is_exponent_zero: Bool,
}

fn BinaryTask.new(task: Task, exponent: Exponent) -> BinaryTask {
  // This isn't required, since `save` has to report a count that was damaged in memory.
  spec counts_agree = exponent.rest.count == task.squarings

  claim if counts_agree { result.is_for(task.modulus, task.base, exponent.value()) }
  claim every other: BinaryTask {
    if counts_agree and other.is_for(task.modulus, task.base, exponent.value()) { other == result }
  } by {
    exponent.has_one_split(other.squarings, Nat { limbs: other.lower_bits })
    exponent.rest.number.equals_by_value(Nat { limbs: other.lower_bits })
  }

  BinaryTask {
    modulus: task.modulus.limbs,
    base: task.base.limbs,
    squarings: task.squarings,
    lower_bits: exponent.rest.number.limbs,
    is_exponent_zero: exponent.is_zero,
  }
}

// Whether a save with this task is one of base^exponent modulo the modulus.
spec fn BinaryTask.is_for(self, modulus: Nat, base: Nat, exponent: Int) -> Bool {
  lower_bits = Nat { limbs: @lower_bits }.value()
  @modulus == modulus.limbs
    and @base == base.limbs
    and if @is_exponent_zero {
      exponent == 0 and @squarings == 0 and lower_bits == 0
    } else {
      lower_bits < power(2, @squarings) and exponent == power(2, @squarings) + lower_bits
    }
}

// Whether these are the bytes of that saved run, CRC and all.
spec fn is_save_of(input: [u8], saved: Saved) -> Bool {
  end = input.size - 8
  end >= 0
    and bytes.spells(input[..end], saved)
    and input.le64(end) == crc.crc64_of(0, input[..end])
}

// Whether a run could have saved this.
spec fn Saved.is_sound(self) -> Bool {
  @checkpoint.restored().is_intact()
    and @checkpoint.done <= @task.squarings
    and @checkpoint.restored().value.value() < Nat { limbs: @task.modulus }.value()
    and @pace.limits.is_ordered()
    and @residue_log.is_intact()
    and @residue_log.is_complete(@checkpoint.done)
}

// Whether the check allows its value. Earlier releases could verify and save one that it doesn't.
fn Saved.is_possible(self) -> Bool {
  checker = checker_for(Nat { limbs: @task.modulus }, Nat { limbs: @task.base }) else return false
  checker.allows(@checkpoint.restored().value)
}

pub proof fn Run.saves_a_possible_value(self) {
  claim if is_gcd_right() and @state().is_possible() returns is_possible { is_possible } by {
    state = @state()
    prove state.checkpoint.restored().value == @checkpoint.value
  }
}

fn Run.state(self) -> Saved {
  claim result.task.is_for(@task.modulus, @task.base, @exponent.value())

  Saved {
    task: BinaryTask.new(@task, @exponent),
    checkpoint: @checkpoint.to_binary(),
    pace: @pace,
    history: @history,
    residue_log: @residue_log,
  }
}

// Returns bytes that `resume` can go on from: the last verified value, the pace, the history and
// the log.
pub fn Run.save(self) -> List<u8> fails Problem {
  claim if @is_intact() and @residue_log.is_intact() {
    succeeds and is_save_of(result, @state())
  } else {
    fails :damaged_memory
  }

  var out = bytes.encode(@state())
  out.put_le64(crc.crc64(0, out))

  // Reading it back catches damage from before the CRC was taken.
  if read_saved(out) != @state() or not @is_intact() { fail :damaged_memory }
  out
}

// Continues a saved run, with the limits and the spacing that it had. The count that times the
// faults in `inject` starts again from 0.
pub fn Run.resume(task: Task, saved: [u8], inject: [Fault] = []) -> Run fails Problem {
  // Whatever the bytes are, a run only starts from what they hold, with both checksums right.
  claim if succeeds {
    result.task == task
      and result.exponent.value() == power(2, task.squarings)
      and read_saved(saved) == result.state()
      and result.is_intact()
  }

  claim if succeeds {
    result.starts_with(inject) and result.checker.is_base_intact()
  }

  // What `save` returns is resumed exactly as it was, and only for its own task.
  claim every state: Saved {
    if is_save_of(saved, state) and state.is_sound() {
      if state.task.is_for(task.modulus, task.base, power(2, task.squarings)) {
        if state.is_possible() { succeeds and result.state() == state } else { fails :damaged_save }
      } else {
        fails :different_task
      }
    }
  }

  Run.restart(task, Exponent.two_to_the(task.squarings), saved, inject)
}

// Continues a saved power, as `resume` does a Task.
pub fn Run.resume_power(wanted: Power, saved: [u8], inject: [Fault] = []) -> Run fails Problem {
  claim if succeeds {
    result.power_is(wanted) and read_saved(saved) == result.state() and result.is_intact()
  }

  claim if succeeds {
    result.starts_with(inject) and result.checker.is_base_intact()
  }

  claim every state: Saved {
    if is_save_of(saved, state) and state.is_sound() {
      if state.task.is_for(wanted.modulus, wanted.base, wanted.exponent.value()) {
        if state.is_possible() { succeeds and result.state() == state } else { fails :damaged_save }
      } else {
        fails :different_task
      }
    }
  }

  Run.restart(wanted.task(), Exponent.of(wanted.exponent), saved, inject)
}

fn Run.restart(task: Task, exponent: Exponent, saved: [u8], inject: [Fault]) -> Run fails Problem {
  require exponent.rest.count == task.squarings
  claim if succeeds {
    result.task == task
      and result.exponent == exponent
      and read_saved(saved) == result.state()
      and result.is_intact()
      and result.starts_with(inject)
      and result.checker.is_base_intact()
  }

  claim every state: Saved {
    if is_save_of(saved, state) and state.is_sound() {
      if state.task.is_for(task.modulus, task.base, exponent.value()) {
        if state.is_possible() { succeeds and result.state() == state } else { fails :damaged_save }
      } else {
        fails :different_task
      }
    }
  }

  found = read_saved(saved) else fail :damaged_save
  if found.task != BinaryTask.new(task, exponent) { fail :different_task }

  pace_checksum = found.pace.checksum()
  var run = Run.start(task, exponent, found.pace.limits, inject, found.residue_log.spacing)
  checkpoint = found.checkpoint.restored()
  if not run.checker.allows(checkpoint.value) { fail :damaged_save }

  run.checkpoint = checkpoint
  run.residue_log = found.residue_log
  run.pace = found.pace
  run.pace_checksum = pace_checksum
  run.history = found.history
  run
}

fn read_saved(input: [u8]) -> Saved? {
  claim if result is some(found) {
    found.is_sound()
      and input.size >= 8
      and bytes.try_decode<Saved>(input[..input.size - 8]) == found
      and input.le64(input.size - 8) == crc.crc64_of(0, input[..input.size - 8])
  }

  claim every state: Saved {
    if is_save_of(input, state) {
      result == if state.is_sound() { some(state) } else { none }
    }
  }

  end = input.size - 8
  if try input.le64(end) != crc.crc64(0, input[..end]) { return none }
  saved = try bytes.try_decode<Saved>(input[..end])
  checkpoint = saved.checkpoint.restored()
  is_sound = checkpoint.is_intact()
    and checkpoint.done <= saved.task.squarings
    and checkpoint.value.compare(Nat { limbs: saved.task.modulus }) < 0
    and saved.pace.limits.is_ordered()
    and saved.residue_log.is_intact()
    and saved.residue_log.is_complete(checkpoint.done)

  if is_sound { saved } else { none }
}
