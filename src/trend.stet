// The Laplace test. At a steady rate, failures fall evenly over a unit's time on record, so their
// average age is near its middle. The test asks if the average is too late or too early for luck.
import ./history { History }

pub type Verdict = deteriorating | no_trend | improving

pub type Confidence = Int where it == 90 or it == 95 or it == 99, "must be 90, 95 or 99"

// With fewer than three failures, the test's normal approximation doesn't hold.
pub type MinFailures = Int where it >= 3

pub data Standard { min_failures: MinFailures, confidence: Confidence }

// The two-sided critical value of the normal distribution, in thousandths.
table critical_score(confidence: Confidence) -> Int {
  90   => 1645
  95   => 1960
  else => 2576
}

// Adds up how far past the middle of the record each failure is, in half days. A failure is placed
// at noon. The record runs through the quiet time after the last repair, which moves its middle.
fn lateness(history: History) -> Int {
  2 * history.failures.sum() + history.failures.size * (1 - history.start - history.end)
}

// The test's score is lateness * sqrt(3 / failures) / days. Squaring it keeps the verdict exact.
fn is_beyond_luck(lateness: i128, failures: i128, days: i128, critical: i128) -> Bool {
  3_000_000 * lateness * lateness > critical * critical * failures * days * days
}

// Returns none if there are too few failures to judge by.
pub fn verdict(history: History, standard: Standard) -> Verdict? {
  claim (result is none) == (history.failures.size < standard.min_failures)

  if history.failures.size < standard.min_failures { return none }
  late = lateness(history)
  critical = critical_score(standard.confidence)
  if not is_beyond_luck(late, history.failures.size, history.days(), critical) { return :no_trend }
  if late > 0 { :deteriorating } else { :improving }
}

// The two-sided p-value: how often a steady rate would give failures as lopsided as these.
pub fn p_value(history: History) -> F64 {
  require not history.failures.is_empty()

  score = F64(lateness(history)) * (3.0 / F64(history.failures.size)).sqrt() / F64(history.days())
  (score.abs() / F64(2).sqrt()).erfc()
}

// More quiet time since the last repair never gets a unit called deteriorating.
pub proof fn quiet_time_never_accuses(before: History, after: History, standard: Standard) {
  require after.start == before.start, after.failures == before.failures, after.end >= before.end

  claim if verdict(after, standard) is some(:deteriorating) {
    verdict(before, standard) is some(:deteriorating)
  }

  if lateness(after) > 0 {
    critical = critical_score(standard.confidence)
    stronger_evidence(
      lateness(after),
      lateness(before),
      after.days(),
      before.days(),
      critical * critical * before.failures.size,
    )
  }
}

proof fn stronger_evidence(late: Int, later: Int, days: Int, fewer_days: Int, scale: Int) {
  require 0 < late <= later, 0 < fewer_days <= days, scale >= 0

  claim late * late <= later * later
  claim scale * fewer_days * fewer_days <= scale * days * days
}

// Nor is a unit called deteriorating if it has been quiet for the later half of its record.
pub proof fn long_quiet_clears(history: History, standard: Standard) {
  require every age in history.failures { 2 * age < history.start + history.end }

  claim verdict(history, standard) is not some(:deteriorating)

  early_sum(history.failures, history.start + history.end)
}

proof fn early_sum(ages: [history.Age], limit: Int) {
  require every age in ages { 2 * age < limit }

  claim 2 * ages.sum() <= ages.size * (limit - 1)

  if ages.size > 0 { early_sum(ages[..ages.size - 1], limit) }
}

// A unit that's called improving stays so for as long as it's quiet.
pub proof fn quiet_time_keeps_improving(before: History, after: History, standard: Standard) {
  require after.start == before.start, after.failures == before.failures, after.end >= before.end

  claim if verdict(before, standard) is some(:improving) {
    verdict(after, standard) is some(:improving)
  }

  if verdict(before, standard) is some(:improving) {
    count = before.failures.size
    critical = critical_score(standard.confidence)
    prove -lateness(before) <= count * before.days()
    prove -lateness(after) == -lateness(before) + count * (after.days() - before.days())
    prove -lateness(after) * before.days() >= -lateness(before) * after.days()
    larger_score(
      -lateness(before),
      -lateness(after),
      before.days(),
      after.days(),
      critical * critical * count,
    )
  }
}

proof fn larger_score(early: Int, earlier: Int, days: Int, more_days: Int, scale: Int) {
  require early > 0, days > 0, more_days > 0, earlier * days >= early * more_days
  require 3_000_000 * early * early > scale * days * days

  claim 3_000_000 * earlier * earlier > scale * more_days * more_days

  prove (earlier * days) * (earlier * days) >= (early * more_days) * (early * more_days)
  prove 3_000_000 * early * early * more_days * more_days
    > scale * days * days * more_days * more_days
}
