// Turns calendar days into ages, so that units of any vintage can be compared.
import time { DayNumber }
import ./outages { Complaint }

// Days since a unit's service date, which is age 0. The limit is the span of the calendar.
pub type Age = Int where 0 <= it <= 3_652_425

// What's known about one unit: it was on record at the ages `start..end`, and failed at these.
pub data History { start: Age, end: Age, failures: List<Age> }
  where start < end, every age in failures { start <= age < end }

pub fn History.days(self) -> Age { @end - @start }

// The failures in this many days, up to and including the last one on record.
pub fn History.failures_in_last(self, days: Age) -> Int {
  @failures.count(age => age >= @end - days)
}

// One unit's time on record, which is from `first` through `last`.
pub data Service { began: DayNumber, first: DayNumber, last: DayNumber, is_replacement: Bool }
  where began <= first <= last

// A request on a replacement's first day is never about it, even if the old unit had already gone.
pub fn Service.is_about(self, day: DayNumber) -> Bool {
  @began <= day <= @last and not (@is_replacement and day == @began)
}

// Whether a request on this day is about this unit, and is on record.
pub fn Service.owns(self, day: DayNumber) -> Bool { @is_about(day) and @first <= day }

// Whether a request on this day repeats an earlier complaint about this unit.
pub spec fn Service.repeats(self, day: Int, complaints: [Complaint], merge_days: Int) -> Bool {
  any earlier in complaints {
    @is_about(earlier.reported) and earlier.reported < day <= earlier.until + merge_days
  }
}

// Picks this unit's complaints out of all those about its asset, and merges them into failures.
// It merges before it cuts at `first`, so an outage that's under way then isn't taken for new ones.
pub fn Service.history(self, complaints: [Complaint], merge_days: Size) -> History {
  // Every day on record is in the history, however long ago the last repair was.
  claim result.start == @first - @began and result.end == @last - @began + 1

  // Each failure was reported at that age, counting from this unit's own service date.
  claim every age in result.failures {
    complaints.any(complaint => complaint.reported == @began + age)
  }

  // The failures are all of this unit's outages that began on record, and no other unit's.
  claim result.failures.map(age => @began + age)
    == outages.failure_days(
      complaints.filter(complaint => @is_about(complaint.reported)),
      merge_days,
    ).filter(day => day >= @first)

  // No outage of this unit's is missed.
  claim every complaint in complaints {
    if @owns(complaint.reported) and not @repeats(complaint.reported, complaints, merge_days) {
      result.failures.has(complaint.reported - @began)
    }
  }

  claim every next in 1..result.failures.size { result.failures[next - 1] < result.failures[next] }

  // A replacement isn't blamed for the breakdown that led to it.
  claim if @is_replacement {
    every age in result.failures { age > 0 }
  }

  own = complaints.filter(complaint => @is_about(complaint.reported))
  on_record = outages.failure_days(own, merge_days).filter(day => day >= @first)
  History {
    start: @first - @began,
    end: @last - @began + 1,
    failures: on_record.map(day => day - @began),
  }
}

// The days on record after this unit was last known to be out of order.
pub fn Service.quiet_days(self, complaints: [Complaint]) -> Age {
  claim every day: Int {
    (@last - result < day <= @last)
      == (@first <= day <= @last and every complaint in complaints {
        if @is_about(complaint.reported) { complaint.until < day }
      })
  }

  var out_until = @first - 1
  for complaint in complaints {
    if @is_about(complaint.reported) { out_until = max(out_until, complaint.until) }
  }

  // A fix may come after the last day on record.
  @last - min(out_until, @last)
}

// The most days by which a request on record follows the first request of its outage, which may be
// from before the records start.
pub fn Service.longest_run(self, complaints: [Complaint], merge_days: Size) -> Int {
  own = complaints.filter(complaint => @is_about(complaint.reported))
  starts = outages.failure_days(own, merge_days)
  var longest = 0
  for complaint in own {
    if not @owns(complaint.reported) { continue }
    began = starts[starts.partition_point(day => day <= complaint.reported) - 1]
    longest = max(longest, complaint.reported - began)
  }

  longest
}
