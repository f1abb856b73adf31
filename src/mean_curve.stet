// The average cumulative repair curve, by Nelson's estimator: each failure adds one over the number
// of units that were on record at its age. So a young unit doesn't dilute the ages it hasn't
// reached.
import ./history { Age, History }

// One year of age.
pub data Point {
  year: Int,      // The age in whole years.
  units: Int,     // How many were on record for some of the year.
  failures: Int,  // How many there were in the year.
  total: F64,     // The average unit's failures by the end of the year.
}

// The ages `start..end`, at which no unit was on record.
pub data Gap { start: Age, end: Age }

// The histories' starts and ends, each in order.
type Coverage { starts: List<Age>, ends: List<Age> }

fn Coverage.new(histories: [History]) -> Coverage {
  Coverage {
    starts: histories.map(history => history.start).sorted(),
    ends: histories.map(history => history.end).sorted(),
  }
}

// How many units were on record at some age in `from..to`.
fn Coverage.units(self, from: Int, to: Int) -> Int {
  @starts.partition_point(start => start < to) - @ends.partition_point(end => end <= from)
}

// A failure is shared among just the units that were on record at its age.
pub proof fn counts_units_on_record(histories: [History], from: Int, to: Int) {
  require from < to

  claim Coverage(histories).units(from, to)
    == histories.count(history => history.start < to and from < history.end)

  coverage = Coverage(histories)
  prove coverage.starts.partition_point(start => start < to)
    == coverage.starts.count(start => start < to)
  prove coverage.ends.partition_point(end => end <= from) == coverage.ends.count(end => end <= from)
  starts = histories.map(history => history.start)
  ends = histories.map(history => history.end)
  prove is_permutation(coverage.starts, starts) and is_permutation(coverage.ends, ends)
  prove coverage.starts.count(start => start < to) == starts.count(start => start < to)
  prove coverage.ends.count(end => end <= from) == ends.count(end => end <= from)
  prove starts.count(start => start < to) == histories.count(history => history.start < to)
  prove ends.count(end => end <= from) == histories.count(history => history.end <= from)
  ended_after_starting(histories, from, to)
}

// A unit that has left the record by `from` had joined it by `to`.
proof fn ended_after_starting(histories: [History], from: Int, to: Int) {
  require from < to

  claim histories.count(history => history.start < to and from < history.end)
    == histories.count(history => history.start < to)
      - histories.count(history => history.end <= from)

  if histories.size > 0 {
    ended_after_starting(histories[..histories.size - 1], from, to)
  }
}

// The age in days at which a unit is this many years old, with a leap day in every four.
fn birthday(years: Int) -> Int { years * 1461 / 4 }

// Returns a point for each year of age in which some unit was on record.
pub fn points(histories: [History]) -> List<Point> {
  claim every point in result {
    point.units > 0
      and point.units == histories.count(history => {
        history.start < birthday(point.year + 1) and birthday(point.year) < history.end
      })
  }

  coverage = Coverage(histories)
  oldest = coverage.ends.last() else return []
  ages = histories.flat_map(history => history.failures).sorted()

  var curve = List<Point>(), total = 0.0, year = 0
  while birthday(year) < oldest {
    start = birthday(year)
    end = birthday(year + 1)
    in_year = ages[ages.partition_point(age => age < start)..ages.partition_point(age => age < end)]
    for age in in_year { total += 1.0 / F64(coverage.units(age, age + 1)) }
    units = coverage.units(start, end)
    proof counts_units_on_record(histories, start, end)
    if units > 0 {
      curve.push(Point { year, units, failures: in_year.size, total })
    }

    year += 1
  }

  curve
}

// The curve can't count the failures at these ages, so it's too low from there on.
pub fn gaps(histories: [History]) -> List<Gap> {
  var found = List<Gap>(), covered: Age = 0
  for history in histories.sorted_by(each => each.start) {
    if history.start > covered { found.push(Gap { start: covered, end: history.start }) }
    covered = max(covered, history.end)
  }

  found
}
