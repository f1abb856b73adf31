// The average cumulative repair curve, by Nelson's estimator: each failure adds one over the number
// of units that were on record at its age. So a young unit doesn't dilute the ages it hasn't
// reached.
import ./history { Age, History }

// One year of age.
pub data Point {
  year: Int,      // The age in whole years.
  units: Int,     // How many were on record for some of the year.
  failures: Int,  // How many there were in the year.
  total: F64,     // The average unit's failures by the end of the year.
}

// The ages `start..end`, at which no unit was on record.
pub data Gap { start: Age, end: Age }

// The histories' starts and ends, each in order.
type Coverage { starts: List<Age>, ends: List<Age> }

// How many units were on record at some age in `from..to`.
fn Coverage.units(self, from: Int, to: Int) -> Int {
  @starts.partition_point(start => start < to) - @ends.partition_point(end => end <= from)
}

// The age in days at which a unit is this many years old, with a leap day in every four.
fn birthday(years: Int) -> Int { years * 1461 / 4 }

// Returns a point for each year of age in which some unit was on record.
pub fn points(histories: [History]) -> List<Point> {
  coverage = Coverage {
    starts: histories.map(history => history.start).sorted(),
    ends: histories.map(history => history.end).sorted(),
  }

  oldest = coverage.ends.last() else return []
  ages = histories.flat_map(history => history.failures).sorted()

  var curve = List<Point>(), total = 0.0, year = 0
  while birthday(year) < oldest {
    start = birthday(year)
    end = birthday(year + 1)
    in_year = ages[ages.partition_point(age => age < start)..ages.partition_point(age => age < end)]
    for age in in_year { total += 1.0 / F64(coverage.units(age, age + 1)) }
    units = coverage.units(start, end)
    if units > 0 {
      curve.push(Point { year, units, failures: in_year.size, total })
    }

    year += 1
  }

  curve
}

// The curve can't count the failures at these ages, so it's too low from there on.
pub fn gaps(histories: [History]) -> List<Gap> {
  var found = List<Gap>(), covered: Age = 0
  for history in histories.sorted_by(each => each.start) {
    if history.start > covered { found.push(Gap { start: covered, end: history.start }) }
    covered = max(covered, history.end)
  }

  found
}
