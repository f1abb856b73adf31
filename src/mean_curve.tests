fn record(failures: List<Age>, start: Age, end: Age) -> History { History { start, end, failures } }

test "a failure is shared among just the units on record at its age" {
  histories = [record([100, 400, 800], 0, 1000), record([100], 0, 400), record([], 700, 900)]
  expect points(histories) == [
    Point { year: 0, units: 2, failures: 2, total: 1.0 },
    Point { year: 1, units: 3, failures: 1, total: 2.0 },
    Point { year: 2, units: 2, failures: 1, total: 2.5 },
  ]
  expect gaps(histories) == []
}

test "ages with no unit on record are gaps, and not years without failures" {
  histories = [record([7400], 7305, 7500), record([], 50, 100)]
  expect points(histories).map(point => point.year) == [0, 20]
  expect gaps(histories) == [Gap { start: 0, end: 50 }, Gap { start: 100, end: 7305 }]
}

// Fifths of a year make the ages collide with each other, and with the first birthdays.
type Fifths = Int where 0 <= it <= 12

test "matches a count made day by day" (units: List<(Fifths, Fifths, List<Fifths>)>) {
  histories = units.map(((from, length, marks)) => {
    end = 73 * (from + length + 1)
    record(marks.map(mark => Age(73 * (from + mark))).filter(age => age < end), 73 * from, end)
  })

  curve = points(histories)
  found_gaps = gaps(histories)
  oldest: Int = histories.map(history => history.end).max() else 0

  var total = 0.0, totals = Map<Int, F64>()
  for age in 0..oldest {
    on_record = histories.count(history => history.start <= age < history.end)
    failures = histories.sum(history => history.failures.count(failure => failure == age))
    if failures > 0 { total += F64(failures) / F64(on_record) }
    expect found_gaps.any(gap => gap.start <= age < gap.end) == (on_record == 0)
    if on_record > 0 { totals[(4 * age + 3) / 1461] = total }
  }

  expect curve.map(point => point.year) == totals.keys()
  expect curve.all(point => point.total.is_near(totals[point.year], 1e-9))
  expect curve.sum(point => point.failures) == histories.sum(history => history.failures.size)
}
