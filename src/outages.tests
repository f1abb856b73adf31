fn on(days: [DayNumber]) -> List<Complaint> {
  days.map(day => Complaint { reported: day, until: day })
}

test "requests up to the limit apart are one failure" {
  expect failure_days(on([]), 3) == []
  expect failure_days(on([10, 10, 13]), 3) == [10]
  expect failure_days(on([10, 14]), 3) == [10, 14]
  expect failure_days(on([10, 10, 11]), 0) == [10, 11]
}

test "an unbroken run of complaints is one failure, in any order" {
  expect failure_days(on([19, 40, 13, 10, 16]), 3) == [10, 40]
}

test "an outage lasts until it's fixed, even if a later request is closed sooner" {
  long_outage = Complaint { reported: 10, until: 30 }
  expect failure_days(on([12, 33]) + [long_outage], 3) == [10]
  expect failure_days(on([12, 34]) + [long_outage], 3) == [10, 34]
}

type SmallDay = Int where 0 <= it < 40
type ShortSpan = Int where 0 <= it <= 5

test "matches shading the days on a calendar" (
  requests: List<(SmallDay, ShortSpan)>,
  merge_days: ShortSpan,
) {
  var is_shaded = [false; 51]
  for (day, length) in requests {
    for later in day + 1..=day + length + merge_days { is_shaded[later] = true }
  }

  var expected = List<DayNumber>()
  for day in 0..40 {
    if not is_shaded[day] and requests.any(request => request.0 == day) { expected.push(day) }
  }

  complaints = requests.map(((day, length)) => Complaint { reported: day, until: day + length })
  expect failure_days(complaints, merge_days) == expected
}
