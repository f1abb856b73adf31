fn choice(keep: F64, new: F64, replacement: Amount, name: Str = "P1") -> Choice {
  in_service = Date { year: 2000, month: 1, day: 1 }
  unit = Unit { line: 2, name, kind: "pump", in_service, retired: none }
  Choice { unit, keep, new, replacement }
}

test "a payback is rounded with halves up, and is at most 30 years before it's rounded" {
  expect [0, 1449, 1450, 30_000, 30_001].map(cost => choice(1500.0, 500.0, cost).payback())
    == [0.0, 1.4, 1.5, 30.0, none]

  // As floats, this payback is just over 30.
  expect choice(0.3, 0.2, 3).payback() == 30.0
}

test "with no saving there's no payback, even for a free replacement" {
  (keep, new) = each((0.0, 0.0), (500.0, 500.0), (400.0, 500.0), (0.1 + 0.2, 0.3))
  expect choice(keep, new, each(0, 100)).payback() is none
}

test "choices that show the same payback keep their order" {
  choices = [
    choice(100.0, 0.0, 9000, "never"),
    choice(100.0, 200.0, 1, "no saving"),
    choice(100.0, 0.0, 3100, "too late"),
    choice(100.0, 0.0, 3000, "thirty"),
    choice(100.0, 0.0, 204, "first two"),
    choice(100.0, 0.0, 196, "second two"),
  ]
  expect soonest_first(choices).map(each => each.unit.name)
    == ["first two", "second two", "thirty", "never", "no saving", "too late"]
}
