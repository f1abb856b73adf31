import ./outlook { pump, pumps }

test "the ranking goes by expected visits, and leaves out a busier asset that's steady" {
  outlook = pumps([
    pump("worn", [2700, 3000, 3300, 3400, 3500], 3650),
    pump("busy", List.filled_by(100, at => 18 + at * 36), 3650),
    pump("few", [3600, 3610, 3620, 3630], 3650),
    pump("worse", [2000, 2500, 2700, 3000, 3200, 3300, 3400, 3500, 3600], 3650),
    pump("better", [10, 50, 100, 200, 400], 3650),
  ])
  expect ranking(outlook.assets).map(asset => asset.unit.name) == ["worse", "worn"]
}
