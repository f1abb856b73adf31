# Repeat Repair Trends

A command that tests whether each boiler, elevator or pump is breaking down more and more often, ranks the ones that are, and projects next year's repair visits. It also draws each equipment type's average cumulative repair curve.

Build it with `stet build -o tmp/repair-trends`, and try the example:

    tmp/repair-trends example/assets.csv example/requests.csv --records-from 2015-01-01 --as-of 2026-12-31

The report begins like this, and [example/report.txt](example/report.txt) has all of it.

    Repair trends as of 2026-12-31

    In service:  7 assets, 2 deteriorating
    On record:   63 failures, from 95 requests
    Next year:   11.3 repair visits expected

    Deteriorating assets
    Rank  Asset      Type      Last year  Next year   p-value
       1  Boiler A   boiler            3        4.0    <0.001
       2  West lift  elevator          2        4.0     0.011
    Of the 5 tested, bad luck alone would put about 0.13 on this list.

## Input

Both files are UTF-8 CSV with a heading row, and dates such as 2026-12-31. Other columns are ignored, and the report's notes list them.

| File | Column | Meaning |
|-|-|-|
| assets | `asset`, `type` | Its name, and its equipment type |
| | `in_service` | The day that it was put into service. For a replacement, add a row with the same name. The notes list it unless the old row has a `retired` date |
| | `retired` (optional) | Its last day in service, if it wasn't replaced that day |
| | `records_from` (optional) | The first day that the requests cover for this asset |
| requests | `asset`, `date` | What the request was about, and when it was made |
| | `fixed` (optional) | The day that the equipment ran again |

| Option | Default | Meaning |
|-|-|-|
| `--as-of DATE` | today | The last day that the requests cover. Next year is the 365 days after it |
| `--records-from DATE` | each service date | The first day that they cover |
| `--merge-days N` | 3 | A request up to N days after another, or after its fix, is the same outage |
| `--min-failures N` | 5 | The fewest failures for a verdict and a rate of the asset's own. At least 3 |
| `--confidence N` | 95 | How sure a verdict has to be: 90, 95 or 99 |

**Every day between those two dates with no request counts as a day without trouble.** If your log is younger than your equipment, give `--records-from`, or steady equipment will look as if it's wearing out. "Check first" questions a log that seems to start late, end early or have a gap. It also names the assets whose complaints ran on for over 90 days, since those count as one failure.

The exit code is 1 for a mistake in a file, 2 for a wrong option or an unreadable file, and 3 if the report couldn't be written.

## Method

- **Verdict:** the two-sided Laplace test, over the asset's whole time on record. At 95%, about one steady asset in forty is called deteriorating by bad luck.
- **Rate:** a power law (Crow-AMSAA), fitted by maximum likelihood with the shape scaled by (n − 1) / n to remove its bias. A shape above 1 is a rate that rises with age. A type's rate is fitted to all its units, including replaced ones, and read at the asset's age.
- **Next year:** by the table below. An asset's *average* is its failures times 365, over its days on record. Its *recent average* is the same over its last 730 days on record, counting the report's date, or over all of them if it has fewer. Both are of the unit now in service alone.
- **Quiet days:** the unit's days on record after the latest `date` or `fixed` of any request about it, leaving out those dated after the report. The verdict and the rate go by the days that outages began.
- **Curve:** Nelson's mean cumulative function.

| Verdict | Next year's visits |
|-|-|
| No trend | Its average |
| Deteriorating | The largest of its own fit's forecast, its average and its recent average |
| Improving | The smaller of its own fit's forecast and its average |
| None, with too few failures | Its type's rate at its age |

A fit that's too steep to follow for a year is held back. A number has a * only if it comes from such a fit.

## Where a type has little evidence

No rule can always be right on so little, so take these numbers as rough.

- **A rising rate has a floor.** Where a type's shape is above 1, its rate at any age is at least a quarter of its average, which is all its units' failures times 365, over all their days on record. A number that's raised this way has no *. So a new boiler gets 0.5 visits beside an old one that fails twice a year. The quarter is a convention, and isn't measured. It's too low if age really makes no difference, and too high if new units really almost never fail. A type with a shape of 1 or less has no floor.
- **A short record is stretched.** Where a type has too few failures to fit, and its units together have under 365 days on record, its failures are spread over the number of days halfway between those and 365. So two three-day-old pumps with one request get 3.9 visits in all. That's too low if they really do fail that often, and still too high if it was one teething fault. A type with no failures gets zero. A type with enough failures to fit isn't stretched, and nor is an asset's own rate, so five failures in a few days can still be forecast hundreds of visits.

## How far off a total can be

A forecast from a handful of failures is rough, and the errors don't cancel, since the unlucky assets keep their own rate and the lucky ones get their type's. **Totals run up to about 20% high where the assets of a type are alike, and 30% to over 50% high where some fail several times as often as others.** It's worst where the average asset has about three to five failures on record, and fades once nearly all have five or more. A total can also run about 10% low, where equipment that often fails is wearing out too slowly for the log to show a trend.

Each cell below is the range of the total's error over made-up portfolios of 20,000 assets, of all ages up to 25 years, whose average asset fails from 0.25 to 6 times a year. Wearing equipment has a shape of 2. A wider gap between assets would give a larger error, and a small portfolio has its own luck on top. `slow/totals.py tmp/repair-trends` measures it again, in about a minute.

| Equipment | 2-year log | 3-year log | 4-year log | 5-year log |
|-|-|-|-|-|
| Steady, all alike | +1% to +21% | +3% to +22% | +2% to +22% | +2% to +21% |
| Steady, a fifth fail 3 times as often | 0% to +31% | +4% to +30% | +3% to +31% | +2% to +30% |
| Steady, a fifth fail 5 times as often | +3% to +39% | +6% to +40% | +4% to +39% | +3% to +39% |
| Steady, a fifth fail 10 times as often | +6% to +53% | +17% to +53% | +9% to +52% | +5% to +51% |
| Wearing, all alike | -2% to +15% | -5% to +15% | -8% to +15% | -10% to +13% |
| Wearing, a fifth fail 3 times as often | 0% to +23% | -3% to +23% | -7% to +23% | -9% to +21% |
| Wearing, a fifth fail 5 times as often | +5% to +32% | -1% to +32% | -5% to +30% | -8% to +30% |
| Wearing, a fifth fail 10 times as often | +15% to +46% | +5% to +45% | -1% to +44% | -3% to +42% |

## What's proved

The proofs start from the rows as they've been read, and end at the numbers that are handed to the printed report. They cover the runs that don't stop at a run-time check.

**From rows to histories**

- An asset's units are in order of service, and two of them share at most the day of a replacement.
- A unit is on record on exactly the days that the requests cover, from its own service date through the day that it leaves service or the report's date. Its ages count from that service date.
- A request belongs to the oldest unit that's on record on its day, and to no other. So a request on the day of a replacement is the old unit's. One on a later day is the new unit's, even if it's about the same breakdown.
- A unit's failures are exactly the days of its requests that repeat no earlier one about it, in whatever order they come. The earlier one may be from before the records start.
- Every request is counted, or is listed as left out with its line and a true reason, and the two counts add up. Printing that list is only tested.
- Each unit that was ever on record is there once, under its own type. It's in service unless it was retired or replaced by the report's date, so no asset is in service twice. Which names count as the same is only tested.

**From histories to forecasts**

- The report's assets are exactly the units that are both in service and on record on the report's date.
- An asset gets no verdict exactly when it has too few failures, and its forecast is then its own type's rate at its age. That rate comes from all of the type's units, and is steady exactly when together they have too few failures. The fit itself is only tested.
- The floor under a rising type's rate and the stretching of a short record are exactly as given above, and neither has a *.
- Any other asset's forecast is exactly as in the table above, and has a * only if it's a held-back fit's. What the fit forecasts is only tested.
- The ranking has each deteriorating asset once, and no other, with the most visits first and then the smaller p-value. Assets that tie on both keep their order. That this is by type and name is only tested.
- A curve's count of units, for any age or year, is of just its type's units that are on record then. Adding up its average is only tested.

**Quiet time**

- A unit's quiet days are exactly those given above, so no day on which a request about it shows it out of order is among them.
- A later report date, with no new request, leaves a unit's failures and the start of its record as they were, and never shortens its record.
- More quiet time never gets an asset called deteriorating, and nor is one that has been quiet for the later half of its record.
- More quiet time never raises the forecast of an asset that has its own rate, even where it changes the verdict, so long as it doesn't raise its fit's forecast. That it never raises the fit's is only tested.

## What's only tested

Reading the files and options, the test's formula and its rate of false alarms, the fits and their forecasts, the totals, the curves' averages, the bad-luck count, "Check first", the notes and the printed report. Besides the tests in src/, three scripts run the built program:

| Script | Its made-up input | Compared with |
|-|-|-|
| test/small_portfolios.py | 600 small portfolios whose dates often coincide, with every option | The plain model in test/model.py, for each number in the summary and the tables, and for the long runs, gaps and replacements that are pointed out |
| test/late_log.py | 12,000 assets from up to 30 years ago in a six-year log, with replacements, some by another type | That model, and the true rates with the floor under a rising one |
| test/portfolio.py | 30,000 assets on record from new and 600,000 requests, which takes the program half a second | The textbook's formulas, and the true rates |

## What's checked at run time

Arithmetic and indexes that aren't proved safe, and that each p-value is a number before the ranking is sorted.
