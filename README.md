# Repeat Repair Trends

A command that tests whether each boiler, elevator or pump is breaking down more and more often, ranks the ones that are, and projects next year's repair visits. It also draws each equipment type's average cumulative repair curve.

Build it with `stet build -o tmp/repair-trends`, and try the example:

    tmp/repair-trends example/assets.csv example/requests.csv --records-from 2015-01-01 --as-of 2026-12-31

The report begins like this, and [example/report.txt](example/report.txt) has all of it.

    Repair trends as of 2026-12-31

    In service:  7 assets, 2 deteriorating
    On record:   63 failures, from 95 requests
    Next year:   11.3 repair visits expected

    Deteriorating assets
    Rank  Asset      Type      Last year  Next year   p-value
       1  Boiler A   boiler            3        4.0    <0.001
       2  West lift  elevator          2        4.0     0.011
    Of the 5 tested, bad luck alone would put about 0.13 on this list.

## Input

Both files are UTF-8 CSV with a heading row, and dates such as 2026-12-31. Other columns are ignored.

| File | Column | Meaning |
|-|-|-|
| assets | `asset`, `type` | Its name, and its equipment type |
| | `in_service` | The day that it was put into service. For a replacement, add a row with the same name |
| | `retired` (optional) | Its last day in service, if it wasn't replaced that day |
| | `records_from` (optional) | The first day that the requests cover for this asset |
| requests | `asset`, `date` | What the request was about, and when it was made |
| | `fixed` (optional) | The day that the equipment ran again |

| Option | Default | Meaning |
|-|-|-|
| `--as-of DATE` | today | The last day that the requests cover. Next year is the 365 days after it |
| `--records-from DATE` | each service date | The first day that they cover |
| `--merge-days N` | 3 | A request up to N days after another, or after its fix, is the same outage |
| `--min-failures N` | 5 | The fewest failures for a verdict and a rate of the asset's own. At least 3 |
| `--confidence N` | 95 | How sure a verdict has to be: 90, 95 or 99 |

**Every day between those two dates with no request counts as a day without trouble.** If your log is younger than your equipment, give `--records-from`, or steady equipment will look as if it's wearing out.

The exit code is 1 for a mistake in a file, 2 for a wrong option or an unreadable file, and 3 if the report couldn't be written.

## Method

- **Verdict:** the two-sided Laplace test, over the asset's whole time on record. At 95%, about one steady asset in forty is called deteriorating by bad luck.
- **Rate:** a power law (Crow-AMSAA), fitted by maximum likelihood with the shape scaled by (n − 1) / n to remove its bias. A shape above 1 is a rate that rises with age. A type's rate is fitted to all its units, including replaced ones, and read at the asset's age.
- **Next year:** by the table below. An asset's *average* is its failures times 365, over its days on record. Its *recent average* is the same over its last 730 days on record, counting the report's date, or over all of them if it has fewer. Both are of the unit now in service alone.
- **Curve:** Nelson's mean cumulative function.

| Verdict | Next year's visits |
|-|-|
| No trend | Its average |
| Deteriorating | The largest of its own fit's forecast, its average and its recent average |
| Improving | The smaller of its own fit's forecast and its average |
| None, with too few failures | Its type's rate at its age |

A fit that's too steep to follow for a year is held back. A number has a * only if it comes from such a fit.

## How far off a total can be

A forecast from a handful of failures is rough, and the errors don't cancel, since the unlucky assets keep their own rate and the lucky ones get their type's. **Totals run up to about 20% high where the assets of a type are alike, and 30% to over 50% high where some fail several times as often as others.** It's worst where the average asset has about three to five failures on record, and fades once nearly all have five or more. A total can also run about 10% low, where equipment that often fails is wearing out too slowly for the log to show a trend.

Each cell below is the range of the total's error over made-up portfolios of 20,000 assets, of all ages up to 25 years, whose average asset fails from 0.25 to 6 times a year. Wearing equipment has a shape of 2. A wider gap between assets would give a larger error, and a small portfolio has its own luck on top. `slow/totals.py tmp/repair-trends` measures it again, in about a minute.

| Equipment | 2-year log | 3-year log | 4-year log | 5-year log |
|-|-|-|-|-|
| Steady, all alike | +1% to +21% | +3% to +22% | +2% to +22% | +2% to +21% |
| Steady, a fifth fail 3 times as often | 0% to +31% | +4% to +30% | +3% to +31% | +2% to +30% |
| Steady, a fifth fail 5 times as often | +3% to +39% | +6% to +40% | +4% to +39% | +3% to +39% |
| Steady, a fifth fail 10 times as often | +6% to +53% | +17% to +53% | +9% to +52% | +5% to +51% |
| Wearing, all alike | -3% to +14% | -6% to +14% | -9% to +14% | -11% to +12% |
| Wearing, a fifth fail 3 times as often | -1% to +22% | -4% to +22% | -8% to +23% | -9% to +20% |
| Wearing, a fifth fail 5 times as often | +4% to +31% | -2% to +32% | -6% to +29% | -8% to +29% |
| Wearing, a fifth fail 10 times as often | +14% to +45% | +4% to +44% | -1% to +43% | -4% to +41% |

## What's proved

- A unit's failures are exactly the days of its requests that repeat no earlier one, in whatever order they come.
- Given a unit's dates on record, its history covers all of them, and its ages count from its own service date. A unit that takes over from another has no failure on that day. Working out those dates from the files is only tested.
- More quiet time never gets an asset called deteriorating, and nor is one that has been quiet for the later half of its record.
- An asset gets no verdict exactly when it has too few failures, and its forecast is then the type's rate at its age. Fitting that rate is only tested.
- An asset with no trend is projected at its average, a deteriorating one at no less than its average or its recent average, and an improving one at no more than its average. When the fit is used in their place is only tested.
- More quiet time never raises the forecast of an asset that has its own rate, even where it changes the verdict, so long as it doesn't raise its fit's forecast. That it never raises the fit's is only tested.
- The ranking has each deteriorating asset once, and no other. Its order is only tested.

## What's only tested

Reading the files, accounting for every request, the test's formula and its rate of false alarms, the fits and their forecasts, the totals, the curves and the printed report. They're compared with plain models, and with a made-up portfolio of 30,000 assets and 600,000 requests whose true rates are known, which takes the program half a second. Arithmetic and indexes that aren't proved safe are checked at run time.
