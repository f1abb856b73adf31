# Repeat Repair Trends

A command that tests whether each boiler, elevator or pump is breaking down more and more often, ranks the ones that are, and projects next year's repair visits. It also draws each equipment type's average cumulative repair curve. With `--budget`, it [puts next year in money](#a-budget-in-money).

Build it with `stet build -o tmp/repair-trends`, and try the example:

    tmp/repair-trends example/assets.csv example/requests.csv --records-from 2015-01-01 --as-of 2026-12-31

The report begins like this, and [example/report.txt](example/report.txt) has all of it.

    Repair trends as of 2026-12-31

    In service:  7 assets, 2 deteriorating
    On record:   63 failures, from 95 requests
    Next year:   11.3 repair visits expected

    Deteriorating assets
    Rank  Asset      Type      Last year  Next year   p-value
       1  Boiler A   boiler            3        4.0    <0.001
       2  West lift  elevator          2        4.0     0.011
    Of the 5 tested, bad luck alone would put about 0.13 on this list.

## Input

Both files are UTF-8 CSV with a heading row, and dates such as 2026-12-31. Other columns are ignored, and the report's notes list them.

| File | Column | Meaning |
|-|-|-|
| assets | `asset`, `type` | Its name, and its equipment type |
| | `in_service` | The day that it was put into service. For a replacement, add a row with the same name. The notes list it unless the old row has a `retired` date |
| | `retired` (optional) | Its last day in service, if it wasn't replaced that day |
| | `records_from` (optional) | The first day that the requests cover for this asset |
| | `replacement_cost` (optional, with `--budget`) | What a new unit would cost. It's taken from the row of the unit in service |
| requests | `asset`, `date` | What the request was about, and when it was made |
| | `fixed` (optional) | The day that the equipment ran again. A blank means fixed on the day of the request, and not still broken. So weekly complaints about one open outage count as separate failures, unless they have its `fixed` date or `--merge-days` covers the gaps |
| | `planned` (optional) | `yes` for a planned visit, such as routine servicing, and `no` or blank for a repair, in any case. Anything else is a mistake in the file |
| | `cost` (with `--budget`) | What the request cost. Blank means unknown, and 0 means free |

| Option | Default | Meaning |
|-|-|-|
| `--as-of DATE` | today | The last day that the requests cover. Next year is the 365 days after it |
| `--records-from DATE` | each service date | The first day that they cover |
| `--merge-days N` | 3 | A request up to N days after another, or after its fix, is the same outage |
| `--min-failures N` | 5 | The fewest failures for a verdict and a rate of the asset's own. At least 3 |
| `--confidence N` | 95 | How sure a verdict has to be: 90, 95 or 99 |
| `--budget` | off | Read the costs, and add a budget to the report |

**Every day between those two dates with no request counts as a day without trouble.** If your log is younger than your equipment, give `--records-from`, or steady equipment will look as if it's wearing out. "Check first" questions a log that seems to start late, end early or have a gap. It also names the assets whose complaints ran on for over 90 days, since those count as one failure.

**A request on a replacement's first day is never about the new unit.** It's the old unit's, unless that was retired before that day. Then it's left out and listed in a note, so it prolongs no outage and ends no quiet time, even if the new unit really did fail on its first day.

**Planned visits aren't breakdowns.** A row that's marked as planned is checked for mistakes like any other, and then left out, and one note gives those rows' lines. The rest of the report is as if they weren't in the file, except that the budget's note on where every cent went still counts their costs.

The exit code is 1 for a mistake in a file, 2 for a wrong option or an unreadable file, and 3 if the report couldn't be written.

## Method

- **Verdict:** the two-sided Laplace test, over the asset's whole time on record. At 95%, about one steady asset in forty is called deteriorating by bad luck, and [seasons raise that](#where-a-verdict-can-mislead).
- **Rate:** a power law (Crow-AMSAA), fitted by maximum likelihood with the shape scaled by (n − 1) / n to remove its bias. A shape above 1 is a rate that rises with age. A type's rate is fitted to all its units, including replaced ones, and read at the asset's age.
- **Next year:** by the table below. An asset's *average* is its failures times 365, over its days on record. Its *recent average* is the same over its last 730 days on record, counting the report's date, or over all of them if it has fewer. Both are of the unit now in service alone.
- **Quiet days:** the unit's days on record after the latest `date` or `fixed` of any request about it, leaving out those dated after the report. The verdict and the rate go by the days that outages began.
- **Curve:** Nelson's mean cumulative function.

| Verdict | Next year's visits |
|-|-|
| No trend | Its average |
| Deteriorating | The largest of its own fit's forecast, its average and its recent average |
| Improving | The smaller of its own fit's forecast and its average |
| None, with too few failures | Its type's rate at its age, within [these limits](#where-a-type-has-little-evidence) |

A fit is held back if it's too steep to follow for a year, or to an age far from its failures. A number has a * only if it comes from such a fit.

## Where a verdict can mislead

"Check first" points these out by simple rules, which can't always be right. A caution changes no verdict or number.

- **A season can pass for a trend.** The test takes a steady asset to fail as often in one month as in another, so **seasons raise false alarms above one in forty**, and above the report's count of bad luck. Of made-up boilers that never wear and fail four times a year from November to March, a three-year log that ends on March 31 ranks about one in five. So "Check first" names each type that has an asset called deteriorating or improving, and at least 12 failures on record, of which at least four fifths began in the same six consecutive calendar months. Former units' failures count too. The rule misses a milder season, two seasons half a year apart, a type with fewer failures, and one seasonal asset among many that aren't. It also names real wear whose failures bunch in a few months, and any type with a trend and a dozen failures in a log that touches only six months.
- **Early trouble can hide new wear.** A boiler with a bad first year and eight failures in the last eight months can be "improving", with 0.9 visits. So "Check first" names each asset in service that isn't deteriorating, whose unit's failures in the 365 days ending on the report's date are at least `--min-failures`, and over three times its unrounded forecast. The rule misses a smaller or slower rise, and can't tell new wear from one unlucky year or a fault that has since been cured.

## Where a type has little evidence

No rule can always be right on so little, so take these numbers as rough.

- **A rising rate has a floor.** Where a type's shape is above 1, its rate at any age is at least a quarter of its average, which is all its units' failures times 365, over all their days on record. A number that's raised this way has no *. So a new boiler gets 0.5 visits beside an old one that fails twice a year. The quarter is a convention, and isn't measured. It's too low if age really makes no difference, and too high if new units really almost never fail. A type with a shape of 1 or less has no floor.
- **A rising rate stops a year past the oldest failure.** Where a type's shape is above 1, an asset without a verdict that's over 365 days older than the greatest age of any of the type's failures gets the rate from that age plus 365 days, with a *. The floor still applies afterwards, and shapes and assets' own forecasts aren't affected. So a boiler of 30 with one quiet month on record gets 4.6* visits, beside boilers of five that failed four times last year. The year is a convention too. It's too low if units really do go on wearing out, and too high if the old one is simply sound. One failure at a great age, even a former unit's, lifts the limit for the whole type.
- **A short record is stretched.** Where a type has too few failures to fit, and its units together have under 365 days on record, its failures are spread over the number of days halfway between those and 365. So two three-day-old pumps with one request get 3.9 visits in all. That's too low if they really do fail that often, and still too high if it was one teething fault. A type with no failures gets zero. A type with enough failures to fit isn't stretched, and nor is an asset's own rate, so five failures in a few days can still be forecast hundreds of visits.

## How far off a total can be

A forecast from a handful of failures is rough, and the errors don't cancel, since the unlucky assets keep their own rate and the lucky ones get their type's. **Totals run up to about 20% high where the assets of a type are alike, and 30% to over 50% high where some fail several times as often as others.** It's worst where the average asset has about three to five failures on record, and fades once nearly all have five or more. A total can also run about 10% low, where equipment that often fails is wearing out too slowly for the log to show a trend.

Each cell below is the range of the total's error over made-up portfolios of 20,000 assets, of all ages up to 25 years, whose average asset fails from 0.25 to 6 times a year. Wearing equipment has a shape of 2. A wider gap between assets would give a larger error, and a small portfolio has its own luck on top. `slow/totals.py tmp/repair-trends` measures it again, in about a minute.

| Equipment | 2-year log | 3-year log | 4-year log | 5-year log |
|-|-|-|-|-|
| Steady, all alike | +1% to +21% | +3% to +22% | +2% to +22% | +2% to +21% |
| Steady, a fifth fail 3 times as often | 0% to +31% | +4% to +30% | +3% to +31% | +2% to +30% |
| Steady, a fifth fail 5 times as often | +3% to +39% | +6% to +40% | +4% to +39% | +3% to +39% |
| Steady, a fifth fail 10 times as often | +6% to +53% | +17% to +53% | +9% to +52% | +5% to +51% |
| Wearing, all alike | -2% to +15% | -5% to +15% | -8% to +15% | -10% to +13% |
| Wearing, a fifth fail 3 times as often | 0% to +23% | -3% to +23% | -7% to +23% | -9% to +21% |
| Wearing, a fifth fail 5 times as often | +5% to +32% | -1% to +32% | -5% to +30% | -8% to +30% |
| Wearing, a fifth fail 10 times as often | +15% to +46% | +5% to +45% | -1% to +44% | -3% to +42% |

## A budget in money

    tmp/repair-trends example/budget/assets.csv example/budget/requests.csv --records-from 2019-01-01 --as-of 2026-12-31 --budget

That adds a line to the summary and three tables. [example/budget/report.txt](example/budget/report.txt) has the whole report.

    Budget:      13,531 expected, 20,047 in a bad year

    Budget by type
    Type      Last year  Next year  Bad year
    boiler        8,171     12,002    18,044
    elevator        560      1,530     3,967

    Budget by asset
    Asset     Type      Last year  Next year  Per failure  Price
    Boiler A  boiler        7,551      9,969        1,634  own
    Boiler B  boiler          620      2,033        1,353  type
    Lift      elevator        560      1,530        1,312  own

    Replace or keep
    Asset     Type       Keep    New  Replacement  Payback
    Boiler A  boiler    4,084    193       38,000      9.8
    Lift      elevator  1,312  1,803      120,000      >30
    Keep and New are a year's repairs, and Payback is in years.

An amount is written as `800`, `950.5` or `"$1,450.50"`, up to 999,999,999.99. Anything else, on any row, is a mistake in the file.

A failure's cost is the sum of the known costs of its outage's requests. If all are blank it has no cost, but is still a failure. A request that's left out, as a planned visit is, or that repeats an outage from before the records start, is "in no failure on record" and affects no price. The notes say where every cent went. Other money is rounded only when it's shown, to whole units with halves up.

| Column | Meaning |
|-|-|
| Per failure | The asset's price. It's the average cost of its own unit's failures, if at least `--min-failures` have a cost. Otherwise it's the average over all its type's failures with a cost, including former units'. If there are none, the asset is left out of next year's totals, and "Check first" names it |
| Last year | The whole cost of the failures that began in the 365 days ending on the report's date. A type's includes its former units |
| Next year | The asset's expected visits times its price |
| Bad year | Next year, plus 1.28 times the square root of this sum over the assets: visits times the mean of the squares of the costs that gave the price |
| Keep | The price times the smaller of the asset's forecast and its recent average, since a steep forecast alone shouldn't buy a boiler |
| New | The type's rate at age zero, times the type's price. If the asset isn't deteriorating, and no unit of its type has a day on record at an age under 365 days, it uses the larger of that rate and the type's average |
| Payback | The replacement cost over (Keep − New), in years. It's `>30` with no saving, or over 30 years |

"Replace or keep" has each asset with a verdict of any kind, a price and a replacement cost.

### The budget's limits

- **One currency.** A `$` is ignored, and nothing is converted.
- **It's for repairs alone.** Planned visits are in no "Last year" or "Next year", so budget for servicing separately.
- **No inflation.** A bill from ten years ago counts as it stands, so old logs give low prices.
- **A payback counts only repairs.** It leaves out energy, downtime, interest and the old unit's remaining life, and supposes that Keep and New stay as they are.
- **"New" is a guess until young units are on record.** Using the type's average is a simple rule, which can't always be right. It hides a real saving where new units do fail less. One day on record in any unit's first year turns it off, even a former unit's, though a day shows next to nothing. And a steady asset that fails more often than its type's average, or costs more to repair, can still show a payback.
- **It's no better than the visits.** The errors in their totals, above, carry over.

**A bad year is meant to be exceeded one year in ten. On made-up portfolios of 40 assets, it was really exceeded in 2% to 26% of years.** It allows for luck, and not for wrong rates or prices. It's exceeded most often where equipment is wearing out or a few bills dwarf the rest, and least where the visits run high.

Each cell below is from 1,000 portfolios, with 20 possible next years for each. They have 12 boilers, 8 elevators and 20 pumps, of all ages up to 25 years, which fail on average 1, 2 and 0.5 times a year. Wearing equipment has a shape of 2. Every cost is known, and is lognormal: one in ten is over about twice its type's median where costs are even, and over five times where they're uneven. `slow/bad_years.py tmp/repair-trends` measures it again, in about half a minute.

| Equipment | Costs | 2-year log | 5-year log | 10-year log |
|-|-|-|-|-|
| Steady, all alike | even | 9% | 6% | 8% |
| Steady, all alike | uneven | 15% | 11% | 11% |
| Steady, a fifth fail 5 times as often | even | 4% | 2% | 4% |
| Steady, a fifth fail 5 times as often | uneven | 12% | 7% | 8% |
| Wearing, all alike | even | 11% | 15% | 26% |
| Wearing, all alike | uneven | 19% | 17% | 20% |
| Wearing, a fifth fail 5 times as often | even | 5% | 7% | 14% |
| Wearing, a fifth fail 5 times as often | uneven | 12% | 12% | 15% |

## What's proved

The rules below are proved for every run that doesn't stop at a run-time check. They rely on three things that are only tested:

- **Reading:** that each column is found, each row is kept with the right dates and amounts, and the right names count as the same.
- **The statistics:** that an asset with enough failures gets the right verdict and p-value, and that a fit, or a type's steady rate, forecasts the right number of visits.
- **Printing:** that the report shows the numbers and lists that were worked out.

**From rows to histories**

- An asset's units are in order of service, and two of them share at most the day of a replacement.
- A unit is on record on exactly the days that the requests cover, from its own service date through the day that it leaves service or the report's date. Its ages count from that service date.
- A request belongs to the unit that's on record on its day, and to no other. But one on a replacement's first day is the old unit's if that's still on record, and otherwise no unit's. One on a later day is the new unit's, even if it's about the same breakdown.
- No request dated on or before a replacement's first day gives the new unit a failure or a bill, or shortens its quiet time.
- A unit has one failure on each day that one of its requests doesn't repeat an earlier one about it, and no other failures. The earlier request may be from before the records start, and the order of the rows doesn't matter.
- Every request is counted, or is listed as left out with its line and a true reason, and the two counts add up.
- Each unit that was ever on record is there once, under its own type. It's in service unless it was retired or replaced by the report's date, so no asset is in service twice.

**From histories to forecasts**

- The report's assets are exactly the units that are both in service and on record on the report's date.
- An asset gets no verdict exactly when it has too few failures, and its forecast is then its own type's rate at its age. That rate comes from all of the type's units. It's a fit if together they have enough failures, and otherwise a steady rate.
- The floor under a rising type's rate and the stretching of a short record are exactly as given above, and neither has a *.
- So is the limit on a rising type's rate, which has a * unless the floor raises it. From a year past all of a rising type's failures, being older never raises the forecast of one of its assets without a verdict.
- An asset with a verdict gets the forecast in the table under [Method](#method). It has a * only if it comes from a fit that was held back.
- The ranking has each asset that's called deteriorating once, and no other, with the most visits first and then the smaller p-value. Assets that tie on both keep their order. That this is by type and name is only tested.
- At any age, a curve counts just its type's units that were on record at that age. Its failures, its average and that it skips no year are only tested.

**Quiet time**

- A unit's quiet days are exactly those given above, so no day on which a request about it shows it out of order is among them.
- A later report date, with no new request, leaves a unit's failures and the start of its record as they were, and never shortens its record.
- More quiet time since the last repair never turns a verdict into deteriorating. An asset with no failure in the later half of its record is never called deteriorating.
- More quiet time never raises the forecast of an asset that has its own rate, even where it changes the verdict. The proof assumes that quiet time never raises what the fit forecasts, which is only tested.

**Money**

- A failure's cost is the sum of the known costs of its own outage's requests on record, and it has none only if they're all blank. A cost goes only to the unit that its request belongs to. So a bill that's dated after a replacement is the new unit's, even if the work was on the old one.
- The costs on units in service, on former units and in no failure on record add up to the costs of all the requests, to the cent. The first two are exactly those units' failures' costs.
- An asset's price is from its own unit's failures exactly when enough of them have a cost, and otherwise from all of its type's. It has none exactly when none of those has a cost. The total and the count behind each price are exact, and so is each "Last year" in the budget before it's rounded. The forecasts of money are only tested.
- No asset without a verdict is in "Replace or keep". That every asset that belongs there is listed is only tested.
- Changing a cost or a replacement cost changes no unit's failures, time on record, verdict, p-value or forecast of visits. That the rest of the report is the same with `--budget` is only tested.

**Planned visits**

- An accepted row whose `planned` cell is read as `yes` is set aside, and changes no asset's requests. No other row is set aside as planned.
- The visits that are set aside change no failure or its cost, and no quiet days, verdict, p-value, forecast of visits or count of requests. So they change no rank. Two things are only tested: that the rest of the report is as described under [Input](#input), and that it doesn't matter when planned rows push the repairs onto other lines.

## What's only tested

Reading the files and options, the test's formula and its rate of false alarms, the fits and their forecasts, the totals, the curves' averages, the bad-luck count, the budget's forecasts, paybacks, rounding and order, "Check first", the notes and the printed report. Besides the tests in src/, these scripts run the built program:

| Script | Its made-up input | Compared with |
|-|-|-|
| test/small_portfolios.py | 600 small portfolios whose dates often coincide, with every option | The plain model in test/model.py, for each number in the summary and the tables, and for the long runs, gaps, seasons, surges of failures and replacements that are pointed out. Then, with costs added, the model of the budget in test/budget_model.py. Last, with planned visits mixed in by test/planned_visits.py, its own whole report without them |
| test/late_log.py | 12,000 assets from up to 30 years ago in a six-year log, with replacements, some by another type | Both models, its own report with 120,000 planned visits mixed in, and the true rates with the floor under a rising one |
| test/portfolio.py | 30,000 assets on record from new and 600,000 requests, which takes the program half a second | The textbook's formulas, and the true rates |
| test/seasons.py | Steady boilers that only fail in a season, which starts in any month | The truth, which is that any trend is a false alarm and needs its caution |

## What's checked at run time

Arithmetic and indexes that aren't proved safe, and that each p-value is a number before the ranking is sorted. Costs are added up in 64-bit cents, which takes over 92 million requests of the largest amount to overflow.
