# Repeat Repair Trends

This command helps a property manager tell equipment that's wearing out from equipment that's merely unlucky. From service dates and maintenance requests, it ranks the boilers, elevators or pumps that are breaking down more and more often, and forecasts next year's repair visits. It can also [put next year in money](#a-budget-in-money).

- An **asset** is a named place for equipment, such as "Boiler A". A **unit** is the machine that's in that place for a time. When a unit is replaced, the asset keeps its name, and the new unit starts a new history at age zero.
- A **type** is a kind of equipment, such as "boiler".
- A **request** is one row of the maintenance log. Several requests about one outage are one **failure**.
- A unit is **on record** on the days of its service that the log covers.

## Running it

Build the program, and run it on the example:

    stet build -o tmp/repair-trends
    tmp/repair-trends example/assets.csv example/requests.csv --records-from 2015-01-01 --as-of 2026-12-31

The report begins like this, and [example/report.txt](example/report.txt) has all of it.

    Repair trends as of 2026-12-31

    In service:  7 assets, 2 deteriorating
    On record:   63 failures, from 95 requests
    Next year:   11.3 repair visits expected

    Deteriorating assets
    Rank  Asset      Type      Last year  Next year   p-value
       1  Boiler A   boiler            3        4.0    <0.001
       2  West lift  elevator          2        4.0     0.011
    Of the 5 tested, bad luck alone would put about 0.13 on this list.

It goes on to list every asset, and to draw each type's average repairs by age. If the input may mislead, cautions appear near the top, under "Check first". The notes at the end say what was left out.

### Your own files

Both files are UTF-8 CSV with a heading row, and dates such as 2026-12-31. The assets file has a row for each unit. Other columns are ignored.

| File | Column | Meaning |
|-|-|-|
| assets | `asset`, `type` | These are its name and type. A repeated name is always a replacement, so give two buildings' boilers different names. |
| | `in_service` | This is the day that the unit was put into service. |
| | `retired` (optional) | This is its last day in service, if it wasn't replaced that day. |
| | `records_from` (optional) | This is the first day that the log covers for this asset. |
| requests | `asset`, `date` | These say what the request was about, and when it was made. |
| | `fixed` (optional) | This is the day that the unit ran again. A blank means that it was fixed on the day of the request. |
| | `planned` (optional) | Write `yes` for a planned visit, such as routine servicing, which is then left out. Write `no` or nothing for a repair. |

| Option | Default | Meaning |
|-|-|-|
| `--as-of DATE` | today | The log ends on this day. Next year is the 365 days after it. |
| `--records-from DATE` | each service date | The log starts on this day. |
| `--merge-days N` | 3 | A request up to N days after another about the same unit, or after its fix, is the same outage. |
| `--min-failures N` | 5 | A unit needs this many failures for a verdict and a rate of its own. N is at least 3. |
| `--confidence N` | 95 | A verdict has to be this sure: 90, 95 or 99. |
| `--budget` | off | This reads the costs, and adds a budget. |

**Every day on record with no request counts as a day without trouble.** If your log is younger than your equipment, give `--records-from`, or steady equipment will look as if it's wearing out.

The exit code is 1 for a mistake in a file, 2 for a wrong option or an unreadable file, and 3 if the report couldn't be written.

## How it forecasts

An asset's verdict comes from the two-sided Laplace test, over the whole record of its unit in service. Its rate by age is a power law (Crow-AMSAA), whose *shape* is above 1 if the rate rises. A type's rate is fitted to all its units, including former ones, and its curve is Nelson's mean cumulative function.

| Verdict | Next year's visits |
|-|-|
| No trend | It gets its yearly average. |
| Deteriorating | It gets the largest of its fit's forecast, its average, and its recent average, which covers two years. |
| Improving | It gets the smaller of its fit's forecast and its average. |
| None, with too few failures | It gets its type's rate at its age. |

A * marks a number from a fit that was held back, because it was too steep to follow for a year, or to an age far from its failures.

## A budget in money

Give the requests a `cost` column, where a blank means unknown and 0 means free. To weigh replacing a unit, give its row a `replacement_cost`. Write an amount as `800`, `950.5` or `"$1,450.50"`.

    tmp/repair-trends example/budget/assets.csv example/budget/requests.csv --records-from 2019-01-01 --as-of 2026-12-31 --budget

That adds a line to the summary, and three tables, of which this is the last. [example/budget/report.txt](example/budget/report.txt) has the whole report.

    Budget:      13,531 expected, 20,047 in a bad year

    Replace or keep
    Asset     Type       Keep    New  Replacement  Payback
    Boiler A  boiler    4,084    193       38,000      9.8
    Lift      elevator  1,312  1,803      120,000      >30
    Keep and New are a year's repairs, and Payback is in years.

An asset's budget is its expected visits times its *price*. That's the average cost of its own unit's failures, if at least `--min-failures` have a cost, and otherwise of all its type's. A *bad year* is meant to be exceeded one year in ten. A payback is the replacement cost over the yearly saving, which is Keep less New.

## Limits

### Mistakes in the log

"Check first" questions a log that seems to start late, end early or have a gap, and a fix or a run of complaints that lasted over 90 days. Its rules are simple, and miss some things.

- Nothing questions one asset's late log, a mistyped `--records-from`, an export that's months old, rows exported twice, or call-backs a week later.
- Weekly complaints about one open outage count as separate failures, unless they have its `fixed` date or `--merge-days` covers the gaps.
- Lone ditto marks (`"`) can swallow rows, and a no-break space inside a type's name splits the type.
- A replacement can silence the caution about an empty log. The one on slow fixes names left-out requests too, and those on the log's ends count years with nothing in service.
- A request on a replacement's first day is never the new unit's, even if that unit really did fail. A later one always is, even if it's a bill for work on the old unit.

### Verdicts

- **Bad luck** gets about one steady asset in forty called deteriorating, at 95% confidence.
- **A season can pass for a trend.** Of made-up boilers that never wear and fail four times a year from November to March, a three-year log that ends on March 31 ranks about one in five. "Check first" points out a strong season. It misses a mild one, two that are half a year apart, a type with few failures, and one seasonal asset among many. It can also take real wear, or a short log, for a season.
- **Early trouble can hide new wear.** A boiler with a bad first year and eight failures in the last eight months can be "improving", with 0.9 visits. "Check first" points out such a surge, but misses a smaller rise, and can't tell wear from one unlucky year.

### Types with little evidence

These rules are conventions, which can be wrong either way. NOTES.md gives them exactly.

- **A type's rising rate has a floor.** So a new boiler gets 0.5 visits beside an old one that fails twice a year.
- **It stops rising a year past the type's oldest failure.** So a boiler of 30 with one quiet month on record gets 4.6* visits, beside boilers of five that failed four times last year. One failure at a great age lifts that limit for the whole type.
- **A short record with few failures is stretched.** So two three-day-old pumps with one request get 3.9 visits in all. Five failures in a few days can still be forecast hundreds of visits.

### Totals

The errors in the forecasts don't cancel, since the unlucky assets keep their own rate and the lucky ones get their type's. **Totals run up to about 20% high where the assets of a type are alike, and 30% to over 50% high where some fail several times as often as others.** It's worst where the average asset has three to five failures on record. A total can also run about 10% low, where wear is too slow for the log to show.

Each cell is the range of the error over made-up portfolios of 20,000 assets up to 25 years old, which fail from 0.25 to 6 times a year on average. Wearing equipment has a shape of 2. A small portfolio has its own luck on top. `slow/totals.py tmp/repair-trends` measures it again.

| Equipment | 2-year log | 3-year log | 4-year log | 5-year log |
|-|-|-|-|-|
| Steady, all alike | +1% to +21% | +3% to +22% | +2% to +22% | +2% to +21% |
| Steady, a fifth fail 3 times as often | 0% to +31% | +4% to +30% | +3% to +31% | +2% to +30% |
| Steady, a fifth fail 5 times as often | +3% to +39% | +6% to +40% | +4% to +39% | +3% to +39% |
| Steady, a fifth fail 10 times as often | +6% to +53% | +17% to +53% | +9% to +52% | +5% to +51% |
| Wearing, all alike | -2% to +15% | -5% to +15% | -8% to +15% | -10% to +13% |
| Wearing, a fifth fail 3 times as often | 0% to +23% | -3% to +23% | -7% to +23% | -9% to +21% |
| Wearing, a fifth fail 5 times as often | +5% to +32% | -1% to +32% | -5% to +30% | -8% to +30% |
| Wearing, a fifth fail 10 times as often | +15% to +46% | +5% to +45% | -1% to +44% | -3% to +42% |

### The budget

- It's for repairs alone, in one currency and without inflation, and the errors in the visits carry over. Budget for planned visits separately.
- A payback leaves out energy, downtime, interest and the old unit's remaining life, and supposes that Keep and New stay as they are.
- "New" is a guess until young units are on record. Until then, an asset that isn't deteriorating is compared with at least its type's average. That can hide a real saving, and an asset that's worse than average can still show a payback.

**On made-up portfolios, a bad year was really exceeded in 2% to 26% of years,** since it allows for luck, and not for wrong rates or prices. Each cell is from 1,000 portfolios of 40 assets, with 20 next years for each. One cost in ten is over about twice the median where costs are even, and over five times where they're uneven. `slow/bad_years.py tmp/repair-trends` measures it again.

| Equipment | Costs | 2-year log | 5-year log | 10-year log |
|-|-|-|-|-|
| Steady, all alike | even | 9% | 6% | 8% |
| Steady, all alike | uneven | 15% | 11% | 11% |
| Steady, a fifth fail 5 times as often | even | 4% | 2% | 4% |
| Steady, a fifth fail 5 times as often | uneven | 12% | 7% | 8% |
| Wearing, all alike | even | 11% | 15% | 26% |
| Wearing, all alike | uneven | 19% | 17% | 20% |
| Wearing, a fifth fail 5 times as often | even | 5% | 7% | 14% |
| Wearing, a fifth fail 5 times as often | uneven | 12% | 12% | 15% |

## What's proved

These rules are proved for every run that doesn't stop at a run-time check. They take for granted that reading, the statistics and printing are right, which is [only tested](#whats-only-tested).

**Failures**

- A unit is on record on exactly the days that the log covers, from its service date through the day that it leaves or the report's date. Each such unit is there once, under its own type, and no asset is in service twice.
- A unit has one failure on each day that one of its requests doesn't repeat an earlier one about it, and no others, whatever the order of the rows.
- Every request is counted for one unit, or is listed as left out with its line and a true reason.
- No request dated on or before a replacement's first day gives the new unit a failure or a bill, or shortens its quiet time.
- Just the rows that are read as planned are set aside as such. They change no failure or its cost, and no quiet days, verdict, forecast of visits or rank. It's only tested that it doesn't matter when they push the repairs onto other lines.

**Forecasts**

- The report's assets are exactly the units that are in service and on record on its date.
- An asset gets no verdict exactly when it has too few failures, and each asset gets the forecast in [the table above](#how-it-forecasts). A type's rate keeps the three rules for [little evidence](#types-with-little-evidence).
- The ranking has each asset that's called deteriorating once, and no other, with the most visits first and then the smaller p-value.
- At any age, a curve counts just its type's units that were on record at that age.

**Quiet time**

- No day on which a request about a unit shows it out of order is among its "Quiet days".
- A later report date, with no new request, leaves a unit's failures as they were, and never shortens its record.
- More quiet time since the last repair never turns a verdict into deteriorating. Nor is an asset called that if it has no failure in the later half of its record.
- More quiet time never raises the forecast of an asset that has its own rate. This assumes that it never raises what the fit forecasts, which is only tested.

**Money**

- A failure's cost is the sum of the known costs of its own outage's requests on record, and it has none only if they're all blank.
- The costs on units in service, on former units and in no failure on record add up to those of all the requests, to the cent.
- Each price is from the failures described above. The total and the count behind it are exact, and so is each "Last year" in the budget before it's rounded.
- No asset without a verdict is in "Replace or keep". The visits behind "New" are chosen by the rule in NOTES.md, but turning them into money is only tested.
- Changing a cost changes no unit's failures, time on record, verdict, p-value or forecast of visits.

The run-time checks cover arithmetic and indexes that aren't proved safe, and that each p-value is a number before it's ranked. It takes over 92 million requests of the largest amount to overflow the costs.

## What's only tested

- **Reading** the files and options is only tested, including which names count as the same.
- **The statistics** are only tested. They are the verdicts and p-values, the rate of false alarms, the fits and their forecasts, the totals, and the curves' failures and averages.
- **The budget's** forecasts, paybacks and rounding are only tested. Nor is it proved that "Replace or keep" lists every asset that belongs there.
- **The printed report** is only tested, including "Check first", the notes and the order of tied ranks, which is by type and then name. Only tests show that a curve skips no year, and that `--budget` and planned visits leave the rest of the report alone.

`stet prove` checks the proofs, and `stet test --scripts` runs the tests in src/ and the scripts in test/. Four of those run the built program on made-up equipment.

| Script | What it does |
|-|-|
| small_portfolios.py | It compares 600 small portfolios, under every option, with the plain models in model.py and budget_model.py, and then mixes in planned visits. |
| late_log.py | It does the same for 12,000 assets in a six-year log, and checks their true rates too. |
| portfolio.py | It compares 30,000 assets and 600,000 requests, which take the program about half a second, with the textbook's formulas and the true rates. |
| seasons.py | It checks that any trend in steady, seasonal boilers gets its caution. |

## Finding your way in the code

Start with src/analysis.stet, which turns the rows from records.stet into histories (fleet.stet), forecasts (outlook.stet) and money (budget.stet). Then report.stet writes them out, and cautions.stet and notes.stet each begin with their own list, in order. The tests of whole reports are in src/end_to_end/, by subject. [NOTES.md](NOTES.md) has the rules that must always hold, and the finer ones that this page leaves out.
