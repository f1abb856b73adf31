# Notes

## Rules that must always hold

1. Several requests about one outage count as one failure, and separate outages are never counted as one.
2. A replacement starts at age zero, and is never blamed for the old unit's failures. No request dated on or before its first day gives it a failure or a bill, or shortens its quiet time.
3. Quiet time since the last repair always counts as evidence. More of it never gets an asset called deteriorating, or raises the forecast of an asset that has its own rate, even where it changes the verdict. An earlier start of the records isn't such time, and can do both.
4. An asset with too few failures gets its type's rate and no trend verdict. One with enough is judged by its own failures alone, whatever its type's rate is.
5. The ranking has every deteriorating asset and no other, and bad luck seldom puts an asset there. A season can, more often, so a strong one is pointed out.
6. No request vanishes. Each one is counted, or the report gives a true reason why it was left out.
7. A type's average at any age is taken over just the units that were on record at that age.
8. An asset with no trend is projected at its average, a deteriorating one never below that, and an improving one never above it.
9. A caution or a note changes no number.
10. No day on which a request shows the unit out of order is among its quiet days.
11. Every cent in the requests is counted exactly once: on a unit in service, on a former unit, or in no failure on record.
12. An old unit's bills reach its replacement only through the type's price.
13. Money changes no failure, verdict, forecast of visits or rank.
14. Adding or removing a planned visit never changes a failure, a verdict, a forecast or a rank. Even with a `fixed` date it shows no unit out of order, so it ends no quiet time, joins no two outages and is never questioned as a slow fix.

## Other rules

These are the rules that neither SPEC.md nor README.md gives.

### Reading the files

- Names and types match whatever their case or the spaces around them. Headings do too, and may have any spaces or a line break for an underscore.
- A column that's read can't be there twice. Other columns may share a heading.
- A request for an asset that isn't listed is refused, since it may be a typo. So are two units of one asset that overlap, and a fix or a retirement that comes before its start.
- Every row is checked for mistakes, even a former unit's, a planned visit or another request that's left out.
- An amount is at most 999,999,999.99, and has all of its commas or none, and a digit before its point. Spaces around it and leading zeros are allowed. `yes` and `no` may be in any case. Any other amount or mark is refused.
- If both the column and the option say when the records start, the later date applies. The column applies to all of an asset's rows.

### Failures and time on record

- A request is left out if it's dated after the report, before the records start, while no unit was in service, or on the day that a retired unit was replaced. It gets the first of those reasons that fits, but a planned visit is only ever left out as planned.
- An outage that began before the records start isn't a failure on record, and nor are the requests that repeat it. No other request that's left out prolongs an outage.
- "Quiet days" are the unit's days on record after the latest `date` or `fixed` of any request about it. That includes requests from before the records start, but no others that are left out. Verdicts and rates go by the days that outages began.
- An outage doesn't outlast a replacement. A complaint the day after the new unit's service date is its first failure, even if the old unit's request wasn't fixed until later.
- A replacement may be of another type. Its day is on record for both units, and a request that day is the old one's, unless that was retired earlier.
- A unit that's retired or replaced on the report's date is on record that day, but isn't in service. It gets no forecast, and nor does one whose service or records start after that date.

### Forecasts and curves

- One failure is one visit, so call-backs during an outage aren't projected.
- An average is the failures times 365, over the days on record. A recent average is the same over the unit's last 730 days on record, counting the report's date, or over all of them if it has fewer. A type's average is over all its units, including former ones.
- A shape is fitted by maximum likelihood, and scaled by (n − 1) / n to remove its bias. It's sought from 0.1 to 100, and one beyond that is shown as <0.1 or >100.
- A steep fit's shape is shown as it is, but it's projected with one at which the rate at most doubles in the year after the oldest age on record.
- A falling rate isn't followed to ages below the youngest failure. A younger unit gets the rate from that age, marked with a *.
- A type with fewer failures than `--min-failures` has no shape, and its rate is its average, which may be zero. If its units together have under 365 days on record, the failures are spread over the number of days halfway between those and 365.
- Where a type's shape is above 1, an asset without a verdict that's over 365 days older than the type's oldest failure gets the rate from that failure's age plus 365 days, with a *. Its own age is taken on the day after the report, and the failure may be a former unit's.
- After that, such a type's rate at any age is at least a quarter of its average. A number that's raised this way has no *.
- A forecast supposes that the unit stays in service all year. Retirements and replacements after the report's date are ignored.
- The verdict and the fit weigh failures differently, so one very early failure can give a deteriorating asset a shape below 1.
- A curve has a row for each year of age with a unit on record, and names the ages that it has to leave out.
- A total of visits or of money adds up its parts before they're rounded, so it can differ from the sum of the numbers shown.

### The budget

- The cost of a request that's left out, as a planned visit is, or that repeats an outage from before the records start, is "in no failure on record". It's among the "Costs in the file", and in no other figure.
- "Last year" is the whole cost of the failures that began in the 365 days ending on the report's date. A type's "Last year" and price include its former units.
- An asset whose type has no failure with a cost has no price, and is left out of next year's totals, which may then be 0. A type that has a price but no unit in service is budgeted 0.
- A bad year is next year, plus 1.28 times the square root of this sum over the assets: visits times the mean of the squares of the costs that gave the price. So the one for everything is less than the sum of its types'.
- "Replace or keep" has each asset with a verdict of any kind, a price, and a replacement cost on the row of its unit in service.
- "Keep" is the price times the smaller of the asset's forecast and its recent average.
- "New" is the type's price times its rate at age zero, as a new unit would get that. If the asset isn't deteriorating, and no unit of its type, even a former one, has a day on record at an age under 365 days, it uses the larger of that rate and the type's average.
- A payback is >30 with no saving, or if it's over 30 years before it's rounded. So 30.04 is shown as >30, and exactly 30 as 30.0.
- Outside the notes, money is shown in whole units, with halves up. A forecast or a payback that falls short of a half only by the computer's rounding error is rounded up too. That's taken to be up to a trillionth of the number, and never over a thousandth of the last digit shown.

### "Check first" and the notes

- A caution or a note names five items and counts the rest. It names assets in the order of "All assets in service", types in that of "Equipment types", and rows in order of line.
- "Check first" questions these, in this order. Only requests that are counted show what the log covers.
  1. Over a year without a request at the start of the log, if no start was given.
  2. The same at its end.
  3. A record of over a year with no request at all.
  4. Each fix that took over 90 days.
  5. The longest gap between consecutive days with a request, over all assets, if it's over 365 days and over 20 times the average of those gaps. A tie goes to the earliest.
  6. Each asset in service whose unit has a counted request over 90 days after the first request of its outage.
  7. Each type with an asset that's deteriorating or improving, and at least 12 failures, of which at least four fifths began in the same six consecutive calendar months. Former units' failures count too.
  8. Each asset in service that isn't deteriorating, whose unit's failures in the 365 days ending on the report's date are at least `--min-failures`, and over three times its unrounded forecast.
  9. With `--budget`, each asset that has no price.
- The notes give these, in this order.
  1. How to read the tables.
  2. The types with too few failures to fit, and then the assets that aren't in service, by name.
  3. The count and the lines of the requests left out for each reason, in the order above, and then of the planned visits.
  4. Each unit, put into service by the report's date, whose predecessor has no `retired` date, with the name and line of its own row.
  5. Each file's ignored headings that aren't blank, assets first. They're trimmed, in the file's order, and all named, however many there are.
  6. With `--budget`, always these three: how many failures have a cost, where the file's costs went, and what a bad year allows for.
