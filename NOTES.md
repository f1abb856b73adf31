# Notes

## Rules that must always hold

1. Several requests about one outage count as one failure, and separate outages are never counted as one.
2. A replacement starts at age zero, and is never blamed for the old unit's failures. No request dated on or before its first day gives it a failure or a bill, or shortens its quiet time.
3. Quiet time since the last repair always counts as evidence. More of it never gets an asset called deteriorating, or raises the forecast of an asset that has its own rate, even where it changes the verdict. An earlier start of the records isn't such time, and can do both.
4. An asset with too few failures gets its type's rate and no trend verdict. One with enough is judged by its own failures alone, whatever its type's rate is.
5. The ranking has every deteriorating asset and no other, and bad luck seldom puts an asset there. A season can, more often, so a strong one is pointed out.
6. No request vanishes. Each one is counted, or the report gives a true reason why it was left out.
7. A type's average at any age is taken over just the units that were on record at that age.
8. An asset with no trend is projected at its average, a deteriorating one never below that, and an improving one never above it.
9. A caution or a note changes no number.
10. No day on which a request shows the unit out of order is among its quiet days.
11. Every cent in the requests is counted exactly once: on a unit in service, on a former unit, or in no failure on record.
12. An old unit's bills reach its replacement only through the type's price.
13. Money changes no failure, verdict, forecast of visits or rank.
14. Adding or removing a planned visit never changes a failure, a verdict, a forecast or a rank. Even with a `fixed` date it shows no unit out of order, so it ends no quiet time, joins no two outages and is never questioned as a slow fix.

## Other rules

These are the rules that neither SPEC.md nor README.md gives.

### Reading the files

- Names and types match whatever their case or the spaces around them. Headings do too, and may have any spaces or a line break for an underscore.
- A column that's read can't be there twice. Other columns may share a heading.
- A request for an asset that isn't listed is refused, since it may be a typo. So are two units of one asset that overlap, and a fix or a retirement that comes before its start.
- Every row is checked for mistakes, even a former unit's, a planned visit or another request that's left out.
- An amount has all of its commas or none, and a digit before its point. Spaces around it and leading zeros are allowed.
- If both the column and the option say when the records start, the later date applies. The column applies to all of an asset's rows.

### Failures and time on record

- A request is left out if it's dated after the report, before the records start, while no unit was in service, or on the day that a retired unit was replaced. It gets the first of those reasons that fits, but a planned visit is only ever left out as planned.
- An outage that began before the records start isn't a failure on record, and nor are the requests that repeat it. Its earlier requests can still shorten the quiet days. No other request that's left out prolongs an outage or ends quiet time.
- An outage doesn't outlast a replacement. A complaint the day after the new unit's service date is its first failure, even if the old unit's request wasn't fixed until later.
- A replacement may be of another type. Its day is on record for both units.
- A unit that's retired or replaced on the report's date is on record that day, but isn't in service. It gets no forecast, and nor does one whose service or records start after that date.

### Forecasts and curves

- One failure is one visit, so call-backs during an outage aren't projected.
- A steep fit's shape is shown as it is, but it's projected with one at which the rate at most doubles in the year after the oldest age on record.
- A falling rate isn't followed to ages below the youngest failure. A younger unit gets the rate from that age, marked with a *.
- A type with fewer failures than `--min-failures` has no shape, and its rate is its failures over its time on record.
- A forecast supposes that the unit stays in service all year. Retirements and replacements after the report's date are ignored.
- Shapes are sought from 0.1 to 100, and one beyond that is shown as <0.1 or >100.
- The verdict and the fit weigh failures differently, so one very early failure can give a deteriorating asset a shape below 1.
- The age that's compared with a rising type's oldest failure is the one that the forecast starts from, on the day after the report.
- A curve has a row for each year of age with a unit on record, and names the ages that it has to leave out.
- A total of visits or of money adds up its parts before they're rounded, so it can differ from the sum of the numbers shown.

### The budget

- A type that has a price but no unit in service is budgeted 0. The summary's budget is 0 where no asset has a price.
- A bad year for everything is less than the sum of its types' bad years, since they're seldom all unlucky at once.
- A payback is compared with 30 years before it's rounded, so 30.04 is shown as >30, and exactly 30 as 30.0.
- A forecast of money or a payback that falls short of a half only by the computer's rounding error is rounded up. That's taken to be up to a trillionth of the number, and never over a thousandth of the last digit shown.

### "Check first" and the notes

- A caution or a note names five items and counts the rest. It names assets in the order of "All assets in service", types in that of "Equipment types", and rows in order of line.
- "Check first" questions these, in this order. Only requests that are counted show what the log covers.
  1. Over a year without a request at the start of the log, if no start was given.
  2. The same at its end.
  3. A record of over a year with no request at all.
  4. Each fix that took over 90 days.
  5. The longest gap between consecutive days with a request, over all assets, if it's over 365 days and over 20 times the average of those gaps. A tie goes to the earliest.
  6. Each asset in service whose unit has a counted request over 90 days after the first request of its outage.
  7. Each type whose trend may be a season's.
  8. Each asset that failed over three times as often last year as is forecast.
  9. With `--budget`, each asset that has no price.
- The notes give these, in this order.
  1. How to read the tables.
  2. The types with too few failures to fit, and then the assets that aren't in service, by name.
  3. The count and the lines of the requests left out for each reason, in the order above, and then of the planned visits.
  4. Each unit, put into service by the report's date, whose predecessor has no `retired` date, with the name and line of its own row.
  5. Each file's ignored headings that aren't blank, assets first. They're trimmed, in the file's order, and all named, however many there are.
  6. With `--budget`, always these three: how many failures have a cost, where the file's costs went, and what a bad year allows for.
