# Notes

## Open questions about the spec

- **What makes requests "about one outage"?** The spec gives no test. A request joins an outage if it comes at most 3 days (`--merge-days`) after an earlier request about the same unit, or after the day that one was fixed. So an unbroken run of complaints is one failure, however long it lasts.
- **Are "service dates" the days that equipment was put into service?** They're read that way, and not as days of routine servicing. A second service date for an asset is a replacement.
- **How few is "too few failures"?** Fewer than 5 (`--min-failures`) since the asset's latest service date.
- **Is a visit a failure?** One failure is counted as one visit. Call-backs during an outage aren't projected.
- **What ranks the deteriorating assets?** Expected visits next year, most first.
- **How far should a steep fit be trusted?** Five failures in the last two months of ten years fit a power law that expects hundreds of thousands of visits. The report shows the fitted shape, but projects with one at which the rate at most doubles in the year after the oldest age on record, and marks the number with a * if that projection is the one shown.

## Rules that must always hold

1. Several requests about one outage count as one failure, and separate outages are never counted as one.
2. A replacement starts at age zero, and is never blamed for the old unit's failures. No request dated on or before its first day gives it a failure or a bill, or shortens its quiet time.
3. Quiet time since the last repair always counts as evidence. More of it never gets an asset called deteriorating, or raises the forecast of an asset that has its own rate, even where it changes the verdict.
4. An asset with too few failures gets its type's rate and no trend verdict. One with enough is judged by its own failures alone, whatever its type's rate is.
5. The ranking has every deteriorating asset and no other, and bad luck seldom puts an asset there. A season can, more often, so a strong one is pointed out.
6. No request vanishes. Each one is counted, or the report gives a true reason why it was left out.
7. A type's average at any age is taken over just the units that were on record at that age.
8. An asset with no trend is projected at its average, a deteriorating one never below that, and an improving one never above it.
9. A caution or a note changes no number.
10. No day on which a request shows the unit out of order is among its quiet days.
11. Every cent in the requests is counted exactly once: on a unit in service, on a former unit, or in no failure on record.
12. An old unit's bills reach its replacement only through the type's price.
13. Money changes no failure, verdict, forecast of visits or rank.
14. Adding or removing a planned visit never changes a failure, a verdict, a forecast or a rank.

## Other rules

- Names and types match whatever their case or the spaces around them. Headings do too, and may have any spaces or a line break for an underscore.
- A column that's read can't be there twice. Other columns may share a heading.
- A note for each file, assets first, lists every ignored heading that isn't blank, trimmed and in the file's order, however many there are. Those columns change nothing else.
- A repeated name is always a replacement, even if it's really another building's "Boiler 1". So a note lists each unit, put into service by the report's date, whose predecessor has no `retired` date. It gives the name as on that unit's row and its line, in order of line, for the first five, and counts the rest. It follows the other notes, and only those on ignored columns and on the budget come later.
- A request for an asset that isn't listed is refused, since it may be a typo. So are two units of one asset that overlap, and a fix or a retirement that comes before its start.
- A request after the report's date, before the records start, while no unit was in service or on the day that a retired unit was replaced is left out. The first of those reasons that fits is given, and the notes have the count and the first five lines for each, in that order.
- A planned visit is checked for mistakes like any other row, and then left out. Its note follows the other "Left out" notes, and it's in that one alone, whatever its date.
- A planned visit's cost is among the "Costs in the file", as "in no failure on record". No price, "Last year", forecast or payback includes it.
- A planned visit doesn't show a unit out of order, even if it has a `fixed` date. So it ends no quiet time, joins no two outages, and is never questioned as a slow fix.
- An outage that began before the records start isn't a failure on record, and nor are the requests that repeat it. No other request that's left out prolongs an outage.
- If both the column and the option say when the records start, the later date applies. The column applies to all of an asset's rows.
- An outage doesn't outlast a replacement. A complaint the day after the new unit's service date is its first failure, even if the old unit's request wasn't fixed until later.
- A replacement may be of another type. Its day is on record for both units.
- Only the time since the last repair is "quiet time". So an earlier start of the records can turn no trend into deteriorating, and raise a forecast.
- "Quiet days" are the unit's days on record after the latest `date` or `fixed` of any request about it. That includes requests from before the records start, but not those dated after the report.
- Days during an outage still count as time on record, for verdicts and forecasts.
- A unit that's retired or replaced on the report's date is on record that day, but isn't in service and gets no forecast.
- Nor does a unit get a forecast if its service or its records start after the report's date.
- A forecast supposes that the unit stays in service all year. Retirements and replacements after the report's date are ignored.
- A total adds up its assets' forecasts before they're rounded, so it can differ from the sum of the numbers shown.
- The verdict and the fit weigh failures differently, so one very early failure can give a deteriorating asset a shape below 1.
- A type with fewer failures than `--min-failures` has no shape, and its rate is its failures over its time on record, which may be zero. If its units together have under 365 days on record, the failures are spread over the number of days halfway between those and 365.
- Where a type's shape is above 1, its rate at any age is at least a quarter of its average: all its units' failures times 365, over all their days on record. A number that's raised this way has no *.
- The age that's compared with a rising type's oldest failure is the one that the forecast starts from, on the day after the report. That failure may be a former unit's.
- Shapes are sought from 0.1 to 100, and one beyond that is shown as <0.1 or >100.
- A falling rate isn't followed to ages below the youngest failure. A younger unit gets the rate from that age, marked with a *.
- A tie in the ranking goes to the smaller p-value, and then by type and name.
- A curve has a row for each year of age with a unit on record, and names the ages that it has to leave out.
- "Check first" questions more than a year without any request at the end of the log, the same at its start if no start was given, a record of over a year with no request at all, and a fix that took over 90 days, even if its request is left out. Only requests that are counted show what the log covers.
- After those, it questions the longest gap between consecutive days that have a counted request, over all assets, if that's over 365 days and over 20 times the average of all those gaps. A tie goes to the earliest.
- Then it names each asset in "All assets in service" whose unit has a counted request over 90 days after the first request of its outage. It names five, in that table's order, and counts the rest.
- Then it names the types whose trend may be a season's, in the order of "Equipment types", and then the assets that failed over three times as often last year as is forecast, in the order of "All assets in service". Each names five, and counts the rest.
- Last, with `--budget`, it names the assets that have no price, in the same way.
- An amount has all of its commas or none, and a digit before its point. Spaces around it and leading zeros are allowed. It's checked on every row, even a former unit's or one that's left out.
- A request that's dated after the report adds nothing to the cost of the outage that it repeats.
- A type that has a price but no unit in service is budgeted 0.
- The summary's budget is 0 where no asset has a price.
- A payback is compared with 30 years before it's rounded, so 30.04 is shown as >30, and exactly 30 as 30.0.
- A total of money adds up its parts before they're rounded. A bad year for everything is less than the sum of its types' bad years, since they're seldom all unlucky at once.
- The rate at age zero in "New" is as a new unit would get it, with the floor under a rising rate and the holding back of a steep fit. The average that may take its place is over all the type's units, including former ones.
- A forecast of money or a payback that falls short of a half only by the computer's rounding error is rounded up. That's taken to be up to a trillionth of the number, and never over a thousandth of the last digit shown.
- With `--budget`, the report always ends with three notes: how many failures have a cost, where the file's costs went, and what a bad year allows for.
