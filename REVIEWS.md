# Reviews

## 2027-01-07, at d1faeca

Each run below has `--as-of 2026-12-31`, unless it gives another date.

### What was tried

These gave no panic, and no wrong answer but those further down.

- **Dates that collide.** 1,500 small portfolios with replacements, late records and costs matched a fresh model's failures, quiet days, verdicts, prices, "Last year" and total of cents. Taking out their planned visits changed only the notes on those visits and on the file's costs.
- **Quiet time,** where the proof has a gap. No forecast rose, for 5,238 assets with their own rate over 17 report dates.
- **Files.** Byte-order marks, line endings, blank rows, quotes, odd names, dates and amounts. Files that are empty, cut inside a quote, doubled, swapped, linked or piped, the report as its own input, and a full disk.
- **Extremes.** The years 0 and 9999, the largest amounts and options, and time zones. A million requests took under 2 seconds, for one asset or 50,000 types. One asset with 2,200 units and 200,000 requests took 10.

### Bugs, worst first

**1. A boiler with two identical winters is called deteriorating, with no warning.**

- Input: the asset `A,boiler,2010-01-01`, with requests on the 5th and 20th of January, February and March, in both 2025 and 2026. The options are `--records-from 2024-04-01 --as-of 2026-03-31`, which is two whole years.
- Right answer: no trend and about 6 visits, or at least a warning. SPEC.md asks whether a boiler breaks down "more and more often", and this one has the same six failures each year.
- What it did: rank 1, "deteriorating", a p-value of 0.027 and 16.7* visits, with no "Check first". With `--records-from 2025-01-01 --as-of 2026-12-31`, the same requests are "improving".
- How much it matters: take 1,000 made-up boilers that don't wear, each with about four requests a year, at random from November to March. A three-year log that ends on March 31 ranks 167, and says that "bad luck alone would put about 24.65 on this list". It expects 5,296 visits, where they average 3,640 a year. A five-year log ranks 112. With requests all year round, those logs rank 18 and 23.
- The program does follow README.md's method here. But README.md says that about one steady asset in forty is ranked, NOTES.md's rule 5 says "seldom", and neither mentions seasons.

**2. Minor: a replacement can silence the caution about an empty log.**

- Input: the assets `P,pump,2025-02-01,2026-01-15` and `P,pump,2026-01-15,`, where the last column is `retired`. The requests file has only its heading.
- Right answer: "Check first" questions the 1.9 years with no request, as it does if the pump isn't replaced. NOTES.md promises that for "a record of over a year with no request at all".
- What it did: it showed 1.9 years on record and expected 0.0 visits, with no caution.

**3. Minor: "Check first" says that requests were merged when they weren't.**

- Input: the asset `P,pump,2025-01-01`, with the requests `P,2016-09-01,2026-09-02`, `P,2025-06-01,` and `P,2026-06-01,`, where the last column is `fixed`. The first has a mistyped year, and is left out.
- Right answer: 2 failures, and nothing that says otherwise. By NOTES.md, that request prolongs no outage.
- What it did: it counted 2, but said "Requests during a fix of over 90 days count as one failure: line 2."

### For the owner to decide

These follow the written rules, or are gaps that they name, but each could hurt a user.

1. **A payback can favor replacing a steady boiler.** Take a type's only boiler, from 2000-01-01, with `--records-from 2024-01-01` and a replacement cost of 12,000. With a repair of 2,000 each April 1 and October 1, its payback is >30. Move each a month later and it's 4.0 years, still with no trend (p-value 0.813), because "New" drops from 4,015 to 999. Of 705 such boilers with random, steady failures and a verdict, 346 paid back within 6 years. The report doesn't warn of it.
2. **Rows that are exported twice double the budget.** Six requests of 2,000, each there twice, are still 6 failures, but at 4,000 each. Nothing points out identical rows.
3. **One asset's late log isn't questioned.** Two boilers from 2010 each fail twice a year, but B's requests start in 2022, as when a building is bought. Without `records_from`, B is ranked with a p-value under 0.001, and there's no "Check first".
4. **Early trouble hides new wear.** A boiler with 16 failures in 2016, its first year, and 8 in the last eight months is "improving", with 0.7 visits. The only caution was of a gap in the whole log, which other assets' requests would fill.
5. **A few days' record can swamp the budget.** Five three-day-old pumps with one request of 200 each get 1,221.7 visits and a budget of 244,333. README.md names this gap. The pumps' visits have a *, but the summary and the budget have no warning.
6. **A bill for an old unit can land on its replacement.** A boiler fails on June 8, is replaced on the 10th, and a follow-up on the 11th carries the cost of 9,000. That's the new boiler's "Last year". It's settled that this is the new unit's failure, but NOTES.md's rule 12 reads as if the bill couldn't follow it.
7. **Types that look the same can be split.** `heat pump` with a no-break space inside is another type than with a plain one, and so is the Turkish `ISITICI` beside `Isıtıcı`. The asset with no failure got 0.0 visits and not 0.5.
8. **A planned visit's cost is in the note "Costs in the file come to ...",** though the ticket has the budget come out as if the row weren't there. That's already an open question in NOTES.md.

## 2027-01-07, a second review, at 013d7b2

The code is as it was for the review above, whose findings aren't repeated here. Each run has `--as-of 2026-12-31`, unless it gives another date.

### What was tried

These gave no panic, and no wrong answer but those further down.

- **The statistics, which are only tested.** 31,800 printed numbers from 800 portfolios matched a fresh model that maximizes the likelihood directly. They were p-values, shapes, forecasts, curves, budgets, bad years, "Keep", "New" and paybacks, with late records and each confidence.
- **Rules that meet.** Each way to write down a replacement, an old asset that joins a young fleet, open tickets, call-backs, a mistyped service year, and cautions about retired assets.
- **Text that resembles rows or quoting.** Rows inside a quoted note, and the line numbers after them. Ditto marks, and control characters in names. Latin-1, UTF-16, semicolons, bare CRs and an unquoted `3" pipe` are all refused.
- **Size.** 500,000 assets with a budget took 3.3 seconds. A million planned visits, 16,384 columns and a cell of a million lines each took under one.

### Bugs, worst first

**1. A request on the day of a replacement is blamed on the new unit, if the old one was retired a day or two before.**

- Input: the assets `B,boiler,2022-01-01,2026-12-02` and `B,boiler,2026-12-03,`, where the last column is `retired`. There are requests on 2024-03-01, 2025-02-01, 2025-09-01, 2026-02-01, 2026-06-01 and 2026-09-01. Then come `B,2026-12-01,2026-12-03,` and `B,2026-12-03,2026-12-03,900`, where the last columns are `fixed` and `cost`. The options are `--budget --records-from 2022-01-01`.
- Right answer: 7 failures, and no failure or bill for the new boiler. README.md says, as proved, that "a request on the day of a replacement is the old unit's". NOTES.md says so too, and its rule 2 is that a replacement is never blamed for the old unit's failures. Neither makes an exception for a retired unit. With `retired` blank or 2026-12-03, the program gives that answer, with a shape of 3.10 for the type, 0.3 visits and a budget of 315.
- What it did: 8 failures, one of them the new boiler's, which also has the 900 as its "Last year". The type's shape is 0.76, so boilers now seem to get better with age. It expects 2.1 visits and a budget of 1,879, with no caution. Retiring the old boiler on 2026-12-01, the day that it broke, blames the new one too.
- This isn't item 6 above, where the request comes after the day of the replacement.

**2. One old boiler that has never failed, and is newly on record, can swamp the forecast and the budget, with no warning.**

- Input: ten boilers in service from 2022-01-01. Each has a request of 1,000 on the six dates in bug 1, and on 2026-12-01. Add `Old,boiler,1997-01-01` with no request and a `records_from` as below, as when a building is bought. The options are `--budget --records-from 2022-01-01`.
- Right answer: a forecast that the log can support, or at least a * or a caution. No boiler here has failed more than 4 times in a year, or at any age over 5. Requests up to 3 days apart are one failure, so no asset can have over 92 in a year.
- What it did is in the table. None of these reports has a * or a "Check first".

  | Old's `records_from` | Old's visits | All visits | Budget |
  |-|-|-|-|
  | Old isn't listed | - | 49.6 | 49,610 |
  | 2026-10-01 | 20.6 | 70.2 | 70,242 |
  | 2026-12-01 | 41.6 | 91.2 | 91,223 |
  | 2026-12-31 | 222.4 | 272.0 | 272,045 |

- The record needn't be very short. Beside 100 such boilers, Old gets 40.8 visits after a whole quiet year, and 14.8 after five.
- The program does follow README.md's method here. But README.md warns of such numbers only for a few failures in a few days, and this type has 70 failures in 50 years on record.

**3. Minor: "Check first" calls years quiet time when nothing was in service.**

- Input: the assets `P,pump,2015-01-01,2016-01-01` and `Q,pump,2026-10-01,`, where the last column is `retired`, and the request `P,2015-12-30`.
- Right answer: no claim of years of quiet time. Only 94 days after that request are on record.
- What it did: "The 11.0 years since the last request, on 2015-12-30, count as quiet time", while the same report shows 1.3 years on record in all. The caution about the start of the log does the same.

### For the owner to decide

These follow the written rules, but each could hurt a user.

1. **A blank `fixed` means fixed that day, so one open outage can rank an asset.** A lift from 2022-01-01 has one request in June 2022. It then has five, weekly from 2026-11-02, and only the last has a `fixed`, 2026-12-01. That's 6 failures and rank 1, with no caution. With that date on all five, it's 2 failures and no verdict. README.md doesn't say what a blank means.
2. **Ditto marks lose requests without a word.** A pump from 2024-01-01 has a request on 2024-06-01, and one on the first of each month from May to December 2026. Those eight have a lone `"` in an ignored last column, as in a file typed by hand. That's valid CSV, in which each pair of marks quotes a row. So the report has 5 requests, no trend and 1.7 visits, and not 9, deteriorating and 10.1.
3. **An export that's months old can empty the ranking.** `--as-of` is today by default, and only over a year without requests is questioned. One of the ten boilers in bug 2, alone, is deteriorating with 5.0 visits. As of 2027-06-30, the same file gives no trend and 1.3, with no caution.
4. **Any `--records-from` silences the caution about a late log, even a mistyped one.** A boiler from 2000-01-01 fails each April 1 and October 1 from 2022. With `--records-from 2002-01-01`, for 2022, it's ranked with a p-value under 0.001, and the 20 empty years aren't questioned.
5. **Call-backs a week later make the bad-luck count too low.** Of 1,000 steady assets with two faults a year in a five-year log, 22 are ranked. If half of the faults get a second request 7 days later, 56 are, and the report still puts luck at about 25. Nothing suggests a larger `--merge-days`.
