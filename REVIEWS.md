# Reviews

## 2027-01-07, at d1faeca

Each run below has `--as-of 2026-12-31`, unless it gives another date.

### What was tried

These gave no panic, and no wrong answer but those further down.

- **Dates that collide.** 1,500 small portfolios with replacements, late records and costs matched a fresh model's failures, quiet days, verdicts, prices, "Last year" and total of cents. Taking out their planned visits changed only the notes on those visits and on the file's costs.
- **Quiet time,** where the proof has a gap. No forecast rose, for 5,238 assets with their own rate over 17 report dates.
- **Files.** Byte-order marks, line endings, blank rows, quotes, odd names, dates and amounts. Files that are empty, cut inside a quote, doubled, swapped, linked or piped, the report as its own input, and a full disk.
- **Extremes.** The years 0 and 9999, the largest amounts and options, and time zones. A million requests took under 2 seconds, for one asset or 50,000 types. One asset with 2,200 units and 200,000 requests took 10.

### Bugs, worst first

**1. A boiler with two identical winters is called deteriorating, with no warning.**

- Input: the asset `A,boiler,2010-01-01`, with requests on the 5th and 20th of January, February and March, in both 2025 and 2026. The options are `--records-from 2024-04-01 --as-of 2026-03-31`, which is two whole years.
- Right answer: no trend and about 6 visits, or at least a warning. SPEC.md asks whether a boiler breaks down "more and more often", and this one has the same six failures each year.
- What it did: rank 1, "deteriorating", a p-value of 0.027 and 16.7* visits, with no "Check first". With `--records-from 2025-01-01 --as-of 2026-12-31`, the same requests are "improving".
- How much it matters: take 1,000 made-up boilers that don't wear, each with about four requests a year, at random from November to March. A three-year log that ends on March 31 ranks 167, and says that "bad luck alone would put about 24.65 on this list". It expects 5,296 visits, where they average 3,640 a year. A five-year log ranks 112. With requests all year round, those logs rank 18 and 23.
- The program does follow README.md's method here. But README.md says that about one steady asset in forty is ranked, NOTES.md's rule 5 says "seldom", and neither mentions seasons.

**2. Minor: a replacement can silence the caution about an empty log.**

- Input: the assets `P,pump,2025-02-01,2026-01-15` and `P,pump,2026-01-15,`, where the last column is `retired`. The requests file has only its heading.
- Right answer: "Check first" questions the 1.9 years with no request, as it does if the pump isn't replaced. NOTES.md promises that for "a record of over a year with no request at all".
- What it did: it showed 1.9 years on record and expected 0.0 visits, with no caution.

**3. Minor: "Check first" says that requests were merged when they weren't.**

- Input: the asset `P,pump,2025-01-01`, with the requests `P,2016-09-01,2026-09-02`, `P,2025-06-01,` and `P,2026-06-01,`, where the last column is `fixed`. The first has a mistyped year, and is left out.
- Right answer: 2 failures, and nothing that says otherwise. By NOTES.md, that request prolongs no outage.
- What it did: it counted 2, but said "Requests during a fix of over 90 days count as one failure: line 2."

### For the owner to decide

These follow the written rules, or are gaps that they name, but each could hurt a user.

1. **A payback can favor replacing a steady boiler.** Take a type's only boiler, from 2000-01-01, with `--records-from 2024-01-01` and a replacement cost of 12,000. With a repair of 2,000 each April 1 and October 1, its payback is >30. Move each a month later and it's 4.0 years, still with no trend (p-value 0.813), because "New" drops from 4,015 to 999. Of 705 such boilers with random, steady failures and a verdict, 346 paid back within 6 years. The report doesn't warn of it.
2. **Rows that are exported twice double the budget.** Six requests of 2,000, each there twice, are still 6 failures, but at 4,000 each. Nothing points out identical rows.
3. **One asset's late log isn't questioned.** Two boilers from 2010 each fail twice a year, but B's requests start in 2022, as when a building is bought. Without `records_from`, B is ranked with a p-value under 0.001, and there's no "Check first".
4. **Early trouble hides new wear.** A boiler with 16 failures in 2016, its first year, and 8 in the last eight months is "improving", with 0.7 visits. The only caution was of a gap in the whole log, which other assets' requests would fill.
5. **A few days' record can swamp the budget.** Five three-day-old pumps with one request of 200 each get 1,221.7 visits and a budget of 244,333. README.md names this gap. The pumps' visits have a *, but the summary and the budget have no warning.
6. **A bill for an old unit can land on its replacement.** A boiler fails on June 8, is replaced on the 10th, and a follow-up on the 11th carries the cost of 9,000. That's the new boiler's "Last year". It's settled that this is the new unit's failure, but NOTES.md's rule 12 reads as if the bill couldn't follow it.
7. **Types that look the same can be split.** `heat pump` with a no-break space inside is another type than with a plain one, and so is the Turkish `ISITICI` beside `Isıtıcı`. The asset with no failure got 0.0 visits and not 0.5.
8. **A planned visit's cost is in the note "Costs in the file come to ...",** though the ticket has the budget come out as if the row weren't there. That's already an open question in NOTES.md.
