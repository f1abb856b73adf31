# Notes

## Open questions about the spec

- **What makes requests "about one outage"?** The spec gives no test. A request joins an outage if it comes at most 3 days (`--merge-days`) after an earlier request about the same unit, or after the day that one was fixed. So an unbroken run of complaints is one failure, however long it lasts.
- **Are "service dates" the days that equipment was put into service?** They're read that way, and not as days of routine servicing. A second service date for an asset is a replacement.
- **Whose is a request on the day of a replacement?** The old unit's, since it's most likely the breakdown that led to the replacement.
- **How few is "too few failures"?** Fewer than 5 (`--min-failures`) since the asset's latest service date.
- **Is a visit a failure?** One failure is counted as one visit. Call-backs during an outage aren't projected.
- **What ranks the deteriorating assets?** Expected visits next year, most first.
- **How far should a steep fit be trusted?** Five failures in the last two months of ten years fit a power law that expects hundreds of thousands of visits. The report shows the fitted shape, but projects with a gentler one, and marks the number.

## Rules that must always hold

1. Several requests about one outage count as one failure, and separate outages are never counted as one.
2. A replacement starts at age zero, and is never blamed for the old unit's failures.
3. Quiet time since the last repair always counts as evidence. More of it never makes an asset look worse.
4. An asset with too few failures gets its type's rate and no trend verdict.
5. The ranking has every deteriorating asset and no other, and bad luck seldom puts an asset there.
6. No request vanishes. Each one is counted, or the report says why it was left out.
7. A type's average at any age is taken over just the units that were on record at that age.
