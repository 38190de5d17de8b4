# Notes

## Open questions about the spec
None.

## Rules that must always hold
1. Every lookup agrees with a plain list of the same contacts. No contact is doubled, mixed up with another or brought back, and none leaves unless it's removed or a closing reports it.
2. A contact's position, its speeds, its misses and whether it was heard stay its own, however other contacts come, go or are renumbered. They all go with it when it's renumbered itself.
3. Each stored distance is its entry's true distance from home.
4. An insertion is refused only if the table is full or a distance byte would overflow. A refused insertion or renumbering leaves the table as it was.
5. A closing does just what going once down a plain list would. No contact is skipped or moved twice. Each one that leaves is reported exactly once, and no other is.
6. A visit gives every contact exactly once. The same calls give the same order of a visit, and of reports, on every run.
7. Probes don't lengthen as the day wears on. Nothing leaves a tombstone, so the distances are those of a new table with the same contacts. Nor may probes start the day shorter than they end it, which rules out a hash that spreads consecutive numbers evenly.
8. Choosing contacts by their places in a visit, or among a closing's reports, doesn't crowd a table, even over a whole day. For any places and any capacity, they spread about as well as contacts chosen at random, in their own table or in another.
9. Once the table is made, nothing that it does allocates.
10. With 100,000 slots kept 90% full, tens of millions of operations take seconds, and a closing takes a few milliseconds at most, even if every contact is lost.

## Other rules
- Two visits have the same order unless a contact was added, removed or renumbered between them, or a sweep was closed. Two tables with the same contacts needn't have the same order.
