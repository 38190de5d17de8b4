# Notes

## Open questions about the spec
None.

## Rules that must always hold
1. Every lookup agrees with a plain list of the same contacts. No contact is doubled, mixed up with another or brought back, and none leaves unless it's removed or a closing reports it.
2. Each stored distance is its entry's true distance from home.
3. An insertion is refused only if there's no room or a distance byte would overflow, and then the table is left as it was. A refused renumbering leaves it as it was too.
4. Probes don't lengthen as the day wears on. No removal, renumbering or closing leaves a tombstone, so the distances are those of a new table with the same contacts. Choosing contacts by their order in a visit, or in a closing's reports, doesn't crowd a table either, even over a whole day. For any places and any capacity, they spread about as well as contacts chosen at random, in their own table or in another.
5. Once the table is made, nothing that it does allocates.
6. With 100,000 slots kept 90% full, tens of millions of operations take seconds, and a closing takes a few milliseconds at most, even if every contact is lost.
7. A closing does just what going once down a plain list would. No contact is skipped or moved twice. Each one that leaves is reported exactly once, and no other is.
8. A contact's misses, and whether it was heard, stay its own, however other contacts come and go.
9. A renumbered contact is the same contact. Its position, its speeds, its misses and whether it was heard all go with it, and no other contact changes.
10. A visit gives every contact exactly once. The same calls give the same order of a visit, and of reports, on every run.

## Other rules
- A contact is heard when an insertion stores it, new or replacing, which sets its misses to 0. Nothing else hears it.
- A closing takes a length of 1 to 60,000 ms and an allowance of 0 to 100 misses. It leaves a contact that was heard since the last one as it is. It loses any other as silent if one more miss would be over the allowance, or else as out of range if coasting would take it outside an i32. The rest coast, and gain a miss.
- Each step of coasting is rounded by itself, to the nearest centimetre with halves away from zero. So a slow contact doesn't move at all in short sweeps.
- Two visits have the same order unless a contact was added, removed or renumbered between them, or a sweep was closed. Tables with the same contacts needn't have the same order.
- A closing is never refused, and its caller can't stop it or change the table meanwhile.
- Inserting a number that's in use replaces its contact, and is never refused.
- A renumbering is refused as `unknown` if the old number isn't in the table, even if the new one is the same or in use. Otherwise it's done, with no change, if the two are the same, and refused as `taken` if the new one is in use. The old number is free at once.
- A renumbering needs no free room, and takes about as long as a removal and an insertion. After the checks above, it's refused as `distance_overflow` just where inserting the new number would be once the old one had been removed, even in a full table.
- "No room" means that the size equals the capacity. The spare slots past the last home don't count.
- If a table is full and a distance would overflow too, the refusal is `full`.
- Probes may not start the day shorter than they end it. That rules out a hash that spreads consecutive numbers evenly.
- The hash has no key. The tracker answers for every number that it passes in, including one from a neighbouring radar or a ship's identity.
- A few odd steps of numbers, such as 65,535, may spread worse, so long as they fit.
- A new table needn't claim its memory from the system at once, so one that's larger than the free memory may still be made.
