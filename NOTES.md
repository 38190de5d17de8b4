# Notes

## Open questions about the spec
- **Can anyone outside choose contact numbers?** We assume not, since the radar gives them out. The hash has no secret key, and 308 chosen numbers in a table of 89,000 contacts got one honest arrival in 230 refused. If numbers come from transponders, `Table` should take a random key for its hash. That would make it much harder, but runs would only repeat with the same key.
- **Should making a table claim its memory from the system at once?** It's allocated then, but only backed as it's first written, so a shortage may show later in the day. Writing to all of it in `Table.new` would move that to the start, and make an empty table cost as much as a full one.
- **What does inserting a number that's already there do?** The spec doesn't say. It replaces that contact and returns the earlier one, and is never refused, since a radar reports the same contact on every sweep.
- **What is "no room"?** We take it to mean that the table already holds as many contacts as it was made for. Runs of entries don't wrap around. They spill into a few hundred spare slots past the last home slot, and those don't count toward the capacity or the load.
- **May probes start the day shorter than they end it?** We take the spec to say no. A hash that spreads consecutive numbers evenly made the benchmark about a tenth faster, with a mean distance of 2.5 in place of 4.5. But a newly filled table would be shorter still, so its probes would lengthen over the first sweeps. It isn't used.
- **Must every pattern of numbers be spread well?** The spec leaves the hash to us, and it's tuned for numbers that go up by one. Steps of 65,535 give a mean distance of 21 in place of 4.5, and a few like it also do worse, though none that was tried is refused. A third round of mixing spreads them all, but makes the benchmark about 5% slower. It isn't used.

## Rules that must always hold
1. Every lookup agrees with a plain list of the same contacts. No contact is lost, doubled, mixed up with another or brought back.
2. Each stored distance is its entry's true distance from home.
3. An insertion is refused only if there's no room or a distance byte would overflow, and then the table is left as it was.
4. Probes don't lengthen as the day wears on. A removal leaves no tombstone, so the distances are those of a new table with the same contacts. Choosing contacts by their order in a visit doesn't crowd a table either.
5. Once the table is made, nothing that it does allocates.
6. With 100,000 slots kept 90% full, tens of millions of operations take seconds.

## Other rules
- If a table is full and a distance would overflow too, the refusal is `full`.
