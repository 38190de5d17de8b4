# Reviews

## 2027-01-06, at cd858e2
I found one bug, and no wrong answer from any call.

### Bug: choosing every nth contact of a visit crowds the table, until contacts are refused
**Input.** Fill a table of 100,000 with the numbers 1 to 90,000. Then, round after round, visit it and give every 147th contact the next unused number.

```stet
import harbour/radar { Contact, Table }

fn main() {
  still = Contact { east_cm: 0, north_cm: 0, east_cm_per_s: 0, north_cm_per_s: 0 }
  var table = Table(100_000), newest: u32 = 90_000
  for number in 1..=newest { _ = table.insert(number, still) }
  for round in 1..=1_000 {
    var visited = List<u32>()
    table.each((number, _) => visited.push(number))
    Console.print("round {round}: {table.distances()}")
    for place in 146..visited.size by 147 {
      newest += 1
      table.renumber(visited[place], newest)
    }
  }
}
```

**The right answer.** Every renumbering is done, and the mean distance stays near 4.5. SPEC.md says that probes don't lengthen at this size and load. Rule 4 of NOTES.md adds that "choosing contacts by their order in a visit … doesn't crowd a table either". Renumbering just as many, oldest first, keeps the mean at 5.2 or less for 3,000 rounds, with no refusal.

**What it did.** The mean went from 4.3 to 44 by round 300, and to 91 by round 542. In that round, `renumber(393239, 421585)` was refused with `:distance_overflow`, at 90% load. With `remove` and `insert` in place of `renumber`, the same number was refused, and 18 new contacts went untracked in 1,000 rounds.

It depends on the spacing. Of the spacings from 2 to 300, four met refusals within 1,000 rounds: 147, 236, 237 and 238. At least 30 took the mean past 28, while 2, 10 and 50 did no harm. Round numbers can crowd it too, though I saw no refusal with these:

| Capacity, 90% full | Spacing | Rounds | Worst mean |
|-|-|-|-|
| 100,000 | 1,000 | 3,000 | 38 |
| 110,000 | 100 | 2,000 | 34 |
| 131,072 | 500 | 2,000 | 82 |

### For the owner to decide
README.md or NOTES.md already names each of these gaps. I tried them, and each could hurt a user.

1. **May a full table refuse to renumber?** The ticket says that "a table that holds its capacity can still renumber". I filled a table of 100,000 with 1 to 100,000, and added 1,000,000 to each number in turn. 378 were refused with `:distance_overflow`. None was with 99,000 contacts, or in full tables of 1,000 and 10,000. So the third refusal, which NOTES.md asks about, does happen with ordinary numbers.
2. **Can outsiders choose numbers now?** NOTES.md says that the hash needs no key because the radar gives out the numbers. But a renumbering takes them from a neighbouring radar or a ship's identity. With 255 numbers chosen to share a home, at 90% load, one ordinary insertion and 12 ordinary renumberings were refused, out of about 90,000 of each.
3. **Should a table that can't fit be refused when it's made?** A table of 1.9 billion slots needs 30 GB, and was made without complaint with 24 GiB of memory. I didn't fill it. One of 2^32 slots stopped at once, out of memory.

### What else I tried
All of it was through programs that import the package.

- **2.6 million random calls against a separate model,** of which a million were renumberings. They used 18 capacities from 1 to 1,000,003, including 65,535 to 65,537, with numbers built to crowd the first, last and middle homes, and positions and speeds at their limits. Every answer, report, visit and distance agreed, as did about 6,500 renumberings that were refused for distance.
- **Patterns of numbers,** through a copy of the hash: every step up to 140,000, and a station and a track packed into one number. All fit in 100,000 slots at 90% load, and the worst is the 65,535 that README.md names.
- **Renumbering the first or the last few of a visit,** again and again. The mean reached 8.4, and nothing was refused.
- **Misuse.** The compiler refuses a renumbering during a visit or while a contact is being changed in place, and a `report` that reads the table.
- **Size and speed.** A table of 2^30 slots with 2,000 contacts gave the right answers. A renumbering took as long as a removal and an insertion on 1,000 to a million slots. The demo and the closings took about as long as README.md says.

## 2027-01-06, second review, at 22f1a52
I looked where the first review didn't, and found one more bug, and no wrong answer from any call. The first review's bug and its three questions are still open.

### Bug: keeping the first few reports of each closing makes a nearly empty table refuse contacts
It breaks the same rule as the first review's bug. But it needs no particular spacing and no high load, and a closing's reports cause it as well as a visit.

**Input.** Track 80,000 contacts in a table of 100,000. In each sweep the oldest 8,000 go silent, and 8,000 arrive with the next numbers. Keep the first ten that each closing reports in a second table of 100,000.

```stet
import harbour/radar { Contact, Table }

fn main() {
  still = Contact { east_cm: 0, north_cm: 0, east_cm_per_s: 0, north_cm_per_s: 0 }
  var table = Table(100_000), kept = Table(100_000)
  for sweep in 0..9_000 {
    for number in sweep * 8_000..sweep * 8_000 + 80_000 { _ = table.insert(u32(number), still) }
    var order = List<u32>()
    _ = table.close_sweep(2_500, 0, (number, _, _) => order.push(number))
    Console.print("sweep {sweep}: {kept.size} kept, {kept.distances()}")
    for number in order.first_items(10) { _ = kept.insert(number, still) }
  }
}
```

**The right answer.** All 89,990 are kept, with a mean distance near 4.5 at the end. Rule 4 of NOTES.md says that "choosing contacts by their order in a visit, or in a closing's reports, doesn't crowd a table either". Keeping the ten lowest numbers of each closing instead does end at 4.5, with no refusal.

**What it did.** `kept.insert` was refused with `:distance_overflow` when `kept` was 28% full. Two small changes to the program bring that down to 3%:

| Kept from each sweep | First refused in sweep | Contacts in `kept` | Mean distance |
|-|-|-|-|
| The first ten reports, as above | 2,805 | 28,040 | 80 |
| The first report | 3,179 | 3,178 | 56 |
| The first ten of a visit after the closing | 813 | 3,087 | 99 |

At 2.5 s a sweep, that's between half an hour and a little over two hours.

It also happens when a random tenth go silent in each sweep. Keeping the first contact of each visit was then refused with just 502 in the table, and the last reports did as badly as the first. The first 100 reports took the mean to 32 with no refusal, and the first 1,000, which is what the project's test takes, did little harm. Reports picked at random kept the mean under 5.

### What else I tried
- **A very large table, filled.** In 100 million slots I inserted 90 million contacts, coasted half, renumbered all, and lost half. The counts were right, as were the numbers and the positions that I checked in every report and visit.
- **High loads.** With 6 million random replacements, tables of 100,000 and 10 million slots refused nothing at 90%, 95%, 96% or 97%. Both refused a few at 98%, as README.md warns.
- **More patterns of numbers,** through a copy of the hash, at 90% load. I tried 18 steps on capacities from 1,000 to 300,000, eight bad steps on up to 5 million, and about 330,000 large steps, such as the multiples of 65,535 and 65,537. I also tried numbers shaped like ships' identities, four-letter signs, and counters in BCD, in Gray code and with their bytes or bits reversed. All fit. The worst mean was 28, for a step of 65,535 in 145,500 slots.
- **Copies.** Sixteen tasks each copied one table, then renumbered and lost every contact of the copy. The original was unchanged.
- **A strict importer.** A caller with `must not panic` and `claim never allocates` passed `stet prove` and `stet release`. README.md's first example runs as it's shown.
- **The benchmarks.** Their smallest loads run, and arguments just out of range get the usage message. On four loads, a development build and a run under valgrind gave the ordinary build's checksums. A closing of 10 million slots took 0.4 to 1.0 s while the machine had other work, where README.md says 0.1 to 0.8 s.
