# Reviews

## 2027-01-06, at cd858e2
I found one bug, and no wrong answer from any call.

### Bug: choosing every nth contact of a visit crowds the table, until contacts are refused
**Input.** Fill a table of 100,000 with the numbers 1 to 90,000. Then, round after round, visit it and give every 147th contact the next unused number.

```stet
import harbour/radar { Contact, Table }

fn main() {
  still = Contact { east_cm: 0, north_cm: 0, east_cm_per_s: 0, north_cm_per_s: 0 }
  var table = Table(100_000), newest: u32 = 90_000
  for number in 1..=newest { _ = table.insert(number, still) }
  for round in 1..=1_000 {
    var visited = List<u32>()
    table.each((number, _) => visited.push(number))
    Console.print("round {round}: {table.distances()}")
    for place in 146..visited.size by 147 {
      newest += 1
      table.renumber(visited[place], newest)
    }
  }
}
```

**The right answer.** Every renumbering is done, and the mean distance stays near 4.5. SPEC.md says that probes don't lengthen at this size and load. Rule 4 of NOTES.md adds that "choosing contacts by their order in a visit … doesn't crowd a table either". Renumbering just as many, oldest first, keeps the mean at 5.2 or less for 3,000 rounds, with no refusal.

**What it did.** The mean went from 4.3 to 44 by round 300, and to 91 by round 542. In that round, `renumber(393239, 421585)` was refused with `:distance_overflow`, at 90% load. With `remove` and `insert` in place of `renumber`, the same number was refused, and 18 new contacts went untracked in 1,000 rounds.

It depends on the spacing. Of the spacings from 2 to 300, four met refusals within 1,000 rounds: 147, 236, 237 and 238. At least 30 took the mean past 28, while 2, 10 and 50 did no harm. Round numbers can crowd it too, though I saw no refusal with these:

| Capacity, 90% full | Spacing | Rounds | Worst mean |
|-|-|-|-|
| 100,000 | 1,000 | 3,000 | 38 |
| 110,000 | 100 | 2,000 | 34 |
| 131,072 | 500 | 2,000 | 82 |

### For the owner to decide
README.md or NOTES.md already names each of these gaps. I tried them, and each could hurt a user.

1. **May a full table refuse to renumber?** The ticket says that "a table that holds its capacity can still renumber". I filled a table of 100,000 with 1 to 100,000, and added 1,000,000 to each number in turn. 378 were refused with `:distance_overflow`. None was with 99,000 contacts, or in full tables of 1,000 and 10,000. So the third refusal, which NOTES.md asks about, does happen with ordinary numbers.
2. **Can outsiders choose numbers now?** NOTES.md says that the hash needs no key because the radar gives out the numbers. But a renumbering takes them from a neighbouring radar or a ship's identity. With 255 numbers chosen to share a home, at 90% load, one ordinary insertion and 12 ordinary renumberings were refused, out of about 90,000 of each.
3. **Should a table that can't fit be refused when it's made?** A table of 1.9 billion slots needs 30 GB, and was made without complaint with 24 GiB of memory. I didn't fill it. One of 2^32 slots stopped at once, out of memory.

### What else I tried
All of it was through programs that import the package.

- **2.6 million random calls against a separate model,** of which a million were renumberings. They used 18 capacities from 1 to 1,000,003, including 65,535 to 65,537, with numbers built to crowd the first, last and middle homes, and positions and speeds at their limits. Every answer, report, visit and distance agreed, as did about 6,500 renumberings that were refused for distance.
- **Patterns of numbers,** through a copy of the hash: every step up to 140,000, and a station and a track packed into one number. All fit in 100,000 slots at 90% load, and the worst is the 65,535 that README.md names.
- **Renumbering the first or the last few of a visit,** again and again. The mean reached 8.4, and nothing was refused.
- **Misuse.** The compiler refuses a renumbering during a visit or while a contact is being changed in place, and a `report` that reads the table.
- **Size and speed.** A table of 2^30 slots with 2,000 contacts gave the right answers. A renumbering took as long as a removal and an insertion on 1,000 to a million slots. The demo and the closings took about as long as README.md says.
