# radar

A Robin Hood hash table for a harbour radar's contacts, keyed by contact number. It allocates all of its memory when it's made, and stays quick at 90% load however many contacts come and go, because removals leave no tombstones.

Add it to a Stet program with `stet add DIR harbour/radar`, where DIR is this folder.

```stet
import harbour/radar { Contact, Table }

fn main() {
  var table = Table(100_000)
  ferry = Contact { east_cm: 120_000, north_cm: -4_500, east_cm_per_s: 600, north_cm_per_s: 0 }
  _ = table.insert(4711, ferry) catch refusal {
    Log.line("contact 4711 isn't being tracked: {refusal}")
    return
  }

  if edit table.get(4711) is some(contact) { contact.east_cm += contact.east_cm_per_s }
  if table.remove(4711) is some(last) { Console.print("last seen {last.east_cm} cm east") }
}
```

| Call | What it does |
|-|-|
| `Table(capacity)` | Makes an empty table for 1 to 2^32 contacts. It takes 16 bytes a slot, or 18 if it has fewer than 65,536 slots, and about 5 KB more. |
| `insert(number, contact)` | Stores a contact under any u32, which counts as hearing it. If the number is in use, it replaces that contact and returns it. A new number is refused with `:full` if there's no room, or with `:distance_overflow` if any entry would end up more than 254 slots from home. |
| `get(number)` | Returns the contact, which you can change in place, or none. |
| `remove(number)` | Takes the contact out and returns it, or returns none. |
| `renumber(old_number, new_number)` | Gives a contact a new number, without hearing it. Its position, speeds and misses go with it, and it needs no free room. It's refused with `:unknown` if the old number isn't in the table, `:taken` if another contact has the new one, or `:distance_overflow` if any entry would end up more than 254 slots from home. A refusal changes nothing, and nor does giving a contact the number that it has. |
| `close_sweep(length_ms, allowance, report)` | Coasts the contacts that weren't heard, and drops the lost ones, calling `report(number, loss, contact)` for each. Returns how many were `heard`, `coasted` and `lost`. |
| `misses(number)` | Returns how many sweeps in a row the contact has missed, or none if it isn't in the table. |
| `each(visit)` | Calls `visit(number, contact)` for every contact, in a shuffled order. You can't change the table meanwhile, so collect the numbers to remove first. |
| `distances()` | Returns the mean and the greatest distance from home. |
| `size`, `capacity` | How many contacts it holds, and how many it has room for. |

`insert` fails with a `Refusal`, and `renumber` with a `RenumberRefusal`.

Leave about a tenth of the table free. It slows down as it fills, and one of 100,000 slots can refuse with `:distance_overflow` from about 98% over a day's traffic. Larger ones do so a little earlier. That goes for renumbering too, though it needs no free room: a full table of 100,000 refused 378 of 100,000 ordinary renumberings, and one with 99,000 contacts refused none.

The hash has no secret key, so someone who chooses a few hundred contact numbers can cause that refusal at any load, for other contacts too. Your tracker answers for every number that it passes in. That includes a renumbering's new number, even if it comes from a neighbouring radar or a ship's identity.

If you only have time for some contacts, take the first few of a visit or of a closing's reports, or every nth. They spread as well as contacts that are chosen at random, in this table or in another. The order is shuffled anew whenever a contact is added, removed or renumbered, and by each closing. The same calls give the same order on every run.

The system only backs the table's memory as it's first written. So a table that's too large for the memory that's free may be made without complaint, and run out as it fills.

## A tracker's loop
A radar never says that a contact has gone. So insert each contact that it hears, and close the sweep when it ends.

```stet
import harbour/radar { Contact, ContactNumber, Table }

// This stands in for your radar. It hears a buoy in every sweep, and a ferry only in the first.
fn echoes(sweep: Int) -> List<(ContactNumber, Contact)> {
  buoy = Contact { east_cm: 0, north_cm: 900, east_cm_per_s: 0, north_cm_per_s: 0 }
  ferry = Contact { east_cm: 1_000, north_cm: -500, east_cm_per_s: 600, north_cm_per_s: -3 }
  if sweep == 1 { [(1, buoy), (7, ferry)] } else { [(1, buoy)] }
}

fn main() {
  var table = Table(100_000)
  for sweep in 1..=4 {
    for (number, contact) in echoes(sweep) {
      _ = table.insert(number, contact) catch refusal {
        Log.line("contact {number} isn't being tracked: {refusal}")
        continue
      }
    }

    tally = table.close_sweep(length_ms: 2_500, allowance: 2, report: (number, loss, last) => {
      Console.print("lost {number} ({loss.name}) at {last.east_cm} cm east")
    })

    Console.print("sweep {sweep}: {tally.heard} heard, {tally.coasted} coasted, {tally.lost} lost")
  }
}
```

```text
sweep 1: 2 heard, 0 coasted, 0 lost
sweep 2: 1 heard, 1 coasted, 0 lost
sweep 3: 1 heard, 1 coasted, 0 lost
lost 7 (silent) at 4000 cm east
sweep 4: 1 heard, 0 coasted, 1 lost
```

The length is 1 to 60,000 ms and the allowance is 0 to 100 misses, and both may change from one closing to the next. The first of these that fits applies to each contact:

1. If it was heard since the last closing, it stays as it is. Only `insert` hears a contact, and sets its misses to 0. A change in place through `get` doesn't, and nor does `renumber`.
2. If one more miss would take it over the allowance, it's lost as `:silent`.
3. If coasting would take its east or north outside an i32, it's lost as `:out_of_range`.
4. Otherwise it coasts, and gains a miss. East and north each move by their speed times the length, rounded to the nearest centimetre, with halves away from zero.

`report` gets each lost contact as it stood before the closing, in a shuffled order. It can't fail, and can't read or change the table.

**What a closing costs.** It goes over every slot twice, so its time depends on the capacity, and hardly on how many are lost. On 100,000 slots at 90% load it takes about 1 ms if every contact is heard or every one is lost, about 3 ms if they all coast, and about 4 ms for a random mix of the three, plus the time in your `report`. Ten million slots take 0.1 to 0.8 s. It allocates nothing unless `report` does. To time it on your machine:

    stet build bench/closings.stet -o tmp/closings && tmp/closings

## The demo
    stet build demo/main.stet -o tmp/demo && tmp/demo

This runs a simulated day on 100,000 slots that are kept 90% full: 6 million arrivals, 6 million departures and 36 million lookups, each checked against a plain list. It takes about 2 seconds on one core of a recent Xeon. Each hour's row shows the mean distance from home, which stays near 4.5 slots.

## The benchmark
    stet build bench/operations.stet -o tmp/operations && tmp/operations

This is a tracking program's day: 1,000 sweeps over 90,000 contacts in 100,000 slots, which is 130 million operations in a random order. The table takes 1.6 MB, and about 3 seconds on the same core when the machine is quiet. Nearly half of that is what the same loop takes on a bare array. `tmp/operations CAPACITY SWEEPS NUMBER_STEP` runs another load, unless its contact numbers would wrap round and repeat.

A renumbering takes as long as a removal and an insertion together, which is about 0.2 µs on 100,000 slots at 90% load. To time both:

    stet build bench/renumberings.stet -o tmp/renumberings && tmp/renumberings

## How it works
Each slot has one byte, which is 0 if it's empty, and otherwise one more than its entry's distance from home. An insertion displaces the entries that are closer to home, a failed search stops early, where the entries are closer to home than its own would be, and a removal shifts the following entries back. Entries that run past the last home slot go into spare slots, and don't wrap around.

- **Numbers aren't stored** (hashes.stet). No two have the same hash, and an entry's home gives away the top of it. So a table of 65,536 slots or more keeps just the low 16 bits, and `each` works the number out again.
- **The bytes, the hashes and the contacts are in separate lists** (slots.stet), so that a search compares 32 slots at once, and a shift moves 16 at once.
- **`each` takes a shuffled tour of the slots** (tours.stet), which it works out 64 slots at a time from a seed that the table keeps. Slots are in the order of their hashes, so in any fixed order the same place would keep giving much the same hashes. A visit takes about 0.7 ms for 100,000 slots, and several times as long for each slot once a table is too large for the cache.
- **One more byte counts the closings since a contact was heard** (sweeps.stet), which tells both whether it was heard and its misses. Keeping it makes the benchmark about 6% slower.
- **A closing makes two passes** (closing.stet). The first only reads, and reports the losses in a shuffled order, for the same reason as `each`. The second goes through the slots in order, and moves each entry that stays back over those that are lost, so none moves twice.
- **A renumbering is a removal and an insertion** that keep that byte. It first works out whether the new number will fit once the old one has gone, so it never has to be undone.
- **`insert` and `remove` are inlined,** which costs a few KB of code for each place that calls them.

## What's proved
These hold for every capacity and after any history of calls. The claims are in radar.stet, proved.stet, slots.stet, sweeps.stet, closing.stet and walks.stet, and most of the terms that they use are in slot_rules.stet and closing_rules.stet.

- **Lookups agree with a plain list.** A new table finds nothing. After an insertion or a change in place, `get` finds the new contact, and after a removal it finds none. `insert` and `remove` return what `get` would have. None of these changes the answer for any other number, whether it's in the table or not. So two numbers are never taken for one another, even where a slot has only half of a hash.
- **`size` is the number of occupied slots.** It goes up by one for a new number, down by one for each contact that's removed or lost, and otherwise stays the same.
- **Each stored distance is true.** It's how far the entry really is from its number's home.
- **An insertion's refusals are exact, and leave the table as it was.** Only a new number is refused. That's `:full` exactly when `size` equals `capacity`. Otherwise it's `:distance_overflow` exactly when its home is too crowded: it's in a stretch of homes whose own entries already fill that stretch and the 254 slots after it.
- **Contacts that have gone leave no trace.** Two tables with the same capacity and numbers have the same distance in every slot, whatever has come and gone. `distances` gives the mean and the greatest of those.
- **A search stops early.** It reads 32 slots at a time, and only goes on to the next 32 if it has passed no slot that's empty or whose entry is closer to home than its own would be.
- **`each` visits every contact once,** with the number that it was stored under, and visits nothing else. It stops at its closure's first failure, and fails only then.
- **A closing applies the four rules above to each contact, once,** with their rounding, and with no position wrapped. It adds no contact, and leaves none counted as heard. It returns how many were heard, coasted and lost, and those add up to the size before it.
- **Each contact that leaves in a closing is reported once,** with its number, its reason and the contact as it stood, and no other is.
- **A contact's misses, and whether it was heard, stay its own.** An insertion that stores it makes it heard, with 0 misses. No insertion or removal changes either for another number, and a change in place changes them for none. `misses` is none exactly when `get` is.
- **A renumbered contact is the same contact.** The new number has the position, speeds and misses that the old one had, and counts as heard exactly if the old one did. The old number finds nothing, and neither `size` nor anything about another number changes.
- **A renumbering's refusals are exact too.** It's `:unknown` exactly when the old number isn't in the table, and otherwise `:taken` exactly when another contact has the new one. With a free new number, it's `:distance_overflow` exactly when removing the contact and inserting it under that number would be refused. A refusal, or the same number twice, leaves the table as it was.
- **No call panics,** so no index is out of range and no sum overflows.
- **`insert`, `get`, `remove`, `renumber`, `misses` and `distances` never allocate, and always finish.** The same is proved of `each`, for a closure that counts and one that searches, and of `close_sweep`, for one that counts.

### Where the proofs stop
- That probes stay short isn't proved. It depends on which numbers are in the table, and the proofs allow any amount of crowding, even `:distance_overflow` at a low load.
- What's proved of `each` and `close_sweep` is proved with this project's closures. It doesn't stop yours from allocating or panicking.
- Visits and reports are counted at two one-line helpers, `call_visit` and `call_report`, which are proved to call the closure once with the same arguments. That nothing else calls your closure, and that `each` fails with your closure's own failure, is only tested.
- A capacity, a sweep's length or an allowance that's out of range panics in your code, unless the compiler catches it first. Making a table can run out of memory.
- A few of the table's own checks still run, though they're proved never to fail.

## What's only tested
- **The hash spreads numbers well.** Tests show a mean distance near 4.5 at 90% load, for the demo's traffic and for numbers that go up in common steps, such as 1, 10 or 1,024. A few steps do worse. With 65,535 the mean is 21, though nothing is refused.
- **Choosing contacts by their places doesn't crowd a table.** choosing.tests draws the places, the capacity and the traffic, and copies what's chosen from hundreds of visits or closings to another table. test/choices.sh does that at full size for up to 9,000 sweeps. It also renumbers or replaces every nth contact for up to 3,000 rounds, at 17 spacings. The mean distance stays near 4.5 at 90% load, and the script fails at 8.
- **The same calls give the same order.** A test gives them to two tables.
- **The speed.** test/demo.sh runs the built demo, and checks its answers, its distances and its time at full size. test/closings.sh times a closing for five mixes of fates, and only fails at 20 ms, to allow for a busy machine. test/renumberings.sh only fails if a renumbering takes three times as long as a removal and an insertion.

The tests also compare the table with a plain list (model.tests), which is written from the spec and shares none of the claims' terms. They cover small tables, crowded ones, and runs of every length up to the last spare slot, with either size of slot. They close sweeps and renumber contacts on small and crowded tables too. test/callers.sh runs the tracker's loop above as it's shown, and checks that a bad length or allowance, and a `report` that fails or changes the table, are refused. test/operations.sh runs the built benchmark on four loads, and compares its checksums with those from before the table was tuned.
