# radar

This package keeps a harbour radar's contacts, and finds each by its number. It's a Robin Hood hash table that allocates all of its memory when it's made, and stays quick at 90% load however many contacts come and go. It also moves the contacts that the radar has missed along their courses, and drops those that are lost.

These words are used throughout:

- A **contact** is a position and a speed, each east and north. Its number can be any u32.
- The hash of that number picks one of the table's slots as the contact's **home**. Contacts can share a home, so each is stored some number of slots after it, which is its **distance**. Short distances make quick lookups.
- A **sweep** is one turn of the radar. Your program closes each sweep when it ends.
- A contact is **heard** in a sweep if your program inserts it during that sweep. Otherwise it has **missed** the sweep.

## A tracker's loop
Add the package to a Stet program with `stet add DIR harbour/radar`, where DIR is this folder. A radar never says that a contact has gone, so insert each contact that it hears, and then close the sweep to learn which are lost.

```stet
import harbour/radar { Contact, ContactNumber, Table }

// This stands in for your radar. It hears a buoy in every sweep, and a ferry only in the first.
fn echoes(sweep: Int) -> List<(ContactNumber, Contact)> {
  buoy = Contact { east_cm: 0, north_cm: 900, east_cm_per_s: 0, north_cm_per_s: 0 }
  ferry = Contact { east_cm: 1_000, north_cm: -500, east_cm_per_s: 600, north_cm_per_s: -3 }
  if sweep == 1 { [(1, buoy), (7, ferry)] } else { [(1, buoy)] }
}

fn main() {
  var table = Table(100_000)
  for sweep in 1..=4 {
    for (number, contact) in echoes(sweep) {
      _ = table.insert(number, contact) catch refusal {
        Log.line("contact {number} isn't being tracked: {refusal}")
        continue
      }
    }

    tally = table.close_sweep(length_ms: 2_500, allowance: 2, report: (number, loss, last) => {
      Console.print("lost {number} ({loss.name}) at {last.east_cm} cm east")
    })

    Console.print("sweep {sweep}: {tally.heard} heard, {tally.coasted} coasted, {tally.lost} lost")
    if table.get(7) is some(ferry) { Console.print("  the ferry is {ferry.east_cm} cm east") }
  }
}
```

It prints this:

```text
sweep 1: 2 heard, 0 coasted, 0 lost
  the ferry is 1000 cm east
sweep 2: 1 heard, 1 coasted, 0 lost
  the ferry is 2500 cm east
sweep 3: 1 heard, 1 coasted, 0 lost
  the ferry is 4000 cm east
lost 7 (silent) at 4000 cm east
sweep 4: 1 heard, 0 coasted, 1 lost
```

The allowance is how many sweeps in a row a contact may miss. It and the length may change from one closing to the next. A closing applies the first of these rules that fits to each contact:

1. If it was heard since the last closing, it stays as it is.
2. If one more miss would take it over the allowance, it's lost as `:silent`.
3. If moving would take its east or north outside an i32, it's lost as `:out_of_range`.
4. Otherwise it **coasts**, and gains a miss. East and north each move by their speed times the length, rounded to the nearest centimetre, with halves away from zero.

## The calls
| Call | What it does |
|-|-|
| `Table(capacity)` | Makes an empty table. You can read its `size` and its `capacity`. |
| `insert(number, contact)` | Stores the contact, and sets its misses to 0. No other call hears a contact. If the number is in use, this replaces that contact and returns it. |
| `get(number)` | Returns the contact, or none. To change it in place, write `if edit table.get(number) is some(contact)`. |
| `remove(number)` | Takes the contact out and returns it, or returns none. |
| `renumber(old_number, new_number)` | Gives a contact a new number, even in a full table, and frees the old one at once. Nothing else about the contact changes. |
| `close_sweep(length_ms, allowance, report)` | Applies the rules above, and returns how many were `heard`, `coasted` and `lost`. It calls `report(number, loss, contact)` with each lost contact as it stood before the closing. |
| `misses(number)` | Returns how many sweeps in a row the contact has missed, or none. |
| `each(visit)` | Calls `visit(number, contact)` for every contact, and stops if that fails. |
| `distances()` | Returns the mean and the greatest distance. |

Visits and reports come in a shuffled order. So if you only have time for some contacts, you can take the first few or every nth, and they spread over a table as well as a random choice would.

Only two calls can be refused, and a refusal changes nothing.

- `insert` only refuses a new number, with a `Refusal`. That's `:full` if `size` equals `capacity`, and otherwise `:distance_overflow` if some contact would end up more than 254 slots from home.
- `renumber` fails with a `RenumberRefusal`. That's `:unknown` whenever the old number isn't in the table, and otherwise `:taken` if another contact has the new one. With a free new number, it's `:distance_overflow` if removing the contact and inserting it under that number would be refused. Giving a contact the number that it has succeeds, and changes nothing.

## Limits
- **Arguments have ranges.** A capacity is 1 to 2^32, a sweep's length is 1 to 60,000 ms, and an allowance is 0 to 100. Any other value panics at your call, unless the compiler catches it first.
- **Leave about a tenth of the table free.** It slows down as it fills. From about 98% load, a table of 100,000 can refuse insertions and renumberings with `:distance_overflow`, and a larger one does so a little earlier.
- **The hash has no secret key.** Someone who chooses a few hundred numbers can cause that refusal at any load, for other contacts too. Your tracker answers for every number that it passes in, even one from a neighbouring radar or a ship's identity.
- **A few patterns of numbers spread badly.** The mean distance at 90% load is usually 4.5. With numbers that go up in steps of 65,535 it's 21, though they still fit.
- **Memory is only claimed from the system as it's first written.** A table takes 16 bytes a slot, or 18 if its capacity is under 65,536, and about 5 KB more. One that's too large for the machine may fail as it's made, or only as it fills.
- **Your closures can't change the table.** To remove contacts during a visit, collect their numbers first. A closing's `report` can't read the table or fail either.
- **Each step of coasting is rounded by itself,** so a slow contact doesn't move at all in short sweeps.
- **A visit or a closing reads every slot,** so its time goes by the capacity, even if the table is nearly empty. Closing ten million slots takes up to about a second.
- **`insert` and `remove` are inlined,** which costs a few KB of code wherever you call them.

## Speed
These times are for 100,000 slots at 90% load, on one core of a recent Xeon. To measure them on your machine, run `stet build PROGRAM -o tmp/timed && tmp/timed`.

| Program | What it runs | Time |
|-|-|-|
| demo/main.stet | It checks a day's 48 million operations against a plain list, and shows the distances hour by hour. | 2 s |
| bench/operations.stet | It makes 130 million lookups, insertions and removals, and 100 visits. | 3 s |
| bench/closings.stet | It closes a sweep, with five mixes of heard, coasted and lost contacts. | 1 to 4 ms each |
| bench/renumberings.stet | It renumbers contacts, which takes as long as a removal and an insertion. | 0.2 µs each |

## What's proved
These hold for every capacity, and after any history of calls. Most of the claims are in radar.stet and proved.stet.

- **Lookups agree with a plain list.** A new table finds nothing. `get` finds what was last inserted or changed in place, and nothing after a removal. `insert` and `remove` return what `get` would have. None of these changes the answer for another number.
- **`size` counts the contacts,** and each stored distance is the contact's true distance from home.
- **Refusals happen exactly as described above,** and leave the table as it was. An insertion overflows a distance just when its home is in a stretch of homes whose own contacts already fill that stretch and the 254 slots after it.
- **Contacts that have gone leave no trace.** Two tables with the same capacity and numbers have the same distance in every slot, and `distances` gives the mean and the greatest of those.
- **A search stops early.** It reads 32 slots at a time, and doesn't go on once it has passed one that's empty, or whose contact has a later home.
- **A visit gives every contact once,** with its own number, and gives nothing else. It stops at its closure's first failure, and fails only then.
- **A closing applies the four rules to each contact once,** and its counts are right. It adds no contact, and leaves none counted as heard. Each contact that leaves is reported once, with its reason and as it stood, and no other is.
- **A contact's misses, and whether it was heard, stay its own.** Inserting it makes it heard, with 0 misses. A change in place alters neither, and nor does inserting, removing or renumbering another contact.
- **A renumbered contact is the same contact.** It keeps its position, its speeds, its misses and whether it was heard. Its old number finds nothing, and no other contact changes.
- **No call panics,** given arguments that are in range and the memory to make the table.
- **Once the table is made, no call allocates, and each one finishes.**

What's proved of `each` and `close_sweep` is proved with this project's own closures, and doesn't stop yours from allocating or panicking.

## What's only tested
- **Distances stay short.** The proofs allow any amount of crowding. Tests find a mean near 4.5 at 90% load, over the demo's day and for numbers that go up in common steps, such as 1, 10 or 1,024.
- **Choosing contacts by their places doesn't crowd a table.** Tests draw the places, the capacity and the traffic, and a script runs such trackers at full size for thousands of sweeps.
- **The order repeats.** The same calls give the same order of visits and reports, and calls that move no contact leave it alone.
- **Your closure gets just the calls that the proofs count,** which are those of two one-line helpers. That nothing else calls it, and that `each` fails with your closure's own failure, is tested.
- **The table is as quick as shown.** The scripts allow for a busy machine, so they only catch a slowdown of several times.

The tests also compare the table with a plain list, on small tables and crowded ones, and run the example above as it's shown. To check everything, run `stet prove --thorough` and then `stet test --thorough --scripts`. AGENTS.md says where to find each part of the code and its tests.
