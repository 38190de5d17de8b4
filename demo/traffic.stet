// Simulated harbour traffic. It keeps its own plain list of the vessels in range, and checks every
// answer that the table gives against that list.
import radar { Contact, ContactNumber, Table }
import random

const range_cm = 2_000_000
const top_speed_cm_per_s = 1_500
const echoes_per_tick = 4
const queries_per_tick = 2

// A tick also has one removal and one insertion.
pub const operations_per_tick = 2 + echoes_per_tick + queries_per_tick

data Vessel { number: ContactNumber, contact: Contact }

pub type Traffic { rng: random.Rng, vessels: List<Vessel>, last_number: ContactNumber }

// The table's answer for this number wasn't the plain list's.
pub data Disagreement { number: ContactNumber }

// Starts with this many vessels in range, and puts them in the table.
pub fn Traffic.start(edit table: Table, count: Size, seed: Int) -> Traffic {
  require count > 0

  var traffic = Traffic { rng: random.new(seed), vessels: [], last_number: 0 }
  for _ in 0..count {
    vessel = traffic.arrive(edit table)
    traffic.vessels.push(vessel)
  }

  traffic
}

// One vessel vanishes and another appears, some move, and some that have gone are asked after.
pub fn Traffic.tick(edit self, edit table: Table) {
  claim never allocates

  leaving = @rng.below(@vessels.size)
  Vessel { number, contact } = @vessels[leaving]
  if table.remove(number) != contact { fail Disagreement { number } }
  @vessels[leaving] = @arrive(edit table)

  for _ in 0..echoes_per_tick { @echo(edit table) }

  // One query is for the vessel that has just left, and the other for one that hasn't come yet.
  absent: [ContactNumber; queries_per_tick] = [number, @last_number + 1]
  for query in absent {
    if table.get(query) is not none { fail Disagreement { number: query } }
  }
}

fn Traffic.arrive(edit self, edit table: Table) -> Vessel {
  @last_number += 1
  contact = Contact {
    east_cm: i32(@rng.between(-range_cm, range_cm)),
    north_cm: i32(@rng.between(-range_cm, range_cm)),
    east_cm_per_s: i16(@rng.between(-top_speed_cm_per_s, top_speed_cm_per_s)),
    north_cm_per_s: i16(@rng.between(-top_speed_cm_per_s, top_speed_cm_per_s)),
  }

  if table.insert(@last_number, contact) is not none { fail Disagreement { number: @last_number } }
  Vessel { number: @last_number, contact }
}

// The radar sees one vessel again, and its contact is changed where it lies in the table.
fn Traffic.echo(edit self, edit table: Table) {
  seen = @rng.below(@vessels.size)
  edit vessel = @vessels[seen]
  edit tracked = table.get(vessel.number) else fail Disagreement { number: vessel.number }
  if tracked != vessel.contact { fail Disagreement { number: vessel.number } }

  vessel.contact.east_cm += vessel.contact.east_cm_per_s
  vessel.contact.north_cm += vessel.contact.north_cm_per_s
  tracked = vessel.contact
}
