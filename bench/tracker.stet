// Uses the table as a tracking program would, and adds its answers to a checksum.
import radar { Contact, ContactNumber, Table }
import ./waters { Event }

pub type Tracker { table: Table, pub readonly checksum: u64 = 0, pub readonly visits: Int = 0 }

// The table has lost this contact, or has one that it shouldn't.
pub data Disagreement { number: ContactNumber }

pub fn Tracker.new(capacity: radar.Capacity) -> Tracker { Tracker { table: Table(capacity) } }

pub fn Tracker.handle(edit self, events: [Event]) {
  for time, event in events {
    Event { kind, number } = event
    match kind {
      :move => {
        edit contact = @table.get(number) else fail Disagreement { number }
        contact.east_cm += contact.east_cm_per_s
        contact.north_cm += contact.north_cm_per_s
      }

      :replace => {
        earlier = @table.insert(number, sighting(number, time)) else fail Disagreement { number }
        @checksum = @checksum +% digest(number, earlier)
      }

      :vanish => {
        last = @table.remove(number) else fail Disagreement { number }
        @checksum = @checksum +% digest(number, last)
      }

      :appear => if @table.insert(number, sighting(number, time)) is not none {
        fail Disagreement { number }
      }

      :ask => if @table.get(number) is not none { fail Disagreement { number } }
    }
  }
}

pub fn Tracker.visit_all(edit self) {
  var total: u64 = 0, visits = 0
  @table.each((number, contact) => {
    total = total +% digest(number, contact)
    visits += 1
  })

  @checksum = @checksum +% total
  @visits += visits
}

fn sighting(number: ContactNumber, time: Size) -> Contact {
  Contact {
    east_cm: i32(number & 0xf_ffff),
    north_cm: i32(time),
    east_cm_per_s: i16(time & 0x3ff),
    north_cm_per_s: -i16(number & 0x1ff),
  }
}

fn digest(number: ContactNumber, contact: Contact) -> u64 {
  sum = Int(contact.east_cm) + contact.north_cm + contact.east_cm_per_s + contact.north_cm_per_s
  u64(number) *% u64.wrap(sum)
}
