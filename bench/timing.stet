// What the benchmarks of closings and of renumberings have in common.
import radar { Capacity }

// Their one argument is a capacity, which may be left out.
pub fn parse_capacity(arguments: [Int?]) -> Capacity? {
  match arguments {
    [] => 100_000
    [some(capacity)] => Capacity.of(capacity)
    else => none
  }
}

pub fn median(times: [Duration]) -> Duration {
  require not times.is_empty()

  times.sorted()[times.size / 2]
}
