// An order for going through the slots, in which any part of the way is spread over all of them.
//
// Slots are in the order of their homes. If a visit took them one after another, a caller that
// removed or copied the first contacts that it was given would crowd one end of a table.

part proofs/tours

// A tour starts at slot 0, and strides round a circle of `length` slots until it has been to each.
// The two are neighbouring Fibonacci numbers, so each stride ends in one of the widest gaps left.
pub type Tour { pub readonly length: Size, stride: Size } where stride < length <= 1 << 34
  claim (@length * @length - @length * @stride - @stride * @stride).abs() == 1

// Its circle has at least this many slots, and the caller has to skip any others.
pub fn Tour.new(count: Size) -> Tour {
  require count <= 1 << 33
  claim result.length >= count

  var tour = Tour { length: 2, stride: 1 }
  while tour.length < count {
    decreases (1 << 34) - tour.length

    tour = Tour { length: tour.length + tour.stride, stride: tour.length }
  }

  tour
}

pub fn Tour.next(self, slot: Size) -> Size {
  require slot < @length
  claim result < @length

  if slot + @stride < @length { slot + @stride } else { slot + @stride - @length }
}
