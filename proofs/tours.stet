// Why a tour goes to every slot once.

part of tours

// How many strides it takes to reach this slot.
pub spec fn Tour.turn_of(self, slot: Int) -> Int {
  opaque

  require 0 <= slot < @length
  claim 0 <= result < @length
  claim if slot == 0 { result == 0 }

  slot * @strides_per_slot() % @length
}

// This many strides go round the circle some number of times, and one slot further.
spec fn Tour.strides_per_slot(self) -> Int {
  if @length * @length - @length * @stride - @stride * @stride == 1 {
    @length - @stride
  } else {
    @stride
  }
}

spec fn Tour.laps_per_slot(self) -> Int {
  claim @stride * @strides_per_slot() == result * @length + 1

  if @length * @length - @length * @stride - @stride * @stride == 1 {
    2 * @stride - @length
  } else {
    @length - @stride
  }
}

pub proof fn Tour.takes_turns(self, slot: Int) {
  require 0 <= slot < @length
  claim if @turn_of(slot) + 1 < @length { @turn_of(@next(slot)) == @turn_of(slot) + 1 } by {
    laps = slot * @strides_per_slot() / @length + @laps_per_slot()
    if slot + @stride < @length {
      has_remainder(@next(slot) * @strides_per_slot(), @length, laps, @turn_of(slot) + 1)
    } else {
      has_remainder(
        @next(slot) * @strides_per_slot(),
        @length,
        laps - @strides_per_slot(),
        @turn_of(slot) + 1,
      )
    }
  }

  claim every other in 0..@length { other == slot or @turn_of(other) != @turn_of(slot) } by {
    // A turn tells which slot it's at, so two slots can't share one.
    @comes_back_from_turn(slot)
    @comes_back_from_turn(other)
  }
}

proof fn Tour.comes_back_from_turn(self, slot: Int) {
  require 0 <= slot < @length
  claim @turn_of(slot) * @stride % @length == slot

  // That many strides go round the circle this many times, and end at the slot.
  laps = slot * @laps_per_slot() - slot * @strides_per_slot() / @length * @stride
  has_remainder(@turn_of(slot) * @stride, @length, laps, slot)
}

proof fn has_remainder(number: Int, divisor: Int, quotient: Int, remainder: Int) {
  require 0 <= number, 0 <= remainder < divisor, number == quotient * divisor + remainder
  claim number % divisor == remainder
}
