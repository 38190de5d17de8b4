// Makes up what the radar sees, a sweep at a time. It knows nothing of the table.
import radar { ContactNumber }
import random

pub type Kind = move | replace | vanish | appear | ask

pub data Event { kind: Kind, number: ContactNumber }

// In each sweep, `turnover` contacts vanish, as many appear, and twice as many absent numbers are
// asked after. Nine times as many are in range, and each is reported once, as a move or a
// replacement.
//
// `in_range` is shuffled and then reported in order. Its first contacts are the ones that vanish,
// and the new ones take their places when the next sweep starts.
pub type Waters {
  turnover: Size,
  number_step: ContactNumber,
  last_number: ContactNumber = 0,
  rng: random.Rng,
  in_range: List<ContactNumber> = [],
  arrivals: List<ContactNumber> = [],
  kinds: List<Kind>,
  drawn: Size = 0,
  reported: Size = 0,
  vanished: Size = 0,
}

pub fn Waters.new(turnover: Size, number_step: ContactNumber) -> Waters {
  reports = 9 * turnover
  var kinds = List<Kind>()
  kinds.grow_by(reports / 2, :move)
  kinds.grow_by(reports - reports / 2, :replace)
  kinds.grow_by(turnover, :vanish)
  kinds.grow_by(turnover, :appear)
  kinds.grow_by(2 * turnover, :ask)
  Waters { turnover, number_step, rng: random.new(1), kinds }
}

// How many sweeps there can be before a number comes round again, which is negative if even the
// start needs too many. The first arrivals take nine turnovers of numbers, each sweep takes one,
// and queries look up to nine ahead.
pub fn max_sweeps(turnover: Size, number_step: ContactNumber) -> Int {
  require turnover > 0

  distinct_numbers = (1 << 32) >> number_step.trailing_zeros()
  distinct_numbers / turnover - 18
}

// The contacts that are there when the day starts.
pub fn Waters.first_arrivals(edit self) -> List<Event> {
  for _ in 0..9 * @turnover { @in_range.push(@next_number()) }
  @in_range.map(number => Event { kind: :appear, number })
}

pub fn Waters.start_sweep(edit self) {
  @in_range[..@arrivals.size].copy_from(@arrivals)
  @arrivals.clear()
  @rng.shuffle(edit @in_range)
  @rng.shuffle(edit @kinds)
  (@drawn, @reported, @vanished) = (0, 0, 0)
}

pub fn Waters.is_sweep_over(self) -> Bool { @drawn == @kinds.size }

// Replaces the list's events with the sweep's next ones.
pub fn Waters.draw(edit self, edit events: List<Event>, count: Size) {
  events.clear()
  while events.size < count and not @is_sweep_over() { events.push(@next_event()) }
}

fn Waters.next_event(edit self) -> Event {
  // A contact is reported before it vanishes, so a later report may have to be brought forward.
  if @kinds[@drawn] is :vanish and @vanished == @reported {
    ahead = @kinds[@drawn..].find_where(kind => kind is :move | :replace)
      else panic("there are more reports than departures")
    @kinds.swap(@drawn, @drawn + ahead)
  }

  kind = @kinds[@drawn]
  @drawn += 1
  number = match kind {
    :move | :replace => {
      @reported += 1
      @in_range[@reported - 1]
    }

    :vanish => {
      @vanished += 1
      @in_range[@vanished - 1]
    }

    :appear => {
      @arrivals.push(@next_number())
      @last_number
    }

    :ask => @absent_number()
  }

  Event { kind, number }
}

// Half of these have just vanished, and half haven't appeared yet.
fn Waters.absent_number(edit self) -> ContactNumber {
  if @drawn % 2 == 0 and @vanished > 0 { return @in_range[@rng.below(@vanished)] }
  @last_number +% @number_step *% ContactNumber(1 + @rng.below(@in_range.size))
}

// Numbers wrap, so that a large step scatters them over the whole range.
fn Waters.next_number(edit self) -> ContactNumber {
  @last_number = @last_number +% @number_step
  @last_number
}
