// The terms in which the diagnosis's claims are stated.
part of conflicts

// Whether these are flights of the stair, from the bottom up.
pub spec fn are_flights(stair: Stair, flights: [Int]) -> Bool {
  every later, flight in flights {
    0 <= flight < stair.flights.size and every earlier in 0..later { flights[earlier] < flight }
  }
}

pub spec fn is_true_reason(stair: Stair, flight: Int, reason: Reason) -> Bool {
  if not (0 <= flight < stair.flights.size) { return false }

  allowed = stair.limits.steps
  match reason {
    :no_climb => greatest_climb(stair, flight) <= 0
    :between_counts(too_many) => every count: Positive {
      if count < too_many {
        falls_short(stair, flight, count)
      } else {
        overshoots(stair, flight, count)
      }
    }
    :count_not_allowed(fewest, most) => 1 <= fewest <= most
      and (most < allowed.least or fewest > allowed.most)
      and every count: Positive { (fewest <= count <= most) == can_climb(stair, flight, count) }
    :too_long(steps, length) => length > stair.flights[flight].length
      and (any rise: Fraction { works_in(stair, flight, steps, rise, length) })
      and every count: Positive {
        every rise: Fraction { not works_in(stair, flight, count, rise, length - 1) }
      }
  }
}

// Whether a flight on its own could have these steps, if it had this length.
pub spec fn works_in(stair: Stair, flight: Int, count: Int, rise: Fraction, length: Int) -> Bool {
  climbs(stair, flight, count, rise)
    and stair.limits.steps.least <= count <= stair.limits.steps.most
    and fits_in_length(stair, count, rise, length)
}

pub spec fn fits_in_length(stair: Stair, count: Int, rise: Fraction, length: Int) -> Bool {
  (count - 1) * agreement.shortest_going(stair.limits, rise) <= length * rise.denominator
}

pub spec fn climbs(stair: Stair, flight: Int, count: Int, rise: Fraction) -> Bool {
  0 <= flight < stair.flights.size
    and is_comfortable_rise(stair.limits, rise)
    and joins(stair.levels[flight], stair.levels[flight + 1], count, rise)
}

pub spec fn can_climb(stair: Stair, flight: Int, count: Int) -> Bool {
  any rise: Fraction { climbs(stair, flight, count, rise) }
}

// This many comfortable steps don't reach the head of the flight, however it's packed.
pub spec fn falls_short(stair: Stair, flight: Int, count: Int) -> Bool {
  0 <= flight < stair.flights.size and every rise: Fraction {
    if is_comfortable_rise(stair.limits, rise) {
      count * rise.numerator < least_climb(stair, flight) * rise.denominator
    }
  }
}

pub spec fn overshoots(stair: Stair, flight: Int, count: Int) -> Bool {
  0 <= flight < stair.flights.size and every rise: Fraction {
    if is_comfortable_rise(stair.limits, rise) {
      count * rise.numerator > greatest_climb(stair, flight) * rise.denominator
    }
  }
}

pub spec fn least_climb(stair: Stair, flight: Int) -> Int {
  require 0 <= flight < stair.flights.size

  stair.levels[flight + 1].lowest() - stair.levels[flight].highest()
}

pub spec fn greatest_climb(stair: Stair, flight: Int) -> Int {
  require 0 <= flight < stair.flights.size

  stair.levels[flight + 1].highest() - stair.levels[flight].lowest()
}
