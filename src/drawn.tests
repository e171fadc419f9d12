// Stairs of a real size, drawn at random. They have up to 8 flights of up to 18 steps.
import random { Rng }
import ./lengths { Ruler, Unit }
import ./stairs { Bounds, Flight, Level, Limits, Stair }

// Measures in millimetres, or the same in inches, to a multiple of `grain` ticks.
data Grid { ticks_per_mm: Int, grain: Int }

fn Grid.snap(self, ticks: Int) -> Int { ticks.floor_div(@grain) * @grain }

fn Grid.between(self, least_mm: Int, most_mm: Int, edit rng: Rng) -> Int {
  @snap(rng.between(least_mm * @ticks_per_mm, most_mm * @ticks_per_mm))
}

// It's laid out around one true rise. Then each measurement is spoiled with a chance of `trouble`.
pub fn stair(trouble: F64, edit rng: Rng) -> Stair {
  unit = Unit.all[rng.below(2)]

  // A coarse grid makes for ties, and for values that are exactly on a limit.
  grid = match unit {
    :millimetres => Grid { ticks_per_mm: 8000, grain: one_of([1, 800, 8000, 80_000], edit rng) }
    :inches => Grid { ticks_per_mm: 315, grain: one_of([1, 8, 125, 2000], edit rng) }
  }

  rise = grid.between(160, 180, edit rng)
  var levels = List<Level>()
  var flights = List<Flight>()
  var finished = grid.between(-3000, 500, edit rng)
  for index in 0..=rng.between(1, 8) {
    if index > 0 {
      count = rng.between(1, one_of([3, 8, 18], edit rng))
      finished += count * rise
      going = grid.between(if rng.chance(trouble) { 200 } else { 260 }, 330, edit rng)
      finish = grid.between(0, 40, edit rng)
      flights.push(Flight { name: "Run {index}", length: (count - 1) * going, finish })
    }

    max_packing = grid.between(0, one_of([0, 10, 30, 30, 60, 250], edit rng), edit rng)
    finish = grid.between(0, if rng.chance(trouble) { 400 } else { 40 }, edit rng)
    error = if rng.chance(trouble) { grid.between(-80, 80, edit rng) } else { 0 }
    height = finished
      - grid.snap(rng.between(0, max_packing))
      - min(finish, 40 * grid.ticks_per_mm)
      + error
    lowest_allowed = (levels.last()?.height else height - grid.grain) + grid.grain
    levels.push(Level {
      name: "Floor {index}",
      height: max(height, lowest_allowed),
      max_packing,
      finish,
    })
  }

  graduation = one_of([1, 125, 500, 800, 4000, 8000], edit rng)
  comfort = limits(grid, trouble, edit rng)
  Stair { ruler: ruler_for(comfort, unit, graduation), limits: comfort, levels, flights }
}

// It has this graduation, or else the coarsest that a file with these limits may give.
pub fn ruler_for(comfort: Limits, unit: Unit, graduation: Int) -> Ruler {
  Ruler { unit, graduation: min(graduation, comfort.rise.most / 10) }
}

// It has up to four flights, and marks so coarse that every amount of a remedy can be tried.
// Now and then a bound on the remedies is close at hand.
pub fn coarse_stair(edit rng: Rng) -> Stair {
  whole = stair(0.3, edit rng)
  low = whole.section(0, min(whole.flights.size - 1, 3))
  rise = low.limits.rise.least
  var levels = copy low.levels, flights = copy low.flights
  if rng.chance(0.2) { flights[0].finish = rise - rng.below(rise / 10) }
  if rng.chance(0.2) {
    // A level is barely above the one beneath it, and its finish makes up the height.
    index = rng.between(1, flights.size)
    height = min(levels[index].height, levels[index - 1].height + rng.between(1, rise / 4))
    levels[index].finish += levels[index].height - height
    levels[index].height = height
  }

  graduation = rise / one_of([12, 20, 40], edit rng)
  Stair { ruler: Ruler { ..low.ruler, graduation }, limits: low.limits, levels, flights }
}

// Each flight is within a hair of one rise, and often so is a limit on the rise or the stride.
pub fn close_stair(edit rng: Rng) -> Stair {
  unit = Unit.all[rng.below(2)]
  grid = Grid {
    ticks_per_mm: if unit is :inches { 315 } else { 8000 },
    grain: one_of([1, 4, 125], edit rng),
  }

  rise = grid.between(160, 180, edit rng)
  hair = one_of([1, 3, 20, 200], edit rng)
  var levels: List<Level> = [Level { name: "Floor 0", height: 0, max_packing: 0, finish: 0 }]
  var flights = List<Flight>()
  for index in 1..=rng.between(1, 4) {
    count = rng.between(1, 18)
    height = levels[index - 1].height + count * rise + rng.between(-hair, hair)
    max_packing = one_of([0, 0, 1, hair], edit rng)
    levels.push(Level { name: "Floor {index}", height, max_packing, finish: 0 })
    flights.push(Flight { name: "Run {index}", length: count * 2 * rise, finish: 0 })
  }

  going = grid.between(220, 250, edit rng)
  margin = 10 * grid.ticks_per_mm
  stride = 2 * rise + going
  limits = Limits {
    rise: Bounds {
      least: rise - one_of([0, 1, margin, margin], edit rng),
      most: rise + one_of([0, 1, margin, margin], edit rng),
    },
    going: Bounds { least: going, most: going },
    stride: if rng.chance(0.3) {
      Bounds { least: stride - one_of([1, margin], edit rng), most: stride + rng.below(4) }
    } else {
      none
    },
    steps: Bounds { least: 1, most: Int.max_value() },
  }

  Stair { ruler: Ruler { unit, graduation: unit.usual_graduation }, limits, levels, flights }
}

fn limits(grid: Grid, trouble: F64, edit rng: Rng) -> Limits {
  stride = grid.between(560, if rng.chance(trouble) { 750 } else { 610 }, edit rng)
  Limits {
    rise: Bounds {
      least: grid.between(140, 160, edit rng),
      most: grid.between(180, 200, edit rng),
    },
    going: Bounds {
      least: grid.between(220, 250, edit rng),
      most: grid.between(250, 320, edit rng),
    },
    stride: if rng.chance(0.5) {
      Bounds { least: stride, most: stride + grid.between(0, one_of([0, 80], edit rng), edit rng) }
    } else {
      none
    },
    steps: if rng.chance(trouble) {
      Bounds { least: rng.between(1, 3), most: rng.between(3, 16) }
    } else {
      Bounds { least: 1, most: one_of([18, Int.max_value()], edit rng) }
    },
  }
}

fn one_of(choices: [Int], edit rng: Rng) -> Int { choices[rng.below(choices.size)] }
