// Survey orders, the units that leveling is measured in, and the tolerance of a run.

pub module

// The last digit of each of these two is a micrometre.
pub type Metres = Decimal(6)
pub type Millimetres = Decimal(3)
pub type Kilometres = Decimal(6)

// These ranges are wider than the Earth needs, and keep all the arithmetic from overflowing.

// A height, or the difference between two.
pub type Height = Metres where -20_000 <= it <= 20_000
pub type Length = Kilometres where 0 < it <= 40_000

// The tolerance of a run that is one kilometre long.
pub type Factor = Millimetres where 0 <= it <= 1000
pub type Tolerance = Millimetres where 0 <= it <= 200_000

pub table Order | standard_factor: Factor {
  first         | 4
  second        | 8
  third         | 12
}

// The tolerance rule for a surveyor who has no other.
pub fn standard_rule(order: Order) -> Factor { order.standard_factor }

const length_units_per_km = 1_000_000

// True if `micrometres` is at least factor × √length. Both sides are squared, to keep it exact.
spec fn covers(micrometres: Int, factor: Factor, length: Length) -> Bool {
  micrometres * micrometres * 1_000_000 >= factor.units * factor.units * length.units
}

// Returns factor × √length, rounded up to a whole micrometre.
pub fn of_run(factor: Factor, length: Length) -> Tolerance {
  claim never panics
  claim covers(result.units, factor, length)
  claim result == 0 or not covers(result.units - 1, factor, length)

  scaled = i128(factor.units) * factor.units * length.units
  square = Int((scaled + length_units_per_km - 1) / length_units_per_km)
  root = square.isqrt()
  Millimetres.units(if root * root == square { root } else { root + 1 })
}
