// Floating point that keeps track of its own rounding errors, which about doubles its 16 digits.

// `rough` is just what plain floats would have come to, and `error` is what it lacks.
pub data Precise { rough: F64 = 0.0, error: F64 = 0.0 }

pub fn Precise.new(exact: F64) -> Precise { Precise { rough: exact } }

pub fn Precise.nearest_float(self) -> F64 { @rough + @error }

pub fn Precise.plus(self, other: Precise) -> Precise {
  rough = @rough + other.rough

  // This is Knuth's two-sum. In exact arithmetic it would be zero, so it mustn't be simplified.
  added = rough - @rough
  lost = (@rough - (rough - added)) + (other.rough - added)
  Precise { rough, error: lost + @error + other.error }
}

pub fn Precise.minus(self, other: Precise) -> Precise {
  @plus(Precise { rough: -other.rough, error: -other.error })
}

pub fn Precise.times(self, other: Precise) -> Precise {
  rough = @rough * other.rough
  lost = @rough.mul_add(other.rough, -rough)
  Precise { rough, error: lost + @rough * other.error + @error * other.nearest_float() }
}

pub fn Precise.over(self, divisor: Precise) -> Precise {
  rough = @rough / divisor.rough
  remainder = rough.mul_add(-divisor.rough, @rough)
  Precise { rough, error: (remainder + @error - rough * divisor.error) / divisor.nearest_float() }
}

pub fn sum<T: Any>(items: [T], term: fn(T) -> Precise) -> Precise {
  var total = Precise {}
  for item in items { total = total.plus(term(item)) }
  total
}
