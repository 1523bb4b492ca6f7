// A percentage, or a difference of two in points.
pub type Percent = Decimal(2)

// Returns none for a share of nothing.
pub fn share(part: Int, whole: Int) -> Percent? {
  Percent.units(try part.mul_div(10_000, whole, :half_up))
}

// Rounds down, so that a count never looks finished while an area is still out.
pub fn progress(reported: Int, areas: Int) -> Percent {
  require 0 <= reported <= areas, areas > 0
  claim (result.units == 10_000) == (reported == areas)

  Percent.units(reported * 10_000 / areas)
}

expect share(2, 3) == 66.67 and share(1, 20_000) == 0.01 and share(0, 0) is none
expect progress(2, 3) == 66.66 and progress(99_999, 100_000) == 99.99
