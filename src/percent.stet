// A percentage, or a difference of two in points.
pub type Percent = Decimal(2)

// A share in hundredths of a percent, with a half rounded up.
pub spec fn hundredths(part: Int, whole: Int) -> Int {
  opaque
  if whole == 0 { 0 } else { (part * 20_000 + whole) / (2 * whole) }
}

pub spec fn is_share(shown: Percent?, part: Int, whole: Int) -> Bool {
  if whole == 0 {
    shown is none
  } else {
    shown is some(percent) and percent.units == hundredths(part, whole)
  }
}

// Returns none for a share of nothing.
pub fn share(part: Int, whole: Int) -> Percent? {
  require 0 <= part <= whole
  claim is_share(result, part, whole)

  Percent.units(try part.mul_div(10_000, whole, :half_up))
}

pub spec fn is_progress(shown: Percent, done: Int, whole: Int) -> Bool {
  whole > 0 and shown.units == done * 10_000 / whole and (shown.units == 10_000) == (done == whole)
}

// Rounds down, so that a count never looks finished while an area or a vote is still out.
pub fn progress(done: Int, whole: Int) -> Percent {
  require 0 <= done <= whole, whole > 0
  claim is_progress(result, done, whole)

  Percent.units(done.mul_div(10_000, whole, :floor) else panic("it's at most 10,000"))
}

expect share(2, 3) == 66.67 and share(1, 20_000) == 0.01 and share(0, 0) is none
expect progress(2, 3) == 66.66 and progress(99_999, 100_000) == 99.99
expect progress(7_000_000_000_000_000, 7_000_000_000_000_001) == 99.99
