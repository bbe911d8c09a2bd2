// A run of frequencies or of channels, which includes both of its ends.
pub data Span { low: Int, high: Int } where low <= high

pub fn Span.has(self, value: Int) -> Bool { @low <= value <= @high }

// Returns the part that's in both, or none if they don't meet.
pub fn Span.within(self, other: Span) -> Span? {
  claim every value: Int {
    (result is some(both) and both.has(value)) == (@has(value) and other.has(value))
  }

  low = max(@low, other.low)
  high = min(@high, other.high)
  if low <= high { Span { low, high } } else { none }
}

test "spans that only touch share one point" {
  span = Span { low: 2, high: 5 }
  expect span.within(Span { low: 5, high: 9 }) == Span { low: 5, high: 5 }
  expect span.within(Span { low: 6, high: 9 }) is none
}
