// Sampling mirrors every frequency into one band, which is half as wide as the sample rate. Here a
// frequency is an offset in hertz from one edge of that band, so the band is 0..=width.
import ./hertz { Hertz }
import ./span { Span }

pub type Width = Hertz where it >= 1

// Where a tone appears: at its distance from the nearest multiple of the sample rate.
pub spec fn alias(offset: Int, width: Width) -> Int {
  claim 0 <= result <= width

  past_multiple = offset.floor_mod(2 * width)
  min(past_multiple, 2 * width - past_multiple)
}

// Returns all that a signal covers once it's sampled. Folding its two ends isn't enough, since a
// signal that crosses a fold reaches the band's edge and then turns back.
pub fn fold(signal: Span, width: Width) -> Span {
  claim 0 <= result.low and result.high <= width
  claim every tone in signal.low..=signal.high { result.has(alias(tone, width)) }
  claim every image in result.low..=result.high {
    any tone in signal.low..=signal.high { alias(tone, width) == image }
  }

  // The signal is moved by whole multiples of the sample rate, to start in 0..rate.
  rate = 2 * width
  start = signal.low.floor_mod(rate)
  end = start + (signal.high - signal.low)
  reaches_bottom = end >= rate
  reaches_top = start <= width <= end or end >= rate + width
  start_image = min(start, rate - start)
  end_image = if end <= width { end } else { (end - rate).abs() }
  folded = Span {
    low: if reaches_bottom { 0 } else { min(start_image, end_image) },
    high: if reaches_top { width } else { max(start_image, end_image) },
  }

  prove every image in folded.low..=folded.high {
    signal.has(next_tone_at(image, signal.low, width))
  }

  folded
}

// The lowest tone, from `low` upward, that appears at `image`.
spec fn next_tone_at(image: Int, low: Int, width: Width) -> Int {
  claim if 0 <= image <= width { alias(result, width) == image }

  start = low.floor_mod(2 * width)
  if start <= image { return low - start + image }
  if start <= 2 * width - image { return low - start + 2 * width - image }
  low - start + 2 * width + image
}
