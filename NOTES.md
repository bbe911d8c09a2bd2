# Notes

## Open questions about the spec
- **Does touching count as overlapping?** Here it does. A signal that ends exactly on the line
  between two channels flags both, since a spoiled channel costs more than a spare flag.
- **Should a transmitter with no known location also be flagged?** Here it isn't, since it isn't
  known to be near. Its entry for review gives the channels that it would spoil.
- **Where are harmonics made?** Here, at the transmitter, so the receiver's passband can stop them.
  To allow for those that the receiver makes behind its filter, leave the passband out.
- **Which kind of sampling?** Here it's real sampling, which mirrors at the band's edges. Complex
  (I/Q) sampling wraps around instead, and isn't covered.

## Rules that must always hold
1. No spoiled channel is missed. If any part of a channel overlaps a signal or one of its harmonics,
   directly or after folding, the channel is flagged.
2. No clean channel is thrown away. Every flagged channel overlaps a predicted signal.
3. Every flagged range names the transmitters that spoil it, and no others.
4. No transmitter vanishes. It's left out only if it's known to be inactive or too far away. One
   with no known location is listed for review.
5. A frequency is never rounded or guessed. It's the same whole number of hertz in any unit.
6. The list is compact. Its ranges are in order, and no two overlap or adjoin.
