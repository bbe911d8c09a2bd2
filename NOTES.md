# Notes

## Rules that must always hold
1. No spoiled channel is missed. If any part of a channel overlaps a signal or one of its harmonics,
   directly or after folding, the channel is flagged. A threshold drops only the signals and harmonics
   that are known to be below it, and raising it never flags a new channel. With a guard of N, every
   channel within N of a spoiled one is flagged too.
2. No clean channel is thrown away. Every flagged channel overlaps a predicted signal that isn't known
   to be below the threshold, or is within the guard of one that does.
3. Every flagged range names the transmitters that spoil it, and no others.
4. No transmitter vanishes. Every row of frequencies is counted, or the run stops and says why. Without
   `--multiline`, so is every line, apart from the header and blank rows. A transmitter is left out
   only if it's known to be inactive, too far away or too weak. One with no known location is listed
   for review.
5. A frequency is never rounded or guessed. It's the same whole number of hertz in any unit.
6. The list is compact. Its ranges are in order, and no two overlap or adjoin.
7. A report is never made from a table of frequencies that has no rows.
8. Without a threshold, the columns of power and the harmonics' losses change nothing in a report.
9. A guard of 0 changes nothing in a report. No guard changes the counts of transmitters, the list for
   review, the exit code or the channels that are given for a source.
10. No file that the command line names is silently ignored.
11. A license whose status is in force is never inactive just because its term has ended.

## Other rules
Licenses
- These statuses are in force, in any case: active, A, current, granted, issued. These aren't:
  canceled, cancelled, C, terminated, T, inactive, revoked, surrendered, suspended.
- A license is inactive before its term, which includes its first and last days. After its term,
  it's in doubt if its status is in force, and otherwise inactive.
- A license whose status is expired or E is active during its term if it has an expiry date, so that
  an old observation can be flagged. With no expiry date, it's inactive on every date, as a canceled
  one always is.
- An unreadable date, or a term that ends before it starts, puts a license in doubt, unless its
  status isn't in force. A status that's not listed here does too, unless the day is outside the term.
- A heading that's near `expires` or `starts` is ignored if the proper column is there. Otherwise it
  stops the run, even if the table has no rows, and the message names it and the column that's wanted.
- A license with several rows is active if any row is, and otherwise in doubt if any row is. The
  reason is that of its first damaged row, or else of its first row that's in doubt.

Sites
- A location isn't known if the site isn't given or isn't in its table, if a coordinate is blank or
  invalid, if both are 0, or if the site is listed twice in different places.
- Distance is along a sphere, to the nearest meter, and can be 0.6% off the true one. A transmitter
  exactly at the radius is near enough. The radius has no margin.

Frequencies
- A frequency that's blank or 0, has no unit, has a comma or an exponent, isn't whole hertz or is
  above 1000 THz is in doubt. Units ignore case, so mHz is megahertz.
- If only the bandwidth is unusable, the bare carrier is flagged and the transmitter is reviewed too.
- Harmonic n has n times the bandwidth. A signal's edge that falls on half a hertz moves outward.
- Touching counts as overlapping, so a signal that ends exactly on the line between two channels
  flags both.
- Harmonics are made at the transmitter, so the receiver's passband can stop them. To allow for those
  that the receiver makes behind its filter, leave the passband out.
- Sampling is real, and mirrors at the band's edges. Complex (I/Q) sampling isn't covered.
- The sample rate is an even number of hertz, and a channel is at least 1 Hz wide, though its width
  needn't be whole. A range's printed frequencies are rounded outward.
- Centered channels end half a channel short of the band's far edge, and what lands past them flags
  nothing.

Power and levels, with a threshold
- A power's unit may be in both its cell and its column if they agree. A blank power is unknown,
  whatever its unit's column says. A bare 0 with no unit is damaged, as is -0 W, and so is a power with
  a plus sign, a comma or an exponent. Exactly -100 and 100 dBW are in range, in any unit.
- A level is worked out from the distance to the nearest meter. One that's less than 10^-10 dB below a
  tenth goes up to the tenth after that, so that an error in the arithmetic can't round it down.
- The threshold and the losses go by their values, so -150.00 is -150.0, and -150.05 is refused. Each
  has to be within about 9 * 10^17 of 0. Bad losses are refused even without a threshold.
- Losses needn't rise, so harmonic 3 can be flagged when harmonic 2 isn't.
- A transmitter is too weak if its own level is below the threshold, unless it's inactive or too far.
  It's then never reviewed. Any other is counted as it would be without a threshold, even if all that
  reaches the band is too weak to flag.
- A damaged power is the last reason in an entry for review. By itself, it leaves the transmitter kept
  and flagged at any level. A blank power or one of zero watts is no reason for review.

The guard
- It's written in digits, of which there may be any number, with or without a plus sign. So 2.0 and 1e3
  are refused. A report gives it in full, without leading zeros, even if it's wider than the band.
- It isn't mirrored at the band's edges. A signal that flags no channel gets no guard, even if it's
  just outside the passband or just past the last centered channel.

The report
- A transmitter in doubt, such as one with no known location, is reviewed and not flagged, even if it
  would spoil no channel. Its entry gives the channels that it would spoil.
- A blank cell, a site at 0, 0, a frequency of 0 or a license that's in force after its term leaves
  the exit code at 0. Any other reason for review makes it 1, even beside one of those. So does a site
  whose rows differ, even if one is blank.
- Sources are ordered by lowest harmonic, then direct before folded, then nearest. With a threshold,
  those of unknown level come first and then the strongest, and that order only settles ties.
  A transmitter that reaches a range in two ways is named, and counted, twice. So it takes two of the
  places that `--sources` allows.
- Transmitters that are all inactive, too far or too weak give an empty report, with exit code 0. A
  table of sites or of licenses may have just its header.

The files
- Ids are compared exactly, apart from spaces around them. A row with the wrong number of cells
  stops the run, as does an unknown setting or a passband that misses the band.
- With a threshold, `power` is a required column, so a row has to name it too to be a second header.
  One that names just the other four is a damaged transmitter, and the exit code is 1.
- A line break between quotes needs `--multiline` even in a column that's ignored, or a row that's
  otherwise blank. The option's names are in lower case with no spaces, and one may be repeated.
- Lines end in LF or CR LF. A CR alone ends one if the header ends that way, and is otherwise read as
  a space, unless it's between quotes. A CR that ends no line stops the run if its row has enough
  separators for a whole row on each side of it, counting those between quotes, even with
  `--multiline`.
