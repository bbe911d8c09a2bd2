# Notes

## Open questions about the spec
- **Does touching count as overlapping?** Here it does. A signal that ends exactly on the line
  between two channels flags both, since a spoiled channel costs more than a spare flag.
- **Should a transmitter with no known location also be flagged?** Here it isn't, since it isn't
  known to be near. Its entry for review gives the channels that it would spoil.
- **Where are harmonics made?** Here, at the transmitter, so the receiver's passband can stop them.
  To allow for those that the receiver makes behind its filter, leave the passband out.
- **Which kind of sampling?** Here it's real sampling, which mirrors at the band's edges. Complex
  (I/Q) sampling wraps around instead, and isn't covered.
- **May a quoted cell span lines that each look like a whole row?** Here it may not: the run stops
  if two of a row's lines each have as many separators as a whole row needs, or more. That's valid
  CSV, but it's also what two stray quotes, such as ditto marks, make of several rows, and those
  transmitters would vanish. Other cells may span lines. So may a heading, if some row doesn't,
  and has no CR alone with separators on both sides.
- **Should the radius have a margin?** Here it has none, and distance is along a sphere. So near the
  equator, a site 99.5 km due north is dropped as too far for a radius of 100 km. Adding 0.6% to the
  radius would keep every site that's truly inside, and a few that aren't.
- **Was a canceled license active before it was canceled?** Here it never was, since the register
  doesn't say when. Nor was an expired one with no expiry date. So for an old observation, their
  transmitters are left out. They could be reviewed instead, which would make a long list.
- **Should `--sources` count transmitters?** Here it counts each way in which one reaches a range, so
  one transmitter can take several of the places, and push another into "and N more".

## Rules that must always hold
1. No spoiled channel is missed. If any part of a channel overlaps a signal or one of its harmonics,
   directly or after folding, the channel is flagged.
2. No clean channel is thrown away. Every flagged channel overlaps a predicted signal.
3. Every flagged range names the transmitters that spoil it, and no others.
4. No transmitter vanishes. It's left out only if it's known to be inactive or too far away. One
   with no known location is listed for review.
5. A frequency is never rounded or guessed. It's the same whole number of hertz in any unit.
6. The list is compact. Its ranges are in order, and no two overlap or adjoin.
7. A report is never made from a table of frequencies that has no rows.

## Other rules
Licenses
- These statuses are in force, in any case: active, A, current, granted, issued. These aren't:
  canceled, cancelled, C, terminated, T, inactive, revoked, surrendered, suspended.
- A license is inactive outside its term, which includes its first and last days. One whose status
  is expired or E is active during its term if it has an expiry date, so that an old observation can
  be flagged.
- An unreadable date, or a term that ends before it starts, puts a license in doubt, unless its
  status isn't in force. A status that's not listed here does too, unless the day is outside the term.
- A heading that's near `expires` or `starts` is ignored if the proper column is there. Otherwise it
  stops the run, even if the table has no rows, and the message names it and the column that's wanted.
- A license with several rows is active if any row is, and otherwise in doubt if any row is.

Sites
- A location isn't known if the site isn't given or isn't in its table, if a coordinate is blank or
  invalid, if both are 0, or if the site is listed twice in different places.
- Distance is along a sphere, to the nearest meter, and can be 0.6% off the true one. A transmitter
  exactly at the radius is near enough.

Frequencies
- A frequency that's blank or 0, has no unit, has a comma or an exponent, isn't whole hertz or is
  above 1000 THz is in doubt. Units ignore case, so mHz is megahertz.
- If only the bandwidth is unusable, the bare carrier is flagged and the transmitter is reviewed too.
- Harmonic n has n times the bandwidth. A signal's edge that falls on half a hertz moves outward.
- The sample rate is an even number of hertz, and a channel is at least 1 Hz wide, though its width
  needn't be whole. A range's printed frequencies are rounded outward.
- Centered channels end half a channel short of the band's far edge, and what lands past them flags
  nothing.

The report
- A transmitter in doubt is reviewed and not flagged, even if it would spoil no channel.
- A blank cell, a site at 0, 0 or a frequency of 0 leaves the exit code at 0. Any other reason for
  review makes it 1, even beside a blank cell. So does a site whose rows differ, even if one is blank.
- Sources are ordered by lowest harmonic, then direct before folded, then nearest. Power isn't used.
  A transmitter that reaches a range in two ways is named, and counted, twice.
- Transmitters that are all inactive or too far give an empty report, with exit code 0. A table of
  sites or of licenses may have just its header.
- Ids are compared exactly, apart from spaces around them. A row with the wrong number of cells
  stops the run, as does an unknown setting or a passband that misses the band.
- Lines end in LF or CR LF. A CR alone ends one if the header ends that way, and is otherwise read as
  a space, unless it's between quotes. A CR that ends no line stops the run if its row has enough
  separators for a whole row on each side of it, counting those between quotes.
