# Notes
README.md says what it means for a transmitter to be *kept*, to be *in doubt* and to *spoil* a channel.

## Rules that must always hold
1. No channel that a kept transmitter spoils is missed, whether by its signal or a harmonic, directly
   or after folding. A transmitter in doubt, such as one with no known location, isn't kept: it's
   listed for review, and flags nothing.
2. No clean channel is thrown away. A kept transmitter spoils each flagged channel, or one that's
   within the guard of it.
3. The list is compact and traced. Its ranges are in order, no two overlap or adjoin, and each has as
   its sources the kept transmitters that spoil it, and no others.
4. No input is lost without a word. Every file that the command line names is read, and every row of
   frequencies is counted, or the run stops and says why. Without `--multiline`, so is every line,
   apart from the header and blank rows. A table of frequencies with no rows never gives a report.
5. A transmitter is left out only if it's known to be inactive, too far away or too weak. A license
   whose status is in force is never inactive just because its term has ended.
6. A frequency is never rounded or guessed. It's the same whole number of hertz in any unit.
7. A threshold drops only the signals and harmonics that are known to be below it, and raising it
   never flags a new channel.
8. A guard of N flags every channel within N of a spoiled one. It never changes the counts of
   transmitters, the list for review, the exit code or the channels that are given for a source.

## Other rules
Licenses
- These statuses are in force, in any case: active, A, current, granted, issued. These aren't:
  canceled, cancelled, C, terminated, T, inactive, revoked, surrendered, suspended.
- A term includes its first and last days. A license is inactive before its term, and after it too
  unless its status is in force.
- A license whose status is expired or E is active during its term if it has an expiry date, so that
  an old observation can be flagged. With no expiry date, it's inactive on every date.
- An unreadable date, or a term that ends before it starts, puts a license in doubt, unless its
  status isn't in force. A status that's not listed here does too, unless the day is outside the term.
- A heading that's near `expires` or `starts` stops the run even if the table has no rows. The message
  names it and the column that's wanted.
- If a license with several rows is in doubt, the reason is that of its first damaged row, or else of
  its first row that's in doubt.

Sites
- Distance is rounded to the nearest meter, and a transmitter exactly at the radius is near enough.

Frequencies
- A frequency with a comma or an exponent is in doubt. Units ignore case, so mHz is megahertz.
- Harmonic n has n times the bandwidth.
- The sample rate is an even number of hertz, and a channel is at least 1 Hz wide, though its width
  needn't be whole.

Power and levels, with a threshold
- A power's unit may be in both its cell and its column if they agree. A blank power is unknown,
  whatever its unit's column says. A bare 0 with no unit is damaged, as is -0 W, and so is a power with
  a plus sign, a comma or an exponent. Exactly -100 and 100 dBW are in range, in any unit.
- A level is worked out from the rounded distance. One that's less than 10^-10 dB below a tenth goes up
  to the tenth after that, so that an error in the arithmetic can't round it down.
- The threshold and the losses go by their values, so -150.00 is -150.0, and -150.05 is refused. Each
  has to be within about 9 * 10^17 of 0. Bad losses are refused even without a threshold.
- Losses needn't rise, so harmonic 3 can be flagged when harmonic 2 isn't.
- A damaged power is the last reason in an entry for review.

The guard
- It's written in digits, of which there may be any number, with or without a plus sign. So 2.0 and 1e3
  are refused. A report gives it in full, without leading zeros, even if it's wider than the band.

The report
- A transmitter is counted as the first of these that it's known to be: inactive, too far, too weak.
  Only its own level can make it too weak, even if all that reaches the band is too weak to flag.
- A blank cell, a site at 0, 0, a frequency of 0 or a license that's in force after its term leaves
  the exit code at 0. Any other reason for review makes it 1, even beside one of those. So does a site
  whose rows differ, even if one is blank.
- A transmitter that reaches a range in two ways is named, and counted, twice. So it takes two of the
  places that `--sources` allows.
- Transmitters that are all inactive, too far or too weak give an empty report, with exit code 0. A
  table of sites or of licenses may have just its header.

The files
- Ids are compared exactly, apart from spaces around them, and a blank one matches no row.
- A row with the wrong number of cells stops the run, as does an unknown setting or a passband that
  misses the band.
- With a threshold, `power` is a required column, so a row has to name it too to be a second header.
  One that names just the other four is a damaged transmitter, and the exit code is 1.
- A line break between quotes needs `--multiline` even in a column that's ignored, or a row that's
  otherwise blank. The option's names are in lower case with no spaces, and one may be repeated.
- Lines end in LF or CR LF. A CR alone ends one if the header ends that way, and is otherwise read as
  a space, unless it's between quotes. A CR that ends no line stops the run if its row has enough
  separators for a whole row on each side of it, counting those between quotes, even with
  `--multiline`.
