# flagger

flagger tells a radio telescope's signal team which channels to ignore. It reads a register of
licensed transmitters and a description of the receiver. It keeps the transmitters that are active
and near enough, and lists the ranges of channels that they could spoil, each with its likely sources.

A transmitter can spoil a channel in three ways:
- Its signal can fall **directly** in the channel.
- A **harmonic** can fall there. That's a copy of the signal at a whole multiple of its frequency, so
  the third harmonic of 190.1 MHz is at 570.3 MHz.
- A signal or a harmonic that's outside the receiver's band can be **folded** into it, since digital
  sampling mirrors frequencies at the band's edges. If the band starts at 400 MHz, a signal at
  380.2 MHz appears at 419.8 MHz.

**A transmitter in doubt flags nothing, even if it's on the air.** It's in doubt if the register doesn't
make clear where it is, whether its license is active or what its frequency is, and nothing else rules
it out. It's listed for review at the end of the report, so read that list before you rely on the ranges.

## Running it
From the top of this project, build the program and run it on the files in example/:

    stet build
    tmp/main --receiver example/receiver.json --sites example/sites.csv \
      --licenses example/licenses.csv --frequencies example/frequencies.csv --date 2027-01-08

It prints this report:

    Ignore 15 of 400 channels on 2027-01-08, in 4 ranges.
    Transmitters: 4 kept, 1 inactive, 1 too far, 1 in doubt.

    19 (419 to 420 MHz)
      19 harmonic 2, folded: line 5, 190.1 MHz, license L2 (Ridge Taxis), site S1 (Pine Ridge), 20.0 km

    57 (457 to 458 MHz)
      57 harmonic 3: line 3, 152.48 MHz, license L2 (Ridge Taxis), site S1 (Pine Ridge), 20.0 km

    166-171 (566 to 572 MHz)
      166-171 direct: line 2, 569 MHz, license L1 (Valley TV), site S2 (Lake Tower), 55.6 km
      170 harmonic 3: line 5, 190.1 MHz, license L2 (Ridge Taxis), site S1 (Pine Ridge), 20.0 km

    393-399 (793 to 800 MHz)
      396-399 direct: line 4, 801.5 MHz, license L3 (Lake Mobile), site S2 (Lake Tower), 55.6 km
      393-399 folded: line 4, 801.5 MHz, license L3 (Lake Mobile), site S2 (Lake Tower), 55.6 km

    For review:
      line 8, 462.55 MHz, license L2 (Ridge Taxis), site S4 (Quarry)
        the site has no coordinates
        not flagged, but would spoil 62

Each range gives its channels and their frequencies. Each line below it is a source, with the channels
that it spoils, how it gets there and how far away it is. A line number is that of the transmitter's
row in the table of frequencies. Before you use a report on your own register, read [Limits](#limits).

## The input files
### The register
The register is three tables in UTF-8. Each has a header row, and is divided by commas, semicolons,
tabs or bars. Columns may be in any order and case, and others are ignored. Each row of frequencies is
one transmitter, which its ids join to a license and a site.

| Table | Required columns | Optional columns |
|-|-|-|
| sites | `site_id`, `latitude`, `longitude` | `name` |
| licenses | `license_id`, `status` | `holder`, `starts`, `expires` |
| frequencies | `license_id`, `site_id`, `frequency`, `bandwidth`, and `power` with a threshold | `frequency_unit`, `bandwidth_unit`, `power_unit` |

Coordinates are decimal degrees north and east, and dates are YYYY-MM-DD. A frequency is the signal's
center. It and the bandwidth each need a unit (Hz, kHz, MHz, GHz or THz), either in the cell, as in
`98.5 MHz`, or in the unit column. If only the bandwidth can't be used, the center alone is flagged, and
the transmitter is also listed for review.

A license needn't have dates. One whose status is in force after its `expires` is in doubt, since its
renewal may be pending, unless another of its rows shows that it's active. That doubt leaves the exit
code at 0. [NOTES.md](NOTES.md) has the statuses and the finer rules.

The run stops if a table could lose a transmitter or a date without a word:
- A table of frequencies is refused if it has no rows, blank ones aside, since it would pass for an
  all-clear.
- A table is refused if a row names all of its required columns, in any order. That's a second header,
  as when two tables are joined end to end, and the columns below it may have moved.
- A table is refused if a quoted cell or heading holds a line break (an LF or a CR), since two stray
  quotes, such as ditto marks, make one such cell of the rows between them. If a table really has cells
  of several lines, name it, as in `--multiline sites,licenses`.
- The table of licenses is refused if it has no `expires` column and a heading contains "expir", in any
  case, or if it has no `starts` column and a heading contains "start". Rename that column.

### The receiver
The receiver is described in a JSON file, such as [example/receiver.json](example/receiver.json).

| Setting | Meaning |
|-|-|
| `latitude`, `longitude` | Where the telescope is. They can't both be 0. |
| `radius_km` | How far away a transmitter can be and still count. |
| `sample_rate` | The rate of real samples, as in `"800 MHz"`. The band is half as wide. |
| `band_start` | The band's lowest sky frequency. Signals fold at the band's two edges, so with no mixer this is a multiple of half the sample rate. |
| `channels` | How many equal channels the band has. They're numbered from 0. |
| `harmonics` | The highest multiple to include, from 1 (the signal alone) to 1000. |
| `harmonic_loss_db` | Optional. How far harmonic 2, 3 and so on are below the signal, as in `[60, 70]`. The last serves for the rest. There has to be at least one, and each is 0 or more, with at most one decimal place. Without it there's no loss, and without a threshold it has no effect. |
| `channel_order` | Optional. `"ascending"`, the default, or `"descending"` if channel 0 is at the top. |
| `channel_alignment` | Optional. `"edge"`, the default, or `"center"` if channel 0 is centered on the band's edge, as an FFT's first bin is. |
| `passband` | Optional. The `low` and `high` of what the analog filter lets through. Without it, every frequency folds in. |

## Options and exit codes
The four files are required, and these options may be left out.

| Option | Meaning |
|-|-|
| `--date YYYY-MM-DD` | The day of the observation. It's today in UTC by default. |
| `--sources N` | How many sources to name for each range, likeliest first. It's 5 by default. |
| `--threshold LEVEL` | The weakest level worth flagging, in dBW/m2, with at most one decimal place. Without it, power is ignored. |
| `--guard N` | How many more channels to ignore on each side of a range. It's a whole number, and 0 by default. |
| `--multiline TABLES` | The tables whose quoted cells may hold line breaks: `sites`, `licenses` or `frequencies`, or several with commas between. |
| `--format json` | The same report as JSON, with frequencies in hertz. |
| `--format ranges` | Just `19,57,166-171,393-399`. The list for review goes to standard error. |

An option that's given twice is refused, so each table has to be in one file.

The exit code is 0 for a whole report, and 1 for a whole report in which some transmitter is up for
review because its entries can't be read or joined. It's 2 if a file or an option can't be used,
and 3 if the report couldn't be written, which includes a list for review on standard error. It's
141 if the report's reader goes away, and 102 if memory runs out.

### Flagging only what's strong enough
With `--threshold -150`, the command under "Running it" prints
[example/threshold_report.txt](example/threshold_report.txt). The taxis' third harmonics are dropped,
which frees channel 57, and each source has its level:

    Transmitters: 4 kept, 1 inactive, 1 too far, 0 too weak, 1 in doubt.
    Threshold: -150.0 dBW/m2.

    19 (419 to 420 MHz)
      19 harmonic 2, folded: line 5, 190.1 MHz, license L2 (Ridge Taxis), site S1 (Pine Ridge), 20.0 km, -143.0 dBW/m2

A transmitter's level is its power in dBW minus 10 log10(4πd²), rounded up to a tenth, where d is its
distance in meters, and at least 1. A harmonic is lower by the receiver's `harmonic_loss_db`, and
folding loses nothing. A signal or harmonic below the threshold spoils nothing, and a transmitter whose
own level is below it is counted as too weak. If the power or the location is unknown, so is the level,
and no threshold drops it. Sources of unknown level come first, and then the strongest.

A power is a plain decimal in W, kW, mW, MW, dBW or dBm, with its unit in the cell or in the unit
column. Units ignore case, except that mW and MW must be written just so. Only decibels may be negative.
A blank or zero watts is unknown. Anything else that can't be read, or is outside -100 to 100 dBW, is
unknown and damaged. That doesn't put its transmitter in doubt, but it's listed for review, with exit
code 1, unless it's inactive or too far.

JSON gains `threshold_dbw_m2`, `too_weak` and each source's `level_dbw_m2`, which is left out if it's
unknown.

### Guard channels
A signal leaks into the channels beside it. With `--guard 2`, each range grows by 2 channels at both
ends, and stops at channel 0 and at the last channel. The example's report then has these lines:

    Guard: 2 channels on each side.
    ...
    55-59 (455 to 460 MHz)
      57 harmonic 3: line 3, 152.48 MHz, license L2 (Ridge Taxis), site S1 (Pine Ridge), 20.0 km

Guard channels count as flagged, so they're in the ranges of all three formats, in a range's
frequencies and in the count of channels to ignore. A source and an entry for review still give just
the channels that the signal overlaps. What isn't flagged gets no guard, such as a transmitter in doubt
or a harmonic below the threshold. If the guard is above 0, JSON gains `guard_channels`.

**Widened ranges that overlap or adjoin become one range.** It has the sources of them all, ranked
together, and `--sources` limits that one list.

## Limits
These limits can make a report wrong, or stop a large run, and the program doesn't warn of them.

The register's dates and powers can mislead it.
- **A canceled license is inactive on every date,** since the register doesn't say when it was
  canceled. So its transmitters aren't flagged even for an old observation, when they may have been on
  the air.
- **Dates under other headings,** such as `valid_to`, are ignored.
- **0 dBm is a real power,** of 1 mW, as 0 dBW is of 1 W. If the register writes it for "not known",
  make those cells blank, or a threshold may drop their transmitters as too weak.

Some damage to a table isn't noticed.
- **A table that's cut short is accepted if it's still well formed.** Its missing rows aren't counted,
  and a last cell that's cut, as from `-119.62` to `-11`, is taken at its word.
- **Stray quotes can hide a row in a table that `--multiline` names,** since its quotes are taken at
  their word.
- **A CR alone ends no line in a table whose lines end in LF.** If it joins two short rows into one
  that's as wide as the header, the second isn't noticed.

The telescope is modeled simply.
- **The radius has no margin.** Distance is along a sphere, and can be 0.6% off the true one. So near
  the equator, a site 99.5 km due north is dropped as too far for a radius of 100 km. Add 0.6% to the
  radius to be sure of every site inside it.
- **Harmonics are made at the transmitter,** so the receiver's passband can stop them. To allow for
  those that the receiver makes behind its filter, leave the passband out.
- **Centered channels end half a channel short of the band's far edge.** What lands past them flags
  nothing, and gets no guard.
- **Complex (I/Q) sampling isn't covered.**

With a threshold, a level is only an estimate.
- **Power is taken as radiated equally in all directions (EIRP).** If the register gives ERP, add
  2.15 dB to it, or lower the threshold by 2.2.
- **No terrain is taken to be in the way.**
- **Each signal is judged alone,** so weak ones aren't added up, even if they share a channel.

**Everything is held in memory.** Two million transmitters took about 5 seconds and 1 to 2 GB, with 3
harmonics. Memory also grows with the harmonics that get through: 20 million of them took 2.4 GB.
Each transmitter has its own copy of its holder's and its site's names. A threshold that drops nothing
added up to 45% to the time, and 20% to the memory. Guards from 1 to 10^20 added no time or
memory that could be measured.

## What's proved, and what's tested
The proofs cover the steps from a table's rows to the findings that a report is printed from. They
take each distance and each transmitter's own level as given, since working those out is only tested.
So are printing, and the repair of quotes and line endings that comes before the rows are read. The
proofs don't rule out a crash, or a file being refused when it shouldn't be.

These things are proved about the register:
- Each row of frequencies that isn't blank becomes exactly one transmitter, with that row's signal
  and the license and site that it names. There's at least one such row.
- The counts of kept, inactive, too far, too weak and in doubt are each right, and add up to those rows.
- A frequency is never rounded or guessed. It's accepted if, and only if, it's a plain decimal with a
  known unit that comes to a whole number of hertz, from 1 Hz to 1000 THz. A unit that's given twice
  has to be the same. The same goes for a bandwidth, which may be 0 but not over twice its frequency.
- The receiver's frequencies are read exactly too, and a frequency is written in megahertz exactly.
- A license is active if one of its rows shows that, and inactive only if all of them do, by the
  statuses and terms in NOTES.md. Otherwise it's in doubt.
- A license is never inactive if it has a row whose status is in force, unless that row's term has yet
  to start.
- A site's location is known if, and only if, it's listed and all its rows give the same valid place,
  other than 0, 0.
- Without a threshold, no transmitter has a level or a doubt about its power.

Three words have an exact meaning in the next list:
- A transmitter is *kept* if it's known to be active and within the radius, its frequency is known,
  and it isn't known to be too weak. One in doubt isn't kept.
- Its *signals* are its own and its harmonics, up to the receiver's `harmonics`, with their edges
  rounded outward to whole hertz. With no usable bandwidth, each is just a single frequency.
- A signal *spoils* the channels that it overlaps or touches, directly or after folding, unless it's
  known to be below the threshold. Only the part that gets through the passband counts.

These things are proved about the findings, for any receiver, threshold and guard:
- A channel is flagged if, and only if, a kept transmitter spoils it or a channel within the guard of
  it. The count of flagged channels is right.
- A guard of N flags every channel that's flagged without one, every channel within N of those, and no
  other. It changes none of the five counts of transmitters.
- Raising the threshold never flags a new channel, and nor does setting one. Without one, levels and
  losses drop nothing, and don't affect the ranking.
- The ranges are in order, and no two overlap or adjoin.
- A range's frequencies cover its channels, as far as those are in the band, with less than a hertz to
  spare at each end.
- Each range is traced to just the kept transmitters that spoil it, though a report names only as many
  sources as `--sources` allows. Each source has the right harmonic, route, channels and distance. Its
  level is its transmitter's, less the harmonic's loss.
- Sources of unknown level come first, and then the strongest. Ties go to the lowest harmonic, then to
  direct before folded, and then to the nearest.
- A transmitter is listed for review if, and only if, its location, license, frequency or bandwidth
  isn't known or its power is damaged, unless it's known to be inactive, too far or too weak. One with
  no known location is never too weak.
- It's listed once, with all its doubts and just the channels that it would spoil. The entry is marked
  as flagged if, and only if, the transmitter is kept.

These jobs are only tested:
- Choosing the separator, repairing quotes and line endings, and which files are refused, such as one
  with a line break between quotes, a second header or a receiver at 0, 0. Generated tables are written
  and read back. Without `--multiline`, one with stray quotes and rows of any width has to give every
  line that isn't blank, or be refused. One of whole rows with mixed line endings has to give every
  row or be refused. Tables are generated and joined end to end, and tables of licenses are generated
  with proper, near and unrelated headings. The command is run on damaged files.
- The distance between two places, which is compared with a second formula.
- Reading a power, and working out a transmitter's own level from it. Both use floats, and are compared
  with second formulas.
- That an option that's given twice is refused, which values of `--guard` and `--multiline` are, and
  the number that a report gives for a guard.
- The receiver's other settings, and that each step is handed the right file, day and settings.
- Line numbers, the names of holders and sites, the wording of doubts, whether a doubt counts as
  damage, and the exit code.
- How many times a range names a source, the order of sources that tie, and printing.

The whole command is also compared with an independent model, on random receivers whose bands are
10 Hz to 100 THz wide. Those have up to 200 channels and 4 harmonics, and registers of up to 11 rows in
mixed units. All three formats, standard error and the exit code have to match byte for byte, with and
without a threshold, and with and without a guard. A script checks the ranges and counts for 300,000
transmitters and 10 million channels, plain, with a threshold, with guards and with cells of two lines.

## Finding your way in the code
src/main.stet reads the files and prints the report. The modules beside it do these jobs, in order:
1. receiver, sites, licenses and transmitters read the four files. The tables go through delimited.
2. fate decides what becomes of each transmitter, and prediction works out the channels that it spoils.
3. flags joins those channels into ranges, and survey gathers the findings and makes the main claims.
4. ranking orders each range's sources, and text_report and json_report write them out.

A module's tests are beside it, and the longer proofs are in src/proofs. The tests in src/end_to_end run
the whole command, with a file for each subject, and the scripts in test/ run the built program. To
check a change, run `stet prove --thorough` and then `stet test --thorough --scripts`.
