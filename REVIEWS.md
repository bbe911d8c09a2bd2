# Reviews

## 2027-01-09, at e23b92c
**No bug was found.** The gaps below could hurt a user, and are for the owner to decide.

### What was tried
- 4,800 random registers against a separate model that follows each hertz of each harmonic. They
  had both channel orders and alignments, passbands, thresholds, losses, guards up to 10^30, sites
  across the 180th meridian, every separator and line ending, and odd names. The ranges, counts,
  sources, levels, line numbers and reviews' channels all agreed.
- 25,000 tables with stray quotes and mixed line endings, and one line to a row. Each gave every
  row or was refused.
- The edges of `--guard`, `--threshold`, `--date`, powers, frequencies, coordinates and the
  receiver's settings, up to 1000 harmonics of 1000 THz in 5 * 10^14 channels.
- Files that were cut short, doubled, joined, linked, piped, or in UTF-16 or Latin-1, names with
  control characters, the report as its own input, and output that was full or closed.
- A million transmitters in 1.1 million ranges, with guards that join none, most or all of them;
  a million sites and licenses; 20,000 columns; and a cell of 5 MB. No run took over about 4 seconds.

### For the owner to decide
Each of these was seen, with exit code 0. The files are those in example/ unless it says otherwise.
README.md or NOTES.md gives the rule behind each, apart from 3.

1. **A guard can push a range's only source out of the report.** Take five rows for L1 at S1, at
   500.1 to 500.5 MHz, and `L3,S2,503.5 MHz,10 kHz`. With no guard, range 103 names L3. With
   `--guard 1` there's one range, 99-104, which names the five on channel 100 "and 1 more", so
   nothing shown explains 102-104. The ticket says that each range "keeps its own sources". Should
   `--sources` apply to each range before they're joined? This is the open question in NOTES.md.
2. **A license that was on the air can be dropped from an old observation.** With
   `--date 2020-01-01`, L1's transmitter is counted as inactive and isn't reviewed if L1 is
   `canceled` with a term of 2015 to 2025. So it is if L1 is `expired` and its date, 2025-01-01, is
   under `valid_to`, though under `expires` it's flagged. Should such licenses be reviewed?
3. **A damaged table that's still valid CSV gives an all-clear.** If sites.csv is cut short at
   `S2,Lake Tower,49.82,-11`, the TV transmitter is counted as too far. A last status that's cut from
   `current` to `c` makes its license inactive. A site at `49.5,0` is too far, as is a nearby one
   below a second header that swaps the coordinates, if both are still valid degrees. Should a
   missing last line ending, a single 0 or a repeated header raise a warning?
4. **Stray quotes beside a cell of several lines can hide a row.** Under the header
   `license_id,site_id,frequency,bandwidth,a,b`, these lines give one transmitter, and no word of
   the one at 600.5 MHz. Should cells of several lines be refused unless they're asked for?

       L1,S1,500.5 MHz,1 kHz,"two
       lines","
       L1,S1,600.5 MHz,1 kHz,x,"

5. **A blank cell leaves spoiled channels off the list.** `L1,S2,569.5 MHz,` with no bandwidth flags
   only 169, where 5.38 MHz flags 166-172. A blank status or location flags nothing. All are listed
   for review, but a script that takes `--format ranges` and checks the exit code won't know. Should
   any review change the exit code?
6. **The last half channel of a centered band is unguarded.** With `"channel_alignment": "center"`
   and `--guard 2`, `L1,S1,799.75 MHz,100 kHz` flags nothing, though it's a fifth of a channel from
   channel 399 and would leak into it. Should it get a guard?
7. **A site just inside the radius can be dropped.** From 0, 30 with a radius of 100 km, a site at
   0.9, 30 is too far, though it's 99.5 km away. Should the radius have a margin?
8. **Weak signals aren't added up.** Ten rows of `L1,S1,500.5 MHz,1 kHz,4 W` are each too weak for
   `--threshold -90`, though together they're 9 dB above it. Should a channel go by their sum?

Harmless, but it may surprise: if every line ends in CR CR LF, as Python can write on Windows, each
ending counts as two. So the first two rows are reported as lines 3 and 5.

## 2027-01-09, at 2e7ef90
**One bug was found,** in a table that has two faults at once. The files are those in example/, with
`--date 2027-01-08`, unless it says otherwise.

### Bug: ditto marks hide a row if one of their rows leaves off a blank last cell
Each row of this table of frequencies is on one line. The note is a ditto mark in the last two, and
line 3 has no comma for its blank `checked`:

    license_id,site_id,frequency,bandwidth,note,checked
    L1,S1,450.5 MHz,1 kHz,main,yes
    L1,S1,500.5 MHz,1 kHz,"
    L1,S1,600.5 MHz,1 kHz,",yes

**The right answer** is exit code 2, naming line 3, as either fault gives alone. README.md says that
"stray quotes that would hide a row stop the run, provided that each row is on one line", and rule 4
in NOTES.md says that every row is counted or the run stops.

**The program** flags 50 and 100, counts "2 kept" and exits with 0. The transmitter at 600.5 MHz
isn't mentioned, and channel 200 isn't flagged. Any number of short rows between the quotes go the
same way. A renewal is lost from this table of licenses too, so `L1,S1,500.5 MHz,1 kHz` is counted as
inactive, and the report is an all-clear:

    license_id,status,expires,holder,note
    L1,expired,2020-01-01,"
    L1,active,2030-01-01,",renewed

Both tables are also valid CSV with a cell of two lines, and NOTES.md's finer rule on such cells lets
them through. So that rule and README.md's promise disagree. Gap 4 above is akin, but it needs a real
cell of several lines, which README.md warns of.

### What else was tried
- 30,000 tables with stray quotes, in every separator. About 4,000 had short rows, and 66 of those
  lost a row as above. No table of whole rows did.
- 20,000 well-formed registers with odd names and headings, and a different separator and line ending
  for each table. No name or line number was wrong. 22 were refused, all with cells of several lines:
  17 by the rule in gap 12, and 5 with a heading of several lines that held other separators.
- 1,500 registers through the builds from before `--threshold` and before `--guard`. Without the new
  option, or with a guard of 0, the output and exit code were the same. The given cases ran too.
- Repeated options; repeated, null and oddly written settings; placeholders for dates and powers;
  odd statuses and coordinates; titles and end marks in tables; one file as all three tables; a
  folder, a pipe used twice, a file name that isn't UTF-8, and a time zone a day ahead of UTC.
- 200,000 rows of each of 15 notes, most with quotes or CRs (0.5 seconds at most), 20,000
  transmitters with 1000 harmonics and no passband (6 seconds), and a table of 4.4 GB (16 seconds).

### For the owner to decide
Each of these was seen. The first three give exit code 0, and no warning.

9. **Given `--frequencies` twice, the program reads only the last.** With 500.5 MHz in one file and
   600.5 MHz in the other, it flags just 200. Someone whose register comes in parts loses all but one,
   and no page says so. Should a repeated option be refused?
10. **A license that's marked active is dropped once its date has passed.** `L1,active,2027-01-07`
    is counted as inactive and isn't reviewed, though its renewal may be pending. So it is if `expires`
    is a placeholder, such as 0001-01-01, 1900-01-01 or 1970-01-01. NOTES.md gives the rule. Should a
    status that disagrees with its term be reviewed?
11. **A 0 that means "not known" is sometimes taken at its word.** With `--threshold -120`,
    `L1,S1,500.5 MHz,1 kHz` is flagged if its power is 0 and its `power_unit` is W, but not if that's
    dBm. A receiver left at latitude 0 and longitude 0 gives an all-clear, though a site there is
    reviewed. Should either raise a warning?
12. **An ordinary address can stop the run.** Under `license_id,status,holder`, this valid row gives
    exit code 2, by NOTES.md's rule on cells of several lines, and no option lets it through. A
    stricter rule for the bug above would refuse more such rows. Should there be such an option?

        L1,active,"Valley TV
        12 Main St, Penticton, BC"
