// Random receivers and registers of every size, and the files that describe them. This shares no
// code with the program. The day is 2027-01-08, and the radius is 97,852 m.
import math { pi }
import random { Rng }

// The distances were worked out separately, from the chord between the two places.
pub table Site  | id: Str | title: Str | meters: Int? | reason: Str {
  on_the_spot   | "S1"    | "Dish"     | 0            | ""
  near          | "S2"    | "Hill"     | 30_604       | ""
  unnamed       | "S3"    | ""         | 58_325       | ""
  at_the_radius | "S4"    | "Fence"    | 97_852       | ""
  just_past     | "S5"    | "Field"    | 97_853       | ""
  overseas      | "S6"    | "Parkes"   | 12_862_424   | ""
  blank         | "S7"    | "Quarry"   | none         | "the site has no coordinates"
  moved         | "S8"    | "Van"      | none         | "the site is listed again, with another location"
  unlisted      | "S9"    | ""         | none         | "the site isn't in the table of sites"
  not_given     | ""      | ""         | none         | "no site is given"
}

pub const sites_file = """
  name;longitude;site_id;latitude
  Van;-119.62;S8;49.4
  Dish;-119.62;S1;49.32
  Hill;-119.3;S2;49.5
  ;-120.1;S3;48.9
  Fence;-119.62;S4;50.2
  Field;-119.62;S5;50.20001
  Parkes;148.26;S6;-33
  Quarry;;S7;
  Van;-119.62;S8;49.41
  """

pub table License | id: Str | holder: Str | is_active: Bool? | reason: Str {
  active          | "L1"    | "Valley TV" | true             | ""
  renewed         | "L2"    | "Taxis"     | true             | ""
  last_day        | "L3"    | ""          | true             | ""
  lapsed          | "L4"    | "Paging"    | false            | ""
  canceled        | "L5"    | "Mobile"    | false            | ""
  overdue         | "L8"    | "Marina"    | none             | "the license's status is in force, but its term has ended"
  no_status       | "L6"    | "Farm"      | none             | "the license has no status"
  unlisted        | "L7"    | ""          | none             | "the license isn't in the table of licenses"
  not_given       | ""      | ""          | none             | "no license is given"
}

pub const licenses_file = """
  status|license_id|starts|expires|holder
  expired|L2|2017-01-08|2027-01-07|Taxis
  active|L1|||Valley TV
  A|L2|2027-01-08||Taxis
  E|L3||2027-01-08|
  expired|L4||2027-01-07|Paging
  active|L8||2027-01-07|Marina
  canceled|L5|||Mobile
  |L6|||Farm
  """

pub type Flaw = sound | no_frequency | half_hertz | no_unit | no_bandwidth | too_wide

// A frequency or a power as a table has it: its cell, and the cell in its unit's column.
pub data Written { cell: Text, unit: Text = "" }

// `watts` is none if the power is unknown.
pub data Power { written: Written, watts: F64? = none, is_damaged: Bool = false }

pub data Row {
  line: Int,
  site: Site,
  license: License,
  flaw: Flaw,
  center: Int,
  bandwidth: Int,  // 0 if it's unusable
  written_center: Written,
  written_bandwidth: Written,
  power: Power,
}

pub data Sample {
  start: Int,
  width: Int,
  channels: Int,
  harmonics: Int,
  is_descending: Bool,
  is_centered: Bool,
  passband: (Int, Int)?,
  max_sources: Int,
  rows: List<Row>,
  losses: List<Int>,       // in tenths of a decibel
  threshold: Int? = none,  // in tenths of a dBW/m2
  guard: Int = 0,
}

pub const highest_frequency = 1_000_000_000_000_000

// The band's width is at most about `scale` hertz.
pub fn draw(edit rng: Rng, scale: Int) -> Sample {
  width = rng.between(scale / 10, scale)
  start = if rng.chance(0.5) { width * rng.below(3) } else { rng.below(2 * width) }
  margins = (rng.below(2 * width), rng.below(width))
  var sample = Sample {
    start,
    width,
    channels: rng.between(1, min(width, 200)),
    harmonics: rng.between(1, 4),
    is_descending: rng.chance(0.5),
    is_centered: rng.chance(0.5),
    passband: (max(start - margins.0, 0), start + width + margins.1),
    max_sources: rng.between(1, 6),
    rows: [],
    losses: List.filled_by(rng.below(4), _ => pick(edit rng, [0, 1, 100, 305, 600])),
  }

  if rng.chance(0.5) { sample.passband = none }
  var line = 1
  for _ in 0..rng.below(12) {
    line += rng.between(1, 2)
    row = sample.draw_row(edit rng, line)
    sample.rows.push(row)
  }

  sample
}

// Half of the time, this is one of the first three cases, which are the ones that are kept.
fn pick<T: Copy>(edit rng: Rng, cases: [T]) -> T {
  count = if rng.chance(0.5) { 3 } else { cases.size }
  cases[rng.below(count)]
}

fn Sample.draw_row(self, edit rng: Rng, line: Int) -> Row {
  flaw = if rng.chance(0.6) { Flaw.sound } else { pick(edit rng, Flaw.all) }
  widest = pick(edit rng, [0, @width / @channels, @width / 8, 3 * @width])
  drawn_bandwidth = rng.between(0, widest)
  side = rng.between(-1, 1)
  edge = @draw_tone(edit rng) / rng.between(1, @harmonics)
  center = (edge + side * (drawn_bandwidth / 2)).clamp(1, highest_frequency)
  bandwidth = if flaw is :no_bandwidth | :too_wide { 0 } else { min(drawn_bandwidth, 2 * center) }
  Row {
    line,
    site: pick(edit rng, Site.all),
    license: pick(edit rng, License.all),
    flaw,
    center,
    bandwidth,
    written_center: match flaw {
      :no_frequency => Written { cell: "", unit: "MHz" }
      :half_hertz => Written { cell: "{center}.5 Hz" }
      :no_unit => Written { cell: "{center}" }
      else => in_any_unit(edit rng, center)
    },
    written_bandwidth: match flaw {
      :no_bandwidth => Written { cell: "" }
      :too_wide => in_any_unit(edit rng, 2 * center + 1)
      else => in_any_unit(edit rng, bandwidth)
    },
    power: draw_power(edit rng),
  }
}

fn draw_power(edit rng: Rng) -> Power {
  match rng.below(8) {
    0 => Power { written: Written { cell: pick(edit rng, ["", "0 W", "0.0 kw"]) } }
    1 => {
      cell = pick(edit rng, ["5 mw", "25", "-1 W", "100.1 dBW", "-71 dBm", "10001 MW", "lots"])
      Power { written: Written { cell }, is_damaged: true }
    }
    2..=4 => {
      (unit, watts) = pick(edit rng, [("mW", 0.001), ("w", 1.0), ("kW", 1000.0), ("MW", 1e6)])
      tenths = pick(edit rng, [1, 10, 100, rng.between(1, 99_999)])
      Power {
        written: with_unit(edit rng, in_tenths(tenths), unit),
        watts: F64(tenths) / 10.0 * watts,
      }
    }
    else => {
      (unit, watts) = pick(edit rng, [("dBW", 1.0), ("dBm", 0.001), ("DBW", 1.0)])
      tenths = rng.between(-700, 1000)
      Power {
        written: with_unit(edit rng, in_tenths(tenths), unit),
        watts: 10.0.pow(F64(tenths) / 100.0) * watts,
      }
    }
  }
}

pub fn in_tenths(tenths: Int) -> Text {
  "{if tenths < 0 { "-" } else { "" }}{tenths.abs() / 10}.{tenths.abs() % 10}"
}

// The lowest tenth of a dBW/m2 that, over the whole sphere, comes to the power. It takes no
// logarithm.
pub fn Row.level(self) -> Int? {
  watts = try @power.watts
  radius = F64(max(try @site.meters, 1))
  var tenths = -3000
  while 10.0.pow(F64(tenths) / 100.0) * 4.0 * pi * radius * radius < watts { tenths += 1 }
  tenths
}

// Chance alone would seldom put a threshold within a tenth of a signal's or a harmonic's level.
pub fn Sample.draw_threshold(self, edit rng: Rng) -> Int {
  levels = @rows.filter_map(row => row.level())
  if levels.is_empty() or rng.chance(0.2) { return rng.between(-2500, 100) }

  losses = @losses + [0]
  levels[rng.below(levels.size)] - losses[rng.below(losses.size)] + rng.between(-1, 1)
}

// Most guards are narrow enough to keep some ranges apart, and a few are wider than the band.
pub fn Sample.draw_guard(self, edit rng: Rng) -> Int {
  widest = pick(edit rng, [1, 3, 1 + @channels / 8, 2 * @channels, 1 << 62])
  rng.between(1, widest)
}

// Chance alone would never put a signal within a hertz of an edge of a channel or of the band.
fn Sample.draw_tone(self, edit rng: Rng) -> Int {
  fold = @start + @width * rng.between(-1, 2)
  half_channels = rng.below(2 * @channels)
  match rng.below(4) {
    0 => fold + rng.between(-1, 1)
    1 => fold + rng.below(@width)
    else => fold + @width * half_channels / (2 * @channels) + rng.between(-1, 1)
  }
}

fn in_any_unit(edit rng: Rng, frequency: Int) -> Written {
  step = rng.below(5)
  unit = ["Hz", "kHz", "MHz", "ghz", "THZ"][step]
  digits = frequency.zero_pad(3 * step + 1)
  point = digits.size - 3 * step
  with_unit(edit rng, "{digits[..point]}.{digits[point..]}".trim_suffix("."), unit)
}

fn with_unit(edit rng: Rng, number: Str, unit: Str) -> Written {
  match rng.below(3) {
    0 => Written { cell: "{number} {unit}" }
    1 => Written { cell: "{number}{unit}", unit }
    else => Written { cell: number, unit }
  }
}

pub fn Sample.receiver_file(self) -> Text {
  var text = `{"latitude": 49.32, "longitude": -119.62, "radius_km": 97.852, `
  text.add("\"band_start\": \"{@start} Hz\", \"sample_rate\": \"{2 * @width} Hz\", ")
  text.add("\"channels\": {@channels}, \"harmonics\": {@harmonics}")
  if @is_descending { text.add(`, "channel_order": "descending"`) }
  if @is_centered { text.add(`, "channel_alignment": "center"`) }
  if @passband is some((low, high)) {
    text.add(", \"passband\": \{\"low\": \"{low} Hz\", \"high\": \"{high} Hz\"}")
  }

  if not @losses.is_empty() {
    text.add(", \"harmonic_loss_db\": [{@losses.map(in_tenths).join(", ")}]")
  }

  text + "}"
}

// Blank lines fill the gaps between the rows' line numbers.
pub fn Sample.frequencies_file(self) -> Text {
  var lines: List<Text> = [
    "bandwidth,bandwidth_unit,site_id,frequency_unit,frequency,license_id,power_unit,power",
  ]
  for row in @rows {
    lines.grow_to(row.line - 1, "")
    bandwidth = "{row.written_bandwidth.cell},{row.written_bandwidth.unit}"
    center = "{row.written_center.unit},{row.written_center.cell}"
    power = "{row.power.written.unit},{row.power.written.cell}"
    lines.push("{bandwidth},{row.site.id},{center},{row.license.id},{power}")
  }

  lines.join("\n")
}
