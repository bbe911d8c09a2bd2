// The register's table of frequencies. Each row, joined to its license and site, is a transmitter.
import ./delimited { Record, Row, Table }
import ./delimited/columns { Columns }
import ./fact { Doubt, Fact }
import ./hertz { Hertz }
import ./input { Unusable }
import ./level { Decibels }
import ./licenses { License, Licenses }
import ./location { Location }
import ./power
import ./prediction { Emission }
import ./sites { Site, Sites }

pub data Transmitter {
  line: Int,  // in the table of frequencies
  license_id: Text,
  holder: Text,
  site_id: Text,
  site_name: Text,
  is_active: Fact<Bool>,
  meters_away: Fact<Int>,
  emission: Fact<Emission>,
  bandwidth_doubt: Doubt?,  // If there is one, a known emission is a bare carrier.
  level: Decibels? = none,
  power_doubt: Doubt? = none,  // A power that's blank or zero raises none.
} where level is none or (meters_away is :known(_) and power_doubt is none)

// The columns of power are ignored unless there's a threshold.
pub fn columns_for(threshold: Decibels?) -> Columns {
  var wanted = Columns {
    required: ["license_id", "site_id", "frequency", "bandwidth"],
    optional: ["frequency_unit", "bandwidth_unit"],
  }

  if threshold is not none {
    wanted.required.push("power")
    wanted.optional.push("power_unit")
  }

  wanted
}

spec fn states(record: Record, column: [u8], unit_column: [u8], frequency: Int) -> Bool {
  hertz.denotes(record.cell(column), record.cell(unit_column), frequency)
}

// The signal is exactly what the row says. It's in doubt only if the row doesn't say.
pub spec fn is_signal_in(
  record: Record,
  emission: Fact<Emission>,
  bandwidth_doubt: Doubt?,
) -> Bool {
  (every center: Hertz {
    (emission is :known(signal) and signal.center == center)
      == (center > 0 and states(record, "frequency", "frequency_unit", center))
  })
    and if emission is :known(signal) {
      (bandwidth_doubt is none or signal.bandwidth == 0) and every width: Hertz {
        (bandwidth_doubt is none and signal.bandwidth == width)
          == (width <= 2 * signal.center and states(record, "bandwidth", "bandwidth_unit", width))
      }
    } else {
      (bandwidth_doubt is none)
        == any width: Hertz { states(record, "bandwidth", "bandwidth_unit", width) }
    }
}

pub spec fn Transmitter.comes_from(self, record: Record) -> Bool {
  @license_id == record.cell("license_id")
    and @site_id == record.cell("site_id")
    and is_signal_in(record, @emission, @bandwidth_doubt)
}

pub spec fn Transmitter.has_license(self, license: License) -> Bool {
  @holder == license.holder and @is_active == license.is_active
}

pub spec fn Transmitter.has_site(self, site: Site, telescope: Location) -> Bool {
  @site_name == site.name and match site.location {
    :known(location) => @meters_away == :known(telescope.meters_to(location))
    :unknown(doubt) => @meters_away == :unknown(doubt)
  }
}

pub spec fn Transmitter.ignores_power(self) -> Bool { @level is none and @power_doubt is none }

pub fn join(
  text: Str,
  licenses: Licenses,
  sites: Sites,
  telescope: Location,
  threshold: Decibels? = none,
  is_multiline: Bool = false,
) -> List<Transmitter> {
  // Each row becomes exactly one transmitter, whatever is wrong with its cells.
  spec records = Table(text, columns_for(threshold)).records()
  claim if succeeds {
    result.size == records.size and every at, each in result { each.comes_from(records[at]) }
  }

  // A table with no rows wasn't written or read in full, and would pass for an all-clear.
  claim if succeeds { records.size > 0 }

  claim if succeeds {
    every each in result {
      each.has_license(licenses.find(each.license_id))
        and each.has_site(sites.find(each.site_id), telescope)
    }
  }

  claim if succeeds and threshold is none {
    every each in result { each.ignores_power() }
  }

  if text.trim_prefix("\u{feff}").is_blank() {
    fail Unusable { message: "it's empty, so it has no rows" }
  }

  var joined = List<Transmitter>()
  source = Table(text, columns_for(threshold))
  var rows = source.rows(is_multiline)
  loop {
    invariant joined.size <= records.size and rows.remaining() == records[joined.size..]

    if not rows.next() { break }
    joined.push(transmitter_in(rows.current(), licenses, sites, telescope, threshold))
  }

  if joined.is_empty() { fail Unusable { message: "it has no rows below its header" } }
  joined
}

fn transmitter_in(
  row: Row,
  licenses: Licenses,
  sites: Sites,
  telescope: Location,
  threshold: Decibels?,
) -> Transmitter {
  claim result.comes_from(row.record())
  claim result.has_license(licenses.find(result.license_id))
  claim result.has_site(sites.find(result.site_id), telescope)
  claim if threshold is none { result.ignores_power() }

  license = licenses.find(row.cell("license_id"))
  site = sites.find(row.cell("site_id"))
  (emission, bandwidth_doubt) = emission_in(row)
  meters_away: Fact<Int> = match site.location {
    :known(location) => :known(telescope.meters_to(location))
    :unknown(doubt) => :unknown(doubt)
  }

  (own_level, power_doubt) = if threshold is none {
    (none, none)
  } else {
    level_in(row, meters_away)
  }

  Transmitter {
    line: row.line,
    license_id: row.cell("license_id"),
    holder: license.holder,
    site_id: row.cell("site_id"),
    site_name: site.name,
    is_active: license.is_active,
    meters_away,
    emission,
    bandwidth_doubt,
    level: own_level,
    power_doubt,
  }
}

// Also returns any doubt about the power, whether or not the location is known.
fn level_in(row: Row, meters_away: Fact<Int>) -> (Decibels?, Doubt?) {
  claim result.0 is none or (meters_away is :known(_) and result.1 is none)

  text = row.cell("power")
  match (power.parse(text, row.cell("power_unit")), meters_away) {
    (:dbw(dbw), :known(meters)) => (level.at_distance(dbw, meters), none)
    (:damaged, _) => (none, Doubt.damage("the power \"{text}\" can't be used"))
    else => (none, none)
  }
}

// Also returns any doubt about the bandwidth. The carrier is worth flagging even without one.
fn emission_in(row: Row) -> (Fact<Emission>, Doubt?) {
  claim is_signal_in(row.record(), result.0, result.1)

  center = center_in(row) catch doubt { return (:unknown(doubt), doubt_about_bandwidth(row)) }
  carrier: Fact<Emission> = :known(Emission { center, bandwidth: 0 })
  bandwidth = hertz_in(row, "bandwidth", "bandwidth_unit") catch doubt { return (carrier, doubt) }
  if bandwidth > 2 * center {
    return (carrier, Doubt.damage("the bandwidth reaches below 0 Hz"))
  }

  (:known(Emission { center, bandwidth }), none)
}

fn center_in(row: Row) -> Hertz {
  center = hertz_in(row, "frequency", "frequency_unit")

  // Like a site at 0, 0, this stands for "not known".
  if center == 0 { fail Doubt.gap("the frequency is 0") }
  center
}

fn doubt_about_bandwidth(row: Row) -> Doubt? {
  _ = hertz_in(row, "bandwidth", "bandwidth_unit") catch doubt { return doubt }
  none
}

fn hertz_in(row: Row, column: Str, unit_column: Str) -> Hertz {
  claim if succeeds { states(row.record(), column, unit_column, result) }
  claim every frequency: Hertz {
    if states(row.record(), column, unit_column, frequency) { succeeds and result == frequency }
  }

  text = row.cell(column)
  if text.is_empty() { fail Doubt.gap("no {column} is given") }
  hertz.parse(text, row.cell(unit_column)) catch problem {
    fail Doubt.damage("the {column} \"{text}\" {problem.message}")
  }
}
