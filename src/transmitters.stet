// The register's table of frequencies. Each row, joined to its license and site, is a transmitter.
import ./delimited { Row, Table }
import ./fact { Doubt, Fact }
import ./hertz { Hertz }
import ./licenses { Licenses }
import ./location { Location }
import ./prediction { Emission }
import ./sites { Sites }

pub data Transmitter {
  line: Int,  // in the table of frequencies
  license_id: Text,
  holder: Text,
  site_id: Text,
  site_name: Text,
  is_active: Fact<Bool>,
  meters_away: Fact<Int>,
  emission: Fact<Emission>,
  bandwidth_doubt: Doubt?,  // If there is one, the emission is a bare carrier.
}

const required_columns: [Str; 4] = ["license_id", "site_id", "frequency", "bandwidth"]

pub fn join(text: Str, licenses: Licenses, sites: Sites, telescope: Location) -> List<Transmitter> {
  var joined = List<Transmitter>()
  source = Table(text)
  var rows = source.rows(required_columns, ["frequency_unit", "bandwidth_unit"])
  while rows.next() {
    row = rows.current()
    license = licenses.find(row.cell("license_id"))
    site = sites.find(row.cell("site_id"))
    (emission, bandwidth_doubt) = emission_in(row)
    joined.push(Transmitter {
      line: row.line,
      license_id: row.cell("license_id"),
      holder: license.holder,
      site_id: row.cell("site_id"),
      site_name: site.name,
      is_active: license.is_active,
      meters_away: match site.location {
        :known(location) => :known(telescope.meters_to(location))
        :unknown(doubt) => :unknown(doubt)
      },
      emission,
      bandwidth_doubt,
    })
  }

  joined
}

// Also returns any doubt about the bandwidth. The carrier is worth flagging even without one.
fn emission_in(row: Row) -> (Fact<Emission>, Doubt?) {
  center = hertz_in(row, "frequency", "frequency_unit") catch doubt {
    return (:unknown(doubt), none)
  }

  // Like a site at 0, 0, this stands for "not known".
  if center == 0 { return (:unknown(:gap("the frequency is 0")), none) }

  carrier: Fact<Emission> = :known(Emission { center, bandwidth: 0 })
  bandwidth = hertz_in(row, "bandwidth", "bandwidth_unit") catch doubt { return (carrier, doubt) }
  if bandwidth > 2 * center {
    return (carrier, Doubt.damage("the bandwidth reaches below 0 Hz"))
  }

  (:known(Emission { center, bandwidth }), none)
}

fn hertz_in(row: Row, column: Str, unit_column: Str) -> Hertz {
  text = row.cell(column)
  if text.is_empty() { fail Doubt.gap("no {column} is given") }
  hertz.parse(text, row.cell(unit_column)) catch problem {
    fail Doubt.damage("the {column} \"{text}\" {problem.message}")
  }
}
