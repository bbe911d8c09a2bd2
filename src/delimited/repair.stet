// Chooses a table's separator, and repairs its stray quotes and line endings.
import csv
import ./columns { Columns }
import ./lone_crs { LoneCrs }

pub const line_breaks = ascii_set("\r\n")

// A table's text as strict CSV.
pub data Repaired { text: Text, separator: csv.Separator, lone_crs: LoneCrs }

pub fn Repaired.new(text: Str, columns: Columns) -> Repaired {
  // The library would go by the first line even if it's blank, and count no CR between quotes.
  if has_cr_after_header(text) {
    with_best_separator(text.replace("\r\n", "\n").replace("\r", "\n"), columns)
  } else {
    with_best_separator(text, columns)
  }
}

// Whether the first line that isn't empty ends in a CR alone, as on old Macs.
fn has_cr_after_header(text: Str) -> Bool {
  bytes = text.trim_prefix("\u{feff}").bytes
  from_header = bytes[bytes.skip(0, line_breaks)..]
  end = from_header.find_in(line_breaks) else return false
  from_header[end] == '\r' and from_header.get(end + 1) != '\n'
}

// Punctuation in the cells can mislead the guess at the separator, so it gives way to one that
// finds the key.
fn with_best_separator(text: Str, columns: Columns) -> Repaired {
  guess = csv.guess_separator(text)
  candidates: [csv.Separator; 5] = [guess, ',', ';', '\t', '|']
  for separator in candidates {
    candidate = with_separator(text, separator)
    if candidate.has_key(columns) { return candidate }
  }

  with_separator(text, guess)
}

fn with_separator(text: Str, separator: csv.Separator) -> Repaired {
  leniency = csv.Leniency { quotes: :allow_stray, trim_around_quotes: true, allow_lone_cr: true }
  strict = csv.repair(text, separator, leniency)
  Repaired { lone_crs: LoneCrs(text, strict, separator), text: strict, separator }
}

fn Repaired.has_key(self, columns: Columns) -> Bool {
  var reader = csv.reader(@text, @separator)
  has_header = reader.next() catch _ { false }
  has_header and columns.has_key_in(reader.row)
}
