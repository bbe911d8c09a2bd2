// A CR alone that ends no line may still be meant to divide two rows. Those have too many cells for
// one, unless stray quotes take in the extra separators. The sign is that each side of the CR has
// enough separators for a whole row.
import csv
import ../input { Unusable }

// Where the file had such CRs, since the repair may have made them spaces. Under a line's number,
// each of its CRs is given as the count of the line's separators before it.
pub type LoneCrs { separator: csv.Separator, by_line: Map<Int, List<Int>> }

// `strict` is the repair of `written`.
pub fn LoneCrs.new(written: Str, strict: Str, separator: csv.Separator) -> LoneCrs {
  var found = LoneCrs { separator, by_line: Map() }
  if written.count("\r") == written.count("\r\n") { return found }

  // If the repair added lines, it took the CRs for line endings.
  if strict.count("\n") != written.count("\n") { return found }

  for index, line in written.lines() {
    var before = 0
    for byte in line.bytes {
      if byte == separator { before += 1 }
      if byte == '\r' { found.by_line.get_or_insert(index + 1, []).push(before) }
    }
  }

  found
}

// `cells` are those of the header, or of a row that's as wide, which starts on `line`.
pub fn LoneCrs.check_row(self, cells: [Text], line: Int) {
  if @by_line.is_empty() { return }
  if @separators_around_cr(cells, line) >= max(cells.size - 1, 1) {
    fail Unusable { message: "line {line}: a CR alone divides what look like two rows" }
  }
}

// The most separators that a row has on both sides of a CR alone, counting those between quotes.
fn LoneCrs.separators_around_cr(self, cells: [Text], first_line: Int) -> Int {
  if not @by_line.has(first_line) and not cells.any(cell => cell.has('\n')) { return 0 }

  separator = "{Char(@separator)}"
  text = cells.join(separator)
  total = text.count(separator)
  var most = 0, on_earlier_lines = 0
  for offset, line in text.split('\n') {
    for on_this_line in @by_line.get(first_line + offset) else [] {
      before = on_earlier_lines + on_this_line
      most = max(most, min(before, total - before))
    }

    on_earlier_lines += line.count(separator)
  }

  most
}
