// Reads a table whose first row names its columns. Commas, semicolons, tabs or bars divide it.
import csv
import ./input { Unusable }

pub type Row { pub readonly line: Int, cells: [Text], columns: read Map<Text, Size> }

// A cell without the spaces around it. It's blank if its column is optional and absent.
pub fn Row.cell(self, column: Str) -> Str {
  if @columns.get(column) is some(position) { @cells[position].trim() } else { "" }
}

pub fn each_row(text: Str, required: [Str], optional: [Str], handle: fn(Row)) {
  separator = csv.guess_separator(text)
  leniency = csv.Leniency { quotes: :allow_stray, trim_around_quotes: true, allow_lone_cr: true }
  repaired = csv.repair(text, separator, leniency)
  var reader = csv.reader(repaired, separator)
  if not advance(edit reader) { fail Unusable { message: "it's empty" } }

  width = reader.row.size
  columns = find_columns(reader.row, required, optional)
  while advance(edit reader) {
    if reader.row.all(cell => cell.is_blank()) { continue }

    // A row of another length may have its cells under the wrong names.
    if reader.row.size != width {
      found = reader.row.size.with_noun("cell", "cells")
      fail Unusable { message: "line {reader.line}: {found}, but the header has {width}" }
    }

    handle(Row { line: reader.line, cells: reader.row, columns })
  }
}

fn advance(edit reader: csv.Reader) -> Bool {
  reader.next() catch e { fail Unusable { message: "{e}" } }
}

fn find_columns(header: [Text], required: [Str], optional: [Str]) -> Map<Text, Size> {
  var columns = Map<Text, Size>()
  for position, heading in header {
    name = heading.trim().lower_ascii().replace(" ", "_")
    if not required.has(name) and not optional.has(name) { continue }
    if columns.has(name) { fail Unusable { message: "two columns are named {name}" } }
    columns[name] = position
  }

  if required.first_where(name => not columns.has(name)) is some(missing) {
    fail Unusable { message: "no column is named {missing}" }
  }

  columns
}
