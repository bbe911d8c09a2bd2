// Walks the rows of a table whose first row names its columns. Commas, semicolons, tabs or bars
// divide it.
import csv
import ./delimited/columns { Columns, name_of }
import ./delimited/repair { Repaired, line_breaks }
import ./input { Unusable }

pub type Table { strict: Repaired, columns: Columns }

pub fn Table.new(text: Str, columns: Columns) -> Table {
  Table { strict: Repaired(text, columns), columns }
}

// A row as claims see it: its cells, and the names of the columns that they're in.
pub spec data Record { names: List<List<u8>>, cells: List<List<u8>> }

pub spec fn Record.cell(self, column: [u8]) -> [u8] {
  position = @names.find(column) else return []
  (@cells.get(position) else []).trim()
}

// Every row below the header that isn't blank, by the csv library's definition of the format.
pub spec fn Table.records(self) -> List<Record> {
  lines = csv.table_of(csv.without_bom(@strict.text, true), @strict.separator)
  header = lines.first() else return []
  records_in(lines[1..], header.map(heading => heading.trim().lower_ascii().replace(" ", "_")))
}

spec fn records_in(lines: [List<List<u8>>], names: List<List<u8>>) -> List<Record> {
  cells = lines.first() else return []
  rest = records_in(lines[1..], names)
  if are_blank(cells) { rest } else { [Record { names, cells }] + rest }
}

spec fn are_blank(cells: [List<u8>]) -> Bool {
  every cell in cells {
    every char in utf8_chars(cell) { is_blank_char(char) }
  }
}

spec fn as_bytes(texts: [Text]) -> List<List<u8>> { texts.map(text => text.bytes) }

pub type Row { pub readonly line: Int, cells: [Text], names: [Text] } where cells.size == names.size

pub spec fn Row.record(self) -> Record {
  Record { names: as_bytes(@names), cells: as_bytes(@cells) }
}

// A cell without the spaces around it. It's blank if its column is optional and absent.
pub fn Row.cell(self, column: Str) -> Str {
  from self
  claim result == @record().cell(column)

  if @names.find_where(name => name == column) is some(position) {
    @cells[position].trim()
  } else {
    ""
  }
}

pub type Rows { source: read Table, reader: csv.Reader, names: List<Text>, is_multiline: Bool }
  claim not @reader.is_exact()

pub spec fn Rows.record(self) -> Record {
  Record { names: as_bytes(@names), cells: as_bytes(@reader.row) }
}

pub spec fn Rows.remaining(self) -> List<Record> {
  records_in(lines_left(@reader), as_bytes(@names))
}

spec fn lines_left(reader: csv.Reader) -> List<List<List<u8>>> {
  csv.table_of(reader.remaining(), reader.separator_byte())
}

// A quoted cell or heading can only hold a line break if `is_multiline` is true.
pub fn Table.rows(self, is_multiline: Bool) -> Rows {
  from self
  claim if succeeds { result.remaining() == @records() }

  var reader = csv.reader(@strict.text, @strict.separator)
  if not advance(edit reader, is_multiline) { fail Unusable { message: "it's empty" } }

  names = reader.row.map(heading => name_of(heading))
  @columns.check_names(names)
  @strict.lone_crs.check_row(reader.row, reader.line)
  @columns.check_near_names(reader.row)
  Rows { source: self, reader, names, is_multiline }
}

pub fn Rows.current(self) -> Row {
  claim result.record() == @record()

  Row { line: @reader.line, cells: @reader.row, names: @names }
}

// Moves to the next row, or returns false if none is left.
pub fn Rows.next(edit self) -> Bool {
  // No row is skipped or given twice, unless it's blank.
  claim if succeeds {
    (old self).remaining() == if result { [@record()] + @remaining() } else { [] }
  }

  loop {
    invariant not @reader.is_exact() and @remaining() == (old self).remaining()

    if not advance(edit @reader, @is_multiline) { return false }
    prove @reader.row.all(cell => cell.is_blank()) == are_blank(as_bytes(@reader.row))
    if @reader.row.all(cell => cell.is_blank()) { continue }

    @check_row()
    return true
  }
}

fn Rows.check_row(self) {
  cells = @reader.row
  line = @reader.line

  // The rows below another header may have their columns in another order.
  if @source.columns.is_second_header(cells) {
    fail Unusable { message: "line {line}: a second header, but a table can only have one" }
  }

  // A row of another length may have its cells under the wrong names.
  if cells.size != @names.size {
    found = cells.size.with_noun("cell", "cells")
    fail Unusable { message: "line {line}: {found}, but the header has {@names.size}" }
  }

  @source.strict.lone_crs.check_row(cells, line)
}

fn advance(edit reader: csv.Reader, is_multiline: Bool) -> Bool {
  proved require not reader.is_exact()
  claim not reader.is_exact()
  claim if succeeds {
    lines_left(old reader) == if result { [as_bytes(reader.row)] + lines_left(reader) } else { [] }
  }

  has_row = reader.next() catch e { fail Unusable { message: "{e}" } }

  // Two stray quotes, such as ditto marks, turn the rows between them into one cell. That's valid
  // CSV, so only the user can say whether it's meant.
  if has_row and not is_multiline and spans_lines(reader.row) {
    fail Unusable {
      message: "line {reader.line}: a quoted cell holds a line break. If no quote is a stray one, "
        + "name this table in --multiline",
    }
  }

  has_row
}

fn spans_lines(cells: [Text]) -> Bool { cells.any(cell => cell.find_in(line_breaks) is not none) }
