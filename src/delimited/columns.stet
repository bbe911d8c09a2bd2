// The columns that a table should have, and which headings name them.
import ../input { Unusable }

// The first required column is the table's key, by which its separator is found.
pub data Columns { required: List<Text>, optional: List<Text>, near_names: List<NearName> = [] }
  where not required.is_empty()

// A heading that contains `stem`, in any case, may be meant as this optional column.
pub data NearName { stem: Text, column: Text }

pub fn name_of(heading: Str) -> Text { heading.trim().lower_ascii().replace(" ", "_") }

// Every row is tried as a header, and the sizes spare most of its cells a copy.
fn is_named(heading: Str, name: Str) -> Bool {
  heading.trim().size == name.size and name_of(heading) == name
}

pub fn Columns.has_key_in(self, headings: [Text]) -> Bool {
  headings.any(heading => is_named(heading, @required[0]))
}

// Whether a row below the header names every required column.
pub fn Columns.is_second_header(self, cells: [Text]) -> Bool {
  @required.all(name => cells.any(cell => is_named(without_mark(cell), name)))
}

// A table that was joined to another may still have its byte-order mark, which keeps its first
// heading's quotes from being read as quotes.
fn without_mark(cell: Str) -> Str {
  if cell.strip_prefix("\u{feff}") is some(rest) { rest.trim().trim_chars("\"") } else { cell }
}

pub fn Columns.check_names(self, names: [Text]) {
  for position, name in names {
    if (@required.has(name) or @optional.has(name)) and names[..position].has(name) {
      fail Unusable { message: "two columns are named {name}" }
    }
  }

  if @required.first_where(name => not names.has(name)) is some(missing) {
    fail Unusable { message: "no column is named {missing}" }
  }
}

// To ignore such a heading would lose its cells without a word, and to use it would be a guess.
pub fn Columns.check_near_names(self, headings: [Text]) {
  for near in @near_names {
    if headings.any(heading => is_named(heading, near.column)) { continue }
    if headings.first_where(each => each.lower_ascii().contains(near.stem)) is some(heading) {
      fail Unusable {
        message: "there's a heading \"{heading.trim()}\", but no column is named {near.column}",
      }
    }
  }
}
