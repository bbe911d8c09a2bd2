import random { Rng }

fn rows(text: Str, is_multiline: Bool = false) -> List<Text> {
  var found = List<Text>()
  source = Table(text, Columns { required: ["site_id"], optional: ["name"] })
  var unread = source.rows(is_multiline)
  while unread.next() {
    row = unread.current()
    found.push("{row.line}:{row.cell("site_id")}:{row.cell("name")}")
  }

  found
}

pub fn line_break_on(line: Int) -> Text {
  "line {line}: a quoted cell holds a line break. If no quote is a stray one, "
    + "name this table in --multiline"
}

// Separators, columns and rows.

test "a table may have any of the usual separators" {
  text = "site_id,name\n1,Hill\n".replace(",", each(separators))
  expect rows(text) == ["2:1:Hill"]
}

test "punctuation in cells or other headings doesn't change the separator" {
  expect rows("site_id,name\n0,\";\n;\n;Hill\"\n", is_multiline: true) == ["2:0:;\n;\n;Hill"]
  expect rows("\u{feff}\"Site ID\";a,b,c\n1;a,b,c\n") == ["2:1:"]
}

test "punctuation in a heading of several lines doesn't change the separator" {
  text = "a,b,c,d,\"|\n|\n\",site_id,e\nx,x,x,\"| \t;\"\";a\",\"aa\",1,x\n"
  expect rows(text) fails Unusable { message: line_break_on(1) }
  expect rows(text, is_multiline: true) == ["4:1:"]
}

test "columns are found in any order and case, and others are ignored" {
  expect rows("\u{feff}Name,x,x, Site ID \r\nHill,,, 1 \r\n") == ["2:1:Hill"]
  expect rows("site_id,x\n1,y\n") == ["2:1:"]
}

test "stray quotes within a line are kept, and blank rows are skipped" {
  expect rows("site_id,name\n\n,\n1, \"Hill, north\"\n2,12\" dish\n3,\"Big\" Hill")
    == ["4:1:Hill, north", "5:2:12\" dish", "6:3:\"Big\" Hill"]
}

test "a table whose cells can't be told apart is refused" {
  expect rows("") fails Unusable { message: "it's empty" }
  expect rows("id,name\n") fails Unusable { message: "no column is named site_id" }
  expect rows("site_id,name,NAME\n") fails Unusable { message: "two columns are named name" }
  expect rows("site_id,name\n1,a\n2,b,c\n") fails Unusable {
    message: "line 3: 3 cells, but the header has 2",
  }

  expect rows("site_id,name\n1,a\n2") fails Unusable {
    message: "line 3: 1 cell, but the header has 2",
  }

  expect rows("site_id,name\n1,\"a\n2,b\n") fails Unusable { .. }
}

// A line break between quotes.

test "a line break between quotes is refused in a row, with any line ending" {
  text = each(
    "site_id,name\n1,\"\n2,\"\n",
    "site_id,name\n1,\"Big Hill\n\n2,b\n3,dish 12\"\n",
    "site_id,name,x\n1,\"a,\n2,b\",\n",
    "site_id,name\n\"1,a\n2\",b\n",
    "site_id,name,x\n1,\"a,\n2\",\"b,\n3,c,\"\n",
  )

  written = text.replace(",", each(",", "\t")).replace("\n", each("\n", "\r\n", "\r"))
  expect rows(written) fails Unusable { message: line_break_on(2) }
}

test "a line break between quotes is refused beside other quotes, separators or a CR" {
  text = each(
    "site_id,a,b,c\n1,\",\",\"\n2,\",\",\"\n",
    "site_id,name\n1,\"Big, old\n2,b\n3,dish 12\"\n",
    "site_id,name\n1,\"\n2,b\n3,dish, 12\"\n",
    "site_id,name\n2,\"Lake\nby the road, left, up\"\n",
    "site_id,a,b,c\n1,\",old\rmast,x\n2,\",a,b\n",
  )

  expect rows(text) fails Unusable { message: line_break_on(2) }
}

test "a line break between quotes is refused in a heading, whatever rows follow" {
  text = each(
    "site_id,\"notes\n1,dish 12\"\n",
    "site_id,\"a,b\n1,,\n2,,12\"\n",
    "site_id,a,\"b\n1,,\n2,12\",\n,,\n",
    "site_id,a,\"b\n1,12\",\n2,,\"\n3,12\",\n",
    "site_id,a,\"b\n1\",,\n2,,\r3,,\n",
  )

  expect rows(text) fails Unusable { message: line_break_on(1) }
}

test "a cell or a heading has several lines only in a table that may" {
  (text, line, expected) = each(
    ("site_id,name\n1,\"Hill,\nnorth\"\n3,c\n", 2, "2:1:Hill,\nnorth + 4:3:c"),
    (
      "site_id,x,y,name\n2,,,\"Lake\nby the road, left, up\"\n",
      2,
      "2:2:Lake\nby the road, left, up",
    ),
    ("site_id,name\n2,\"Lake\nby the road, left, up\"\n", 2, "2:2:Lake\nby the road, left, up"),
    ("site_id,name\n1, \"old\rmast\" \n", 2, "2:1:old\rmast"),
    ("site_id,name\n1,a\n,\"\n\"\n", 3, "2:1:a"),
    ("site_id,\"Power\n(kW)\",name,x\n1,,\"a\nb\",\n2,,c,\n", 1, "3:1:a\nb + 5:2:c"),
    ("\nsite_id,\"Power\n(kW)\",name\n1,,\"a\nb\"\n", 2, "4:1:a\nb"),
    ("site_id,\"Power\n(kW)\"\n", 1, ""),
  )

  expect rows(text) fails Unusable { message: line_break_on(line) }
  expect rows(text, is_multiline: true).join(" + ") == expected
}

// A CR alone.

test "lines that end in CR are rows, even after a blank line that doesn't" {
  expect rows("\nsite_id,x\r1,\r2,\r") == ["3:1:", "4:2:"]
}

test "a CR inside quotes counts as a line, if lines end that way" {
  expect rows("site_id,x\r1,\"a\rb\"\r2,\r", is_multiline: true) == ["2:1:", "4:2:"]
}

test "a CR after a heading of several lines ends a line" {
  expect rows("site_id,\"Power\n(kW)\"\r1,\r2,\n3,\r4,\n", is_multiline: true)
    == ["3:1:", "4:2:", "5:3:", "6:4:"]
}

test "a CR alone in a note is a space, unless it's between quotes" {
  expect rows(
    "site_id,name,x\n1,old\rmast,\"a,b,c\"\r\r\n \r \n2,\"a,\rb\rc\",\n",
    is_multiline: true,
  ) == ["2:1:old mast", "4:2:a,\rb\rc"]
  expect rows("site_id,\"Power\n(kW)\",name\n1,,old\rmast\n", is_multiline: true)
    == ["3:1:old mast"]
  expect rows("site_id,name\n1,old\rmast\n") == ["2:1:old mast"]
}

test "stray quotes can't make one row of two that a CR alone divides" {
  text = each(
    "x,site_id,y\n\",1,\"\r\",2,\n",
    "x,y,site_id,z\n\",,1,\"\r\",old\rmast,2,\n",
    "site_id,x,y\n1,\"a\nb\",\r\"2,x,y\"\n",
    "site_id,x,y\n1,,\"\r2,old\rmast,\"\n",
  )

  written = text.replace(",", each(",", "\t")).replace("\n", each("\n", "\r\n"))
  expect rows(written) fails Unusable { .. }
  expect rows(written, is_multiline: true) fails Unusable {
    message: "line 2: a CR alone divides what look like two rows",
  }
}

test "stray quotes can't join the header to a row that follows a CR alone" {
  expect rows("\nsite_id,\"a\nb\",\r\"1,x,y\"\n2,x,y\n", is_multiline: true) fails Unusable {
    message: "line 2: a CR alone divides what look like two rows",
  }
}

// Generated tables.

const separators: [Str; 4] = [",", ";", "\t", "|"]

fn pick<T: Copy>(edit rng: Rng, choices: [T]) -> T { choices[rng.below(choices.size)] }

fn line_of(row: Text) -> Text { row.cut(':').0 }
fn without_line(row: Text) -> Text { row.cut(':').1 else panic("a row has a line") }

// A name is made of what could confuse the guess at the separator, or the repair of quotes.
table Piece  | written: Str {
  word       | "Hill"
  space      | " "
  quote      | "\""
  comma      | ","
  semicolon  | ";"
  tab        | "\t"
  bar        | "|"
  line_break | "\n"
}

test "a well-formed table reads back, with each row's line" (names: List<List<Piece>>) {
  separator = each(separators)
  ending = each("\n", "\r\n", "\r")
  var text = "site_id{separator}name{ending}", expected = List<Text>()
  var first_with_break: Int? = none
  for id, pieces in names {
    name = pieces.map(piece => piece.written).join("")
    line = text.replace(ending, "\n").count("\n") + 1
    expected.push("{line}:{id}:{name.trim()}")
    cell = if pieces.all(piece => piece == :word) { name } else { "\"{name.replace(`"`, `""`)}\"" }
    text.add("{id}{separator}{cell}{ending}")
    if pieces.has(:line_break) { first_with_break = first_with_break else line }
  }

  expect rows(text, is_multiline: true) == expected
  if first_with_break is some(line) {
    expect rows(text) fails Unusable { message: line_break_on(line) }
  } else {
    expect rows(text) == expected
  }
}

test "a well-formed table reads back with any headings beside the key" (seed: Int) {
  separator = each(separators)
  var rng = random.new(seed)
  for _ in 0..100 {
    var headings = List.filled_by(rng.between(1, 3), _ => {
      pieces = List.filled_by(rng.below(7), _ => pick(edit rng, Piece.all).written)
      "\"{pieces.join("").replace(`"`, `""`)}\""
    })

    headings.insert(rng.between(0, headings.size), "site_id")
    header = headings.join(separator)
    text = "{header}\n{headings.map(_ => "1").join(separator)}\n"
    expect rows(text, is_multiline: true) == ["{header.count("\n") + 2}:1:"]
  }
}

table Ending | written: Str {
  lf         | "\n"
  crlf       | "\r\n"
  cr         | "\r"
}

// A line is blank, a row, or a row with a cell that runs on to the next line.
data Line { ending: Ending, inner_ending: Ending?, is_blank: Bool }

test "whatever its line endings, a table is refused or gives every row" (lines: List<Line>) {
  var text: Text = each("", "\u{feff}")
  var expected = List<Text>(), endings = Set<Ending>(), number = 1, has_header = false
  for line in lines {
    if not line.is_blank {
      if has_header { expected.push("{number}:S{number}:") }
      text.add(if has_header { "S{number}," } else { "site_id," })
      if has_header and line.inner_ending is some(inner) {
        text.add("\"a{inner.written}b\"")
        endings.add(inner)
        number += 1
      }

      has_header = true
    }

    text.add(line.ending.written)
    endings.add(line.ending)
    number += 1
  }

  found = rows(text, is_multiline: true) catch _ {
    expect not has_header or endings.size > 1
    return
  }

  // Editors disagree on how to number the lines of a file with mixed endings.
  expect found.map(without_line) == expected.map(without_line)
  if endings.size == 1 { expect found == expected }
}

// Generated tables with stray quotes.

// Each line of `text` is meant as one row. A sound table has nothing that it could be refused for.
data Drawn { text: Text = "", expected: List<Text> = [], is_sound: Bool = true }

// `compared` gives the part of a row that's in `expected`.
fn expect_refused_or_whole(seed: Int, draw: fn(edit Rng) -> Drawn, compared: fn(Text) -> Text) {
  var rng = random.new(seed)
  for _ in 0..300 {
    drawn = draw(edit rng)
    found = rows(drawn.text) catch _ {
      expect (drawn.text, drawn.is_sound) == (drawn.text, false)
      continue
    }

    expect (drawn.text, found.map(compared)) == (drawn.text, drawn.expected)
  }
}

const plain_cells: [Str; 5] = ["Hill", "", "12\"", "\"Hill, north\"", "\"Big\" Hill"]
const unclosed_cells: [Str; 3] = ["\"", "\"Big", "\"Big, old"]

fn Drawn.draw_cell(edit self, edit rng: Rng, chance_of_unclosed: F64) -> Text {
  if not rng.chance(chance_of_unclosed) { return pick(edit rng, plain_cells) }

  @is_sound = false
  pick(edit rng, unclosed_cells)
}

fn key_on(line: Int) -> Text {
  if line == 1 { "site_id" } else { "S{line}" }
}

// Every row is whole, but its quotes may not pair up.
fn draw_whole_rows(edit rng: Rng) -> Drawn {
  width = rng.between(2, 5)
  var drawn = Drawn {}, lines = List<Text>()
  for line in 1..=rng.between(2, 5) {
    var cells: List<Text> = [key_on(line)]
    for _ in 1..width { cells.push(drawn.draw_cell(edit rng, 0.3)) }
    lines.push(cells.join(","))
    if line > 1 { drawn.expected.push("{line}:S{line}:") }
  }

  ending = pick(edit rng, Ending.all)
  drawn.text = lines.join(ending.written).replace(",", pick(edit rng, separators))
  drawn
}

test "whatever its quotes, a table is refused or gives every line" (seed: Int) {
  expect_refused_or_whole(seed, draw_whole_rows, row => row)
}

// This assumes nothing about a line, which may have any cells, and too few or too many of them.
fn draw_any_lines(edit rng: Rng) -> Drawn {
  width = rng.between(2, 4)
  var drawn = Drawn { is_sound: false }, lines: List<Text> = ["site_id" + ",x".repeat(width - 1)]
  for line in 2..=rng.between(2, 5) {
    var cells = List.filled_by(rng.between(0, width), _ => {
      "{pick(edit rng, ["", "", " ", "\"", "\"", " \"", "\"\""])}"
    })

    // Quotes alone may be a blank row or not, so only an empty line is left without a word.
    if not cells.is_empty() {
      word = pick(edit rng, ["S", "\"S", "S\"", "\"S\"", "S\rS"])
      cells.insert(rng.between(0, cells.size), word)
      drawn.expected.push("{line}")
    }

    lines.push(cells.join(","))
  }

  ending = pick(edit rng, [Ending.lf, Ending.crlf])
  drawn.text = lines.join(ending.written).replace(",", pick(edit rng, separators))
  drawn
}

test "whatever is on its lines, a table is refused or gives each that isn't blank" (seed: Int) {
  expect_refused_or_whole(seed, draw_any_lines, line_of)
}

// Every row is whole, with its id in any column. Each line has any of `endings`, and a CR alone may
// be in any of the notes unless the header ends that way.
fn draw_rows_with_crs(edit rng: Rng, endings: [Ending]) -> Drawn {
  width = rng.between(2, 4)
  id_column = rng.below(width)
  var drawn = Drawn {}, note: Str = "old\rmast"
  if rng.chance(0.2) { drawn.text.add("\n") }
  for line in 1..=rng.between(2, 4) {
    var cells = List<Text>()
    for _ in 1..width {
      if line > 1 and rng.chance(0.2) {
        cells.push(note)
      } else {
        cells.push(drawn.draw_cell(edit rng, if line == 1 { 0.1 } else { 0.5 }))
      }
    }

    cells.insert(id_column, key_on(line))
    ending = pick(edit rng, endings)
    if ending == :cr { drawn.is_sound = false }
    if ending == :cr and line == 1 { note = "mast" }
    drawn.text.add(cells.join(",") + ending.written)
    if line > 1 { drawn.expected.push("S{line}:") }
  }

  drawn
}

test "with stray quotes and CRs together, a table is refused or gives every row" (seed: Int) {
  endings = each(Ending.all[..], Ending.all[..2])
  expect_refused_or_whole(seed, (edit rng) => draw_rows_with_crs(edit rng, endings), without_line)
}
