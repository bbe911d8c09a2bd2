import random

fn rows(text: Str, is_multiline: Bool = false) -> List<Text> {
  var found = List<Text>()
  source = Table(text, "site_id")
  var unread = source.rows(["site_id"], ["name"], is_multiline)
  while unread.next() {
    row = unread.current()
    found.push("{row.line}:{row.cell("site_id")}:{row.cell("name")}")
  }

  found
}

pub fn line_break_on(line: Int) -> Text {
  "line {line}: a quoted cell holds a line break. If no quote is a stray one, "
    + "name this table in --multiline"
}

// Separators, columns and rows.

test "a table may have any of the usual separators" {
  text = "site_id,name\n1,Hill\n".replace(",", each(",", ";", "\t", "|"))
  expect rows(text) == ["2:1:Hill"]
}

test "punctuation in cells or other headings doesn't change the separator" {
  expect rows("site_id,name\n0,\";\n;\n;Hill\"\n", is_multiline: true) == ["2:0:;\n;\n;Hill"]
  expect rows("\u{feff}\"Site ID\";a,b,c\n1;a,b,c\n") == ["2:1:"]
}

test "punctuation in a heading of several lines doesn't change the separator" {
  text = "a,b,c,d,\"|\n|\n\",site_id,e\nx,x,x,\"| \t;\"\";a\",\"aa\",1,x\n"
  expect rows(text) fails Unusable { message: line_break_on(1) }
  expect rows(text, is_multiline: true) == ["4:1:"]
}

test "columns are found in any order and case, and others are ignored" {
  expect rows("\u{feff}Name,x,x, Site ID \r\nHill,,, 1 \r\n") == ["2:1:Hill"]
  expect rows("site_id,x\n1,y\n") == ["2:1:"]
}

test "stray quotes within a line are kept, and blank rows are skipped" {
  expect rows("site_id,name\n\n,\n1, \"Hill, north\"\n2,12\" dish\n3,\"Big\" Hill")
    == ["4:1:Hill, north", "5:2:12\" dish", "6:3:\"Big\" Hill"]
}

test "a table whose cells can't be told apart is refused" {
  expect rows("") fails Unusable { message: "it's empty" }
  expect rows("id,name\n") fails Unusable { message: "no column is named site_id" }
  expect rows("site_id,name,NAME\n") fails Unusable { message: "two columns are named name" }
  expect rows("site_id,name\n1,a\n2,b,c\n") fails Unusable {
    message: "line 3: 3 cells, but the header has 2",
  }

  expect rows("site_id,name\n1,a\n2") fails Unusable {
    message: "line 3: 1 cell, but the header has 2",
  }

  expect rows("site_id,name\n1,\"a\n2,b\n") fails Unusable { .. }
}

// A line break between quotes.

test "a line break between quotes is refused in a row, with any line ending" {
  text = each(
    "site_id,name\n1,\"\n2,\"\n",
    "site_id,name\n1,\"Big Hill\n\n2,b\n3,dish 12\"\n",
    "site_id,name,x\n1,\"a,\n2,b\",\n",
    "site_id,name\n\"1,a\n2\",b\n",
    "site_id,name,x\n1,\"a,\n2\",\"b,\n3,c,\"\n",
  )

  written = text.replace(",", each(",", "\t")).replace("\n", each("\n", "\r\n", "\r"))
  expect rows(written) fails Unusable { message: line_break_on(2) }
}

test "a line break between quotes is refused beside other quotes, separators or a CR" {
  text = each(
    "site_id,a,b,c\n1,\",\",\"\n2,\",\",\"\n",
    "site_id,name\n1,\"Big, old\n2,b\n3,dish 12\"\n",
    "site_id,name\n1,\"\n2,b\n3,dish, 12\"\n",
    "site_id,name\n2,\"Lake\nby the road, left, up\"\n",
    "site_id,a,b,c\n1,\",old\rmast,x\n2,\",a,b\n",
  )

  expect rows(text) fails Unusable { message: line_break_on(2) }
}

test "a line break between quotes is refused in a heading, whatever rows follow" {
  text = each(
    "site_id,\"notes\n1,dish 12\"\n",
    "site_id,\"a,b\n1,,\n2,,12\"\n",
    "site_id,a,\"b\n1,,\n2,12\",\n,,\n",
    "site_id,a,\"b\n1,12\",\n2,,\"\n3,12\",\n",
    "site_id,a,\"b\n1\",,\n2,,\r3,,\n",
  )

  expect rows(text) fails Unusable { message: line_break_on(1) }
}

test "a cell or a heading has several lines only in a table that may" {
  (text, line, expected) = each(
    ("site_id,name\n1,\"Hill,\nnorth\"\n3,c\n", 2, "2:1:Hill,\nnorth + 4:3:c"),
    (
      "site_id,x,y,name\n2,,,\"Lake\nby the road, left, up\"\n",
      2,
      "2:2:Lake\nby the road, left, up",
    ),
    ("site_id,name\n2,\"Lake\nby the road, left, up\"\n", 2, "2:2:Lake\nby the road, left, up"),
    ("site_id,name\n1, \"old\rmast\" \n", 2, "2:1:old\rmast"),
    ("site_id,name\n1,a\n,\"\n\"\n", 3, "2:1:a"),
    ("site_id,\"Power\n(kW)\",name,x\n1,,\"a\nb\",\n2,,c,\n", 1, "3:1:a\nb + 5:2:c"),
    ("\nsite_id,\"Power\n(kW)\",name\n1,,\"a\nb\"\n", 2, "4:1:a\nb"),
    ("site_id,\"Power\n(kW)\"\n", 1, ""),
  )

  expect rows(text) fails Unusable { message: line_break_on(line) }
  expect rows(text, is_multiline: true).join(" + ") == expected
}

// A CR alone.

test "lines that end in CR are rows, even after a blank line that doesn't" {
  expect rows("\nsite_id,x\r1,\r2,\r") == ["3:1:", "4:2:"]
}

test "a CR inside quotes counts as a line, if lines end that way" {
  expect rows("site_id,x\r1,\"a\rb\"\r2,\r", is_multiline: true) == ["2:1:", "4:2:"]
}

test "a CR after a heading of several lines ends a line" {
  expect rows("site_id,\"Power\n(kW)\"\r1,\r2,\n3,\r4,\n", is_multiline: true)
    == ["3:1:", "4:2:", "5:3:", "6:4:"]
}

test "a CR alone in a note is a space, unless it's between quotes" {
  expect rows(
    "site_id,name,x\n1,old\rmast,\"a,b,c\"\r\r\n \r \n2,\"a,\rb\rc\",\n",
    is_multiline: true,
  ) == ["2:1:old mast", "4:2:a,\rb\rc"]
  expect rows("site_id,\"Power\n(kW)\",name\n1,,old\rmast\n", is_multiline: true)
    == ["3:1:old mast"]
  expect rows("site_id,name\n1,old\rmast\n") == ["2:1:old mast"]
}

test "stray quotes can't make one row of two that a CR alone divides" {
  text = each(
    "x,site_id,y\n\",1,\"\r\",2,\n",
    "x,y,site_id,z\n\",,1,\"\r\",old\rmast,2,\n",
    "site_id,x,y\n1,\"a\nb\",\r\"2,x,y\"\n",
    "site_id,x,y\n1,,\"\r2,old\rmast,\"\n",
  )

  written = text.replace(",", each(",", "\t")).replace("\n", each("\n", "\r\n"))
  expect rows(written) fails Unusable { .. }
  expect rows(written, is_multiline: true) fails Unusable {
    message: "line 2: a CR alone divides what look like two rows",
  }
}

test "stray quotes can't join the header to a row that follows a CR alone" {
  expect rows("\nsite_id,\"a\nb\",\r\"1,x,y\"\n2,x,y\n", is_multiline: true) fails Unusable {
    message: "line 2: a CR alone divides what look like two rows",
  }
}

// Generated tables.

// A name is made of what could confuse the guess at the separator, or the repair of quotes.
table Piece  | written: Str {
  word       | "Hill"
  space      | " "
  quote      | "\""
  comma      | ","
  semicolon  | ";"
  tab        | "\t"
  bar        | "|"
  line_break | "\n"
}

test "a well-formed table reads back, with each row's line" (names: List<List<Piece>>) {
  separator = each(",", ";", "\t", "|")
  ending = each("\n", "\r\n", "\r")
  var text = "site_id{separator}name{ending}", expected = List<Text>()
  var first_with_break: Int? = none
  for id, pieces in names {
    name = pieces.map(piece => piece.written).join("")
    line = text.replace(ending, "\n").count("\n") + 1
    expected.push("{line}:{id}:{name.trim()}")
    cell = if pieces.all(piece => piece == :word) { name } else { "\"{name.replace(`"`, `""`)}\"" }
    text.add("{id}{separator}{cell}{ending}")
    if pieces.has(:line_break) { first_with_break = first_with_break else line }
  }

  expect rows(text, is_multiline: true) == expected
  if first_with_break is some(line) {
    expect rows(text) fails Unusable { message: line_break_on(line) }
  } else {
    expect rows(text) == expected
  }
}

test "a well-formed table reads back with any headings beside the key" (seed: Int) {
  separator = each(",", ";", "\t", "|")
  var rng = random.new(seed)
  for _ in 0..100 {
    var headings = List.filled_by(rng.between(1, 3), _ => {
      pieces = List.filled_by(rng.below(7), _ => Piece.all[rng.below(Piece.all.size)].written)
      "\"{pieces.join("").replace(`"`, `""`)}\""
    })

    headings.insert(rng.between(0, headings.size), "site_id")
    header = headings.join(separator)
    text = "{header}\n{headings.map(_ => "1").join(separator)}\n"
    expect rows(text, is_multiline: true) == ["{header.count("\n") + 2}:1:"]
  }
}

table Ending | written: Str {
  lf         | "\n"
  crlf       | "\r\n"
  cr         | "\r"
}

// A line is blank, a row, or a row with a cell that runs on to the next line.
data Line { ending: Ending, inner_ending: Ending?, is_blank: Bool }

test "whatever its line endings, a table is refused or gives every row" (lines: List<Line>) {
  var text: Text = each("", "\u{feff}")
  var expected = List<Text>(), endings = Set<Ending>(), number = 1, has_header = false
  for line in lines {
    if not line.is_blank {
      if has_header { expected.push("{number}:S{number}:") }
      text.add(if has_header { "S{number}," } else { "site_id," })
      if has_header and line.inner_ending is some(inner) {
        text.add("\"a{inner.written}b\"")
        endings.add(inner)
        number += 1
      }

      has_header = true
    }

    text.add(line.ending.written)
    endings.add(line.ending)
    number += 1
  }

  found = rows(text, is_multiline: true) catch _ {
    expect not has_header or endings.size > 1
    return
  }

  // Editors disagree on how to number the lines of a file with mixed endings.
  expect found.map(without_line) == expected.map(without_line)
  if endings.size == 1 { expect found == expected }
}

const plain_cells: [Str; 5] = ["Hill", "", "12\"", "\"Hill, north\"", "\"Big\" Hill"]
const unclosed_cells: [Str; 3] = ["\"", "\"Big", "\"Big, old"]

// Every line is meant as one row, but its quotes may not pair up.
test "whatever its quotes, a table is refused or gives every line" (seed: Int) {
  var rng = random.new(seed)
  for _ in 0..300 {
    width = rng.between(2, 5)
    separator = rng.choice([",", ";", "\t", "|"]) else panic("there are four")
    ending = rng.choice(["\n", "\r\n", "\r"]) else panic("there are three")
    var lines = List<Text>(), expected = List<Text>(), is_sound = true
    for line in 1..=rng.between(2, 5) {
      var cells: List<Text> = [if line == 1 { "site_id" } else { "S{line}" }]
      for _ in 1..width {
        is_unclosed = rng.chance(0.3)
        cell = rng.choice(if is_unclosed { unclosed_cells[..] } else { plain_cells[..] })
        cells.push(cell else panic("there are several"))
        if is_unclosed { is_sound = false }
      }

      lines.push(cells.join(",").replace(",", separator))
      if line > 1 { expected.push("{line}:S{line}:") }
    }

    text = lines.join(ending)
    found = rows(text) catch _ {
      expect (text, is_sound) == (text, false)
      continue
    }

    expect (text, found) == (text, expected)
  }
}

// This assumes nothing about a line, which may have any cells, and too few or too many of them.
test "whatever is on its lines, a table is refused or gives each that isn't blank" (seed: Int) {
  var rng = random.new(seed)
  for _ in 0..300 {
    width = rng.between(2, 4)
    var lines: List<Text> = ["site_id" + ",x".repeat(width - 1)], expected = List<Text>()
    for line in 2..=rng.between(2, 5) {
      var cells = List.filled_by(rng.between(0, width), _ => {
        "{["", "", " ", "\"", "\"", " \"", "\"\""][rng.below(7)]}"
      })

      // Quotes alone may be a blank row or not, so only an empty line is left without a word.
      if not cells.is_empty() {
        cells.insert(rng.between(0, cells.size), ["S", "\"S", "S\"", "\"S\"", "S\rS"][rng.below(5)])
        expected.push("{line}")
      }

      lines.push(cells.join(","))
    }

    text =
      lines.join(["\n", "\r\n"][rng.below(2)]).replace(",", [",", ";", "\t", "|"][rng.below(4)])
    found = rows(text) catch _ { continue }
    expect (text, found.map(row => "{row.cut(':').0}")) == (text, expected)
  }
}

// Every row is meant as one line, with its id in any column. A CR alone may end any of the lines,
// and be in any of the notes unless the header ends that way.
test "with stray quotes and CRs together, a table is refused or gives every row" (seed: Int) {
  endings = each(Ending.all[..], Ending.all[..2])
  var rng = random.new(seed)
  for _ in 0..300 {
    width = rng.between(2, 4)
    id_column = rng.below(width)
    var text: Text = if rng.chance(0.2) { "\n" } else { "" }
    var expected = List<Text>(), is_sound = true, note: Str = "old\rmast"
    for line in 1..=rng.between(2, 4) {
      var cells = List<Text>()
      for _ in 1..width {
        is_unclosed = rng.chance(if line == 1 { 0.1 } else { 0.5 })
        cell = rng.choice(if is_unclosed { unclosed_cells[..] } else { plain_cells[..] })
        is_note = line > 1 and rng.chance(0.2)
        cells.push(if is_note { note } else { cell else panic("there are several") })
        if is_unclosed and not is_note { is_sound = false }
      }

      cells.insert(id_column, if line == 1 { "site_id" } else { "S{line}" })
      ending = rng.choice(endings) else panic("there are several")
      if ending == :cr { is_sound = false }
      if ending == :cr and line == 1 { note = "mast" }
      text.add(cells.join(",") + ending.written)
      if line > 1 { expected.push("S{line}:") }
    }

    found = rows(text) catch _ {
      expect (text, is_sound) == (text, false)
      continue
    }

    expect (text, found.map(without_line)) == (text, expected)
  }
}

fn without_line(row: Text) -> Text { row.cut(':').1 else panic("a row has a line") }
