// Which of the register's tables may have line breaks in their quoted cells and headings.
pub type TableName = sites | licenses | frequencies
pub data Multiline { tables: List<TableName> }

pub Multiline is Shown, FromText {
  misfit = "must be sites, licenses or frequencies, or several with commas between"

  fn text(self) -> Text { @tables.map(each => each.name).join(",") }

  fn read(text: Str) -> Multiline? {
    var tables = List<TableName>()
    for name in text.split(',') { tables.push(try TableName.from_name(name)) }
    Multiline { tables }
  }
}
