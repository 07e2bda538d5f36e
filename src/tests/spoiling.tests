// Ways to spoil a generated list, with a faulty cell or with stray quotes.
import ./sheet { Item, LineEnd, Row, Sheet, columns, first_unit }

// A mistake replaces the cell in one column.
pub table Mistake  | column: Str | cell: Str {
  fractional_level | "level"     | "1.5"
  no_level         | "level"     | ""
  skipped_level    | "level"     | "6"
  late_level_zero  | "level"     | "0"
  no_part          | "part"      | " "
  no_quantity      | "quantity"  | ""
  negative         | "quantity"  | "-1"
  as_required      | "quantity"  | "AR"
  over_zero        | "quantity"  | "1/0"
  decimal_comma    | "quantity"  | "1,5"
  other_unit       | "unit"      | "kg"
  no_digit         | "to"        | "up"
  other_prefix     | "to"        | "ZZ11"
  backwards        | "to"        | "#9"
  unclear_phantom  | "phantom"   | "maybe"
  unclear_whole    | "whole"     | "partly"
}

fn message(sheet: Sheet, mistake: Mistake, previous: Row) -> Text {
  (part, prefix) = (previous.item.part, sheet.prefix.letters)
  unit = first_unit(sheet.rows(), part)
  match mistake {
    :fractional_level | :no_level => "the level '{mistake.cell}' isn't a whole number"
    :skipped_level => "level 6 skips a level: {previous.level + 1} is the deepest here"
    :late_level_zero => "only the first line can have level 0"
    :no_part => "the part number is blank"
    :no_quantity | :negative | :as_required | :over_zero =>
      "the quantity '{mistake.cell}' isn't written like 4, 0.35, 1/3 or 2 1/2"
    :decimal_comma => "a row has a different number of cells than the header"
    :other_unit => "{part.number} has the unit 'kg' here, and '{unit}' on an earlier line"
    :no_digit => "the serial number 'up' doesn't end in a digit"
    :other_prefix =>
      "the serial number 'ZZ11' doesn't have the prefix of the earlier ones, '{prefix}'"
    :backwards => "'from' is later than 'to'"
    :unclear_phantom | :unclear_whole =>
      "{mistake.column} is '{mistake.cell}', and has to be yes, no or blank"
  }
}

// A line for this item at level 1, from serial number 10 on, that has just this mistake.
fn faulty_line(sheet: Sheet, item: Item, mistake: Mistake) -> Text {
  var cells = sheet.cells(Row { level: 1, item: Item { ..item, span: :late } })
  at = columns.find_where(name => name == mistake.column) else panic("it names a column")
  cells[at] = mistake.cell.replace("#", sheet.prefix.letters)
  sheet.csv_line(cells)
}

pub data Spoiled { csv: Text, refusal: Text }

// Adds a faulty line after any one row, and perhaps a second at the end, which isn't reported.
pub fn with_mistakes(sheet: Sheet, position: u8, first: Mistake, second: Mistake?) -> Spoiled {
  rows = sheet.rows()
  at = Int(position) % rows.size
  start = sheet.csv_line(sheet.headings()) + sheet.csv_lines(rows[..at + 1])
  end = second.map(mistake => faulty_line(sheet, rows[at].item, mistake)) else ""
  Spoiled {
    csv: start + faulty_line(sheet, rows[at].item, first) + sheet.csv_lines(rows[at + 1..]) + end,
    refusal: "line {start.count("\n") + 1}: {message(sheet, first, rows[at])}",
  }
}

// Two rows that have a stray quote, counting the header. Each number chooses among those there.
pub data StrayQuotes { first_row: u8, rows_later: u8, line_end: LineEnd }

// One list for each cell that the first quote can start, and each that the second can end. A sound
// row follows them both.
pub fn with_stray_quotes(sheet: Sheet, quotes: StrayQuotes) -> List<Text> {
  rows = sheet.rows()
  grid = [sheet.arranged(sheet.headings())]
    + (rows + rows.last_items(1)).map(row => sheet.arranged(sheet.cells(row)))
  first = Int(quotes.first_row) % rows.size
  second = first + 1 + Int(quotes.rows_later) % (rows.size - first)

  // A CR with no LF is refused outside quotes, which would hide whether they were noticed.
  outer_end: LineEnd = if quotes.line_end is :cr { :lf } else { quotes.line_end }

  var lists = List<Text>()
  for opening in 0..grid[0].size {
    for closing in 0..grid[0].size {
      var spoiled = copy grid
      spoiled[first][opening].insert(0, "\"")
      spoiled[second][closing].add("\"")
      var list = ""
      for at, cells in spoiled {
        line_end = if first <= at < second { quotes.line_end } else { outer_end }
        list.add(cells.join(",") + line_end.text)
      }

      lists.push(list)
    }
  }

  lists
}

pub data Misquoted { csv: Text, line: Int }

// One list for each end of each cell in one row, with a quote added there. The number chooses the
// row, counting the header, and `line` is where that row begins.
pub fn with_one_stray_quote(sheet: Sheet, position: u8) -> List<Misquoted> {
  rows = sheet.rows()
  at = Int(position) % (rows.size + 1)
  start = if at == 0 {
    ""
  } else {
    sheet.csv_line(sheet.headings()) + sheet.csv_lines(rows[..at - 1])
  }

  cells = sheet.arranged(if at == 0 { sheet.headings() } else { sheet.cells(rows[at - 1]) })

  var lists = List<Misquoted>()
  for column, cell in cells {
    for spoiled in ["\"{cell}", "{cell}\""] {
      row = (cells[..column] + [spoiled] + cells[column + 1..]).join(",")
      csv = "{start}{row}\n{sheet.csv_lines(rows[at..])}"
      lists.push(Misquoted { csv, line: start.count("\n") + 1 })
    }
  }

  lists
}
