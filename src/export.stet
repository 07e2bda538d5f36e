// Reads the CSV file that the maker exports, and refuses all of it if any line is wrong.
import big { Nat }
import csv
import unicode
import ./catalog { Catalog }
import ./export/header { parse_header }
import ./export/problem { InvalidLine, Problem }
import ./export/rows { next_filled, refuse_joined_lines }
import ./layout
import ./parts_list { Line, PartsList }
import ./quantity { Quantity }
import ./serial { Serial, SerialRange }
import ./visible

pub data Export {
  list: PartsList,
  catalog: Catalog,
  serial_prefix: Text?,  // none if no line names a serial number
}

// What's been read so far.
type Draft { lines: List<Line> = [], catalog: Catalog = Catalog(), serial_prefix: Text? = none }
  claim parts_list.is_one_instrument(@lines)

// A row of the file, with the name of each cell's column.
type Row { number: Int, names: [Text], cells: [Text] }

// Returns the cell without the spaces around it. A column that was left out is blank.
fn cell(row: Row, column: Str) -> Str {
  claim result == layout.cell_under(row.names, row.cells, column)

  at = row.names.find_where(name => name == column) else return ""
  unicode.trim(row.cells[at])
}

// Some systems indent a level with dots, as in ..2.
fn parse_level(text: Str, previous: Int?) -> Int {
  claim if succeeds { layout.is_level(text, result) }

  level = text[text.bytes.skip(0, ".")..].parse_digits(10) else fail Problem.bad_level(text)
  deepest = (previous else 0) + 1
  if level > deepest { fail Problem.skipped_level(level, deepest) }
  if level == 0 and previous is not none { fail Problem.late_level_zero }
  level
}

// A comparison is of one instrument with one other, so at level 0 the quantity can only be 1.
fn parse_quantity(text: Str, level: Int) -> Quantity {
  claim if succeeds { layout.is_quantity(text, level, result) }

  if level != 0 {
    return Quantity.parse(text) else fail Problem.bad_quantity(text)
  }

  one = Quantity.whole(1)
  is_one = text.is_empty() or (Quantity.parse(text) is some(quantity) and quantity.equals(one))
  if not is_one { fail Problem.not_one_instrument(text) }
  one
}

fn parse_answer(text: Str) -> Bool? {
  claim if result is some(is_yes) { layout.is_answer(text, is_yes) }

  match text.lower_ascii() {
    "yes" | "y" | "true" | "x" | "1" => true
    "no" | "n" | "false" | "" | "0" => false
    else => none
  }
}

// Serial numbers with different prefixes have no order, so a list may only use one.
fn Draft.parse_range_end(edit self, text: Str) -> Nat? {
  claim if succeeds { layout.is_range_end(text, result) }

  if text.is_empty() { return none }
  serial = Serial.parse(text) else fail Problem.bad_serial(text)
  prefix = serial.prefix.replace("\r\n", "\n")  // The file's line endings mustn't change it.
  if @serial_prefix is some(earlier) and earlier != prefix {
    fail Problem.mixed_prefixes(text, earlier)
  }

  @serial_prefix = prefix
  serial.number
}

fn Draft.add_row(edit self, row: Row) {
  claim if succeeds {
    @lines.last() is some(line)
      and identical(@lines, old @lines + [line])
      and layout.is_read_from(line, row.names, row.cells)
  }

  refuse_joined_lines(row.cells, row.names.size)
  if row.cells.size != row.names.size { fail Problem.wrong_cell_count }
  level = parse_level(cell(row, "level"), @lines.last()?.level)
  part = visible.form(cell(row, "part"))
  if part.is_empty() { fail Problem.no_part }
  quantity = parse_quantity(cell(row, "quantity"), level)

  first = @parse_range_end(cell(row, "from"))
  last = @parse_range_end(cell(row, "to"))
  serials = SerialRange { first, last }
  if serials.is_backwards() { fail Problem.backwards_range }

  (phantom, whole) = (cell(row, "phantom"), cell(row, "whole"))
  is_phantom = parse_answer(phantom) else fail Problem.bad_phantom(phantom)
  is_whole = parse_answer(whole) else fail Problem.bad_whole(whole)
  if is_phantom and is_whole { fail Problem.whole_phantom }

  @catalog.add(part, cell(row, "description"), visible.form(cell(row, "unit")))
  @lines.push(Line { number: row.number, level, part, quantity, serials, is_phantom, is_whole })
}

// csv.named_reader won't do, since it refuses a blank row that has fewer cells than the header.
fn read_rows(text: Str) -> Draft {
  claim if succeeds { layout.is_whole_list(result.lines, text) }

  spec body = csv.without_bom(text, true)
  spec filled = layout.filled_rows(body)

  var reader = csv.reader(text, ',')
  header: List<Text> = if next_filled(edit reader) { reader.row } else { [] }
  names = {
    refuse_joined_lines(header, header.size)
    parse_header(header)
  } catch problem {
    fail InvalidLine { line: reader.line, problem }
  }

  var draft = Draft {}
  while next_filled(edit reader) {
    invariant layout.filled_rows(reader.remaining()) == filled[draft.lines.size + 1..]
    invariant layout.are_read_from(draft.lines, names, filled[1..draft.lines.size + 1])
    invariant if layout.is_csv(reader.remaining()) { layout.is_csv(body) }

    row = Row { number: reader.line, names, cells: reader.row }
    draft.add_row(row) catch problem { fail InvalidLine { line: reader.line, problem } }
  }

  draft
}

pub fn parse(text: Str) -> Export {
  claim if succeeds { layout.is_whole_list(result.list.lines, text) }

  Draft { lines, catalog, serial_prefix } = read_rows(text)
  Export { list: PartsList.new(lines), catalog, serial_prefix }
}

pub fn parse_bytes(bytes: [u8]) -> Export {
  claim if succeeds { layout.is_whole_list(result.list.lines, bytes) }

  if bytes.utf8() is some(text) { return parse(text) }
  index = bytes.split('\n').list().find_where(line => line.utf8() is none)
    else panic("invalid UTF-8 is on some line")
  line = index + 1

  // The first mistake is the one to report, and an earlier line may have one.
  _ = parse(bytes.utf8_lossy()) catch mistake {
    if mistake.line < line { fail mistake }
  }

  fail InvalidLine { line, problem: :not_utf8 }
}
