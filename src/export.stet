// Reads the CSV file that the maker exports, and refuses all of it if any line is wrong.
import csv
import unicode
import ./catalog { Catalog }
import ./export/cells { parse_answer, parse_level, parse_quantity, parse_range_end }
import ./export/format
import ./export/header { parse_header }
import ./export/problem { InvalidLine, Problem }
import ./export/rows { next_filled, refuse_joined_lines }
import ./parts_list { Line, PartsList }
import ./serial { SerialRange }
import ./visible

pub data Export {
  list: PartsList,
  catalog: Catalog,
  serial_prefix: Text?,  // none if no line names a serial number
}

// What's been read so far.
type Draft { lines: List<Line> = [], catalog: Catalog = Catalog(), serial_prefix: Text? = none }
  claim parts_list.is_one_instrument(@lines)

// A row of the file, with the name of each cell's column.
type Row { number: Int, names: [Text], cells: [Text] }

// Returns the cell without the spaces around it. A column that was left out is blank.
fn cell(row: Row, column: Str) -> Str {
  claim result == format.cell_under(row.names, row.cells, column)

  at = row.names.find_where(name => name == column) else return ""
  unicode.trim(row.cells[at])
}

fn Draft.add_row(edit self, row: Row) {
  claim if succeeds {
    @lines.last() is some(line)
      and identical(@lines, old @lines + [line])
      and format.is_read_from(line, row.names, row.cells)
  }

  refuse_joined_lines(row.cells, row.names.size)
  if row.cells.size != row.names.size { fail Problem.wrong_cell_count }
  level = parse_level(cell(row, "level"), @lines.last()?.level)
  part = visible.form(cell(row, "part"))
  if part.is_empty() { fail Problem.no_part }
  quantity = parse_quantity(cell(row, "quantity"), level)

  first = parse_range_end(cell(row, "from"), edit @serial_prefix)
  last = parse_range_end(cell(row, "to"), edit @serial_prefix)
  serials = SerialRange { first, last }
  if serials.is_backwards() { fail Problem.backwards_range }

  (phantom, whole) = (cell(row, "phantom"), cell(row, "whole"))
  is_phantom = parse_answer(phantom) else fail Problem.bad_phantom(phantom)
  is_whole = parse_answer(whole) else fail Problem.bad_whole(whole)
  if is_phantom and is_whole { fail Problem.whole_phantom }

  @catalog.add(part, cell(row, "description"), visible.form(cell(row, "unit")))
  @lines.push(Line { number: row.number, level, part, quantity, serials, is_phantom, is_whole })
}

// csv.named_reader won't do, since it refuses a blank row that has fewer cells than the header.
fn read_rows(text: Str) -> Draft {
  claim if succeeds { format.has_every_row(result.lines, text) }

  spec body = csv.without_bom(text, true)
  spec filled = format.filled_rows(body)

  var reader = csv.reader(text, ',')
  header: List<Text> = if next_filled(edit reader) { reader.row } else { [] }
  names = {
    refuse_joined_lines(header, header.size)
    parse_header(header)
  } catch problem {
    fail InvalidLine { line: reader.line, problem }
  }

  var draft = Draft {}
  while next_filled(edit reader) {
    invariant format.filled_rows(reader.remaining()) == filled[draft.lines.size + 1..]
    invariant format.are_read_from(draft.lines, names, filled[1..draft.lines.size + 1])
    invariant if format.is_csv(reader.remaining()) { format.is_csv(body) }

    row = Row { number: reader.line, names, cells: reader.row }
    draft.add_row(row) catch problem { fail InvalidLine { line: reader.line, problem } }
  }

  draft
}

pub fn parse(text: Str) -> Export {
  claim if succeeds { format.has_every_row(result.list.lines, text) }

  Draft { lines, catalog, serial_prefix } = read_rows(text)
  Export { list: PartsList.new(lines), catalog, serial_prefix }
}

pub fn parse_bytes(bytes: [u8]) -> Export {
  claim if succeeds { format.has_every_row(result.list.lines, bytes) }

  if bytes.utf8() is some(text) { return parse(text) }
  index = bytes.split('\n').list().find_where(line => line.utf8() is none)
    else panic("invalid UTF-8 is on some line")
  line = index + 1

  // The first mistake is the one to report, and an earlier line may have one.
  _ = parse(bytes.utf8_lossy()) catch mistake {
    if mistake.line < line { fail mistake }
  }

  fail InvalidLine { line, problem: :not_utf8 }
}
