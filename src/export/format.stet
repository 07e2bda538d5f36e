// The format of an export, as README.md describes it, for claims to compare the reader with.
import big { Nat }
import csv
import system
import unicode
import ../notation { is_number, number_in }
import ../parts_list { Line }
import ../quantity { Quantity }
import ../serial { ends_in_digit }
import ../visible

// A cell is always UTF-8 and fits in memory, but a spec function has to take any bytes.
pub spec fn trimmed(text: [u8]) -> [u8] {
  if is_utf8(text) and text.size <= Size.max_items() { unicode.trim(text).bytes } else { text }
}

pub spec fn as_seen(text: [u8]) -> [u8] {
  if is_utf8(text) and text.size <= Size.max_items() { visible.form(text).bytes } else { text }
}

pub spec fn cell_under(names: [List<u8>], cells: [List<u8>], column: [u8]) -> [u8] {
  at = names.find_where(name => name == column) else return []
  if at < cells.size { trimmed(cells[at]) } else { [] }
}

pub spec fn is_level(text: [u8], level: Int) -> Bool {
  digits = text[text.find_where(byte => byte != '.') else text.size..]
  is_number(digits) and number_in(digits) == level
}

pub spec fn is_part_number(text: [u8], part: Str) -> Bool {
  is_utf8(text) and text.size <= Size.max_items() and visible.form(text) == part
}

// A blank is only allowed at level 0, where it means 1.
pub spec fn is_quantity(text: [u8], level: Int, quantity: Quantity) -> Bool {
  notation.means(if level == 0 and text.size == 0 { "1" } else { text }, quantity.value())
}

pub spec fn is_range_end(text: [u8], end: Nat?) -> Bool {
  number = end else return text.size == 0
  any start in 0..text.size {
    not ends_in_digit(text[..start])
      and is_number(text[start..])
      and number_in(text[start..]) == number.value()
  }
}

pub spec fn is_answer(text: [u8], is_yes: Bool) -> Bool {
  word = text.lower_ascii()
  if is_yes {
    word == "yes" or word == "y" or word == "true" or word == "x" or word == "1"
  } else {
    word == "" or word == "no" or word == "n" or word == "false" or word == "0"
  }
}

// Whether no cell could be several lines that stray quotes have joined, in a list of this width.
pub spec fn has_no_joined_lines(cells: [List<u8>], width: Int) -> Bool {
  every cell in cells {
    not (cell.has('\n') or cell.has('\r')) or cell.count(byte => byte == ',') < width - 1
  }
}

// Whether every field of the line is what the row says.
pub spec fn is_read_from(line: Line, names: [List<u8>], cells: [List<u8>]) -> Bool {
  cells.size == names.size
    and has_no_joined_lines(cells, names.size)
    and is_level(cell_under(names, cells, "level"), line.level)
    and is_part_number(cell_under(names, cells, "part"), line.part)
    and is_quantity(cell_under(names, cells, "quantity"), line.level, line.quantity)
    and is_range_end(cell_under(names, cells, "from"), line.serials.first)
    and is_range_end(cell_under(names, cells, "to"), line.serials.last)
    and is_answer(cell_under(names, cells, "phantom"), line.is_phantom)
    and is_answer(cell_under(names, cells, "whole"), line.is_whole)
    and not (line.is_phantom and line.is_whole)
}

pub spec fn is_blank(cells: [List<u8>]) -> Bool {
  every cell in cells {
    every char in utf8_chars(cell) { is_blank_char(char) }
  }
}

pub spec fn filled_rows(text: [u8]) -> [List<List<u8>>] {
  csv.table_of(text, ',').filter(cells => not is_blank(cells))
}

pub spec fn is_csv(text: [u8]) -> Bool { csv.is_table(text, ',', system.no_limit) }

pub spec fn column_names(header: [List<u8>]) -> [List<u8>] {
  header.map(heading => as_seen(heading).lower_ascii())
}

// `description` and `whole` may be left out. Any other name may be there any number of times.
pub spec fn has_each_column_once(names: [List<u8>]) -> Bool {
  names.count(name => name == "level") == 1
    and names.count(name => name == "part") == 1
    and names.count(name => name == "description") <= 1
    and names.count(name => name == "quantity") == 1
    and names.count(name => name == "unit") == 1
    and names.count(name => name == "from") == 1
    and names.count(name => name == "to") == 1
    and names.count(name => name == "phantom") == 1
    and names.count(name => name == "whole") <= 1
}

// Whether each row has become one line, in the same order.
pub spec fn are_read_from(lines: [Line], names: [List<u8>], rows: [List<List<u8>>]) -> Bool {
  lines.size == rows.size and every at, line in lines { is_read_from(line, names, rows[at]) }
}

// Of the rows that aren't blank, the first is the header, and all of the others are the lines.
pub spec fn has_every_row(lines: [Line], file: [u8]) -> Bool {
  text = csv.without_bom(file, true)
  rows = filled_rows(text)
  is_csv(text)
    and rows.size > 0
    and has_no_joined_lines(rows[0], rows[0].size)
    and are_read_from(lines, column_names(rows[0]), rows[1..])
}
