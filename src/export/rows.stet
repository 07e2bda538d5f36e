// Walks over the rows of the CSV file, and refuses those that stray quotes have spoiled.
import csv
import system
import ./format
import ./problem { InvalidLine, Problem }

// Whether the reader has the settings that `format.filled_rows` assumes, so that both find the same
// rows.
pub spec fn has_format_settings(reader: csv.Reader) -> Bool {
  reader.separator_byte() == ','
    and not reader.is_exact()
    and reader.names.size == 0
    and reader.max_cells == system.no_limit
}

// A stray quote takes in the lines after it, so the reader may only notice it on a good line.
fn csv_mistake(error: csv.ParseError, row_start: Int) -> InvalidLine {
  if error.line > row_start and error.kind is :bare_quote | :text_after_quote | :unclosed_quote {
    InvalidLine { line: row_start, problem: :runaway_quote(error.kind, error.line) }
  } else {
    InvalidLine { line: error.line, problem: :not_csv(error.kind) }
  }
}

// Moves to the next row that isn't blank, and returns false if there's none.
pub fn next_filled(edit reader: csv.Reader) -> Bool {
  proved require has_format_settings(reader)
  spec unread = format.filled_rows((old reader).remaining())
  claim if succeeds { has_format_settings(reader) }
  claim if succeeds and format.is_csv(reader.remaining()) {
    format.is_csv((old reader).remaining())
  }

  claim if succeeds and not result { unread.size == 0 and reader.remaining() == "" }
  claim if succeeds and result {
    unread.size > 0
      and unread[0] == reader.row
      and unread[1..] == format.filled_rows(reader.remaining())
  }

  while (reader.next() catch e { fail csv_mistake(e, reader.line) }) {
    invariant has_format_settings(reader) and format.filled_rows(reader.remaining()) == unread
    invariant if format.is_csv(reader.remaining()) { format.is_csv((old reader).remaining()) }

    if not reader.row.all(each => each.is_blank()) { return true }
  }

  false
}

fn has_line_break(text: Str) -> Bool { text.has('\n') or text.has('\r') }

// Two stray quotes are valid CSV, and make one cell of all that's between them. If the row still
// has `width` cells, that cell has swallowed at least one row's commas.
pub fn refuse_joined_lines(cells: [Text], width: Size) {
  claim succeeds == format.has_no_joined_lines(cells, width)

  if cells.any(
    text => has_line_break(text) and text.bytes.count(byte => byte == ',') >= width - 1
  ) {
    fail Problem.joined_lines
  }
}
