// The ways that a list can be wrong, and the message for each.
import csv

pub data InvalidLine { line: Int, problem: Problem }

pub type Problem =
  | not_utf8
  | not_csv(csv.ErrorKind)
  | runaway_quote(kind: csv.ErrorKind, later_line: Int)
  | joined_lines
  | missing_column(Text)
  | repeated_column
  | wrong_cell_count
  | bad_level(Text)
  | skipped_level(level: Int, deepest: Int)
  | late_level_zero
  | no_part
  | bad_quantity(Text)
  | not_one_instrument(quantity: Text)
  | bad_serial(Text)
  | mixed_prefixes(serial: Text, earlier_prefix: Text)
  | backwards_range
  | bad_phantom(Text)
  | bad_whole(Text)
  | whole_phantom
  | mixed_units(part: Text, unit: Text, earlier_unit: Text)

pub fn Problem.message(self) -> Text {
  match self {
    :not_utf8 => "the text isn't UTF-8"
    :not_csv(kind) => "{kind.message()}"
    :runaway_quote(kind, later_line) => "this row has a mistake in its quotes, "
      + "which shows on line {later_line}, where {kind.message()}"
    :joined_lines => "a cell has a line break and a whole row's worth of commas, "
      + "so a stray quote may have joined several lines"
    :missing_column(name) => "the header has no column named '{name}'"
    :repeated_column => "two columns have the same name"
    :wrong_cell_count => "a row has a different number of cells than the header"
    :bad_level(text) => "the level '{text}' isn't a whole number"
    :skipped_level(level, deepest) => "level {level} skips a level: {deepest} is the deepest here"
    :late_level_zero => "only the first line can have level 0"
    :no_part => "the part number is blank"
    :bad_quantity(text) => "the quantity '{text}' isn't written like 4, 0.35, 1/3 or 2 1/2"
    :not_one_instrument(text) =>
      "the instrument's own quantity is '{text}', and has to be 1 or blank"
    :bad_serial(text) => "the serial number '{text}' doesn't end in a digit"
    :mixed_prefixes(serial, earlier) =>
      "the serial number '{serial}' doesn't have the prefix of the earlier ones, '{earlier}'"
    :backwards_range => "'from' is later than 'to'"
    :bad_phantom(text) => "phantom is '{text}', and has to be yes, no or blank"
    :bad_whole(text) => "whole is '{text}', and has to be yes, no or blank"
    :whole_phantom => "a paper grouping can't be bought whole"
    :mixed_units(part, unit, earlier) =>
      "{part} has the unit '{unit}' here, and '{earlier}' on an earlier line"
  }
}
