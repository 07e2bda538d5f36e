// Reads the header, which says what each column holds.
import ../visible
import ./format
import ./problem { Problem }

// Even columns that may be blank are required. If a misspelled `from` were ignored, lines would
// silently apply to units that they don't belong to.
const required_columns: List<Text> = ["level", "part", "quantity", "unit", "from", "to", "phantom"]
const known_columns: List<Text> = required_columns + ["description", "whole"]

// Returns the name of each column.
pub fn parse_header(cells: [Text]) -> List<Text> {
  claim if succeeds { cells.size > 0 and format.column_names(cells) == result }
  claim succeeds == format.has_each_column_once(format.column_names(cells))

  names = cells.map(heading => visible.form(heading).lower_ascii())

  // A good header gets past both tests.
  prove format.has_each_column_once(names)
    == format.has_each_column_once(format.column_names(cells))
  prove if format.has_each_column_once(names) {
    (every known in known_columns { names.count(name => name == known) <= 1 })
      and every name in required_columns { names.has(name) }
  }

  if known_columns.any(known => names.count(name => name == known) > 1) {
    fail Problem.repeated_column
  }

  if required_columns.first_where(name => not names.has(name)) is some(name) {
    fail Problem.missing_column(name)
  }

  prove every at in 0..known_columns.size { names.count(name => name == known_columns[at]) <= 1 }
  prove every at in 0..required_columns.size {
    names.count(name => name == required_columns[at]) == 1
  }

  prove format.has_each_column_once(names)
  names
}
