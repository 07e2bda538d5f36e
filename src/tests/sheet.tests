// Describes a parts list for a test to generate, and writes it as CSV.
const deepest = 4

pub type Level = Int where 1 <= it <= deepest
pub type SerialNumber = Int where 9 <= it <= 11  // As text, these would be out of order.

// These are in the order of their bytes.
pub table Part | number: Str | unit: Str | upper_unit: Str {
  a            | "10M"       | "ea"      | "EA"
  b            | "10m"       | "fl oz"   | "FL OZ"
  c            | "9"         | ""        | ""
  d            | "Ö-2 L"     | "stück"   | "STÜCK"
}

pub table Amount | text: Str | sixths: Int {
  single         | "1"       | 6
  pair           | "2"       | 12
  half           | "0.5"     | 3
  third          | "1/3"     | 2
  mixed          | "1 1/2"   | 9
  nothing        | "0"       | 0
}

// The ways to write the instrument's own quantity.
pub table One | text: Str {
  digit       | "1"
  blank       | ""
  spaces      | "  "
  decimal     | "01.000"
  thirds      | "3/3"
  mixed       | "0 2/2"
}

// Each # stands for the list's prefix.
pub table Span | from: Str | to: Str | first: Int | last: Int {
  all          | ""        | ""      | 9          | 11
  early        | ""        | "#9"    | 9          | 9
  late         | "#010"    | ""      | 10         | 11
  middle       | "#10"     | "#10"   | 10         | 10
  first_two    | "#9"      | "#10"   | 9          | 10
}

pub table Prefix | letters: Str {
  bare           | ""
  dashed         | "GX-"
  with_digit     | "G2/"
}

pub table Description | cell: Str               | shown: Str {
  blank               | ""                      | ""
  plain               | " Lens "                | "Lens"
  quoted              | `"Tube, 1/8"" bore"`    | `Tube, 1/8" bore`
  two_lines           | "\"Seal\nred\""         | "Seal red"
  crlf                | "\"1,2,3,4,\r\n5,6,7\"" | "1,2,3,4, 5,6,7"
  cr                  | "\"Lead\rwire\""        | "Lead wire"
}

pub table Spelling | yes: Str | no: Str {
  word             | "yes"    | ""
  letter           | "Y"      | "n"
  truth            | "true"   | "FALSE"
  cross            | "x"      | "No"
  digit            | "1"      | "0"
}

pub table Gap | blank_rows: Str {
  nothing     | ""
  empty       | "\n"
  spaces      | "  \r\n"
  commas      | ",,,,,,,\n, ,\n"
}

// Columns that the program ignores. Some are nearly the name of one that it reads.
pub table Ignored | heading: Str {
  note            | "note"
  upper_note      | " NOTE "
  unnamed         | ""
  parts           | "parts"
  doubtful        | "whole?"
  hidden_note     | "no\u{200b}te"
}

// Each has a number that chooses its position. They're few, since a test tries every pair of
// columns.
pub type IgnoredColumns = List<(u8, Ignored)> where it.size <= 5

pub table LineEnd | text: Str {
  lf              | "\n"
  crlf            | "\r\n"
  cr              | "\r"
}

// Ways to write a cell that a reader can't tell from the plain one.
pub type Disguise =
  | plain
  | marked
  | soft_hyphens
  | unbroken
  | tabs
  | split_accents
  | wrapped(LineEnd)

pub fn Disguise.apply(self, text: Str) -> Text {
  match self {
    :plain => text
    :marked => "\u{feff}\u{200e} {text} \u{200b}\u{7f}"
    :soft_hyphens => text.char_list().map(char => "{char}\u{ad}").join("")
    :unbroken => text.replace(" ", "\u{a0}").replace("-", "\u{2011}")
    :tabs => text.replace(" ", "\u{2060}\t")
    :split_accents =>
      text.replace("Ö", "O\u{308}").replace("ü", "u\u{308}").replace("Ü", "U\u{34f}\u{308}")
    :wrapped(line_end) => text.replace(" ", line_end.text)
  }
}

fn Disguise.cell(self, text: Str) -> Text {
  if self is :wrapped(_) { "\"{@apply(text)}\"" } else { @apply(text) }
}

// A line of the list, apart from its level.
pub data Item {
  part: Part,
  amount: Amount,
  span: Span,
  on_paper: Bool,
  is_marked: Bool = false,  // only written on a real line, in a sheet that has the column
  description: Description = :blank,
  spelling: Spelling = :word,
  has_upper_unit: Bool = false,
  gap_after: Gap = :nothing,
  disguise: Disguise = :plain,
}

pub data Sheet {
  instrument: Item?,         // the line at level 0
  instrument_quantity: One,  // in place of that item's amount
  items: List<(Level, Item)>,
  prefix: Prefix,
  has_dotted_levels: Bool,
  has_reversed_columns: Bool,
  has_whole_column: Bool,
  ignored: IgnoredColumns,
  heading_disguises: [Disguise; 9],
}

pub data Row { level: Int, item: Item }

// Raises each row as far as it takes for no level to be skipped.
pub fn Sheet.rows(self) -> List<Row> {
  var rows = List<Row>()
  if @instrument is some(item) {
    rows.push(Row { level: 0, item: Item { ..item, amount: :single } })
  }

  for (level, item) in @items {
    rows.push(Row { level: min(level, (rows.last()?.level else 0) + 1), item })
  }

  rows
}

// Gives every unit a part, so that no serial number is refused.
pub fn Sheet.for_every_serial(self) -> Sheet {
  common: (Level, Item) = (1, Item { part: :c, amount: :single, span: :all, on_paper: false })
  instrument = @instrument.map(item => Item { ..item, span: :all })
  Sheet { ..self, instrument, items: [common] + @items }
}

pub const columns: List<Text> = [
  "level", "part", "description", "quantity", "unit", "from", "to", "phantom", "whole",
]

pub fn Sheet.headings(self) -> List<Text> {
  List.filled_by(columns.size, at => @heading_disguises[at].cell(columns[at]))
}

fn Sheet.is_whole(self, item: Item) -> Bool {
  @has_whole_column and item.is_marked and not item.on_paper
}

pub fn Sheet.cells(self, row: Row) -> List<Text> {
  item = row.item
  [
    "{".".repeat(if @has_dotted_levels { row.level } else { 0 })}{row.level}",
    item.disguise.cell(item.part.number),
    if item.description is :blank { item.disguise.cell("") } else { item.description.cell },
    if row.level == 0 { @instrument_quantity.text } else { item.amount.text },
    item.disguise.cell(if item.has_upper_unit { item.part.upper_unit } else { item.part.unit }),
    item.span.from.replace("#", @prefix.letters),
    item.span.to.replace("#", @prefix.letters),
    if item.on_paper { item.spelling.yes } else { item.spelling.no },
    if @is_whole(item) { item.spelling.yes } else { item.spelling.no },
  ]
}

// Puts the cells in the sheet's order. An ignored column has its own heading on every line.
pub fn Sheet.arranged(self, cells: [Text]) -> List<Text> {
  known = if @has_whole_column { cells } else { cells[..cells.size - 1] }
  var all = if @has_reversed_columns { known.reversed() } else { copy known }
  for (position, column) in @ignored { all.insert(Int(position) % (all.size + 1), column.heading) }
  all
}

pub fn Sheet.csv_line(self, cells: [Text]) -> Text { @arranged(cells).join(",") + "\n" }

pub fn Sheet.csv_lines(self, rows: [Row]) -> Text {
  rows.map(row => @csv_line(@cells(row)) + row.item.gap_after.blank_rows).join("")
}

pub fn Sheet.as_csv(self) -> Text { @csv_line(@headings()) + @csv_lines(@rows()) }

// The part's unit, as its first line spells it.
pub fn first_unit(rows: [Row], part: Part) -> Text {
  first = rows.first_where(row => row.item.part == part) else panic("the part is in the list")
  if first.item.has_upper_unit { part.upper_unit } else { part.unit }
}
