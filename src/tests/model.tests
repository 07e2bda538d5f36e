// A slow, plain reading of SPEC.md, which shares no code with the program. It counts in 7776ths,
// which is exact for halves and thirds on levels 0 to 4.
const one = 6 * 6 * 6 * 6 * 6
const deepest = 4

pub type Level = Int where 1 <= it <= deepest
pub type SerialNumber = Int where 9 <= it <= 11  // As text, these would be out of order.

// These are in the order of their bytes.
pub table Part | number: Str | unit: Str | upper_unit: Str {
  a            | "10M"       | "ea"      | "EA"
  b            | "10m"       | "fl oz"   | "FL OZ"
  c            | "9"         | ""        | ""
  d            | "Ö-2 L"     | "stück"   | "STÜCK"
}

pub table Amount | text: Str | sixths: Int {
  single         | "1"       | 6
  pair           | "2"       | 12
  half           | "0.5"     | 3
  third          | "1/3"     | 2
  mixed          | "1 1/2"   | 9
  nothing        | "0"       | 0
}

// The ways to write the instrument's own quantity.
pub table One | text: Str {
  digit       | "1"
  blank       | ""
  spaces      | "  "
  decimal     | "01.000"
  thirds      | "3/3"
  mixed       | "0 2/2"
}

// Each # stands for the list's prefix.
pub table Span | from: Str | to: Str | first: Int | last: Int {
  all          | ""        | ""      | 9          | 11
  early        | ""        | "#9"    | 9          | 9
  late         | "#010"    | ""      | 10         | 11
  middle       | "#10"     | "#10"   | 10         | 10
  first_two    | "#9"      | "#10"   | 9          | 10
}

pub table Prefix | letters: Str {
  bare           | ""
  dashed         | "GX-"
  with_digit     | "G2/"
}

pub table Description | cell: Str               | shown: Str {
  blank               | ""                      | ""
  plain               | " Lens "                | "Lens"
  quoted              | `"Tube, 1/8"" bore"`    | `Tube, 1/8" bore`
  two_lines           | "\"Seal\nred\""         | "Seal red"
  crlf                | "\"1,2,3,4,\r\n5,6,7\"" | "1,2,3,4, 5,6,7"
  cr                  | "\"Lead\rwire\""        | "Lead wire"
}

pub table Spelling | yes: Str | no: Str {
  word             | "yes"    | ""
  letter           | "Y"      | "n"
  truth            | "true"   | "FALSE"
  cross            | "x"      | "No"
  digit            | "1"      | "0"
}

pub table Gap | blank_rows: Str {
  nothing     | ""
  empty       | "\n"
  spaces      | "  \r\n"
  commas      | ",,,,,,,\n, ,\n"
}

// Columns that the program ignores. Some are nearly the name of one that it reads.
pub table Ignored | heading: Str {
  note            | "note"
  upper_note      | " NOTE "
  unnamed         | ""
  parts           | "parts"
  doubtful        | "whole?"
  hidden_note     | "no\u{200b}te"
}

// Each has a number that chooses its position. They're few, since a test tries every pair of
// columns.
pub type IgnoredColumns = List<(u8, Ignored)> where it.size <= 5

// Ways to write a cell that a reader can't tell from the plain one.
pub type Disguise =
  | plain
  | marked
  | soft_hyphens
  | unbroken
  | tabs
  | split_accents
  | wrapped(LineEnd)

pub fn Disguise.apply(self, text: Str) -> Text {
  match self {
    :plain => text
    :marked => "\u{feff}\u{200e} {text} \u{200b}\u{7f}"
    :soft_hyphens => text.char_list().map(char => "{char}\u{ad}").join("")
    :unbroken => text.replace(" ", "\u{a0}").replace("-", "\u{2011}")
    :tabs => text.replace(" ", "\u{2060}\t")
    :split_accents =>
      text.replace("Ö", "O\u{308}").replace("ü", "u\u{308}").replace("Ü", "U\u{34f}\u{308}")
    :wrapped(line_end) => text.replace(" ", line_end.text)
  }
}

fn Disguise.cell(self, text: Str) -> Text {
  if self is :wrapped(_) { "\"{@apply(text)}\"" } else { @apply(text) }
}

// A line of the list, apart from its level.
pub data Item {
  part: Part,
  amount: Amount,
  span: Span,
  on_paper: Bool,
  is_marked: Bool = false,  // only written on a real line, in a sheet that has the column
  description: Description = :blank,
  spelling: Spelling = :word,
  has_upper_unit: Bool = false,
  gap_after: Gap = :nothing,
  disguise: Disguise = :plain,
}

pub data Sheet {
  instrument: Item?,         // the line at level 0
  instrument_quantity: One,  // in place of that item's amount
  items: List<(Level, Item)>,
  prefix: Prefix,
  has_dotted_levels: Bool,
  has_reversed_columns: Bool,
  has_whole_column: Bool,
  ignored: IgnoredColumns,
  heading_disguises: [Disguise; 9],
}

data Row { level: Int, item: Item }

// Raises each row as far as it takes for no level to be skipped.
fn Sheet.rows(self) -> List<Row> {
  var rows = List<Row>()
  if @instrument is some(item) {
    rows.push(Row { level: 0, item: Item { ..item, amount: :single } })
  }

  for (level, item) in @items {
    rows.push(Row { level: min(level, (rows.last()?.level else 0) + 1), item })
  }

  rows
}

// Gives every unit a part, so that no serial number is refused.
pub fn Sheet.for_every_serial(self) -> Sheet {
  common: (Level, Item) = (1, Item { part: :c, amount: :single, span: :all, on_paper: false })
  instrument = @instrument.map(item => Item { ..item, span: :all })
  Sheet { ..self, instrument, items: [common] + @items }
}

const columns: List<Text> = [
  "level", "part", "description", "quantity", "unit", "from", "to", "phantom", "whole",
]

fn Sheet.headings(self) -> List<Text> {
  List.filled_by(columns.size, at => @heading_disguises[at].cell(columns[at]))
}

fn Sheet.is_whole(self, item: Item) -> Bool {
  @has_whole_column and item.is_marked and not item.on_paper
}

fn Sheet.cells(self, row: Row) -> List<Text> {
  item = row.item
  [
    "{".".repeat(if @has_dotted_levels { row.level } else { 0 })}{row.level}",
    item.disguise.cell(item.part.number),
    if item.description is :blank { item.disguise.cell("") } else { item.description.cell },
    if row.level == 0 { @instrument_quantity.text } else { item.amount.text },
    item.disguise.cell(if item.has_upper_unit { item.part.upper_unit } else { item.part.unit }),
    item.span.from.replace("#", @prefix.letters),
    item.span.to.replace("#", @prefix.letters),
    if item.on_paper { item.spelling.yes } else { item.spelling.no },
    if @is_whole(item) { item.spelling.yes } else { item.spelling.no },
  ]
}

// Puts the cells in the sheet's order. An ignored column has its own heading on every line.
fn Sheet.arranged(self, cells: [Text]) -> List<Text> {
  known = if @has_whole_column { cells } else { cells[..cells.size - 1] }
  var all = if @has_reversed_columns { known.reversed() } else { copy known }
  for (position, column) in @ignored { all.insert(Int(position) % (all.size + 1), column.heading) }
  all
}

fn Sheet.csv_line(self, cells: [Text]) -> Text { @arranged(cells).join(",") + "\n" }

fn Sheet.csv_lines(self, rows: [Row]) -> Text {
  rows.map(row => @csv_line(@cells(row)) + row.item.gap_after.blank_rows).join("")
}

pub fn Sheet.as_csv(self) -> Text { @csv_line(@headings()) + @csv_lines(@rows()) }

data Piece { level: Int, part: Part, place: Text, count: Int, real_above: List<Part> }

// Each row is worked out alone, by searching backward for the rows above it.
fn pieces(rows: [Row], serial: Int) -> List<Piece> {
  var found = List<Piece>()
  for at, row in rows {
    var chain: List<Row> = [row]
    for earlier in rows[..at].reversed() {
      if earlier.level < chain[chain.size - 1].level { chain.push(earlier) }
    }

    var count = one
    for link in chain { count = count * link.item.amount.sixths / 6 }
    if row.item.on_paper or count == 0 { continue }
    if not chain.all(link => link.item.span.first <= serial <= link.item.span.last) { continue }
    holder = chain[1..].first_where(link => not link.item.on_paper)
    place = if holder is some(link) { "in {link.item.part.number}" } else { "at the top" }
    real_above = chain[1..].filter(link => not link.item.on_paper).map(link => link.item.part)
    found.push(Piece { level: row.level, part: row.item.part, place, count, real_above })
  }

  found
}

fn written(count: Int) -> Text {
  if count % one == 0 { return "{count / one}" }
  if count * 100_000 % one == 0 { return "{F64(count) / F64(one)}" }
  "{count / count.gcd(one)}/{one / count.gcd(one)}"
}

fn first_unit(rows: [Row], part: Part) -> Text {
  first = rows.first_where(row => row.item.part == part) else panic("the part is in the list")
  if first.item.has_upper_unit { part.upper_unit } else { part.unit }
}

// The unit and the description that end a part's line, each after a space.
fn details(rows: [Row], part: Part) -> Text {
  items = rows.map(row => row.item).filter(item => item.part == part)
  unit = first_unit(rows, part)
  description = items.first_where(item => item.description is not :blank)?.description else :blank
  [unit, description.shown].map(text => if text == "" { "" } else { " {text}" }).join("")
}

fn Piece.is_compared(self, under: Part?) -> Bool {
  if under is some(holder) { @real_above.has(holder) } else { true }
}

fn count_in(found: [Piece], place: Str) -> Int {
  found.filter(piece => piece.place == place).sum(piece => piece.count)
}

// One part's lines of the report, which are none if it doesn't differ.
fn part_lines(
  rows: [Row],
  part: Part,
  first: [Piece],
  second: [Piece],
  under: Part?,
) -> List<Text> {
  before = first.filter(piece => piece.is_compared(under))
  after = second.filter(piece => piece.is_compared(under))
  var places = List<Text>(), lines = List<Text>(), left = 0, arrived = 0, came_in = 0
  for piece in before + after { _ = places.push_unique(piece.place) }
  for place in places {
    (had, has) = (count_in(before, place), count_in(after, place))
    if had != has { lines.push("{place} {written(had)} {written(has)}") }
    if had > has { left += had - has } else { arrived += has - had }

    // What this same place loses in the rest of the unit came in with its subassembly.
    fall = (count_in(first, place) - had) - (count_in(second, place) - has)
    came_in += max(min(has - had, fall), 0)
  }

  if lines.is_empty() { return [] }
  had = before.sum(piece => piece.count)
  has = after.sum(piece => piece.count)

  // What the rest of the unit loses, while the subassembly gains it, has only moved.
  lost_elsewhere =
    (first.sum(piece => piece.count) - had) - (second.sum(piece => piece.count) - has)
  moved_in = max(min(has - had, max(lost_elsewhere, came_in)), 0)
  net = has - had - moved_in
  kind = if had + moved_in == 0 {
    "added"
  } else if has == 0 {
    "removed"
  } else if net == 0 {
    "moved"
  } else {
    "changed"
  }

  sign = if net > 0 { "+" } else if net < 0 { "-" } else { "" }
  all_moved = min(left, arrived) + moved_in
  moved = if all_moved > 0 { " {written(all_moved)}" } else { "" }
  amounts = "{written(had)} {written(has)} {sign}{written(net.abs())}{moved}"
  lines.insert(0, "{kind} {part.number} {amounts}{details(rows, part)}")
  lines
}

// The lines of the report, with one space between words.
pub fn Sheet.expected_lines(self, first: Int, second: Int, under: Part? = none) -> List<Text> {
  rows = @rows()
  entries = Part.all
    .map(
      part => part_lines(
        rows,
        part,
        pieces(rows, first).filter(piece => piece.part == part),
        pieces(rows, second).filter(piece => piece.part == part),
        under,
      )
    )
    .filter(entry => not entry.is_empty())
  if entries.is_empty() and under is some(holder) {
    return ["The two builds are the same under {holder.number}."]
  }

  if entries.is_empty() { return ["The two builds are the same."] }

  var lines: List<Text> = ["CHANGE PART BEFORE AFTER NET MOVED UNIT DESCRIPTION"]
  var counts = List<Text>()
  for kind in ["added", "removed", "changed", "moved"] {
    of_kind = entries.filter(entry => entry[0].starts_with(kind))
    for entry in of_kind { lines.extend(entry) }
    counts.push("{of_kind.size} {kind}")
  }

  lines + ["", counts.join(", ")]
}

pub fn Sheet.has_real_part(self, serial: Int, part: Part) -> Bool {
  pieces(@rows(), serial).any(piece => piece.part == part)
}

// A serial number as it's typed. It has the list's prefix, unless another is given.
pub data Typed { other_prefix: Prefix?, number: SerialNumber }

fn Sheet.prefix_of(self, typed: Typed) -> Prefix { typed.other_prefix else @prefix }

pub fn Sheet.argument(self, typed: Typed) -> Text { "{@prefix_of(typed).letters}{typed.number}" }

// Why these serial numbers are refused, if they are.
pub fn Sheet.expected_refusal(self, first: Typed, second: Typed) -> Text? {
  names_a_serial = @rows().any(row => row.item.span is not :all)
  for typed in [first, second] {
    if names_a_serial and @prefix_of(typed) != @prefix {
      wanted = @prefix.letters
      return "the serial number '{@argument(typed)}' doesn't have the list's prefix, '{wanted}'"
    }

    if pieces(@rows(), typed.number).all(piece => piece.level == 0) {
      return "the list has no parts for '{@argument(typed)}'"
    }
  }

  if @prefix_of(first) == @prefix_of(second) { return none }
  "the serial numbers '{@argument(first)}' and '{@argument(second)}' have different prefixes"
}

// A mistake replaces the cell in one column.
pub table Mistake  | column: Str | cell: Str {
  fractional_level | "level"     | "1.5"
  no_level         | "level"     | ""
  skipped_level    | "level"     | "6"
  late_level_zero  | "level"     | "0"
  no_part          | "part"      | " "
  no_quantity      | "quantity"  | ""
  negative         | "quantity"  | "-1"
  as_required      | "quantity"  | "AR"
  over_zero        | "quantity"  | "1/0"
  decimal_comma    | "quantity"  | "1,5"
  other_unit       | "unit"      | "kg"
  no_digit         | "to"        | "up"
  other_prefix     | "to"        | "ZZ11"
  backwards        | "to"        | "#9"
  unclear_phantom  | "phantom"   | "maybe"
  unclear_whole    | "whole"     | "partly"
}

fn Sheet.message(self, mistake: Mistake, previous: Row) -> Text {
  part = previous.item.part
  match mistake {
    :fractional_level | :no_level => "the level '{mistake.cell}' isn't a whole number"
    :skipped_level => "level 6 skips a level: {previous.level + 1} is the deepest here"
    :late_level_zero => "only the first line can have level 0"
    :no_part => "the part number is blank"
    :no_quantity | :negative | :as_required | :over_zero =>
      "the quantity '{mistake.cell}' isn't written like 4, 0.35, 1/3 or 2 1/2"
    :decimal_comma => "a row has a different number of cells than the header"
    :other_unit =>
      "{part.number} has the unit 'kg' here, and '{first_unit(@rows(), part)}' on an earlier line"
    :no_digit => "the serial number 'up' doesn't end in a digit"
    :other_prefix =>
      "the serial number 'ZZ11' doesn't have the prefix of the earlier ones, '{@prefix.letters}'"
    :backwards => "'from' is later than 'to'"
    :unclear_phantom | :unclear_whole =>
      "{mistake.column} is '{mistake.cell}', and has to be yes, no or blank"
  }
}

// A line for this item at level 1, from serial number 10 on, that has just this mistake.
fn Sheet.faulty_line(self, item: Item, mistake: Mistake) -> Text {
  var cells = @cells(Row { level: 1, item: Item { ..item, span: :late } })
  at = columns.find_where(name => name == mistake.column) else panic("it names a column")
  cells[at] = mistake.cell.replace("#", @prefix.letters)
  @csv_line(cells)
}

pub data Spoiled { csv: Text, refusal: Text }

// Adds a faulty line after any one row, and perhaps a second at the end, which isn't reported.
pub fn Sheet.spoiled(self, position: u8, first: Mistake, second: Mistake?) -> Spoiled {
  rows = @rows()
  at = Int(position) % rows.size
  start = @csv_line(@headings()) + @csv_lines(rows[..at + 1])
  end = second.map(mistake => @faulty_line(rows[at].item, mistake)) else ""
  Spoiled {
    csv: start + @faulty_line(rows[at].item, first) + @csv_lines(rows[at + 1..]) + end,
    refusal: "line {start.count("\n") + 1}: {@message(first, rows[at])}",
  }
}

pub table LineEnd | text: Str {
  lf              | "\n"
  crlf            | "\r\n"
  cr              | "\r"
}

// Two rows that have a stray quote, counting the header. Each number chooses among those there.
pub data StrayQuotes { first_row: u8, rows_later: u8, line_end: LineEnd }

// One list for each cell that the first quote can start, and each that the second can end. A sound
// row follows them both.
pub fn Sheet.with_stray_quotes(self, quotes: StrayQuotes) -> List<Text> {
  rows = @rows()
  grid = [@arranged(@headings())] + (rows + rows.last_items(1)).map(row => @arranged(@cells(row)))
  first = Int(quotes.first_row) % rows.size
  second = first + 1 + Int(quotes.rows_later) % (rows.size - first)

  // A CR with no LF is refused outside quotes, which would hide whether they were noticed.
  outer_end: LineEnd = if quotes.line_end is :cr { :lf } else { quotes.line_end }

  var lists = List<Text>()
  for opening in 0..grid[0].size {
    for closing in 0..grid[0].size {
      var spoiled = copy grid
      spoiled[first][opening].insert(0, "\"")
      spoiled[second][closing].add("\"")
      var list = ""
      for at, cells in spoiled {
        line_end = if first <= at < second { quotes.line_end } else { outer_end }
        list.add(cells.join(",") + line_end.text)
      }

      lists.push(list)
    }
  }

  lists
}

pub data Misquoted { csv: Text, line: Int }

// One list for each end of each cell in one row, with a quote added there. The number chooses the
// row, counting the header, and `line` is where that row begins.
pub fn Sheet.with_one_stray_quote(self, position: u8) -> List<Misquoted> {
  rows = @rows()
  at = Int(position) % (rows.size + 1)
  start = if at == 0 { "" } else { @csv_line(@headings()) + @csv_lines(rows[..at - 1]) }
  cells = @arranged(if at == 0 { @headings() } else { @cells(rows[at - 1]) })

  var lists = List<Misquoted>()
  for column, cell in cells {
    for spoiled in ["\"{cell}", "{cell}\""] {
      row = (cells[..column] + [spoiled] + cells[column + 1..]).join(",")
      csv = "{start}{row}\n{@csv_lines(rows[at..])}"
      lists.push(Misquoted { csv, line: start.count("\n") + 1 })
    }
  }

  lists
}
