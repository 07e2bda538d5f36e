// A slow, plain reading of README.md's and NOTES.md's rules for a comparison and its serial
// numbers, which shares no code with the program.
import ./sheet { Part, Prefix, Row, SerialNumber, Sheet, first_unit }

// The model counts in 7776ths, which is exact for halves and thirds on a sheet's levels, 0 to 4.
const one = 6 * 6 * 6 * 6 * 6

data Piece { level: Int, part: Part, place: Text, count: Int, real_above: List<Part> }

// Each row is worked out alone, by searching backward for the rows above it.
fn pieces(rows: [Row], serial: Int) -> List<Piece> {
  var found = List<Piece>()
  for at, row in rows {
    var chain: List<Row> = [row]
    for earlier in rows[..at].reversed() {
      if earlier.level < chain[chain.size - 1].level { chain.push(earlier) }
    }

    var count = one
    for link in chain { count = count * link.item.amount.sixths / 6 }
    if row.item.on_paper or count == 0 { continue }
    if not chain.all(link => link.item.span.first <= serial <= link.item.span.last) { continue }
    nearest = chain[1..].first_where(link => not link.item.on_paper)
    place = if nearest is some(link) { "in {link.item.part.number}" } else { "at the top" }
    real_above = chain[1..].filter(link => not link.item.on_paper).map(link => link.item.part)
    found.push(Piece { level: row.level, part: row.item.part, place, count, real_above })
  }

  found
}

fn written(count: Int) -> Text {
  if count % one == 0 { return "{count / one}" }
  if count * 100_000 % one == 0 { return "{F64(count) / F64(one)}" }
  "{count / count.gcd(one)}/{one / count.gcd(one)}"
}

// The unit and the description that end a part's line, each after a space.
fn details(rows: [Row], part: Part) -> Text {
  items = rows.map(row => row.item).filter(item => item.part == part)
  unit = first_unit(rows, part)
  description = items.first_where(item => item.description is not :blank)?.description else :blank
  [unit, description.shown].map(text => if text == "" { "" } else { " {text}" }).join("")
}

fn Piece.is_compared(self, under: Part?) -> Bool {
  if under is some(subassembly) { @real_above.has(subassembly) } else { true }
}

fn count_in(found: [Piece], place: Str) -> Int {
  found.filter(piece => piece.place == place).sum(piece => piece.count)
}

// One part's lines of the report, which are none if it doesn't differ.
fn part_lines(
  rows: [Row],
  part: Part,
  first: [Piece],
  second: [Piece],
  under: Part?,
) -> List<Text> {
  before = first.filter(piece => piece.is_compared(under))
  after = second.filter(piece => piece.is_compared(under))
  var places = List<Text>(), lines = List<Text>(), left = 0, arrived = 0, came_in = 0
  for piece in before + after { _ = places.push_unique(piece.place) }
  for place in places {
    (had, has) = (count_in(before, place), count_in(after, place))
    if had != has { lines.push("{place} {written(had)} {written(has)}") }
    if had > has { left += had - has } else { arrived += has - had }

    // What this same place loses in the rest of the unit came in with its subassembly.
    fall = (count_in(first, place) - had) - (count_in(second, place) - has)
    came_in += max(min(has - had, fall), 0)
  }

  if lines.is_empty() { return [] }
  had = before.sum(piece => piece.count)
  has = after.sum(piece => piece.count)

  // What the rest of the unit loses, while the subassembly gains it, has only moved.
  lost_elsewhere =
    (first.sum(piece => piece.count) - had) - (second.sum(piece => piece.count) - has)
  moved_in = max(min(has - had, max(lost_elsewhere, came_in)), 0)
  net = has - had - moved_in
  kind = if had + moved_in == 0 {
    "added"
  } else if has == 0 {
    "removed"
  } else if net == 0 {
    "moved"
  } else {
    "changed"
  }

  sign = if net > 0 { "+" } else if net < 0 { "-" } else { "" }
  all_moved = min(left, arrived) + moved_in
  moved = if all_moved > 0 { " {written(all_moved)}" } else { "" }
  amounts = "{written(had)} {written(has)} {sign}{written(net.abs())}{moved}"
  lines.insert(0, "{kind} {part.number} {amounts}{details(rows, part)}")
  lines
}

// The lines of the report, with one space between words.
pub fn expected_lines(sheet: Sheet, first: Int, second: Int, under: Part? = none) -> List<Text> {
  rows = sheet.rows()
  entries = Part.all
    .map(
      part => part_lines(
        rows,
        part,
        pieces(rows, first).filter(piece => piece.part == part),
        pieces(rows, second).filter(piece => piece.part == part),
        under,
      )
    )
    .filter(entry => not entry.is_empty())
  if entries.is_empty() and under is some(subassembly) {
    return ["The two builds are the same under {subassembly.number}."]
  }

  if entries.is_empty() { return ["The two builds are the same."] }

  var lines: List<Text> = ["CHANGE PART BEFORE AFTER NET MOVED UNIT DESCRIPTION"]
  var counts = List<Text>()
  for kind in ["added", "removed", "changed", "moved"] {
    of_kind = entries.filter(entry => entry[0].starts_with(kind))
    for entry in of_kind { lines.extend(entry) }
    counts.push("{of_kind.size} {kind}")
  }

  lines + ["", counts.join(", ")]
}

pub fn has_real_part(sheet: Sheet, serial: Int, part: Part) -> Bool {
  pieces(sheet.rows(), serial).any(piece => piece.part == part)
}

// A serial number as it's typed. It has the list's prefix, unless another is given.
pub data Typed { other_prefix: Prefix?, number: SerialNumber }

fn prefix_of(sheet: Sheet, typed: Typed) -> Prefix { typed.other_prefix else sheet.prefix }

pub fn argument(sheet: Sheet, typed: Typed) -> Text {
  "{prefix_of(sheet, typed).letters}{typed.number}"
}

// Why these serial numbers are refused, if they are.
pub fn expected_refusal(sheet: Sheet, first: Typed, second: Typed) -> Text? {
  names_a_serial = sheet.rows().any(row => row.item.span is not :all)
  for typed in [first, second] {
    written_serial = argument(sheet, typed)
    if names_a_serial and prefix_of(sheet, typed) != sheet.prefix {
      wanted = sheet.prefix.letters
      return "the serial number '{written_serial}' doesn't have the list's prefix, '{wanted}'"
    }

    if pieces(sheet.rows(), typed.number).all(piece => piece.level == 0) {
      return "the list has no parts for '{written_serial}'"
    }
  }

  if prefix_of(sheet, first) == prefix_of(sheet, second) { return none }
  (before, after) = (argument(sheet, first), argument(sheet, second))
  "the serial numbers '{before}' and '{after}' have different prefixes"
}
