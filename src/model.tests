// A slow, plain reading of SPEC.md, which shares no code with the program. It counts in 1296ths,
// which is exact for halves and thirds on four levels.
const one = 6 * 6 * 6 * 6
const deepest = 4

pub type Part = a | b | c | d
pub type Level = Int where 1 <= it <= deepest
pub type SerialNumber = Int where 1 <= it <= 3

pub table Amount | text: Str | sixths: Int {
  single         | "1"       | 6
  pair           | "2"       | 12
  half           | "0.5"     | 3
  third          | "1/3"     | 2
  mixed          | "1 1/2"   | 9
  nothing        | "0"       | 0
}

pub table Span | cells: Str | first: Int | last: Int {
  all          | ","        | 1          | 3
  early        | ",1"       | 1          | 1
  late         | "2,"       | 2          | 3
  middle       | "2,2"      | 2          | 2
}

pub data Row { level: Level, part: Part, amount: Amount, span: Span, on_paper: Bool }

// Raises each row as far as it takes for no level to be skipped.
pub fn well_formed(rows: [Row]) -> List<Row> {
  var mended = List<Row>()
  for row in rows {
    mended.push(Row { ..row, level: min(row.level, (mended.last()?.level else 0) + 1) })
  }

  mended
}

// The first line is in every unit, so that no serial number is refused.
pub fn as_csv(rows: [Row]) -> Text {
  var text = "level,part,quantity,unit,from,to,phantom\n1,label,1,,,,\n"
  for row in rows {
    text.add("{row.level},{row.part},{row.amount.text},,{row.span.cells},{row.on_paper}\n")
  }

  text
}

data Piece { part: Part, place: Text, count: Int }

// Each row is worked out alone, by searching backward for the rows above it.
fn pieces(rows: [Row], serial: Int) -> List<Piece> {
  var found = List<Piece>()
  for at, row in rows {
    var chain: List<Row> = [row]
    for earlier in rows[..at].reversed() {
      if earlier.level < chain[chain.size - 1].level { chain.push(earlier) }
    }

    var count = one
    for link in chain { count = count * link.amount.sixths / 6 }
    if row.on_paper or count == 0 { continue }
    if not chain.all(link => link.span.first <= serial <= link.span.last) { continue }
    holder = chain[1..].first_where(link => not link.on_paper)
    place = if holder is some(link) { "in {link.part}" } else { "at the top" }
    found.push(Piece { part: row.part, place, count })
  }

  found
}

fn written(count: Int) -> Text {
  if count % one == 0 { return "{count / one}" }
  if count * 10_000 % one == 0 { return "{F64(count) / F64(one)}" }
  "{count / count.gcd(one)}/{one / count.gcd(one)}"
}

// One part's lines of the report, which are none if it doesn't differ.
fn part_lines(part: Part, before: [Piece], after: [Piece]) -> List<Text> {
  var places = List<Text>(), lines = List<Text>(), left = 0, arrived = 0
  for piece in before + after { _ = places.push_unique(piece.place) }
  for place in places {
    had = before.filter(piece => piece.place == place).sum(piece => piece.count)
    has = after.filter(piece => piece.place == place).sum(piece => piece.count)
    if had != has { lines.push("{place} {written(had)} {written(has)}") }
    if had > has { left += had - has } else { arrived += has - had }
  }

  if lines.is_empty() { return [] }
  had = before.sum(piece => piece.count)
  has = after.sum(piece => piece.count)
  kind = if had == 0 {
    "added"
  } else if has == 0 {
    "removed"
  } else if had == has {
    "moved"
  } else {
    "changed"
  }

  sign = if has > had { "+" } else if has < had { "-" } else { "" }
  moved = if min(left, arrived) > 0 { " {written(min(left, arrived))}" } else { "" }
  lines.insert(
    0,
    "{kind} {part} {written(had)} {written(has)} {sign}{written((has - had).abs())}{moved}",
  )
  lines
}

// The lines of the report, with one space between words.
pub fn expected_lines(rows: [Row], first: Int, second: Int) -> List<Text> {
  entries = Part.all
    .map(
      part => part_lines(
        part,
        pieces(rows, first).filter(piece => piece.part == part),
        pieces(rows, second).filter(piece => piece.part == part),
      )
    )
    .filter(entry => not entry.is_empty())
  if entries.is_empty() { return ["The two builds are the same."] }

  var lines: List<Text> = ["CHANGE PART BEFORE AFTER NET MOVED UNIT DESCRIPTION"]
  var counts = List<Text>()
  for kind in ["added", "removed", "changed", "moved"] {
    of_kind = entries.filter(entry => entry[0].starts_with(kind))
    for entry in of_kind { lines.extend(entry) }
    counts.push("{of_kind.size} {kind}")
  }

  lines + ["", counts.join(", ")]
}
