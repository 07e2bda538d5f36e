// A slow, plain reading of README.md's rules for an order, which shares no code with the program.

// A fraction in lowest terms.
data Ratio { top: Int, bottom: Int }

const zero = Ratio { top: 0, bottom: 1 }

fn ratio(top: Int, bottom: Int) -> Ratio {
  Ratio { top: top / top.gcd(bottom), bottom: bottom / top.gcd(bottom) }
}

fn Ratio.plus(self, other: Ratio) -> Ratio {
  ratio(@top * other.bottom + other.top * @bottom, @bottom * other.bottom)
}

fn Ratio.minus_or_zero(self, other: Ratio) -> Ratio {
  ratio(max(@top * other.bottom - other.top * @bottom, 0), @bottom * other.bottom)
}

fn Ratio.times(self, other: Ratio) -> Ratio { ratio(@top * other.top, @bottom * other.bottom) }

// Only halves and thirds are drawn.
fn Ratio.written(self) -> Text {
  if @bottom % 3 == 0 { "{@top}/{@bottom}" } else { "{F64(@top) / F64(@bottom)}" }
}

// A part is made of those after it here, which isn't the order that they're printed in.
const names: List<Text> = ["C", "E", "A", "D", "B"]
pub type Part = Int where 0 <= it < 5

pub table Amount | top: Int | bottom: Int {
  single         | 1        | 1
  pair           | 2        | 1
  three          | 3        | 1
  half           | 1        | 2
  thirds         | 2        | 3
  nothing        | 0        | 1
}

pub table Span | first: Int | last: Int {
  both         | 1          | 2
  new          | 2          | 2
  old          | 1          | 1
  wide         | 0          | 3
}

pub data Item { part: Part, amount: Amount, span: Span }
pub type Kind = plain | marked | paper

// An item, which may be in a paper grouping of this amount.
pub data Use { item: Item, grouping: Amount? }
pub data Recipe { is_marked: Bool, uses: [Use; 2] }

// Lines that were drawn one by one would seldom agree, so every copy of a part follows its recipe.
// A slip then replaces the line that its number chooses.
pub data Design {
  top: [Use; 4],
  recipes: [Recipe; 4],
  slips: [(u8, Item, Kind); 3],
  has_slips: Bool,
}

data Row { level: Int, item: Item, kind: Kind }

fn Design.branch(self, use: Use, part: Part, level: Int) -> List<Row> {
  var rows = List<Row>()
  if use.grouping is some(amount) {
    rows.push(Row { level, item: Item { part, amount, span: :both }, kind: :paper })
  }

  own_level = level + rows.size

  // The last part has no recipe, and so no contents. Its marks needn't agree.
  is_marked = @recipes.get(part)?.is_marked else (level % 2 == 0)
  kind: Kind = if is_marked { :marked } else { :plain }
  rows.push(Row { level: own_level, item: Item { ..use.item, part }, kind })
  recipe = @recipes.get(part) else return rows
  for inner in recipe.uses {
    later_part = part + 1 + inner.item.part % (names.size - 1 - part)
    rows.append(@branch(inner, later_part, own_level + 1))
  }

  rows
}

fn Design.rows(self) -> List<Row> {
  var rows = @top.flat_map(use => @branch(use, use.item.part, 1))
  if not @has_slips { return rows }
  for (position, item, kind) in @slips {
    at = Int(position) % rows.size
    rows[at] = Row { level: rows[at].level, item, kind }
  }

  rows
}

pub fn Design.as_csv(self) -> Text {
  var text = "level,part,quantity,unit,from,to,phantom,whole\n"
  for Row { level, item, kind } in @rows() {
    text.add("{level},{names[item.part]},{item.amount.top}/{item.amount.bottom},ea,")
    text.add("{item.span.first},{item.span.last},{kind is :paper},{kind is :marked}\n")
  }

  text
}

// How much of a row is in one of `holder`, or in the unit if that's none. It's zero if the row
// isn't beneath the holder, or doesn't apply.
fn amount_within(rows: [Row], at: Int, holder: Int?, serial: Int) -> Ratio {
  item = rows[at].item
  if not (item.span.first <= serial <= item.span.last) { return zero }
  own = ratio(item.amount.top, item.amount.bottom)
  parent = rows[..at].find_last_where(row => row.level < rows[at].level)
  if parent == holder { return own }
  if parent is some(above) { own.times(amount_within(rows, above, holder, serial)) } else { zero }
}

// Each part's total in one of `holder`, or in the unit.
fn totals(rows: [Row], holder: Int?, serial: Int) -> List<Ratio> {
  var found = List.filled(names.size, zero)
  for at, row in rows {
    if row.kind is :paper { continue }
    found[row.item.part] = found[row.item.part].plus(amount_within(rows, at, holder, serial))
  }

  found
}

// What's known of a part with a positive NET, from its first real line in the second unit.
data Needed { part: Part, net: Ratio, at: Int, is_marked: Bool, contents: List<Ratio> }

fn Needed.has_contents(self) -> Bool { @contents.any(amount => amount != zero) }

fn Needed.action(self, inside: Ratio) -> Str {
  if @net.minus_or_zero(inside) == zero { return "included" }
  if @has_contents() and not @is_marked { "build" } else { "buy" }
}

pub data Refusal { exit_code: u8, message: Text }

fn needed_parts(rows: [Row]) -> List<Needed> {
  (had, has) = (totals(rows, none, 1), totals(rows, none, 2))
  for at, unit in [had, has] {
    if unit.all(amount => amount == zero) {
      fail Refusal { exit_code: 2, message: "the list has no parts for '{at + 1}'" }
    }
  }

  var needed = List<Needed>()
  for at, row in rows {
    part = row.item.part
    net = has[part].minus_or_zero(had[part])
    if net == zero or row.kind is :paper or amount_within(rows, at, none, 2) == zero { continue }

    this = Needed { part, net, at, is_marked: row.kind is :marked, contents: totals(rows, at, 2) }
    first = needed.first_where(each => each.part == part) else {
      needed.push(this)
      continue
    }

    is_same = this.contents == first.contents
    if is_same and (this.is_marked == first.is_marked or not this.has_contents()) { continue }
    what = if is_same { "marks under 'whole'" } else { "contents" }
    fail Refusal {
      exit_code: 1,
      message: "line {at + 2}: {names[part]} has different {what} here and on line {first.at + 2}"
        + ", so it can't be ordered",
    }
  }

  needed
}

// Starts with nothing inside anything, and applies the rules until the amounts stop changing.
fn amounts_inside(needed: [Needed]) -> List<Ratio> {
  var inside = List.filled(names.size, zero)
  loop {
    var next = List.filled(names.size, zero)
    for each in needed {
      if each.action(inside[each.part]) != "buy" { continue }
      quantity = each.net.minus_or_zero(inside[each.part])
      for part, amount in each.contents { next[part] = next[part].plus(quantity.times(amount)) }
    }

    if next == inside { return inside }
    inside = next
  }
}

// The rows of the order from serial number 1 to 2, with commas between their cells.
pub fn Design.expected_rows(self) -> List<Text> {
  needed = needed_parts(@rows()).sorted_by(each => names[each.part][..])
  all_inside = amounts_inside(needed)
  var lines = List<Text>()
  for action in ["buy", "build", "included"] {
    for each in needed {
      inside = all_inside[each.part]
      if each.action(inside) != action { continue }
      amounts = [each.net.minus_or_zero(inside), each.net, inside].map(amount => amount.written())
      lines.push("{action},{names[each.part]},{amounts.join(",")},ea,")
    }
  }

  lines
}
