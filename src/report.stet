// Lays out a comparison for a repair planner to read.
import unicode
import ./catalog { Catalog, PartDetails }
import ./compare { Change, Kind, Shift }
import ./fractions { difference, is_less }
import ./notation { means }
import ./visible { on_one_line }

table label(kind: Kind) -> Str {
  :added             => "added"
  :removed           => "removed"
  :changed_in_number => "changed"
  :moved             => "moved"
}

const headings: List<Text> = [
  "CHANGE", "PART", "BEFORE", "AFTER", "NET", "MOVED", "UNIT", "DESCRIPTION",
]

const alignments: List<unicode.Align> = [:left, :left, :right, :right, :right, :right]

// Whether the text is the second total minus the first, with its sign.
spec fn is_net(text: [u8], change: Change) -> Bool {
  (before, after) = (change.before.value(), change.after.value())
  if is_less(before, after) {
    text.first() == '+' and means(text[1..], difference(after, before))
  } else if is_less(after, before) {
    text.first() == '-' and means(text[1..], difference(before, after))
  } else {
    text == "0"
  }
}

// Whether the text is what there is to buy if there's any, and otherwise any fall in the total.
spec fn shows_to_buy(text: [u8], change: Change) -> Bool {
  if change.to_buy.value().top > 0 {
    text.first() == '+' and means(text[1..], change.to_buy.value())
  } else if is_less(change.after.value(), change.before.value()) {
    is_net(text, change)
  } else {
    text == "0"
  }
}

fn net_change(change: Change) -> Text {
  claim shows_to_buy(result, change)
  claim if compare.buys_all_gain(change) { is_net(result, change) }

  to_buy = change.to_buy
  surplus = change.surplus()
  if not to_buy.is_zero() {
    "+{to_buy}"
  } else if not surplus.is_zero() {
    "-{surplus}"
  } else {
    "0"
  }
}

fn part_row(change: Change, details: PartDetails) -> List<Text> {
  claim result is [kind, part, before, after, net, _, _, _]
    and kind == label(change.kind())
    and part == change.part
    and means(before, change.before.value())
    and means(after, change.after.value())
    and shows_to_buy(net, change)
    and if compare.buys_all_gain(change) { is_net(net, change) }
  claim result is [_, _, _, _, _, cell, _, _]
    and if change.moved() returns amount {
      if amount.value().top == 0 { cell == "" } else { means(cell, amount.value()) }
    }

  moved = change.moved()
  [
    label(change.kind()),
    change.part,
    "{change.before}",
    "{change.after}",
    net_change(change),
    if moved.is_zero() { "" } else { "{moved}" },
    details.unit_of_measure,
    on_one_line(details.description),
  ]
}

fn place_row(shift: Shift) -> List<Text> {
  claim result is [_, _, before, after]
    and means(before, shift.before.value())
    and means(after, shift.after.value())

  place = if shift.place is some(part) { "  in {part}" } else { "  at the top" }
  ["", place, "{shift.before}", "{shift.after}"]
}

pub fn render(changes: [Change], catalog: Catalog, under: Str? = none) -> Text {
  if changes.is_empty() {
    scope = if under is some(subassembly) { " under {subassembly}" } else { "" }
    return "The two builds are the same{scope}.\n"
  }

  var rows: List<List<Text>> = [headings], counts = List<Text>()
  for kind in Kind.all {
    of_kind = changes.filter(change => change.kind() == kind)
    counts.push("{of_kind.size} {label(kind)}")
    for change in of_kind {
      details = catalog.details_of(change.part)
      rows.push(part_row(change, details))
      rows.append(change.shifts.map(place_row))
    }
  }

  "{unicode.format_table(rows, alignments)}\n{counts.join(", ")}\n"
}
