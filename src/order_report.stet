// Lays out an order for a repair planner to read, or as CSV for purchasing.
import unicode
import ./catalog { Catalog }
import ./notation { means }
import ./order { Action, Entry }
import ./visible { on_one_line }

const headings: List<Text> = ["ACTION", "PART", "QUANTITY", "NET", "INSIDE", "UNIT", "DESCRIPTION"]
const alignments: List<unicode.Align> = [:left, :left, :right, :right, :right]

fn entry_row(entry: Entry, catalog: Catalog) -> List<Text> {
  claim result is [action, part, quantity, net, inside, _, _]
    and action == entry.action.name
    and part == entry.usage.part
    and means(quantity, entry.quantity.value())
    and means(net, entry.net.value())
    and means(inside, entry.inside.value())

  details = catalog.details_of(entry.usage.part)
  [
    entry.action.name,
    entry.usage.part,
    "{entry.quantity}",
    "{entry.net}",
    "{entry.inside}",
    details.unit_of_measure,
    on_one_line(details.description),
  ]
}

fn sorted_rows(entries: [Entry], catalog: Catalog) -> List<List<Text>> {
  entries
    .sorted_by(entry => (Int(entry.action), entry.usage.part[..]))
    .map(entry => entry_row(entry, catalog))
}

pub fn render(entries: [Entry], catalog: Catalog) -> Text {
  if entries.is_empty() { return "There is nothing to order.\n" }

  rows = [headings] + sorted_rows(entries, catalog)
  buys = entries.count(entry => entry.action is :buy)
  builds = entries.count(entry => entry.action is :build)
  included = entries.count(entry => entry.action is :included)
  counts = "{buys} to buy, {builds} to build, {included} included"
  "{unicode.format_table(rows, alignments)}\n{counts}\n"
}

// csv.Writer won't do, since it also quotes a cell that starts with a byte-order mark.
fn csv_cell(cell: Str) -> Text {
  // A table of one cell replaces control characters just as the printed table does.
  line = unicode.format_table([[cell]], [])
  shown = line.trim_suffix("\n")
  if shown.has(',') or shown.has('"') { `"` + shown.replace(`"`, `""`) + `"` } else { shown }
}

pub fn render_csv(entries: [Entry], catalog: Catalog) -> Text {
  rows = [headings.map(heading => heading.lower_ascii())] + sorted_rows(entries, catalog)
  rows.map(row => row.map(cell => csv_cell(cell)).join(",") + "\n").join("")
}
