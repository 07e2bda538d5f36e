import csv
import ./quantity { Quantity }
import ./tests/helpers { usage }

fn one_bought(part: Str) -> List<Entry> {
  one = Quantity.whole(1)
  inside = Quantity.whole(0)
  [Entry { action: :buy, usage: usage("1", part), quantity: one, net: one, inside }]
}

fn catalog_of(part: Str, unit_of_measure: Str, description: Str) -> Catalog {
  var catalog = Catalog()
  catalog.add(part, description, unit_of_measure)
  catalog
}

test "a cell is quoted only if it holds a comma or a quote" {
  (text, cell) = each(
    ("a,b", `"a,b"`),
    (`1/8"`, `"1/8"""`),
    ("it's; a b", "it's; a b"),
    ("\u{feff}a", "\u{feff}a"),
    ("-5 V", "-5 V"),
  )
  expect render_csv(one_bought(text), catalog_of(text, text, text))
    .ends_with("description\nbuy,{cell},1,1,0,{cell},{cell}\n")
}

test "an order can't send control characters to the terminal" {
  catalog = catalog_of("A", "", "a\u{1b}[2J\tb\r\nc\u{200e}")
  expect render(one_bought("A"), catalog).contains("  a\u{fffd}[2J\u{fffd}b c\n")
  expect render_csv(one_bought("A"), catalog).ends_with(",a\u{fffd}[2J\u{fffd}b c\n")
}

test "any description reads back from the CSV as the table shows it" (text: Text) {
  catalog = catalog_of("A", "ea", "<{text}>")
  shown = render(one_bought("A"), catalog).lines()[1].cut('<').1.map(rest => "<{rest}")
  rows = csv.rows(render_csv(one_bought("A"), catalog), ',')
  expect rows.size == 2 and rows[1].size == 7 and shown == rows[1][6]
}
