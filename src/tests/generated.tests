// Compares the whole command with the plain models, on generated lists.
import server/scenarios { run_command }
import ../main { printed, refused, refused_as_absent, with_tool }
import ./model { Typed, argument, expected_lines, expected_refusal, has_real_part }
import ./order_model { Design }
import ./sheet { Disguise, Item, Level, Part, SerialNumber, Sheet }
import ./spoiling { Mistake, with_mistakes }

fn without_padding(output: Str) -> List<Text> {
  output.lines().map(line => line.words().list().join(" "))
}

test "the report matches a plain model" (drawn: Sheet, first: SerialNumber, second: SerialNumber)
    with scenarios {
  sheet = drawn.for_every_serial()
  prefix = sheet.prefix.letters
  with_tool(() => {
    ran = run_command("- {prefix}{first} {prefix}00{second}", input: sheet.as_csv())
    expect ran.exit_code == 0 and ran.stderr == ""
    expect without_padding(ran.stdout) == expected_lines(sheet, first, second)
  })
}

fn check_under(sheet: Sheet, part: Part, typed: Str, first: Int, second: Int) {
  prefix = sheet.prefix.letters
  ran = run_command("--under '{typed}' - {prefix}{first} {prefix}{second}", input: sheet.as_csv())
  if has_real_part(sheet, first, part) or has_real_part(sheet, second, part) {
    expect ran.exit_code == 0 and ran.stderr == ""
    expect without_padding(ran.stdout) == expected_lines(sheet, first, second, under: part)
  } else {
    expect ran == refused_as_absent(part.number)
  }
}

// In a short list, a part would seldom move into a subassembly, so these have 20 lines more.
test "the report on each subassembly matches a plain model" (
  drawn: [(Sheet, [(Level, Item); 20]); 40],
  disguise: Disguise,
) with scenarios {
  set_time_limit(120s)
  with_tool(() => {
    for (short, more) in drawn {
      long = Sheet { ..short, items: short.items + more }
      for sheet in [short, long] {
        for part in Part.all {
          for (first, second) in [(9, 10), (11, 9)] {
            check_under(sheet.for_every_serial(), part, disguise.apply(part.number), first, second)
          }
        }
      }
    }
  })
}

test "serial numbers are refused just when the model refuses them" (
  sheet: Sheet,
  first: Typed,
  second: Typed,
) with scenarios {
  with_tool(() => {
    arguments = "- {argument(sheet, first)} {argument(sheet, second)}"
    ran = run_command(arguments, input: sheet.as_csv())
    if expected_refusal(sheet, first, second) is some(message) {
      expect ran == refused(2, message)
      expect run_command("--order {arguments}", input: sheet.as_csv()) == ran
      expect run_command("--under SLIP {arguments}", input: sheet.as_csv()) == ran
    } else {
      expect ran.exit_code == 0 and ran.stderr == ""
      expect without_padding(ran.stdout) == expected_lines(sheet, first.number, second.number)
    }
  })
}

test "the first mistake in any list is reported, and nothing is compared" (
  drawn: Sheet,
  position: u8,
  second: Mistake?,
) with scenarios {
  sheet = drawn.for_every_serial()
  prefix = sheet.prefix.letters
  with_tool(() => {
    for first in Mistake.all {
      if first is :unclear_whole and not sheet.has_whole_column { continue }
      spoiled = with_mistakes(sheet, position, first, second)
      for options in ["", "--order ", "--under SLIP "] {
        expect run_command("{options}- {prefix}9 {prefix}11", input: spoiled.csv)
          == refused(1, spoiled.refusal)
      }
    }
  })
}

fn check_order(design: Design) {
  table = run_command("--order - 1 2", input: design.as_csv())
  as_csv = run_command("--order --csv - 1 2", input: design.as_csv())
  rows = design.expected_rows() catch refusal {
    expect table == refused(refusal.exit_code, refusal.message) and as_csv == table
    return
  }

  lines = ["action,part,quantity,net,inside,unit,description"] + rows
  expect as_csv == printed(lines.map(line => line[..]))
  if rows.is_empty() {
    expect table == printed(["There is nothing to order."])
    return
  }

  buys = rows.count(row => row.starts_with("buy"))
  builds = rows.count(row => row.starts_with("build"))
  counts = "{buys} to buy, {builds} to build, {rows.size - buys - builds} included"
  expect table.exit_code == 0 and table.stderr == ""
  expect without_padding(table.stdout)[1..]
    == without_padding(rows.join("\n").replace(",", " ")) + ["", counts]
}

// A scenario is only run a few times, so each run takes several designs.
test "the order matches a plain model" (designs: [Design; 20]) with scenarios {
  with_tool(() => {
    for design in designs { check_order(design) }
  })
}
