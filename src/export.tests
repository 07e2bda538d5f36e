import big { Nat }
import ./catalog { PartDetails }
import ./tests/helpers { list_refusal, refusal }
import ./tests/lists { header, marked_header }

test "an export is read, whatever its column order, spacing and line endings" {
  export = parse(
    [
      "\u{feff}Part, Level ,Note,Description,Quantity,Unit,From,To,Phantom",
      "KIT,.1,,,1,ea,GX-010,,Yes",
      ",,,,,,,,",
      "WIRE ,..2,ignored,,1/3,m,,GX-20,",
      `WIRE,.1,,"Wire, 0.4 mm",0.5,M,,,no`,
    ].join("\r\n")
  )

  expect export.list.parents == [none, 0, none]
  expect export.list.lines.map(line => line.is_phantom) == [true, false, false]
  expect export.list.lines.map(line => "{line.quantity} {line.part}").join(", ")
    == "1 KIT, 1/3 WIRE, 0.5 WIRE"
  expect export.list.lines[0].serials == SerialRange { first: Nat.from_u64(10) }
  expect export.list.lines[1].serials == SerialRange { last: Nat.from_u64(20) }
  expect export.catalog.details_of("WIRE")
    == PartDetails { description: "Wire, 0.4 mm", unit_of_measure: "m" }
  expect export.serial_prefix == "GX-"
}

test "other mistakes are refused with their line" {
  expect refusal("1, ,1,,,,") == "2: the part number is blank"
  expect refusal("1,A,,,,,") == "2: the quantity '' isn't written like 4, 0.35, 1/3 or 2 1/2"
  expect refusal("1,A,1,,,,maybe") == "2: phantom is 'maybe', and has to be yes, no or blank"
  expect refusal("1,A,1,m,,,\n1,A,1,mm,,,")
    == "3: A has the unit 'mm' here, and 'm' on an earlier line"
  expect parse(header + "1,A,1,,,,\n1,B,1") fails InvalidLine {
    line: 3,
    problem: :wrong_cell_count,
  }
}

test "a paper grouping can only have a no under whole" {
  expect list_refusal(marked_header + "1,KIT,1,,,,yes,{each("", "no")}") == "accepted"
  expect list_refusal(marked_header + "{each(0, 1)},KIT,1,,,,yes,x")
    == "2: a paper grouping can't be bought whole"
}

test "text that isn't UTF-8 is only reported if it's the first mistake" {
  latin1 = concat(["1,A,", [0xbd], ",,,,\n"])
  no_part = "1,,1,,,,\n"
  expect parse_bytes(concat([header, no_part, latin1])) fails InvalidLine {
    line: 2,
    problem: :no_part,
  }

  expect parse_bytes(concat([header, latin1, no_part])) fails InvalidLine {
    line: 2,
    problem: :not_utf8,
  }

  expect parse_bytes(concat([[0xff, 0xfe], header])) fails InvalidLine {
    line: 1,
    problem: :not_utf8,
  }
}

test "a row with a cell too many is refused" {
  expect refusal("1,A,1,5,,,,") == "2: a row has a different number of cells than the header"
}
