// Makes the values that the modules' own tests start from, and describes the changes they find.
import big { Nat }
import ../compare { Change }
import ../export { Export }
import ../parts_list { PartsList }
import ../quantity { Quantity }
import ../units { Usage }
import ./lists

pub fn parse_rows(rows: [Str], header: Str = lists.header) -> Export {
  export.parse(header + rows.join("\n"))
}

// The line number and the message with which this list is refused.
pub fn list_refusal(list: Str) -> Text {
  _ = export.parse(list) catch e { return "{e.line}: {e.problem.message()}" }
  "accepted"
}

pub fn refusal(rows: Str) -> Text { list_refusal(lists.header + rows) }

pub fn unit_of(list: PartsList, serial: u64) -> List<Usage> {
  units.usages(list, Nat.from_u64(serial))
}

pub fn usage(amount: Str, part: Str, place: Str? = none) -> Usage {
  Usage { line: 0, part, place, quantity: Quantity.parse(amount) else panic("it's valid") }
}

// Describes each change as "part kind +to_buy -surplus ~moved".
pub fn summary(changes: [Change]) -> Text {
  changes
    .map(each => "{each.part} {each.kind()} +{each.to_buy} -{each.surplus()} ~{each.moved()}")
    .join(", ")
}
