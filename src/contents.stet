// Works out what comes inside a subassembly: the total of each real part beneath its line in one
// unit, at any depth.
import ./build { Usage }
import ./parts_list { PartsList }
import ./quantity { Quantity }

// A unit's usages are in the order of the list, so those beneath a line are together.
fn usages_beneath(list: PartsList, unit: [Usage], holder: Usage) -> [Usage] {
  start = unit.partition_point(usage => usage.line <= holder.line)
  end = unit.partition_point(usage => usage.line < list.ends[holder.line])
  unit[start..end]
}

pub fn has_contents(list: PartsList, unit: [Usage], holder: Usage) -> Bool {
  not usages_beneath(list, unit, holder).is_empty()
}

// How much there is of each part.
pub type Amounts { by_part: Map<Text, Quantity> }

pub fn Amounts.new() -> Amounts { Amounts { by_part: Map() } }

pub fn Amounts.get(self, part: Str) -> Quantity { @by_part.get(part) else Quantity.whole(0) }

pub fn Amounts.equals(self, other: Amounts) -> Bool {
  @by_part.all((part, amount) => amount.equals(other.get(part)))
    and other.by_part.all((part, amount) => @by_part.has(part) or amount.is_zero())
}

fn Amounts.add(edit self, part: Str, amount: Quantity) {
  edit total = @by_part.get_or_insert_by(part, () => Quantity.whole(0))
  total = total.plus(amount)
}

// Adds all that comes inside `count` of the holder's part.
pub fn Amounts.add_contents(
  edit self,
  list: PartsList,
  unit: [Usage],
  holder: Usage,
  count: Quantity,
) {
  // A usage's quantity is for the whole unit, and so for all that the holder's line puts in it.
  share = count.divided_by(holder.quantity)
  for usage in usages_beneath(list, unit, holder) { @add(usage.part, usage.quantity.times(share)) }
}

// The contents of one of the holder's part.
pub fn contents_of(list: PartsList, unit: [Usage], holder: Usage) -> Amounts {
  var contents = Amounts()
  contents.add_contents(list, unit, holder, Quantity.whole(1))
  contents
}
