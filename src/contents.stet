// Works out what comes inside a subassembly: the total of each real part beneath its line in one
// unit, at any depth. A holder is the usage whose contents are wanted.
part proofs/contents

import ./fractions { Fraction, agree, product, quotient, sum, zero }
import ./parts_list { PartsList }
import ./quantity { Quantity }
import ./tally { exact_total }
import ./units { Usage, is_beneath, is_unit, of_part }

pub spec fn beneath(list: PartsList, unit: [Usage], holder: Usage) -> [Usage] {
  unit.filter(usage => is_beneath(list, usage.line, holder.line))
}

// How much of a part is in one of the holder's part.
pub spec fn content(list: PartsList, unit: [Usage], holder: Usage, part: Str) -> Fraction {
  claim result.top >= 0
  claim if holder.quantity.value().top > 0 { result.bottom > 0 }

  quotient(exact_total(of_part(beneath(list, unit, holder), part)), holder.quantity.value())
}

// A unit's usages are in the order of the list, so those beneath a line are together.
fn usages_beneath(list: PartsList, unit: [Usage], holder: Usage) -> [Usage] {
  proved require is_unit(list, unit), unit.has(holder)
  claim identical(result, beneath(list, unit, holder))

  start = unit.partition_point(usage => usage.line <= holder.line)
  end = unit.partition_point(usage => usage.line < list.ends[holder.line])
  prove every at, usage in unit {
    is_beneath(list, usage.line, holder.line) == (start <= at < end)
  }

  unit[start..end]
}

pub fn has_contents(list: PartsList, unit: [Usage], holder: Usage) -> Bool {
  proved require is_unit(list, unit), unit.has(holder)
  claim result == (beneath(list, unit, holder).size > 0)

  not usages_beneath(list, unit, holder).is_empty()
}

// How much there is of each part.
pub type Amounts { by_part: Map<Text, Quantity> }

pub fn Amounts.new() -> Amounts { Amounts { by_part: Map() } }

pub spec fn Amounts.value(self, part: Str) -> Fraction {
  claim result.top >= 0 and result.bottom > 0

  if @by_part.get(part) is some(amount) { amount.value() } else { zero() }
}

pub fn Amounts.get(self, part: Str) -> Quantity {
  claim result.value() == @value(part)

  @by_part.get(part) else Quantity.whole(0)
}

pub fn Amounts.equals(self, other: Amounts) -> Bool {
  claim result == every part: Text { agree(@value(part), other.value(part)) }

  @by_part.all((part, amount) => amount.equals(other.get(part)))
    and other.by_part.all((part, amount) => @by_part.has(part) or amount.is_zero())
}

fn Amounts.add(edit self, part: Str, amount: Quantity) {
  claim agree(@value(part), sum((old self).value(part), amount.value()))
  claim every other: Text { other == part or @value(other) == (old self).value(other) }

  edit total = @by_part.get_or_insert_by(part, () => Quantity.whole(0))
  total = total.plus(amount)
}

spec fn has_share(
  now: Amounts,
  start: Amounts,
  usages: [Usage],
  share: Quantity,
  part: Str,
) -> Bool {
  agree(
    now.value(part),
    sum(start.value(part), product(exact_total(of_part(usages, part)), share.value())),
  )
}

fn Amounts.add_share(edit self, usages: [Usage], share: Quantity) {
  claim every part: Text { has_share(self, old self, usages, share, part) }

  spec start = self
  for at, usage in usages {
    invariant every part: Text { has_share(self, start, usages[..at], share, part) }

    spec so_far = @value(usage.part)
    amount = usage.quantity.times(share)
    @add(usage.part, amount)
    proof shares_add_up(
      start.value(usage.part),
      share.value(),
      exact_total(of_part(usages[..at], usage.part)),
      usage.quantity.value(),
      so_far,
      amount.value(),
      @value(usage.part),
    )
  }
}

// Adds all that comes inside `count` of the holder's part.
pub fn Amounts.add_contents(
  edit self,
  list: PartsList,
  unit: [Usage],
  holder: Usage,
  count: Quantity,
) {
  proved require is_unit(list, unit), unit.has(holder)
  claim every part: Text {
    agree(
      @value(part),
      sum((old self).value(part), product(count.value(), content(list, unit, holder, part))),
    )
  }

  // A usage's quantity is for the whole unit, and so for all that the holder's line puts in it.
  share = count.divided_by(holder.quantity)
  @add_share(usages_beneath(list, unit, holder), share)
  prove every part: Text {
    agree(
      @value(part),
      sum((old self).value(part), product(count.value(), content(list, unit, holder, part))),
    )
  } by {
    share_is_for_count(
      (old self).value(part),
      share.value(),
      exact_total(of_part(beneath(list, unit, holder), part)),
      count.value(),
      holder.quantity.value(),
      @value(part),
    )
  }
}

// The contents of one of the holder's part.
pub fn contents_of(list: PartsList, unit: [Usage], holder: Usage) -> Amounts {
  proved require is_unit(list, unit), unit.has(holder)
  claim every part: Text { agree(result.value(part), content(list, unit, holder, part)) }

  var contents = Amounts()
  contents.add_contents(list, unit, holder, Quantity.whole(1))
  contents
}
