// Adds up the usages of two units side by side.
import ./fractions { Fraction, is_equal, sum, zero }
import ./quantity { Quantity }
import ./units { Place, Usage }

pub spec fn exact_total(usages: [Usage]) -> Fraction {
  claim result.top >= 0 and result.bottom > 0
  claim (result.top > 0) == any usage in usages { usage.quantity.value().top > 0 }

  last = usages.last() else return zero()
  sum(exact_total(usages[..usages.size - 1]), last.quantity.value())
}

pub spec fn total_in(usages: [Usage], place: Place) -> Fraction {
  exact_total(usages.filter(usage => usage.place == place))
}

pub fn total(usages: [Usage]) -> Quantity {
  claim is_equal(result.value(), exact_total(usages))

  var so_far = Quantity.whole(0)
  for at, usage in usages {
    invariant is_equal(so_far.value(), exact_total(usages[..at]))

    so_far = so_far.plus(usage.quantity)
  }

  so_far
}

// The usages that have one key, in each unit.
pub data Group<K> { key: K, before: List<Usage>, after: List<Usage> }

// Returns a group for each key that either unit has, in the order that they first appear.
pub inline fn side_by_side<K: Key + Copy + Owned>(
  before: [Usage],
  after: [Usage],
  key_of: fn(Usage) -> K,
) -> List<Group<K>> {
  claim every group in result {
    identical(group.before, before.filter(usage => key_of(usage) == group.key))
      and identical(group.after, after.filter(usage => key_of(usage) == group.key))
  }

  claim every usage in before + after {
    any group in result { group.key == key_of(usage) }
  }

  claim every group in result {
    any usage in before + after { key_of(usage) == group.key }
  }

  claim result.all_distinct(group => group.key)

  before_groups = before.group_by(key_of)
  after_groups = after.group_by(key_of)
  keys = Set.of(before_groups.keys() + after_groups.keys()).keys()
  keys.map(key => Group {
    key,
    before: before_groups.get(key) else [],
    after: after_groups.get(key) else [],
  })
}
