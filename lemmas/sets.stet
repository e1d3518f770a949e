// What the proofs for one room and for several both need to say about sets of items.

part of bestspans

internal spec fn is_best(items: [Item], gap: Int, rooms: Int, picks: [Size], total: Int) -> Bool {
  is_allowed_in(items, gap, picks, rooms)
    and is_in_time_order(items, picks)
    and total == worth(items, picks)
    and is_unbeaten_in(items, gap, total, rooms)
    and wins_ties_in(items, gap, picks, rooms)
}

internal spec fn are_explained(
  items: [Item],
  gap: Int,
  rooms: Int,
  picks: [Size],
  total: Int,
  rejected: [Rejection],
) -> Bool {
  are_the_rest(items, picks, rejected) and every each in rejected {
    are_blockers_in(items, gap, picks, each.item, each.blockers(), rooms)
      and is_loss_in(items, gap, total, each.item, each.loss, rooms)
  }
}

// Whether just the stops of the items in `set` are taken.
spec fn is_marked(order: [Size], set: [Int], is_taken: [Bool]) -> Bool {
  is_taken.size == order.size and every at, index in order { is_taken[at] == set.has(index) }
}

// The positions in `order` of a set's items.
spec fn route_of(order: [Size], set: [Int]) -> [Int] {
  claim every at in result { 0 <= at < order.size and set.has(order[at]) }
  claim every at, index in order {
    if set.has(index) { result.has(at) }
  }

  claim every j in 0..result.size {
    every i in 0..j { result[i] < result[j] }
  }

  range_list(0, order.size).filter(at => order.get(at) is some(index) and set.has(index))
}

spec fn has_no_repeats(set: [Int]) -> Bool {
  every j in 0..set.size {
    every i in 0..j { set[i] != set[j] }
  }
}

proof fn same_members(a: [Int], b: [Int]) {
  require has_no_repeats(a), has_no_repeats(b), every x in a { b.has(x) }, every x in b { a.has(x) }
  claim is_permutation(a, b)

  prove every x in a + b { a.count_of(x) == b.count_of(x) }
}
