// What one move does to a plan, and why rents put a limit on what any other set is worth.

part of plans

pub spec fn is_after(after: Plan, before: Plan, move: Move) -> Bool {
  at = move.at
  at < before.is_taken.size and at < before.loads.size and match move.kind {
    :add | :drop => {
      after.loads == before.loads
        and after.is_taken == before.is_taken.with_item_at(at, move.kind is :add)
    }
    :free | :fill => {
      change = if move.kind is :fill { 1 } else { -1 }
      after.is_taken == before.is_taken
        and after.loads == before.loads.with_item_at(at, before.loads[at] + change)
    }
  }
}

pub spec fn after(plan: Plan, move: Move) -> Plan {
  require move.at < plan.is_taken.size, move.at < plan.loads.size
  require Int.min_value() < plan.loads[move.at] < Int.max_value()
  claim is_after(result, plan, move)

  at = move.at
  match move.kind {
    :add | :drop => Plan { ..plan, is_taken: plan.is_taken.with_item_at(at, move.kind is :add) }
    :free => Plan { ..plan, loads: plan.loads.with_item_at(at, plan.loads[at] - 1) }
    :fill => Plan { ..plan, loads: plan.loads.with_item_at(at, plan.loads[at] + 1) }
  }
}

pub proof fn load_with(stops: [Stop], is_taken: [Bool], at: Int, is_in: Bool, position: Int) {
  require 0 <= at < stops.size, is_taken.size == stops.size
  claim load(stops, is_taken.with_item_at(at, is_in), position)
    == load(stops, is_taken, position)
      + if covers(stops, at, position) { Int(is_in) - Int(is_taken[at]) } else { 0 }

  changed = is_taken.with_item_at(at, is_in)
  count_differs_at(
    range_list(0, stops.size),
    at,
    k => takes(changed, k) and covers(stops, k, position),
    k => takes(is_taken, k) and covers(stops, k, position),
  )
}

proof fn value_with(stops: [Stop], is_taken: [Bool], at: Int, is_in: Bool) {
  require 0 <= at < stops.size, is_taken.size == stops.size

  changed = is_taken.with_item_at(at, is_in)
  claim value(stops, changed) - value_at(stops, changed, at)
    == value(stops, is_taken) - value_at(stops, is_taken, at)

  sum_differs_at(
    range_list(0, stops.size),
    at,
    k => value_at(stops, changed, k),
    k => value_at(stops, is_taken, k),
  )
}

pub proof fn move_shifts_shortage(venue: Venue, before: Plan, after: Plan, to: Int, move: Move) {
  stops = venue.stops

  require leads_forward(stops), is_open(venue, before, 0, move), is_after(after, before, move)
  require is_short(venue, before, move.head(stops), to)

  claim is_short(venue, after, move.tail(stops), to)
  claim value(stops, after.is_taken) == value(stops, before.is_taken) - given_up(stops, move)

  if move.kind is :add | :drop {
    is_in = move.kind is :add
    value_with(stops, before.is_taken, move.at, is_in)
    prove every at in 0..stops.size {
      load(stops, after.is_taken, at)
        == load(stops, before.is_taken, at)
          + Int(move.tail(stops) <= at)
          - Int(move.head(stops) <= at)
    } by {
      load_with(stops, before.is_taken, move.at, is_in, at)
    }
  }
}

// What the taken stops among the first `count` are worth.
pub spec fn value_among(stops: [Stop], is_taken: [Bool], count: Int) -> Int {
  claim result == range_list(0, count).sum(at => value_at(stops, is_taken, at))
  claim if count == stops.size { result == value(stops, is_taken) }

  if count <= 0 { return 0 }
  value_among(stops, is_taken, count - 1) + value_at(stops, is_taken, count - 1)
}

pub proof fn value_is_bounded(stops: [Stop], is_taken: [Bool]) {
  claim -stops.size * (1 << 63) <= value(stops, is_taken) <= stops.size * (1 << 63)

  sum_bounds(range_list(0, stops.size), at => value_at(stops, is_taken, at), -(1 << 63), 1 << 63)
}

// The rent for one room at one position.
spec fn price(rents: [Int], position: Int) -> Int {
  (rents.get(position + 1) else 0) - (rents.get(position) else 0)
}

proof fn price_is_for_full_rooms(venue: Venue, plan: Plan, rents: [Int], first: Size, at: Size) {
  require is_whole(venue, plan), is_priced(venue, plan, rents, first), at < venue.stops.size
  claim price(rents, at) >= 0 and (price(rents, at) == 0 or plan.loads[at] == venue.rooms)

  prove cost_at(venue.stops, rents, Move { kind: :free, at }) >= 0
  prove plan.loads[at] == venue.rooms or cost_at(venue.stops, rents, Move { kind: :fill, at }) >= 0
}

pub proof fn rents_rise(venue: Venue, plan: Plan, rents: [Int], first: Size, from: Size, to: Size) {
  require is_whole(venue, plan),
    is_priced(venue, plan, rents, first),
    from <= to <= venue.stops.size
  decreases to
  claim rents[from] <= rents[to]

  if from == to { return }
  price_is_for_full_rooms(venue, plan, rents, first, to - 1)
  rents_rise(venue, plan, rents, first, from, to - 1)
}

// What the stop at `at` pays for one position.
spec fn paid(stops: [Stop], is_taken: [Bool], rents: [Int], at: Int, position: Int) -> Int {
  if takes(is_taken, at) and covers(stops, at, position) { price(rents, position) } else { 0 }
}

spec fn paid_by(stops: [Stop], is_taken: [Bool], rents: [Int], at: Int) -> Int {
  if not takes(is_taken, at) or at >= stops.size { return 0 }
  (rents.get(stops[at].next) else 0) - (rents.get(at) else 0)
}

spec fn paid_for(stops: [Stop], is_taken: [Bool], rents: [Int], position: Int) -> Int {
  load(stops, is_taken, position) * price(rents, position)
}

proof fn stop_pays(stops: [Stop], is_taken: [Bool], rents: [Int], at: Int, count: Int) {
  require leads_forward(stops), rents.size == stops.size + 1
  require 0 <= at < stops.size, 0 <= count <= stops.size
  claim range_list(0, count).sum(position => paid(stops, is_taken, rents, at, position))
    == if takes(is_taken, at) {
      rents[min(count, stops[at].next)] - rents[min(count, at)]
    } else {
      0
    }

  if count > 0 { stop_pays(stops, is_taken, rents, at, count - 1) }
}

proof fn position_earns(stops: [Stop], is_taken: [Bool], rents: [Int], position: Int, count: Int) {
  require count >= 0
  claim range_list(0, count).sum(at => paid(stops, is_taken, rents, at, position))
    == range_list(0, count).count(at => takes(is_taken, at) and covers(stops, at, position))
      * price(rents, position)

  if count > 0 { position_earns(stops, is_taken, rents, position, count - 1) }
}

spec fn all_paid(stops: [Stop], is_taken: [Bool], rents: [Int]) -> Int {
  range_list(0, stops.size).sum(at => paid_by(stops, is_taken, rents, at))
}

// What the stops pay is what the positions earn.
proof fn rents_balance(stops: [Stop], is_taken: [Bool], rents: [Int]) {
  require leads_forward(stops), rents.size == stops.size + 1

  all = range_list(0, stops.size)
  claim all_paid(stops, is_taken, rents)
    == all.sum(position => paid_for(stops, is_taken, rents, position))

  prove every at in all {
    paid_by(stops, is_taken, rents, at)
      == all.sum(position => paid(stops, is_taken, rents, at, position))
  } by {
    stop_pays(stops, is_taken, rents, at, stops.size)
  }

  prove every position in all {
    paid_for(stops, is_taken, rents, position)
      == all.sum(at => paid(stops, is_taken, rents, at, position))
  } by {
    position_earns(stops, is_taken, rents, position, stops.size)
  }

  sum_by_rows_or_columns(
    all,
    all,
    (at, position) => paid(stops, is_taken, rents, at, position),
    at => paid_by(stops, is_taken, rents, at),
    position => paid_for(stops, is_taken, rents, position),
  )
}

// Rent is only charged where the plan fills every room, so no set that fits pays more.
proof fn plan_pays_most(venue: Venue, plan: Plan, rents: [Int], first: Size, other: [Bool]) {
  stops = venue.stops

  require leads_forward(stops), is_whole(venue, plan), is_priced(venue, plan, rents, first)
  require is_feasible(stops, venue.rooms, other)

  claim all_paid(stops, other, rents) <= all_paid(stops, plan.is_taken, rents)

  rents_balance(stops, other, rents)
  rents_balance(stops, plan.is_taken, rents)
  prove every at in 0..stops.size {
    paid_for(stops, other, rents, at) <= paid_for(stops, plan.is_taken, rents, at)
  } by {
    price_is_for_full_rooms(venue, plan, rents, first, at)
  }
}

spec fn profit(stops: [Stop], is_taken: [Bool], rents: [Int], at: Int) -> Int {
  value_at(stops, is_taken, at) - paid_by(stops, is_taken, rents, at)
}

proof fn plan_profits_most(
  venue: Venue,
  plan: Plan,
  rents: [Int],
  first: Size,
  other: [Bool],
  at: Size,
) {
  stops = venue.stops

  require is_whole(venue, plan),
    is_priced(venue, plan, rents, first),
    is_feasible(stops, venue.rooms, other)
  require at < stops.size, at >= first or other[at] == plan.is_taken[at]

  claim profit(stops, other, rents, at) <= profit(stops, plan.is_taken, rents, at)

  if other[at] != plan.is_taken[at] {
    move = Move { kind: if other[at] { :add } else { :drop }, at }
    prove is_open(venue, plan, first, move)
    prove cost_at(stops, rents, move) >= 0
  }
}

proof fn profits_add_up(stops: [Stop], ours: [Bool], theirs: [Bool], rents: [Int], wanted: Int) {
  require 0 <= wanted < stops.size
  require every at in 0..stops.size {
    at == wanted or profit(stops, theirs, rents, at) <= profit(stops, ours, rents, at)
  }

  claim value(stops, theirs) - all_paid(stops, theirs, rents) - profit(stops, theirs, rents, wanted)
    <= value(stops, ours) - all_paid(stops, ours, rents) - profit(stops, ours, rents, wanted)

  all = range_list(0, stops.size)
  sum_without(all, wanted, at => profit(stops, theirs, rents, at))
  sum_without(all, wanted, at => profit(stops, ours, rents, at))
  sum_le(
    all.without(wanted),
    at => profit(stops, theirs, rents, at),
    at => profit(stops, ours, rents, at),
  )
  prove all.sum(at => profit(stops, ours, rents, at))
    == value(stops, ours) - all_paid(stops, ours, rents)
  prove all.sum(at => profit(stops, theirs, rents, at))
    == value(stops, theirs) - all_paid(stops, theirs, rents)
}

// Another set pays no more rent than the plan, and none of its stops makes more of a profit. So if
// it has stop `wanted`, it falls short by at least what adding that stop costs.
pub proof fn rents_limit_value(
  venue: Venue,
  plan: Plan,
  rents: [Int],
  first: Size,
  wanted: Size,
  other: [Bool],
) {
  stops = venue.stops

  require leads_forward(stops), is_whole(venue, plan), is_priced(venue, plan, rents, first)
  require wanted < stops.size,
    not plan.is_taken[wanted],
    is_way_to_add(venue, plan, wanted, first, other)

  claim value(stops, other)
    <= value(stops, plan.is_taken) - cost_at(stops, rents, Move { kind: :add, at: wanted })

  plan_pays_most(venue, plan, rents, first, other)
  prove every at in 0..stops.size {
    at == wanted or profit(stops, other, rents, at) <= profit(stops, plan.is_taken, rents, at)
  } by {
    if at != wanted { plan_profits_most(venue, plan, rents, first, other, at) }
  }

  profits_add_up(stops, plan.is_taken, other, rents, wanted)
}

pub proof fn priced_plan_is_best(venue: Venue, plan: Plan, rents: [Int]) {
  stops = venue.stops

  require leads_forward(stops), is_whole(venue, plan), is_priced(venue, plan, rents, 0)

  claim is_most(stops, venue.rooms, value(stops, plan.is_taken))

  prove every other: Rival {
    if is_feasible(stops, venue.rooms, other.is_taken) {
      value(stops, other.is_taken) <= value(stops, plan.is_taken)
    }
  } by {
    plan_pays_most(venue, plan, rents, 0, other.is_taken)
    prove every at in 0..stops.size {
      profit(stops, other.is_taken, rents, at) <= profit(stops, plan.is_taken, rents, at)
    } by {
      plan_profits_most(venue, plan, rents, 0, other.is_taken, at)
    }

    if stops.size > 0 {
      profits_add_up(stops, plan.is_taken, other.is_taken, rents, 0)
    }
  }
}
