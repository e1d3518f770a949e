// Runs a million items at a time, in shapes that would take minutes if any step were quadratic.
import bestspans { Item, choose }
import random

const count = 1_000_000

// A shape takes a second or two at most, so this leaves room for a slow machine.
const time_limit = 30s

fn verify(is_right: Bool, what: Str) {
  if not is_right { panic("wrong: {what}") }
}

fn run_in_time<E>(what: Str, shape: fn() fails E) fails E {
  started = Clock.monotonic()
  shape()
  taken = Clock.monotonic() - started
  verify(taken <= time_limit, "{what} took {taken}")
}

// Half the items are short picks, and each of the others is blocked by all of them.
fn every_pick_blocks_every_loser() {
  half = count / 2
  choice = choose(List.filled_by(count, i => {
    if i < half {
      Item { start: i, end: i + 1, value: 1 }
    } else {
      Item { start: 0, end: half, value: 7 }
    }
  }))

  verify(choice.total == half and choice.rejected.size == half, "the short items win")
  verify(choice.rejected.all(each => each.blockers().size == half), "the blockers")
  verify(choice.rejected.all(each => each.loss == i128(half - 7)), "the losses")
}

fn all_are_required_and_clash() {
  _ = choose(List.filled(count, Item { start: 0, end: 1, value: 1, is_required: true })) catch e {
    verify(e is :required_clash([group]) and group.size == count, "one group has them all")
    return
  }

  panic("the clash wasn't reported")
}

fn all_are_required_and_clash_in_pairs() {
  items = List.filled_by(count, i => {
    Item { start: i / 2, end: i / 2 + 1, value: 1, is_required: true }
  })

  _ = choose(items) catch e {
    :required_clash(groups) = e else panic("the wrong problem was reported")
    verify(groups.size == count / 2 and groups.all(group => group.size == 2), "the pairs are apart")
    return
  }

  panic("the clashes weren't reported")
}

// Half the items are required, and each of the others would jump over all of them.
fn required_items_bar_every_loser() {
  half = count / 2
  choice = choose(List.filled_by(count, i => {
    if i < half {
      Item { start: i, end: i + 1, value: 1, is_required: true }
    } else {
      Item { start: -1, end: half, value: count }
    }
  }))

  verify(choice.total == half and choice.rejected.size == half, "the required items stay")
  verify(choice.rejected.all(each => each.loss is none), "no value would help")
}

fn scattered_items_are_solved_again() {
  var rng = random.new(1)
  var items = List.filled_by(count, _ => {
    start = rng.below(10 * count)
    Item { start, end: start + rng.below(200), value: rng.below(1000) }
  })

  choice = choose(items, gap: 3)
  loser = choice.rejected[choice.rejected.size / 2]
  items[loser.item].is_required = true
  verify(loser.loss == choice.total - choose(items, gap: 3).total, "the loss")
}

fn main() {
  run_in_time("many blockers", every_pick_blocks_every_loser)
  run_in_time("one large clash", all_are_required_and_clash)
  run_in_time("clashing pairs", all_are_required_and_clash_in_pairs)
  run_in_time("barred losers", required_items_bar_every_loser)
  run_in_time("scattered items", scattered_items_are_solved_again)
}
