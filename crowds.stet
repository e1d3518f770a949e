// Finds the stops that are in a crowd: one more than there are rooms, all clashing with one
// another.
//
// A stop covers the positions from its own up to its `next`, and stops all clash with one another
// just if they cover some position together. So crowds are found by counting, and never listed.

part lemmas/crowds

import ./clashes
import ./rows { Stop, leads_forward, required }
import ./sieves { Sieve }
import ./timeline { Item }

// Returns how many of the taken stops cover each position.
pub fn loads(stops: [Stop], is_taken: [Bool]) -> List<Int> {
  proved require leads_forward(stops), is_taken.size == stops.size
  claim result.size == stops.size
  claim every at, covering in result { covering == load(stops, is_taken, at) }

  var found = List<Int>(), ending = List.filled(stops.size + 1, 0), covering = 0
  for at, stop in stops {
    invariant covering == passing(stops, is_taken, at, at)
    invariant every k, each in ending { each == landing(stops, is_taken, at, k) }

    proof load_is_passing(stops, is_taken, at, stops.size)
    if is_taken[at] {
      covering += 1
      ending[stop.next] += 1
    }

    found.push(covering)
    covering -= ending[at + 1]
  }

  found
}

// Returns an item to stand in for each stop. They're cut short, so that two required ones clash
// just if their stops share a crowd of required stops.
pub fn cut_to_crowds(stops: [Stop], rooms: Int) -> List<Item> {
  proved require leads_forward(stops)
  claim timeline.is_sound(result, 0) and are_cut_to_crowds(stops, rooms, result)

  is_required = rows.mark_required(stops)
  ends = busy_ends(stops, is_required, rooms)

  List.filled_by(stops.size, at => {
    is_crowded = is_required[at] and at < ends[at]
    Item { start: at, end: ends[at], value: 0, is_required: is_crowded }
  })
}

// Returns whether each stop is required, or would fit if it were added to those that are.
pub fn fit_with_required(stops: [Stop], rooms: Int) -> List<Bool> {
  proved require leads_forward(stops), rooms >= 1
  claim are_fitting(stops, rooms, result)

  is_required = rows.mark_required(stops)
  ends = busy_ends(stops, is_required, rooms - 1)
  List.filled_by(stops.size, at => is_required[at] or ends[at] == at)
}

// Returns, for each stop that isn't taken, the taken ones that it would be in a crowd with.
pub fn blockers(stops: [Stop], is_taken: [Bool], rooms: Int) -> List<List<Size>> {
  proved require leads_forward(stops), is_taken.size == stops.size, rooms >= 1
  claim result.size == stops.size
  claim every at, blocking in result {
    is_taken[at] or are_blocking(stops, is_taken, rooms, at, blocking)
  }

  // Each stop is cut off after the last of its positions where every room is in use. A loser is
  // then blocked by just the taken stops that it still overlaps.
  ends = busy_ends(stops, is_taken, rooms - 1)
  candidates = Sieve(List.filled_by(stops.size, at => is_taken[at] and at < ends[at]))
  var found = List<List<Size>>(), sweep = Sweep { position: 0, ongoing: [] }
  for at, end in ends {
    invariant found.size == at and sweep.position <= at and sweep.is_for(candidates, ends)

    is_blocked = not is_taken[at] and at < end
    if not is_blocked {
      found.push([])
      continue
    }

    sweep.move_to(at, candidates, ends)
    began_before = sweep.ongoing
    begin_during = candidates.kept_between(at, end)
    found.push(began_before + begin_during)
    proof ends_give_blocking(stops, is_taken, rooms, ends, at, found[at])
  }

  found
}

// `ongoing` has the candidates that began before `position` and haven't ended by then, in order.
type Sweep { position: Size, ongoing: List<Size> }

// Each candidate that this looks at is either dropped for good or blocks the stop at `position`, so
// all the moves take time in proportion to the stops and their blockers.
fn Sweep.move_to(edit self, position: Size, candidates: Sieve, ends: [Size]) {
  proved require candidates.is_sound(), candidates.is_kept.size == ends.size
  proved require @is_for(candidates, ends), @position <= position <= ends.size
  claim @position == position and @is_for(candidates, ends)

  @ongoing.extend(candidates.kept_between(@position, position))
  @ongoing.retain(other => position < ends[other])
  @position = position
}

// A position is busy if more than `most` of the taken stops cover it. Returns where each stop would
// end if it were cut off after its last busy position. One that has none ends where it starts.
fn busy_ends(stops: [Stop], is_taken: [Bool], most: Int) -> List<Size> {
  proved require leads_forward(stops), is_taken.size == stops.size
  claim are_busy_ends(stops, is_taken, most, result)

  var quiet_since: List<Size> = [0]
  for at, covering in loads(stops, is_taken) {
    invariant every k, since in quiet_since {
      since <= k
        and (since == 0 or load(stops, is_taken, since - 1) > most)
        and every position in since..k { load(stops, is_taken, position) <= most }
    }

    quiet_since.push(if covering > most { at + 1 } else { quiet_since[at] })
  }

  List<Size>.filled_by(stops.size, at => max(at, quiet_since[stops[at].next]))
}

// The claims above are written in terms of these definitions.

pub spec fn covers(stops: [Stop], at: Int, position: Int) -> Bool {
  0 <= at < stops.size and at <= position < stops[at].next
}

pub spec fn takes(is_taken: [Bool], at: Int) -> Bool { 0 <= at < is_taken.size and is_taken[at] }

pub spec fn load(stops: [Stop], is_taken: [Bool], position: Int) -> Int {
  opaque

  claim 0 <= result <= stops.size

  range_list(0, stops.size).count(at => takes(is_taken, at) and covers(stops, at, position))
}

// Whether stops `a` and `b` both cover a position that more than `most` of the taken stops do.
pub spec fn meet_where_busy(stops: [Stop], is_taken: [Bool], most: Int, a: Int, b: Int) -> Bool {
  opaque
  any position in 0..stops.size {
    covers(stops, a, position)
      and covers(stops, b, position)
      and load(stops, is_taken, position) > most
  }
}

pub spec fn are_blocking(
  stops: [Stop],
  is_taken: [Bool],
  rooms: Int,
  at: Int,
  blocking: [Size],
) -> Bool {
  opaque
  is_rising(blocking)
    and (every other in blocking { other < stops.size })
    and every other in 0..stops.size {
      blocking.has(other)
        == (takes(is_taken, other) and meet_where_busy(stops, is_taken, rooms - 1, at, other))
    }
}

pub spec fn is_rising(positions: [Int]) -> Bool {
  every j in 0..positions.size {
    every i in 0..j { positions[i] < positions[j] }
  }
}

pub spec fn are_fitting(stops: [Stop], rooms: Int, do_fit: [Bool]) -> Bool {
  do_fit.size == stops.size and every at, stop in stops {
    do_fit[at]
      == (stop.freedom is :required
        or every position in at..stop.next { load(stops, required(stops), position) < rooms })
  }
}

pub spec fn are_cut_to_crowds(stops: [Stop], rooms: Int, stand_ins: [Item]) -> Bool {
  is_required = required(stops)
  stand_ins.size == stops.size
    and (every at, each in stand_ins { each.start == at })
    and every a in 0..stops.size {
      every b in 0..stops.size {
        clashes.required_clash(stand_ins, 0, a, b, 1)
          == (a != b
            and is_required[a]
            and is_required[b]
            and meet_where_busy(stops, is_required, rooms, a, b))
      }
    }
}
