// Why one pass counts the loads, and why stops that are cut short meet just where it's busy.

part of crowds

// How many of the first `count` stops are taken, and jump past `position`.
spec fn passing(stops: [Stop], is_taken: [Bool], count: Int, position: Int) -> Int {
  require 0 <= count <= stops.size
  claim 0 <= result <= count

  if count == 0 { return 0 }
  passes = takes(is_taken, count - 1) and position < stops[count - 1].next
  passing(stops, is_taken, count - 1, position) + Int(passes)
}

// How many of the first `count` stops are taken, and land on `position`.
spec fn landing(stops: [Stop], is_taken: [Bool], count: Int, position: Int) -> Int {
  require 0 <= count <= stops.size
  claim 0 <= result <= count

  if count == 0 { return 0 }
  lands = takes(is_taken, count - 1) and position == stops[count - 1].next
  landing(stops, is_taken, count - 1, position) + Int(lands)
}

// The load that just the first `count` stops put on a position.
pub spec fn load_among(stops: [Stop], is_taken: [Bool], position: Int, count: Int) -> Int {
  claim result
    == range_list(0, count).count(at => takes(is_taken, at) and covers(stops, at, position))
  claim if count == stops.size { result == load(stops, is_taken, position) }

  if count <= 0 { return 0 }
  is_there = takes(is_taken, count - 1) and covers(stops, count - 1, position)
  load_among(stops, is_taken, position, count - 1) + Int(is_there)
}

// A set that has all of another has at least its load, and more wherever an `extra` stop is.
pub proof fn loads_grow(
  stops: [Stop],
  fewer: [Bool],
  more: [Bool],
  extra: Int,
  position: Int,
  count: Int,
) {
  require every at, is_in in fewer { takes(more, at) or not is_in }

  is_extra = extra < count and takes(more, extra) and not takes(fewer, extra)
  claim load_among(stops, fewer, position, count) + Int(is_extra and covers(stops, extra, position))
    <= load_among(stops, more, position, count)

  if count > 0 { loads_grow(stops, fewer, more, extra, position, count - 1) }
}

proof fn load_is_passing(stops: [Stop], is_taken: [Bool], position: Int, count: Int) {
  require 0 <= position < stops.size, 0 <= count <= stops.size
  claim range_list(0, count).count(at => takes(is_taken, at) and covers(stops, at, position))
    == passing(stops, is_taken, min(count, position + 1), position)

  if count > 0 { load_is_passing(stops, is_taken, position, count - 1) }
}

spec fn are_busy_ends(stops: [Stop], is_taken: [Bool], most: Int, ends: [Size]) -> Bool {
  ends.size == stops.size and every at, end in ends {
    at <= end <= stops[at].next <= stops.size
      and (end == at or load(stops, is_taken, end - 1) > most)
      and every position in end..stops[at].next { load(stops, is_taken, position) <= most }
  }
}

spec fn Sweep.is_for(self, candidates: Sieve, ends: [Size]) -> Bool {
  @position <= ends.size
    and is_rising(@ongoing)
    and (every other in @ongoing { other < @position })
    and every other in 0..@position {
      @ongoing.has(other) == (takes(candidates.is_kept, other) and @position < ends[other])
    }
}

proof fn ends_give_blocking(
  stops: [Stop],
  is_taken: [Bool],
  rooms: Int,
  ends: [Size],
  at: Int,
  blocking: [Size],
) {
  require are_busy_ends(stops, is_taken, rooms - 1, ends), is_taken.size == stops.size
  require 0 <= at < stops.size, is_rising(blocking), every other in blocking { other < ends[at] }
  require every other in 0..ends[at] {
    blocking.has(other) == (is_taken[other] and max(at, other) < min(ends[at], ends[other]))
  }

  claim are_blocking(stops, is_taken, rooms, at, blocking)
}
