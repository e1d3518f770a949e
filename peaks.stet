// A list of numbers that finds the first to reach some height in O(log n) time, and takes as long
// to change one.

// The first level is the numbers, and each other has the higher of each pair in the one before it.
pub type Peaks { levels: List<List<Int>> }
  claim has_levels(@levels) and every k in 1..@levels.size { is_above(@levels[k], @levels[k - 1]) }

pub fn Peaks.new(take numbers: List<Int>) -> Peaks {
  claim result.numbers() == old numbers

  var levels: List<List<Int>> = [numbers]
  while levels[levels.size - 1].size > 1 {
    decreases levels[levels.size - 1].size

    top = levels[levels.size - 1]
    above = List.filled_by((top.size + 1) / 2, pair => higher_of(top, pair))
    levels.push(above)
  }

  Peaks { levels }
}

pub fn Peaks.set(edit self, at: Size, number: Int) {
  proved require at < @numbers().size
  claim @numbers() == (old self).numbers().with_item_at(at, number)

  @levels[0][at] = number
  var place = at
  for k in 1..@levels.size {
    // Only the peak above `place` can be out of date.
    invariant has_levels(@levels)
      and @levels.size == old @levels.size
      and 0 <= place < @levels[k - 1].size
    invariant every j in 1..@levels.size {
      every pair, each in @levels[j] {
        (j == k and pair == place / 2) or is_peak(each, @levels[j - 1], pair)
      }
    }

    place /= 2
    peak = higher_of(@levels[k - 1], place)
    if @levels[k][place] == peak { return }
    @levels[k][place] = peak
  }
}

// Returns where the first number that's at least `least` is, or the list's size if there's none.
pub fn Peaks.first_at_least(self, least: Int) -> Size {
  claim is_first_at_least(@numbers(), least, result)

  var place: Size = 0
  for k, level in reverse @levels {
    invariant if k == @levels.size {
      place == 0
    } else {
      is_first_at_least(@levels[k], least, place)
    }

    place = min(2 * place, level.size)
    if place < level.size and level[place] < least { place += 1 }
  }

  place
}

// The last pair in a level may have just one number.
fn higher_of(level: [Int], pair: Size) -> Int {
  proved require 2 * pair < level.size
  claim is_peak(result, level, pair)

  if 2 * pair + 1 < level.size {
    max(level[2 * pair], level[2 * pair + 1])
  } else {
    level[2 * pair]
  }
}

// The claims above are written in terms of these definitions.

pub spec fn Peaks.numbers(self) -> [Int] { @levels[0] }

pub spec fn is_first_at_least(numbers: [Int], least: Int, place: Int) -> Bool {
  0 <= place <= numbers.size
    and (place == numbers.size or numbers[place] >= least)
    and every earlier in 0..place { numbers[earlier] < least }
}

spec fn has_levels(levels: [List<Int>]) -> Bool {
  levels.size > 0
    and levels[levels.size - 1].size <= 1
    and every k in 1..levels.size { levels[k].size == (levels[k - 1].size + 1) / 2 }
}

spec fn is_above(upper: [Int], lower: [Int]) -> Bool {
  every pair, peak in upper { is_peak(peak, lower, pair) }
}

spec fn is_peak(peak: Int, level: [Int], pair: Int) -> Bool {
  level.get(2 * pair) is some(left) and peak == max(left, level.get(2 * pair + 1) else left)
}
