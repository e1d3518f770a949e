// Keeps some of the positions in a row, and numbers those from 0.

pub data Sieve {
  is_kept: List<Bool>,
  kept: List<Size>,   // The positions of the stops that are kept.
  ranks: List<Size>,  // How many are kept before each position, including the end.
}

pub fn Sieve.new(take is_kept: List<Bool>) -> Sieve {
  claim result.is_sound() and result.is_kept == old is_kept

  var kept = List<Size>(), ranks: List<Size> = [0]
  for at, is_in in is_kept {
    if is_in { kept.push(at) }
    ranks.push(kept.size)
  }

  Sieve { is_kept, kept, ranks }
}

// Returns the kept positions from `from` up to, but not including, `to`.
pub fn Sieve.kept_between(self, from: Size, to: Size) -> [Size] {
  proved require @is_sound(), from <= to <= @is_kept.size
  claim every at in result { from <= at < to and @is_kept[at] }
  claim every at in from..to { result.has(at) == @is_kept[at] }
  claim every j in 0..result.size {
    every i in 0..j { result[i] < result[j] }
  }

  @kept[@ranks[from]..@ranks[to]]
}

// The claims above are written in terms of this definition.

// Whether `kept` lists the positions that `is_kept` marks, and `ranks` counts those before each
// one.
pub spec fn Sieve.is_sound(self) -> Bool {
  @ranks.size == @is_kept.size + 1
    and @ranks[0] == 0
    and @ranks[@is_kept.size] == @kept.size
    and (every j in 0..@ranks.size {
      every i in 0..j { @ranks[i] <= @ranks[j] }
    })
    and (every rank, at in @kept { at < @is_kept.size and @is_kept[at] and @ranks[at] == rank })
    and every at, is_in in @is_kept {
      @ranks[at + 1] == @ranks[at] + Int(is_in) and (not is_in or @kept.get(@ranks[at]) == at)
    }
}
