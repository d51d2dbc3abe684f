// The steps of a trace that a pass has yet to visit, each with a word of bits. A pass takes them
// from the lowest up, and doesn't pay for the long stretches that it never reaches.

pub const word_size = 64

pub type Pending {
  // A step is pending if its word isn't 0.
  pub readonly words: List<u64>,

  // This has a bit for each step, which is set if it's pending. Only `first..end` has any set.
  marks: List<u64>,
  first: Size,
  end: Size,
}
  claim @marks.size == @words.size.ceil_div(word_size) and @end <= @marks.size
  claim every at in 0..@marks.size * word_size {
    has_bit(@marks[at / word_size], at % word_size) == (at < @words.size and @words[at] != 0)
  }

  claim every group, mark in @marks { mark == 0 or @first <= group < @end }

pub spec fn Pending.is_idle(self, size: Int) -> Bool {
  @words.size == size and every word in @words { word == 0 }
}

pub fn Pending.new(size: Size) -> Pending {
  claim result.is_idle(size)

  marks = List.filled(size.ceil_div(word_size), u64(0))
  Pending { words: List.filled(size, u64(0)), marks, first: 0, end: 0 }
}

pub fn Pending.add(edit self, at: Size, bits: u64) {
  proved require at < @words.size and bits != 0
  claim @words == (old @words).with_item_at(at, (old @words)[at] | bits)

  group = at / word_size
  @words[at] |= bits
  @marks[group] |= u64(1) << (at % word_size)
  @first = min(@first, group)
  @end = max(@end, group + 1)
}

// Removes the lowest pending step, and returns it with all the bits that were added to it.
pub fn Pending.take_lowest(edit self) -> (Size, u64)? {
  claim if result is some((at, bits)) {
    at < @words.size
      and @words == (old @words).with_item_at(at, 0)
      and bits == (old @words)[at]
      and bits != 0
      and every lower in 0..at { @words[lower] == 0 }
  } else {
    @words == old @words and @is_idle(@words.size)
  }

  for group in @first..@end {
    mark = @marks[group]
    if mark == 0 { continue }
    at = group * word_size + mark.trailing_zeros()
    @marks[group] = mark & (mark - 1)
    @first = group
    return (at, replace(edit @words[at], 0))
  }

  @first = @marks.size
  @end = 0
  none
}
