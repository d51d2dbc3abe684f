// Why counting and listing a chunk's bits counts and lists its statements.

part of chunks

pub proof fn bits_combine(a: u64, b: u64) {
  claim every bit in 0..64 { has_bit(a | b, bit) == (has_bit(a, bit) or has_bit(b, bit)) }
  claim every bit in 0..64 {
    has_bit(a & ~b, bit) == (has_bit(a, bit) and not has_bit(b, bit))
  }
}

proof fn lowest_bit_is_cleared(word: u64) {
  require word != 0
  claim has_bit(word, word.trailing_zeros()) and word & (word - 1) < word
  claim word.count_ones() == (word & (word - 1)).count_ones() + 1
  claim every bit in 0..64 {
    has_bit(word & (word - 1), bit) == (has_bit(word, bit) and bit != word.trailing_zeros())
  }
}

proof fn ones_count_numbers(word: u64, first: Int, end: Int) {
  require 0 <= first and first + block_size <= end
  claim range_list(0, end).count(number => has_bit(word, number - first)) == word.count_ones()
  decreases word

  if word != 0 {
    rest = word & (word - 1)
    lowest_bit_is_cleared(word)
    ones_count_numbers(rest, first, end)
    count_differs_at(
      range_list(0, end),
      first + word.trailing_zeros(),
      number => has_bit(word, number - first),
      number => has_bit(rest, number - first),
    )
  }
}

proof fn counts_add(
  numbers: [Int],
  whole: fn(Int) -> Bool,
  a: fn(Int) -> Bool,
  b: fn(Int) -> Bool,
) {
  require every number in numbers {
    whole(number) == (a(number) or b(number)) and not (a(number) and b(number))
  }

  claim numbers.count(whole) == numbers.count(a) + numbers.count(b)
}

proof fn chunk_adds_its_ones(chunks: [Chunk], covered: [u64], at: Int) {
  require are_in_blocks(chunks, covered.size) and 0 <= at < chunks.size
  claim new_numbers(chunks[..at + 1], covered).size
    == new_numbers(chunks[..at], covered).size
      + (chunks[at].bits & ~covered[chunks[at].block]).count_ones()

  chunk = chunks[at]
  before = chunks[..at]
  after = chunks[..at + 1]
  word = chunk.bits & ~covered[chunk.block]
  first = chunk.block * block_size
  ones_count_numbers(word, first, covered.size * block_size)
  counts_add(
    range_list(0, covered.size * block_size),
    number => is_new(after, covered, number),
    number => is_new(before, covered, number),
    number => has_bit(word, number - first),
  )
}

// Whether these are the new numbers, once each, in any order.
spec fn lists_new(numbers: [Int], chunks: [Chunk], covered: [u64]) -> Bool {
  numbers.all_distinct(number => number)
    and (every number in numbers { is_new(chunks, covered, number) })
    and every number in 0..covered.size * block_size {
      if is_new(chunks, covered, number) { numbers.has(number) }
    }
}

proof fn sorted_list_is_new_numbers(numbers: [Int], chunks: [Chunk], covered: [u64]) {
  require are_in_blocks(chunks, covered.size) and lists_new(numbers, chunks, covered)
  require every at, number in numbers {
    every before in 0..at { numbers[before] <= number }
  }

  claim numbers == new_numbers(chunks, covered)

  prove every number in numbers { range_list(0, covered.size * block_size)[number] == number }
  prove every number in numbers { new_numbers(chunks, covered).has(number) }

  same_members_sorted(numbers, new_numbers(chunks, covered), (a, b) => a < b)
}
