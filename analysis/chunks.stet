// Sets of statements, by their numbers, as the bits of words. What's behind a leftover is a list of
// chunks, which leaves out the empty blocks. What's been covered has a word for every block.

part proofs/chunks

pub const block_size = 64

// Some of the statements whose numbers are in one block. Bit b stands for block * block_size + b.
pub data Chunk { block: Size, bits: u64 }

pub spec fn has_number(chunks: [Chunk], number: Int) -> Bool {
  any chunk in chunks { has_bit(chunk.bits, number - chunk.block * block_size) }
}

pub spec fn is_covered(covered: [u64], number: Int) -> Bool {
  0 <= number < covered.size * block_size
    and has_bit(covered[number / block_size], number % block_size)
}

// Whether each chunk is for a different one of the first `count` blocks.
pub spec fn are_in_blocks(chunks: [Chunk], count: Int) -> Bool {
  chunks.all_distinct(chunk => chunk.block) and every chunk in chunks { chunk.block < count }
}

pub spec fn is_new(chunks: [Chunk], covered: [u64], number: Int) -> Bool {
  has_number(chunks, number) and not is_covered(covered, number)
}

pub spec fn new_numbers(chunks: [Chunk], covered: [u64]) -> [Int] {
  range_list(0, covered.size * block_size).filter(number => is_new(chunks, covered, number))
}

pub fn count_new(chunks: [Chunk], covered: [u64]) -> Int {
  proved require are_in_blocks(chunks, covered.size)
  claim result == new_numbers(chunks, covered).size

  var count = 0
  for at, chunk in chunks {
    invariant count == new_numbers(chunks[..at], covered).size and count <= at * block_size

    proof chunk_adds_its_ones(chunks, covered, at)
    count += (chunk.bits & ~covered[chunk.block]).count_ones()
  }

  count
}

// Marks these statements as covered, and returns the numbers of the new ones in order.
pub fn cover(edit covered: List<u64>, chunks: [Chunk]) -> List<Int> {
  proved require are_in_blocks(chunks, covered.size)
  claim result == new_numbers(chunks, old covered)
  claim covered.size == old covered.size and every number in 0..covered.size * block_size {
    is_covered(covered, number) == (is_covered(old covered, number) or has_number(chunks, number))
  }

  var numbers = List<Int>()
  for at, chunk in chunks {
    invariant covered.size == old covered.size and every number in 0..covered.size * block_size {
      is_covered(covered, number)
        == (is_covered(old covered, number) or has_number(chunks[..at], number))
    }

    invariant lists_new(numbers, chunks[..at], old covered)

    bits = chunk.bits & ~covered[chunk.block]
    covered[chunk.block] |= bits
    push_numbers(edit numbers, chunk.block * block_size, bits)
  }

  numbers.sort()
  proof sorted_list_is_new_numbers(numbers, chunks, old covered)
  numbers
}

// Adds the number of each bit that's set, where the lowest bit stands for `first`.
fn push_numbers(edit numbers: List<Int>, first: Int, word: u64) {
  proved require 0 <= first <= Int.max_value() - block_size
  proved require numbers.all_distinct(number => number)
  proved require every number in numbers { not has_bit(word, number - first) }
  claim numbers.all_distinct(number => number)
  claim every number: Int {
    numbers.has(number) == ((old numbers).has(number) or has_bit(word, number - first))
  }

  var bits = word
  while bits != 0 {
    // The bits that have been cleared are those whose numbers have been added.
    invariant every number: Int {
      numbers.has(number)
        == ((old numbers).has(number)
          or (has_bit(word, number - first) and not has_bit(bits, number - first)))
    }

    decreases bits

    numbers.push(first + bits.trailing_zeros())
    bits &= bits - 1
  }
}
