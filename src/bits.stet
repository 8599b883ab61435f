// What proofs need to know about rows of bits. Nothing here is built.

// Bit 0 is the lowest of the first byte, and any past the last byte is clear.
pub spec fn is_set(bytes: [u8], index: Int) -> Bool {
  opaque

  claim if result { 0 <= index < 8 * bytes.size }

  0 <= index < 8 * bytes.size and has_bit(bytes[index / 8], index % 8)
}

pub proof fn of_byte(bytes: [u8], at: Int) {
  require 0 <= at < bytes.size
  claim every index in 8 * at..8 * at + 8 {
    is_set(bytes, index) == has_bit(bytes[at], index - 8 * at)
  }
}

// After a store of 16 bits at byte `at`.
pub proof fn of_store(before: [u8], after: [u8], at: Int, mask: u16) {
  require 0 <= at, at + 2 <= before.size, after.size == before.size
  require after[at] == u8.wrap(mask), after[at + 1] == u8.wrap(mask >> 8)
  require every k in 0..before.size { k == at or k == at + 1 or after[k] == before[k] }
  claim every index in 0..8 * before.size {
    is_set(after, index)
      == if 8 * at <= index < 8 * at + 16 {
        has_bit(mask, index - 8 * at)
      } else {
        is_set(before, index)
      }
  }

  prove every k in 0..16 { is_set(after, 8 * at + k) == has_bit(mask, k) }
}

// One step of a loop over a word's set bits, which takes the lowest.
pub proof fn take_lowest(word: u64) {
  require word != 0
  claim word.trailing_zeros() < 64 and has_bit(word, word.trailing_zeros())
  claim every k in 0..64 {
    if has_bit(word, k) { k >= word.trailing_zeros() }
  }

  claim every k in 0..64 {
    has_bit(word & (word - 1), k) == (has_bit(word, k) and k != word.trailing_zeros())
  }
}

pub proof fn take_lowest_of_32(word: u32) {
  require word != 0
  claim word.trailing_zeros() < 32 and has_bit(word, word.trailing_zeros())
  claim every k in 0..64 {
    if has_bit(word, k) { word.trailing_zeros() <= k < 32 }
  }

  claim every k in 0..64 {
    has_bit(word & (word - 1), k) == (has_bit(word, k) and k != word.trailing_zeros())
  }
}

// Whether each index is greater than those before it.
pub spec fn rise(indexes: [Int]) -> Bool {
  every j in 0..indexes.size {
    every i in 0..j { indexes[i] < indexes[j] }
  }
}
