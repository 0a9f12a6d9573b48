// Rows of bits. Bit i of a row is bit i mod 64 of its word i div 64.

// No bit outside the row is set.
pub spec fn is_set(row: [u64], at: Int) -> Bool {
  0 <= at < 64 * row.size and has_bit(row[at / 64], at % 64)
}

pub fn cleared(bit_count: Int) -> List<u64> { List.filled(word_count(bit_count), u64(0)) }
pub inline fn word_count(bit_count: Int) -> Int { (bit_count + 63) >> 6 }

pub inline fn has(row: [u64], at: Int) -> Bool {
  claim result == is_set(row, at)

  (row[at >> 6] >> (at & 63)) & 1 == 1
}

pub inline fn flip(edit row: [u64], at: Int) { row[at >> 6] ^= u64(1) << (at & 63) }

// Returns a word that has the bits from `start` up to `end`, which may lie outside it.
pub inline fn span(start: Int, end: Int) -> u64 {
  claim every i in 0..64 { has_bit(result, i) == (start <= i < end) }

  low_bits(end) & ~low_bits(start)
}

inline fn low_bits(count: Int) -> u64 {
  claim every i in 0..64 { has_bit(result, i) == (i < count) } by bits

  if count >= 64 { u64.max_value() } else if count <= 0 { 0 } else { (u64(1) << count) - 1 }
}

// Returns the 64 bits that start anywhere. Those outside the row are clear.
pub inline fn window(row: [u64], at: Int) -> u64 {
  claim every i in 0..64 { has_bit(result, i) == is_set(row, at + i) }

  across(row.get(at >> 6) else 0, row.get((at >> 6) + 1) else 0, at & 63)
}

// Returns the word that starts partway through one, and ends in the next.
pub inline fn across(low: u64, high: u64, shift: Int) -> u64 {
  require 0 <= shift < 64

  // Each bit moves by exactly `shift`, and none is lost or made up.
  claim every i in 0..64 {
    has_bit(result, i) == (has_bit(low, i + shift) or has_bit(high, i + shift - 64))
  } by bits

  (low >> shift) | ((high <<% 1) <<% (63 - shift))
}

pub fn fill(edit row: [u64], start: Int, end: Int) {
  claim row.size == (old row).size
  claim every at in 0..64 * row.size {
    is_set(row, at) == (is_set(old row, at) or start <= at < end)
  }

  for index in start >> 6..word_count(end) {
    invariant every at in 0..64 * row.size {
      is_set(row, at) == (is_set(old row, at) or start <= at < min(end, 64 * index))
    }

    row[index] |= span(start - 64 * index, end - 64 * index)
  }
}

// Returns the first bit from `start` on that's set, or else the row's end.
pub fn next_set(row: [u64], start: Int) -> Int {
  claim every at in start..result { not is_set(row, at) }
  claim result == 64 * row.size or (start <= result and is_set(row, result))

  next_unlike(row, start, 0)
}

// Returns the first bit from `start` on that's clear, or else the row's end.
pub fn next_clear(row: [u64], start: Int) -> Int {
  claim every at in max(start, 0)..result { is_set(row, at) }
  claim result == 64 * row.size or (start <= result < 64 * row.size and not is_set(row, result))

  next_unlike(row, start, u64.max_value())
}

inline fn next_unlike(row: [u64], start: Int, usual: u64) -> Int {
  claim every at in start..result { is_set(row, at) == has_bit(usual, at % 64) }
  claim result == 64 * row.size
    or (max(start, 0) <= result < 64 * row.size
      and is_set(row, result) != has_bit(usual, result % 64))

  var wanted = u64.max_value() <<% (start & 63)
  for index in start >> 6..row.size {
    invariant every i in 0..64 { has_bit(wanted, i) == (64 * index + i >= start) }
    invariant every at in start..64 * index { is_set(row, at) == has_bit(usual, at % 64) }

    found = (row[index] ^ usual) & wanted
    if found != 0 { return 64 * index + found.trailing_zeros() }
    wanted = u64.max_value()
  }

  64 * row.size
}

// Returns the last bit before `end` that's set, or else -1.
pub fn last_set(row: [u64], end: Int) -> Int {
  claim every at in result + 1..end { not is_set(row, at) }
  claim result == -1 or (result < end and is_set(row, result))

  for index in reverse 0..word_count(end) {
    found = row[index] & low_bits(end - 64 * index)
    if found != 0 { return 64 * index + highest_bit(found) }
  }

  -1
}

// Clears a word's first set bit, and returns which that was.
pub inline fn take_lowest(edit word: u64) -> Int {
  require word != 0
  claim has_bit(old word, result) by bits
  claim every i in 0..64 { has_bit(word, i) == (has_bit(old word, i) and i != result) } by bits

  lowest = word.trailing_zeros()
  word &= word - 1
  lowest
}

inline fn highest_bit(word: u64) -> Int {
  claim word == 0 or has_bit(word, result) by bits
  claim every i in 0..64 { i <= result or not has_bit(word, i) } by bits

  word.bit_width() - 1
}

// Calls visit with the start and end of each unbroken run of set bits.
pub inline fn each_run(row: [u64], visit: fn(Int, Int)) {
  var start = next_set(row, 0)
  while start < 64 * row.size {
    end = next_clear(row, start)
    visit(start, end)
    start = next_set(row, end)
  }
}
