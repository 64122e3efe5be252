// Asks the caller's `empty_block` for blocks, in a way that claims can follow.

part of walker

// Asks for an empty block, and ignores one that doesn't hold the cell.
inline fn declared_block<n, E>(
  asked: [Int; n],
  empty_block: fn([Int; n]) -> Block<n>? fails E,
) -> Block<n>? fails E {
  block = try ask(Question { cell: asked }, empty_block)
  note_answer(Answer { asked, block })
  if block.has(asked) { block } else { none }
}

// A cell that `empty_block` is asked about. A claim can read this argument, but not a bare array.
pub data Question<n> { cell: [Int; n] }

// A claim can't name the calls of a parameter, so `empty_block` must only be called through this.
inline fn ask<n, E>(
  question: Question<n>,
  empty_block: fn([Int; n]) -> Block<n>? fails E,
) -> Block<n>? fails E {
  empty_block(question.cell)
}

// A block that `empty_block` gave, and the cell that it was asked about.
pub data Answer<n> { asked: [Int; n], block: Block<n> }

// This does nothing. A claim can't name the calls of a parameter, so it names these instead.
inline fn note_answer<n>(_answer: Answer<n>) {}

// Whether one of the blocks so far holds both this cell and the one that was asked about.
pub spec fn is_declared<n>(cell: [Int; n]) -> Bool {
  any note_answer<n>(answer) returned _ {
    answer.block.has(answer.asked) and answer.block.has(cell)
  }
}

// Whether the function never has a block to give, as in a plain walk. A proof can only call one
// that changes nothing, so this stays out of the claims that have to hold for any function.
pub spec fn knows_no_block<n, E>(empty_block: fn([Int; n]) -> Block<n>? fails E) -> Bool {
  every cell: [Int; n] { empty_block(cell) returns none }
}
