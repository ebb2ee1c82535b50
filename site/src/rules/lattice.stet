// The wood has pores, in rows that are staggered like a honeycomb, and threads run from pore to
// pore. No two strands can cross between pores, so wherever threads meet they share a pore.
import json { Json }

pub const columns = 15
pub const rows = 9
pub const pore_count = columns * rows

// Pores are numbered along each row, from the top left.
pub type Pore = Int where 0 <= it < pore_count

// A strand joins two neighboring pores. Its ends are kept in order, so that it's the same value
// whichever way it was drawn.
pub data Strand { low: Pore, high: Pore } where low < high and steps_between(low, high) == 1
pub Strand is Json

pub fn pore_at(column: Int, row: Int) -> Pore? {
  if 0 <= column < columns and 0 <= row < rows { row * columns + column } else { none }
}

pub fn row_of(pore: Pore) -> Int { pore / columns }

pub fn column_of(pore: Pore) -> Int { pore % columns }

// How far along the log a pore is, in half steps. The odd rows are set half a step further on.
pub fn half_steps_along(pore: Pore) -> Int { 2 * column_of(pore) + row_of(pore) % 2 }

// The fewest strands that could join two pores.
pub fn steps_between(a: Pore, b: Pore) -> Int {
  across = (row_of(a) - row_of(b)).abs()
  along = (half_steps_along(a) - half_steps_along(b)).abs()
  across + max(along - across, 0) / 2
}

pub fn neighbors(pore: Pore) -> List<Pore> {
  var found = List<Pore>()
  for row in row_of(pore) - 1..=row_of(pore) + 1 {
    for column in column_of(pore) - 1..=column_of(pore) + 1 {
      other = pore_at(column, row) else continue
      if steps_between(pore, other) == 1 { found.push(other) }
    }
  }

  found
}

// This is none unless the pores are neighbors.
pub fn strand_between(a: Pore, b: Pore) -> Strand? {
  (low, high) = if a < b { (a, b) } else { (b, a) }
  if low < high and steps_between(low, high) == 1 { Strand { low, high } } else { none }
}

// This is for pores that are known to be neighbors.
pub fn joining(a: Pore, b: Pore) -> Strand {
  strand_between(a, b) else panic("a strand only joins neighbors")
}

pub fn strands_along(pores: [Pore]) -> List<Strand> {
  claim result.size == max(pores.size - 1, 0)
  claim every i, strand in result {
    strand.low == min(pores[i], pores[i + 1]) and strand.high == max(pores[i], pores[i + 1])
  }

  var strands = List<Strand>()
  for i in 1..pores.size { strands.push(joining(pores[i - 1], pores[i])) }
  strands
}

pub proof fn direction_makes_no_difference(a: Pore, b: Pore) {
  claim strand_between(a, b) == strand_between(b, a)
}

// A pore joins the two beside it in its row, and the two nearest in the rows above and below.
pub proof fn strands_make_a_honeycomb(low: Pore, high: Pore) {
  require low < high

  spec down = high / 15 - low / 15
  spec along = high % 15 - low % 15
  spec stagger = low / 15 % 2
  claim (strand_between(low, high) is not none)
    == ((down == 0 and along == 1) or (down == 1 and stagger - 1 <= along <= stagger))
}

pub fn Strand.touches(self, pore: Pore) -> Bool { @low == pore or @high == pore }
