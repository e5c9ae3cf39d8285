// Checks that no hidden count of a table can be worked out, by finding a second table that a reader
// couldn't tell from the true one. It relies on nothing in cover, whose choice of cells it judges.
part proofs/audit

import ./counts { Counts }
import ./floors { Floors }
import ./links { Change }
import ./loops
import ./published { Published }

// A table that a reader might think is the true one. As in Counts, the totals come last.
pub spec data Guess { cells: List<List<Int>> }

spec fn adds_up(line: [Int]) -> Bool {
  line.size > 0 and line[..line.size - 1].sum() == line[line.size - 1]
}

// The guess has every published count, and its totals are right. No hidden count is less than
// a reader knows it to be.
spec fn fits(guess: [List<Int>], public: Published, floors: Floors) -> Bool {
  guess.size == public.cells.size
    and (every row in guess { row.size == public.width and adds_up(row) })
    and (every column in 0..public.width { adds_up(guess.map(row => row[column])) })
    and every row in 0..guess.size {
      every column in 0..public.width {
        if public.cells[row][column] is some(count) {
          guess[row][column] == count
        } else {
          guess[row][column] >= floors.at(row, column)
        }
      }
    }
}

spec fn is_uncertain(public: Published, floors: Floors, row: Int, column: Int) -> Bool {
  opaque

  any one: Guess {
    any other: Guess {
      fits(one.cells, public, floors)
        and fits(other.cells, public, floors)
        and one.cells.get(row)?.get(column) != other.cells.get(row)?.get(column)
    }
  }
}

// Every hidden count has two values that fit all that's published.
pub spec fn gives_nothing_away(public: Published, floors: Floors) -> Bool {
  every row in 0..public.cells.size {
    every column in 0..public.width {
      if public.cells[row][column] is none { is_uncertain(public, floors, row, column) }
    }
  }
}

pub fn passes(counts: Counts, public: Published, floors: Floors) -> Bool {
  claim if result { gives_nothing_away(public, floors) }

  if not truth_fits(counts, public, floors) { return false }

  var finder = loops.Finder.new(counts, public, floors)
  var is_cleared = List.filled(counts.height, List.filled(counts.width, false))
  for row in 0..counts.height {
    invariant are_uncertain(is_cleared, public, floors)
    invariant every r in 0..row {
      every c in 0..counts.width {
        if public.cells[r][c] is none { is_uncertain(public, floors, r, c) }
      }
    }

    for column in 0..counts.width {
      invariant every c in 0..column {
        if public.cells[row][c] is none { is_uncertain(public, floors, row, c) }
      }

      if public.cells[row][column] is not none or is_cleared[row][column] { continue }
      changes = finder.loop_through(row, column)
      if not goes_unnoticed(changes, counts, public, floors) { return false }

      proof changed_cells_are_uncertain(changes, counts, public, floors)
      for change in changes { is_cleared[change.row][change.column] = true }

      if not is_cleared[row][column] { return false }
    }
  }

  true
}

fn truth_fits(counts: Counts, public: Published, floors: Floors) -> Bool {
  claim if result {
    fits(counts.cells, public, floors) and counts.width == public.width
  }

  counts.height == public.cells.size
    and counts.width == public.width
    and counts.cells.all(row => ends_with_its_sum(row))
    and (every column in 0..counts.width {
      ends_with_its_sum(counts.cells.map(row => row[column]))
    })
    and every row in 0..counts.height {
      every column in 0..counts.width {
        count = counts.cells[row][column]
        if public.cells[row][column] is some(shown) {
          shown == count
        } else {
          count >= floors.at(row, column)
        }
      }
    }
}

fn ends_with_its_sum(line: [Int]) -> Bool {
  claim result == adds_up(line)

  line.last() is some(total) and line[..line.size - 1].sum() == total
}

// Whether the table still fits all that's published once these changes are made, and each of their
// cells then has another value.
fn goes_unnoticed(changes: [Change], counts: Counts, public: Published, floors: Floors) -> Bool {
  require counts.height == public.cells.size and counts.width == public.width

  claim if result {
    every change in changes {
      is_unnoticed(changes, change.row, change.column, counts, public, floors)
    }
  }

  (total_row, total_column) = (counts.height - 1, counts.width - 1)
  for change in changes {
    (row, column) = (change.row, change.column)
    if row > total_row or column > total_column { return false }

    net = net_change(changes, row, row + 1, column, column + 1)
    is_another_value = net != 0 and counts.cells[row][column] + net >= floors.at(row, column)
    row_adds_up = net_change(changes, row, row + 1, 0, total_column)
      == net_change(changes, row, row + 1, total_column, total_column + 1)
    column_adds_up = net_change(changes, 0, total_row, column, column + 1)
      == net_change(changes, total_row, total_row + 1, column, column + 1)
    if not (public.cells[row][column] is none
        and is_another_value
        and row_adds_up
        and column_adds_up) {
      return false
    }
  }

  true
}

// The sum of the changes in rows top..bottom and columns left..right.
fn net_change(changes: [Change], top: Int, bottom: Int, left: Int, right: Int) -> Int {
  claim result == net_in(changes, top, bottom, left, right)

  changes.sum(change => {
    if top <= change.row < bottom and left <= change.column < right { change.amount } else { 0 }
  })
}
