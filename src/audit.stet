// Checks that no hidden count of a table can be worked out, by finding a second table that a reader
// couldn't tell from the true one. It relies on nothing in cover, whose choice of cells it judges.
part proofs/audit

import ./counts { Counts }
import ./floors { Floors }
import ./links { Change }
import ./loops
import ./published { Published }
import ./sums { Sums }

// A table that a reader might think is the true one. As in Counts, the totals come last.
pub spec data Guess { cells: List<List<Int>> }

spec fn adds_up(line: [Int]) -> Bool {
  line.size > 0 and line[..line.size - 1].sum() == line[line.size - 1]
}

// Each subtotal, and the total, is the sum of what's directly under it.
spec fn column_adds_up(column: [Int], sums: Sums) -> Bool {
  every sum in 0..column.size {
    if sums.is_result(sum) { sums.parts_total(sum, column) == column[sum] }
  }
}

// The guess has every published count, and its totals and subtotals are right. No hidden count is
// less than a reader knows it to be.
spec fn fits(guess: [List<Int>], public: Published, floors: Floors) -> Bool {
  guess.size == public.cells.size
    and (every row in guess { row.size == public.width and adds_up(row) })
    and (every column in 0..public.width {
      column_adds_up(guess.map(row => row[column]), public.sums)
    })
    and every row in 0..guess.size {
      every column in 0..public.width {
        if public.cells[row][column] is some(count) {
          guess[row][column] == count
        } else {
          guess[row][column] >= floors.at(row, column)
        }
      }
    }
}

spec fn is_uncertain(public: Published, floors: Floors, row: Int, column: Int) -> Bool {
  opaque

  any one: Guess {
    any other: Guess {
      fits(one.cells, public, floors)
        and fits(other.cells, public, floors)
        and one.cells.get(row)?.get(column) != other.cells.get(row)?.get(column)
    }
  }
}

// Every hidden count has two values that fit all that's published.
pub spec fn gives_nothing_away(public: Published, floors: Floors) -> Bool {
  every row in 0..public.cells.size {
    every column in 0..public.width {
      if public.cells[row][column] is none { is_uncertain(public, floors, row, column) }
    }
  }
}

pub fn passes(counts: Counts, public: Published, floors: Floors) -> Bool {
  claim if result { gives_nothing_away(public, floors) }

  if not truth_fits(counts, public, floors) { return false }

  var finder = loops.Finder.new(counts, public, floors)
  var is_cleared = List.filled(counts.height, List.filled(counts.width, false))
  for row in 0..counts.height {
    invariant are_uncertain(is_cleared, public, floors)
    invariant every r in 0..row {
      every c in 0..counts.width {
        if public.cells[r][c] is none { is_uncertain(public, floors, r, c) }
      }
    }

    for column in 0..counts.width {
      invariant every c in 0..column {
        if public.cells[row][c] is none { is_uncertain(public, floors, row, c) }
      }

      if public.cells[row][column] is not none or is_cleared[row][column] { continue }
      changes = finder.loop_through(row, column)
      if not goes_unnoticed(changes, counts, public, floors) { return false }

      proof changed_cells_are_uncertain(changes, counts, public, floors)
      for change in changes { is_cleared[change.row][change.column] = true }

      if not is_cleared[row][column] { return false }
    }
  }

  true
}

fn truth_fits(counts: Counts, public: Published, floors: Floors) -> Bool {
  claim if result {
    fits(counts.cells, public, floors) and counts.width == public.width
  }

  counts.height == public.cells.size
    and counts.width == public.width
    and counts.sums == public.sums
    and counts.cells.all(row => ends_with_its_sum(row))
    and (every column in 0..counts.width {
      has_right_sums(counts.cells.map(row => row[column]), public.sums)
    })
    and every row in 0..counts.height {
      every column in 0..counts.width {
        count = counts.cells[row][column]
        if public.cells[row][column] is some(shown) {
          shown == count
        } else {
          count >= floors.at(row, column)
        }
      }
    }
}

fn ends_with_its_sum(line: [Int]) -> Bool {
  claim result == adds_up(line)

  line.last() is some(total) and line[..line.size - 1].sum() == total
}

fn has_right_sums(column: [Int], sums: Sums) -> Bool {
  claim if result { column_adds_up(column, sums) }

  totals = sums.add_up(column)
  every sum in 0..column.size { not sums.is_result(sum) or totals[sum] == column[sum] }
}

// Whether the table still fits all that's published once these changes are made, and each of their
// cells then has another value.
fn goes_unnoticed(changes: [Change], counts: Counts, public: Published, floors: Floors) -> Bool {
  require counts.height == public.cells.size and counts.width == public.width

  claim if result {
    every change in changes {
      is_unnoticed(changes, change.row, change.column, counts, public, floors)
    }
  }

  (total_row, total_column) = (counts.height - 1, counts.width - 1)
  for change in changes {
    (row, column) = (change.row, change.column)
    if row > total_row or column > total_column { return false }

    net = net_change(changes, row, row + 1, column, column + 1)
    is_another_value = net != 0 and counts.cells[row][column] + net >= floors.at(row, column)
    row_adds_up = net_change(changes, row, row + 1, 0, total_column)
      == net_change(changes, row, row + 1, total_column, total_column + 1)
    sums_add_up = keeps_sum(changes, public.sums, row, column)
      and (row == total_row or keeps_sum(changes, public.sums, public.sums.part_of[row], column))
    if not (public.cells[row][column] is none
        and is_another_value
        and row_adds_up
        and sums_add_up) {
      return false
    }
  }

  true
}

// Whether the parts of any sum that has its result in this cell change by as much as the cell does.
fn keeps_sum(changes: [Change], sums: Sums, row: Size, column: Int) -> Bool {
  claim result == is_sum_kept(changes, sums, row, column)

  if not sums.is_result(row) { return true }
  in_parts = changes.sum(change => {
    if sums.part_of.get(change.row) == row and change.column == column { change.amount } else { 0 }
  })

  in_parts == net_change(changes, row, row + 1, column, column + 1)
}

// The sum of the changes in rows top..bottom and columns left..right.
fn net_change(changes: [Change], top: Int, bottom: Int, left: Int, right: Int) -> Int {
  claim result == net_in(changes, top, bottom, left, right)

  changes.sum(change => {
    if top <= change.row < bottom and left <= change.column < right { change.amount } else { 0 }
  })
}
