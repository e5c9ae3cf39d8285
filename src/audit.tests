import random
import ./helpers {
  ShortSide, drawn_table, given_away, unaided, ungrouped, with_subtotals, with_totals,
}

fn passes_unaided(rows: [List<Int>]) -> Bool {
  counts = with_totals(rows)
  passes(counts, unaided(counts), ungrouped(counts))
}

fn passes_in_groups(groups: [List<List<Int>>]) -> Bool {
  counts = with_subtotals(groups)
  passes(counts, unaided(counts), ungrouped(counts))
}

test "the audit refuses a count that can be worked out, though no hidden cell is alone" {
  expect passes_unaided([[1, 2, 9], [2, 1, 9], [9, 9, 9]])
  expect not passes_unaided([[1, 1, 9], [1, 1, 9], [9, 9, 9]])
  expect not passes_unaided([[2, 2, 3, 9], [2, 2, 9, 9], [9, 9, 2, 2], [9, 9, 2, 2]])
}

test "the audit refuses a total that could only be lower, if that's below its number of categories" {
  counts = with_totals([[2], [1], [50]])
  expect passes(counts, unaided(counts), Floors { rows: [1, 1, 9], columns: [9] })
  expect not passes(counts, unaided(counts), Floors { rows: [2, 1, 1], columns: [1] })
}

test "the audit refuses counts that only a subtotal gives away" {
  expect passes_unaided([[1, 2], [1, 2], [9, 9], [2, 2], [2, 2], [9, 9]])
  expect not passes_in_groups([[[1, 2], [1, 2], [9, 9]], [[2, 2], [2, 2], [9, 9]]])
  expect passes_in_groups([[[1, 2], [2, 2], [9, 9]], [[1, 2], [2, 2], [9, 9]]])
}

test "the audit finds a loop through subtotals" {
  expect passes_in_groups([[[3, 20]], [[6, 7], [50, 60]]])
}

test "a loop that keeps the totals right isn't enough if it upsets a subtotal" {
  counts = with_subtotals([[[2, 2]], [[2, 2]]])
  rows: List<(Size, Int)> = [(0, 1), (2, -1), (1, 1), (3, -1)]
  changes = rows.flat_map(((row, amount)) => {
    [Change { row, column: 0, amount }, Change { row, column: 1, amount: -amount }]
  })

  expect goes_unnoticed(changes, counts, unaided(counts), ungrouped(counts))
  expect not goes_unnoticed(changes[..4], counts, unaided(counts), ungrouped(counts))
  expect not goes_unnoticed(changes[4..], counts, unaided(counts), ungrouped(counts))
}

test "the audit finds a loop that goes through every row" {
  size = 300
  expect passes_unaided(List.filled_by(size, row => List.filled_by(size, column => {
    if column == row { 1 } else if column == (row + 1) % size { 4 } else { 0 }
  })))
}

test "the audit agrees with a reader who tries every table" (
  height: ShortSide,
  width: ShortSide,
  seed: u64,
) {
  rows = drawn_table(height, width, seed)
  counts = with_totals(rows)
  var rng = random.new(seed +% 1)
  proposed = counts.cells.map(row => row.map(count => count > 0 and rng.below(3) == 0))
  public = Published.new(counts, ungrouped(counts), 5, proposed)
  hides_a_zero = any row in 0..=height {
    any column in 0..=width {
      counts.cells[row][column] == 0 and public.cells[row][column] is none
    }
  }

  expect passes(counts, public, ungrouped(counts))
    == (not hides_a_zero and given_away(rows, public.cells) == [])
}
