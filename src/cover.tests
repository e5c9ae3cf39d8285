import random
import ./helpers { sketch, with_totals }
import ./published { Published }

fn publish(rows: [List<Int>], threshold: Threshold = 5) -> List<List<Int?>> {
  counts = with_totals(rows)
  Published.new(counts, threshold, propose(counts, threshold)).cells
}

// Plays a reader who knows that zeros are never hidden, by trying every table that's within 1 of
// the true one. Returns the hidden cells that have the same value in all the tables that fit.
fn given_away(rows: [List<Int>], public: [List<Int?>]) -> List<(Int, Int)> {
  truth = with_totals(rows)
  var hidden = List<(Int, Int)>(), shown = List<(Int, Int)>()
  for row, cells in public {
    for column, cell in cells {
      if cell is none { hidden.push((row, column)) } else { shown.push((row, column)) }
    }
  }

  unknowns = hidden.filter(((row, column)) => row < rows.size and column < rows[0].size)
  var certain = copy hidden, guess = copy rows
  for attempt in 0..3.pow(unknowns.size) {
    if certain.is_empty() { break }
    for place, (row, column) in unknowns {
      guess[row][column] = rows[row][column] + [0, 1, -1][attempt / 3.pow(place) % 3]
    }

    if unknowns.any(((row, column)) => guess[row][column] < 1) { continue }
    other = with_totals(guess).cells
    if shown.all(((row, column)) => public[row][column] == other[row][column]) {
      certain.retain(((row, column)) => other[row][column] == truth.cells[row][column])
    }
  }

  certain
}

test "the cheapest rectangle is hidden, and zeros and totals are spared" {
  expect sketch(publish([[4, 0, 6, 30], [7, 20, 8, 40], [50, 5, 60, 5]]))
    == "x 0 x 30 40 / x 20 x 40 75 / 50 5 60 5 120 / 61 25 74 75 235"
}

test "small counts that cover each other need nothing more" {
  expect sketch(publish([[2, 3, 9], [4, 2, 9]])) == "x x 9 14 / x x 9 15 / 6 5 18 29"
}

test "a large total is hidden if nothing else will do" {
  expect sketch(publish([[1, 0], [0, 50]])) == "x 0 x / 0 50 50 / x 50 x"
}

test "two hidden cells that add up to 2 aren't left that way" {
  rows: List<List<Int>> = [[1, 1, 9], [1, 1, 9], [9, 9, 9]]
  counts = with_totals(rows)
  unaided = Published.new(counts, 5, counts.cells.map(row => row.map(_ => false)))
  expect given_away(rows, unaided.cells).size == 4
  expect given_away(rows, publish(rows)) == []
}

test "a cell that adding two rows and subtracting two columns would give away is covered" {
  rows: List<List<Int>> = [[2, 2, 3, 9], [2, 2, 9, 9], [9, 9, 2, 2], [9, 9, 2, 2]]
  counts = with_totals(rows)
  unaided = Published.new(counts, 5, counts.cells.map(row => row.map(_ => false)))
  expect given_away(rows, unaided.cells) == [(0, 2)]
  expect given_away(rows, publish(rows)) == []
}

type Side = Int where 1 <= it <= 3
type LongSide = Int where 1 <= it <= 12
type Limit = Int where 2 <= it <= 12

fn drawn_table(height: Size, width: Size, seed: u64) -> List<List<Int>> {
  var rng = random.new(seed)
  List.filled_by(
    height,
    _ => List.filled_by(width, _ => [0, 0, 1, 1, 2, 4, 5, 9, 30, 70][rng.below(10)]),
  )
}

test "no hidden count can be worked out" (height: Side, width: Side, seed: u64, threshold: Limit) {
  rows = drawn_table(height, width, seed)
  expect given_away(rows, publish(rows, threshold)) == []
}

test "a proposal is complete, and hides no zero" (
  height: LongSide,
  width: LongSide,
  seed: u64,
  threshold: Limit,
) {
  rows = drawn_table(height, width, seed)
  counts = with_totals(rows)
  proposed = propose(counts, threshold)
  expect publish(rows, threshold).map(row => row.map(cell => cell is none)) == proposed
  for row, cells in counts.cells {
    for column, count in cells { expect count > 0 or not proposed[row][column] }
  }
}
