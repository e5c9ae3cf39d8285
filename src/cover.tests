import random
import ./audit
import ./floors { Floor }
import ./helpers { drawn_table, given_away, sketch, ungrouped, with_subtotals, with_totals }
import ./published { Published }

fn publish(rows: [List<Int>], threshold: Threshold = 5) -> List<List<Int?>> {
  covered(with_totals(rows), threshold)
}

fn covered(counts: Counts, threshold: Threshold = 5) -> List<List<Int?>> {
  Published.new(
    counts,
    ungrouped(counts),
    threshold,
    propose(counts, ungrouped(counts), threshold),
  ).cells
}

test "the cheapest rectangle is hidden, and zeros and totals are spared" {
  expect sketch(publish([[4, 0, 6, 30], [7, 20, 8, 40], [50, 5, 60, 5]]))
    == "x 0 x 30 40 / x 20 x 40 75 / 50 5 60 5 120 / 61 25 74 75 235"
}

test "small counts that cover each other need nothing more" {
  expect sketch(publish([[2, 3, 9], [4, 2, 9]])) == "x x 9 14 / x x 9 15 / 6 5 18 29"
}

test "a large total is hidden if nothing else will do" {
  expect sketch(publish([[1, 0], [0, 50]])) == "x 0 x / 0 50 50 / x 50 x"
}

test "two hidden cells that add up to 2 aren't left that way" {
  rows: List<List<Int>> = [[1, 1, 9], [1, 1, 9], [9, 9, 9]]
  counts = with_totals(rows)
  unaided =
    Published.new(counts, ungrouped(counts), 5, counts.cells.map(row => row.map(_ => false)))
  expect given_away(rows, unaided.cells).size == 4
  expect given_away(rows, publish(rows)) == []
}

test "a cell that adding two rows and subtracting two columns would give away is covered" {
  rows: List<List<Int>> = [[2, 2, 3, 9], [2, 2, 9, 9], [9, 9, 2, 2], [9, 9, 2, 2]]
  counts = with_totals(rows)
  unaided =
    Published.new(counts, ungrouped(counts), 5, counts.cells.map(row => row.map(_ => false)))
  expect given_away(rows, unaided.cells) == [(0, 2)]
  expect given_away(rows, publish(rows)) == []
}

test "cover comes from under the same subtotal, however many records that hides" {
  expect sketch(covered(with_subtotals([[[3, 9], [900, 900]], [[6, 7]]])))
    == "x x 12 / x x 1800 / 903 909 1812 / 6 7 13 / 6 7 13 / 909 916 1825"
}

test "the totals of ordinary rows are hidden sooner than a subtotal" {
  expect sketch(covered(with_subtotals([[[3, 9], [50, 0]], [[6, 7]]])))
    == "x 9 x / x 0 x / 53 9 62 / 6 7 13 / 6 7 13 / 59 16 75"
}

test "any number of subtotals are hidden sooner than the Total row" {
  expect sketch(covered(with_subtotals([[[3, 0]], [[900, 900]]])))
    == "x 0 x / x 0 x / x 900 x / x 900 x / 903 900 1803"
}

test "the Total row gives cover if no subtotal can" {
  expect sketch(covered(with_subtotals([[[3, 9]], [[0, 50]]])))
    == "x x 12 / x x 12 / 0 50 50 / 0 50 50 / x x 62"
}

type Side = Int where 1 <= it <= 3
type LongSide = Int where 1 <= it <= 12
type Limit = Int where 2 <= it <= 12

test "no hidden count can be worked out" (height: Side, width: Side, seed: u64, threshold: Limit) {
  rows = drawn_table(height, width, seed)
  expect given_away(rows, publish(rows, threshold)) == []
}

test "a proposal is complete, and hides no zero" (
  height: LongSide,
  width: LongSide,
  seed: u64,
  threshold: Limit,
) {
  rows = drawn_table(height, width, seed)
  counts = with_totals(rows)
  proposed = propose(counts, ungrouped(counts), threshold)
  expect publish(rows, threshold).map(row => row.map(cell => cell is none)) == proposed
  for row, cells in counts.cells {
    for column, count in cells { expect count > 0 or not proposed[row][column] }
  }
}

type AuditedSide = Int where 1 <= it <= 24

// Long loops need a table that's mostly zeros, and one-way links need many counts of 1, so each
// table has its own mix. It's tried ungrouped, and with groups that put many totals at their
// floors.
test "larger tables pass the audit" (
  height: AuditedSide,
  width: AuditedSide,
  seed: u64,
  threshold: Limit,
) {
  var rng = random.new(seed)
  mix = [0, 0, 1, 2, 4, 9, 70].flat_map(count => List.filled(rng.below(6), count)) + [0, 1]
  counts =
    with_totals(List.filled_by(height, _ => List.filled_by(width, _ => mix[rng.below(mix.size)])))
  grouped = Floors {
    rows: counts.cells[..height].map(row => drawn_floor(row[width], edit rng)),
    columns: counts.cells[height][..width].map(total => drawn_floor(total, edit rng)),
  }

  for floors in [ungrouped(counts), grouped] {
    public = Published.new(counts, floors, threshold, propose(counts, floors, threshold))
    expect audit.passes(counts, public, floors)
  }
}

fn drawn_floor(total: Int, edit rng: random.Rng) -> Floor { max(total - rng.below(2), 1) }
