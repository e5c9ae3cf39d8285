// Each count as a percentage of its row's total. Shares are worked out from the row as it's
// published, and never from the true counts, so they can't tell a reader anything that's hidden.

pub type Percent = Decimal(1)

// Whether `share` is the nearest tenth of a percent to count / total, and the higher one in a tie.
spec fn is_rounded(share: Percent, count: Int, total: Int) -> Bool {
  (2 * share.units - 1) * total <= 2000 * count < (2 * share.units + 1) * total
}

// As in Published, a hidden count is none, and the row ends with its total.
pub fn share_of(row: [Int?], column: Size) -> Percent? {
  require column < row.size

  // A published count has its true share of a published total.
  claim if row[column] is some(count) and row[row.size - 1] is some(total) {
    if 0 <= count <= total and total > 0 {
      result is some(share) and is_rounded(share, count, total)
    }
  }

  // A hidden count has no share, and under a hidden total only a zero has one.
  claim if row[column] is none { result is none }
  claim if row[row.size - 1] is none { (result is not none) == (row[column] == 0) }

  // A share is no clue to a hidden total, since it would be true whatever that total was.
  claim if result is some(share) and row[row.size - 1] is none {
    every total: Int {
      if total > 0 {
        row[column] is some(count) and is_rounded(share, count, total)
      }
    }
  }

  count = try row[column]
  total = row[row.size - 1] else return if count == 0 { 0.0 } else { none }
  Percent.units(try count.mul_div(1000, total, :half_up))
}
