import ./helpers { sketch, ungrouped, with_totals }

fn unaided(rows: [List<Int>]) -> Text {
  counts = with_totals(rows)
  nothing = List.filled(counts.height, List.filled(counts.width, false))
  sketch(Published.new(counts, ungrouped(counts), 5, nothing).cells)
}

test "zero and the threshold itself are shown" {
  expect unaided([[0, 5], [5, 9]]) == "0 5 5 / 5 9 14 / 5 14 19"
}

test "with no proposal, a small count still gets company in its row and its column" {
  expect unaided([[4, 0, 6, 30], [7, 20, 8, 40]]) == "x 0 x 30 40 / x 20 x 40 75 / 11 20 14 70 115"
}

test "small totals are hidden too" { expect unaided([[1, 2]]) == "x x x / x x x" }
