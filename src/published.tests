import ./helpers { sketch, unaided, with_subtotals, with_totals }

test "zero and the threshold itself are shown" {
  expect sketch(unaided(with_totals([[0, 5], [5, 9]])).cells) == "0 5 5 / 5 9 14 / 5 14 19"
}

test "with no proposal, a small count still gets company in its row and its column" {
  expect sketch(unaided(with_totals([[4, 0, 6, 30], [7, 20, 8, 40]])).cells)
    == "x 0 x 30 40 / x 20 x 40 75 / 11 20 14 70 115"
}

test "small totals are hidden" {
  expect sketch(unaided(with_totals([[1, 2]])).cells) == "x x x / x x x"
}

test "a small count gets company under its own subtotal" {
  expect sketch(unaided(with_subtotals([[[3, 20], [30, 40]], [[6, 7]]])).cells)
    == "x x 23 / x x 70 / 33 60 93 / 6 7 13 / 6 7 13 / 39 67 106"
}

test "a small subtotal gets company among the subtotals, and that one among its rows" {
  expect sketch(unaided(with_subtotals([[[3, 20]], [[6, 7], [50, 60]]])).cells)
    == "x x 23 / x x 23 / x x 13 / 50 60 110 / x x 123 / 59 87 146"
}
