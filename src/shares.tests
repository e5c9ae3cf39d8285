fn shares_in(row: [Int?]) -> Text {
  List
    .filled_by(row.size, column => if share_of(row, column) is some(share) {
      "{share}"
    } else {
      ""
    })
    .join(",")
}

test "each share is rounded by itself to one decimal place, and a half rounds up" {
  expect shares_in([30, 40, 70]) == "42.9,57.1,100.0"
  expect shares_in([5, 75, 80]) == "6.3,93.8,100.0"
  expect shares_in([5, 9995, 10_000]) == "0.1,100.0,100.0"
  expect shares_in([5, 9996, 10_001]) == "0.0,100.0,100.0"
}

test "the largest counts don't overflow" {
  most = Int.max_value()
  expect shares_in([most / 3, most - most / 3, most]) == "33.3,66.7,100.0"
}

// Only 3 is 5.7% of 53.
test "a hidden count has no share" { expect shares_in([none, none, 30, 53]) == ",,56.6,100.0" }

// 20 is 87.0% only of 23.
test "under a hidden total, only a zero has a share" {
  expect shares_in([none, 20, 0, none]) == ",,0.0,"
}

test "a row with no records has no shares" { expect shares_in([0, 0]) == "," }
