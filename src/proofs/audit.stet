// Why changes that pass the audit's check give a second table that fits all that's published.
part of audit

spec fn net_in(changes: [Change], top: Int, bottom: Int, left: Int, right: Int) -> Int {
  changes.sum(change => {
    if top <= change.row < bottom and left <= change.column < right { change.amount } else { 0 }
  })
}

spec fn net_at(changes: [Change], row: Int, column: Int) -> Int {
  net_in(changes, row, row + 1, column, column + 1)
}

spec fn keeps_row(changes: [Change], row: Int, total_column: Int) -> Bool {
  net_in(changes, row, row + 1, 0, total_column) == net_at(changes, row, total_column)
}

// The net change in the parts of a sum that are in rows 0..end.
spec fn net_under(changes: [Change], sums: Sums, sum: Int, column: Int, end: Int) -> Int {
  changes.sum(change => {
    is_part = change.row < end and sums.part_of.get(change.row) == sum and change.column == column
    if is_part { change.amount } else { 0 }
  })
}

spec fn is_sum_kept(changes: [Change], sums: Sums, sum: Size, column: Int) -> Bool {
  opaque

  not sums.is_result(sum)
    or net_under(changes, sums, sum, column, sums.part_of.size) == net_at(changes, sum, column)
}

// A cell may be the result of one sum, and part of another.
spec fn keeps_its_sums(changes: [Change], sums: Sums, row: Size, column: Int) -> Bool {
  is_sum_kept(changes, sums, row, column)
    and (row >= sums.part_of.size or is_sum_kept(changes, sums, sums.part_of[row], column))
}

spec fn is_unnoticed(
  changes: [Change],
  row: Int,
  column: Int,
  counts: Counts,
  public: Published,
  floors: Floors,
) -> Bool {
  0 <= row < counts.height
    and 0 <= column < counts.width
    and counts.height == public.cells.size
    and counts.width == public.width
    and public.cells[row][column] is none
    and net_at(changes, row, column) != 0
    and counts.cells[row][column] + net_at(changes, row, column) >= floors.at(row, column)
    and keeps_row(changes, row, counts.width - 1)
    and keeps_its_sums(changes, public.sums, row, column)
}

spec fn are_uncertain(is_cleared: [List<Bool>], public: Published, floors: Floors) -> Bool {
  is_cleared.size == public.cells.size and every row, flags in is_cleared {
    flags.size == public.width and every column, flag in flags {
      if flag { is_uncertain(public, floors, row, column) }
    }
  }
}

spec fn changed(counts: Counts, changes: [Change]) -> List<List<Int>> {
  opaque

  claim result.size == counts.height and every row in result { row.size == counts.width }
  claim every row in 0..counts.height {
    every column in 0..counts.width {
      result[row][column] == counts.cells[row][column] + net_at(changes, row, column)
    }
  }

  range_list(0, counts.height).map(row => {
    range_list(0, counts.width)
      .map(column => counts.cells[row][column] + net_at(changes, row, column))
  })
}

proof fn row_sum_changes(was: [Int], now: [Int], changes: [Change], row: Int, end: Int) {
  require 0 <= end <= was.size, now.size == was.size
  require every column in 0..end { now[column] == was[column] + net_at(changes, row, column) }
  claim now[..end].sum() == was[..end].sum() + net_in(changes, row, row + 1, 0, end)

  if end > 0 { row_sum_changes(was, now, changes, row, end - 1) }
}

proof fn parts_change(
  was: [Int],
  now: [Int],
  changes: [Change],
  sums: Sums,
  sum: Int,
  column: Int,
  end: Int,
) {
  require 0 <= end <= was.size, now.size == was.size
  require every row in 0..end { now[row] == was[row] + net_at(changes, row, column) }
  claim sums.parts_above(end, sum, now)
    == sums.parts_above(end, sum, was) + net_under(changes, sums, sum, column, end)

  if end > 0 { parts_change(was, now, changes, sums, sum, column, end - 1) }
}

// A sum that no change touches is kept too.
proof fn every_sum_is_kept(changes: [Change], sums: Sums, sum: Size, column: Int) {
  require every change in changes { keeps_its_sums(changes, sums, change.row, change.column) }
  claim is_sum_kept(changes, sums, sum, column)
}

proof fn column_still_adds_up(was: [Int], now: [Int], changes: [Change], sums: Sums, column: Int) {
  require was.size == sums.height(), now.size == was.size, column_adds_up(was, sums)
  require every row in 0..was.size { now[row] == was[row] + net_at(changes, row, column) }
  require every change in changes { keeps_its_sums(changes, sums, change.row, change.column) }
  claim column_adds_up(now, sums)

  prove every sum in 0..now.size {
    if sums.is_result(sum) { sums.parts_total(sum, now) == now[sum] }
  } by {
    every_sum_is_kept(changes, sums, sum, column)
    parts_change(was, now, changes, sums, sum, column, sums.part_of.size)
  }
}

proof fn untouched_is_unchanged(changes: [Change], top: Int, bottom: Int, left: Int, right: Int) {
  claim net_in(changes, top, bottom, left, right) == 0
    or any change in changes { top <= change.row < bottom and left <= change.column < right }
}

proof fn changed_table_fits(changes: [Change], counts: Counts, public: Published, floors: Floors) {
  require fits(counts.cells, public, floors), counts.width == public.width
  require every change in changes {
    is_unnoticed(changes, change.row, change.column, counts, public, floors)
  }

  claim fits(changed(counts, changes), public, floors)

  now = changed(counts, changes)
  total_column = counts.width - 1
  prove every row in 0..counts.height { adds_up(now[row]) } by {
    untouched_is_unchanged(changes, row, row + 1, 0, total_column)
    untouched_is_unchanged(changes, row, row + 1, total_column, total_column + 1)
    row_sum_changes(counts.cells[row], now[row], changes, row, total_column)
  }

  prove every column in 0..counts.width {
    column_adds_up(now.map(row => row[column]), public.sums)
  } by {
    column_still_adds_up(
      counts.cells.map(row => row[column]),
      now.map(row => row[column]),
      changes,
      public.sums,
      column,
    )
  }

  prove every row in 0..counts.height {
    every column in 0..counts.width {
      net_at(changes, row, column) == 0
        or is_unnoticed(changes, row, column, counts, public, floors)
    }
  }
}

proof fn changed_cells_are_uncertain(
  changes: [Change],
  counts: Counts,
  public: Published,
  floors: Floors,
) {
  require fits(counts.cells, public, floors), counts.width == public.width
  require every change in changes {
    is_unnoticed(changes, change.row, change.column, counts, public, floors)
  }

  claim every change in changes { is_uncertain(public, floors, change.row, change.column) }

  // The two guesses are the true table and the changed one.
  changed_table_fits(changes, counts, public, floors)
}
