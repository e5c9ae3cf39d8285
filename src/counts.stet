// The true counts of a grouped table, before anything is hidden.
import ./layout { Layout }
import ./sums { Sums }
import ./tally { Entry }

// The last row and the last column hold the totals, so that the rules for cells cover them too.
pub data Counts { height: Size, width: Size, cells: List<List<Int>>, sums: Sums }
  where height == sums.height()
    and width > 0
    and cells.size == height
    and cells.all(row => row.size == width)

pub fn Counts.grand_total(self) -> Int { @cells[@height - 1][@width - 1] }

// Whether a category is counted in the line at this position, which may be that of the totals.
pub spec fn is_in_line(layout: Layout, category: Int, at: Int) -> Bool {
  at == layout.lines.size
    or layout.line_of.get(category) == at
    or (0 <= at < layout.lines.size
      and layout.subtotals_of.get(category) is some(subtotals)
      and subtotals.has(at))
}

pub spec fn records_in(
  entries: [Entry],
  rows: Layout,
  columns: Layout,
  row: Int,
  column: Int,
) -> Int {
  entries.sum(entry => {
    if is_in_line(rows, entry.row, row) and is_in_line(columns, entry.column, column) {
      entry.count
    } else {
      0
    }
  })
}

pub fn Counts.of(entries: [Entry], rows: Layout, columns: Layout) -> Counts {
  require rows.sums.height() == rows.lines.size + 1
  require rows.line_of.all(at => at < rows.lines.size and not rows.sums.is_subtotal(at))
  require rows.subtotals_of.all(subtotals => subtotals.all(at => rows.sums.is_subtotal(at)))
  require columns.line_of.all(at => at < columns.lines.size)
  require columns.subtotals_of.all(subtotals => subtotals.is_empty())

  // Each cell, subtotal and total counts just the records that belong in its row and its column.
  claim result.height == rows.lines.size + 1 and result.width == columns.lines.size + 1
  claim result.sums == rows.sums
  claim every row in 0..result.height {
    every column in 0..result.width {
      result.cells[row][column] == records_in(entries, rows, columns, row, column)
    }
  }

  (total_row, total_column) = (rows.lines.size, columns.lines.size)
  var cells = List.filled(total_row + 1, List.filled(total_column + 1, 0))
  for done, entry in entries {
    invariant every r in 0..=total_row {
      every c in 0..=total_column {
        cells[r][c] == records_in(entries[..done], rows, columns, r, c)
      }
    }

    (row, column) = (rows.line_of[entry.row], columns.line_of[entry.column])
    cells[row][column] += entry.count
    cells[row][total_column] += entry.count
    cells[total_row][column] += entry.count
    cells[total_row][total_column] += entry.count
    spec before = cells
    subtotals = rows.subtotals_of[entry.row]
    for subtotal in subtotals {
      invariant every r in 0..=total_row {
        every c in 0..=total_column {
          is_added = subtotals.has(r) and not _rest.has(r) and (c == column or c == total_column)
          cells[r][c] == before[r][c] + if is_added { entry.count } else { 0 }
        }
      }

      cells[subtotal][column] += entry.count
      cells[subtotal][total_column] += entry.count
    }
  }

  Counts { height: total_row + 1, width: total_column + 1, cells, sums: rows.sums }
}
