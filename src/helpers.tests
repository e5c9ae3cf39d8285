import ./counts { Counts }

// Adds the totals to a table.
pub fn with_totals(rows: [List<Int>]) -> Counts {
  var cells = rows.map(row => row + [row.sum()])
  cells.push(List.filled_by(cells[0].size, column => cells.sum(row => row[column])))
  Counts { height: cells.size, width: cells[0].size, cells }
}

// Writes a table on one line, with an x for each hidden cell.
pub fn sketch(cells: [List<Int?>]) -> Text {
  cells
    .map(row => row.map(cell => if cell is some(count) { "{count}" } else { "x" }).join(" "))
    .join(" / ")
}
