import ./counts { Counts }
import ./tally { Tally }

// Adds the totals to a table.
pub fn with_totals(rows: [List<Int>]) -> Counts {
  var cells = rows.map(row => row + [row.sum()])
  cells.push(List.filled_by(cells[0].size, column => cells.sum(row => row[column])))
  Counts { height: cells.size, width: cells[0].size, cells }
}

// Writes a table on one line, with an x for each hidden cell.
pub fn sketch(cells: [List<Int?>]) -> Text {
  cells
    .map(row => row.map(cell => if cell is some(count) { "{count}" } else { "x" }).join(" "))
    .join(" / ")
}

// Records with these counts. The rows are Ash, Bay, Cove and so on, and the columns are Litter,
// Noise, Rats and so on.
pub fn records_of(rows: [List<Int>]) -> Tally {
  var pairs = Map<(Text, Text), Size>()
  for row, counts in rows {
    for column, count in counts {
      place: Text = ["Ash", "Bay", "Cove", "Dell", "Elm", "Fen"][row]
      kind: Text = ["Litter", "Noise", "Rats", "Snow", "Trees"][column]
      if count > 0 { pairs[(place, kind)] = count }
    }
  }

  Tally.of(pairs)
}

// Ash and Bay each have few Rats, but enough between them.
pub fn town() -> Tally {
  records_of([[10, 30, 2], [20, 40, 3], [50, 60, 70], [80, 0, 90]])
}
