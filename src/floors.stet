// The least that a reader knows each hidden count to be. Zeros are never hidden, and the export
// lists only categories that have records, so a line's total is at least its number of categories.
import ./layout { Layout }

pub type Floor = Int where it >= 1

// The floor of each row's total, and of each column's.
pub data Floors { rows: List<Floor>, columns: List<Floor> }

spec fn categories_in(layout: Layout, line: Size) -> Int {
  layout.line_of.count(at => at == line) + layout.subtotals_of.count(each => each.has(line))
}

pub fn Floors.of(rows: Layout, columns: Layout) -> Floors {
  claim every row in 0..rows.lines.size {
    result.at(row, columns.lines.size) == categories_in(rows, row)
  }

  claim every column in 0..columns.lines.size {
    result.at(rows.lines.size, column) == categories_in(columns, column)
  }

  Floors { rows: categories_per_line(rows), columns: categories_per_line(columns) }
}

// As in Counts, the totals come last.
pub fn Floors.at(self, row: Int, column: Int) -> Floor {
  if column == @columns.size and @rows.get(row) is some(floor) { return floor }
  if row == @rows.size and @columns.get(column) is some(floor) { return floor }
  1
}

fn categories_per_line(layout: Layout) -> List<Floor> {
  var sizes = List.filled(layout.lines.size, 0)
  for done, at in layout.line_of {
    invariant every line in 0..sizes.size {
      sizes[line] == layout.line_of[..done].count(each => each == line)
    }

    sizes[at] += 1
  }

  for done, subtotals in layout.subtotals_of {
    invariant every line in 0..sizes.size {
      sizes[line]
        == layout.line_of.count(at => at == line)
          + layout.subtotals_of[..done].count(each => each.has(line))
    }

    spec before = sizes
    for at in subtotals {
      invariant every line in 0..sizes.size {
        sizes[line]
          == before[line] + if subtotals.has(line) and not _rest.has(line) { 1 } else { 0 }
      }

      sizes[at] += 1
    }
  }

  sizes.map(size => Floor(size))
}
