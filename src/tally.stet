// Reads records from CSV, and counts them by their two categories. Nothing else of a record is
// kept.
import csv
import system
import unicode
import ./names

// How many records have this pair of categories, which are positions in a Tally's lists.
pub data Entry { row: Size, column: Size, count: Size }

pub data Tally { rows: List<Text>, columns: List<Text>, entries: List<Entry> }
  where entries.all(entry => entry.row < rows.size and entry.column < columns.size)

// The categories are put in order of name, since the order of the records could give something
// away.
pub fn Tally.of(counts: Map<(Text, Text), Size>) -> Tally {
  rows = positions(counts.map((pair, _) => pair.0))
  columns = positions(counts.map((pair, _) => pair.1))
  entries = counts.map((pair, count) => Entry {
    row: rows.get(pair.0) else panic("every row has a position"),
    column: columns.get(pair.1) else panic("every column has a position"),
    count,
  })

  Tally { rows: rows.keys(), columns: columns.keys(), entries }
}

fn positions(categories: [Text]) -> Map<Text, Size> {
  var found = Map<Text, Size>()
  for at, name in Set.of(categories).keys().sorted_by(name => names.sort_key(name)) {
    found[name] = at
  }

  found
}

pub type Problem =
  | no_records
  | no_such_column(name: Text, header: List<Text>)
  | repeated_column(name: Text)
  | same_column
  | wrong_cell_count(row: Int)

pub Problem is Shown {
  fn text(self) -> LogLine {
    match self {
      :no_records => "there are no records"
      :no_such_column(name, header) =>
        "there's no column {name}. Choose --rows and --columns from {header.join(", ")}"
      :repeated_column(name) => "more than one column is called {name}"
      :same_column => "--rows and --columns name the same column"
      :wrong_cell_count(row) => "row {row} doesn't have as many cells as the header"
    }
  }
}

// Two spellings of a column's name mean the same column if they have the same key.
pub fn column_key(name: Str) -> Text { unicode.lower(unicode.trim(name)) }

fn find_column(header: [Text], name: Str) -> Size {
  keys = header.map(cell => column_key(cell))
  at = keys.find(column_key(name)) else fail Problem.no_such_column(name, header)
  if keys[at + 1..].has(keys[at]) { fail Problem.repeated_column(name) }
  at
}

// Where the two categories are in each row of the file.
data Header { row_at: Size, column_at: Size, width: Size }

fn Header.read(cells: [Text], row_field: Str, column_field: Str) -> Header {
  (row_at, column_at) = (find_column(cells, row_field), find_column(cells, column_field))
  if row_at == column_at { fail Problem.same_column }
  Header { row_at, column_at, width: cells.size }
}

// `next_chunk` gives the file a piece at a time, and none at its end. A damaged row fails the whole
// file, since skipping it would leave a record out of the table.
pub fn read<E>(row_field: Str, column_field: Str, next_chunk: fn() -> List<u8>? fails E) -> Tally {
  var reader = csv.chunk_reader(',', system.no_limit)
  var counts = Map<(Text, Text), Size>(), header: Header? = none, row_number = 0
  loop {
    chunk = next_chunk()
    rows = if chunk is some(bytes) { reader.add(bytes) } else { reader.end() }
    for cells in rows {
      row_number += 1
      known = header else {
        header = Header.read(cells, row_field, column_field)
        continue
      }

      if cells.size != known.width { fail Problem.wrong_cell_count(row_number) }
      pair: (Text, Text) =
        (names.category(cells[known.row_at]), names.category(cells[known.column_at]))
      counts.get_or_insert(pair, 0) += 1
    }

    if chunk is none { break }
  }

  if counts.is_empty() { fail Problem.no_records }
  Tally.of(counts)
}
