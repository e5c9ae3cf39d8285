// Reads records from CSV, and counts them by their two categories. Nothing else of a record is
// kept.
import csv
import streams
import system
import unicode
import ./names

// How many records have this pair of categories, which are positions in a Tally's lists.
pub data Entry { row: Size, column: Size, count: Size }

pub data Tally { rows: List<Text>, columns: List<Text>, entries: List<Entry> }
  where entries.all(entry => entry.row < rows.size and entry.column < columns.size)

// How many records the tally has for this row's and this column's category.
spec fn Tally.count_of(self, pair: (Text, Text)) -> Int {
  @entries.sum(entry => {
    if @rows.get(entry.row) == pair.0 and @columns.get(entry.column) == pair.1 {
      entry.count
    } else {
      0
    }
  })
}

// The categories are put in order of name, since the order of the records could give something
// away.
pub fn Tally.of(counts: Map<(Text, Text), Size>) -> Tally {
  claim every pair: (Text, Text) { result.count_of(pair) == (counts.get(pair) else 0) }

  rows = in_order(counts.map((pair, _) => pair.0))
  columns = in_order(counts.map((pair, _) => pair.1))
  var entries = List<Entry>()
  for pair, count in counts {
    invariant every wanted: (Text, Text) {
      entries.sum(entry => {
        if rows.keys().get(entry.row) == wanted.0 and columns.keys().get(entry.column) == wanted.1 {
          entry.count
        } else {
          0
        }
      }) == if _rest.has(wanted) { 0 } else { counts.get(wanted) else 0 }
    }

    entries.push(Entry {
      row: rows.position(pair.0) else panic("every row has a position"),
      column: columns.position(pair.1) else panic("every column has a position"),
      count,
    })
  }

  Tally { rows: rows.keys(), columns: columns.keys(), entries }
}

fn in_order(categories: [Text]) -> Set<Text> {
  Set.of(Set.of(categories).keys().sorted_by(name => names.sort_key(name)))
}

pub type Problem =
  | no_records
  | no_such_column(name: Text, header: List<Text>)
  | repeated_column(name: Text)
  | same_column
  | wrong_cell_count(row: Int)

pub Problem is Shown {
  fn text(self) -> LogLine {
    match self {
      :no_records => "there are no records"
      :no_such_column(name, header) =>
        "there's no column {name}. Choose --rows and --columns from {header.join(", ")}"
      :repeated_column(name) => "more than one column is called {name}"
      :same_column => "--rows and --columns name the same column"
      :wrong_cell_count(row) => "row {row} doesn't have as many cells as the header"
    }
  }
}

// Two spellings of a column's name mean the same column if they have the same key.
pub fn column_key(name: Str) -> Text { unicode.lower(unicode.trim(name)) }

fn find_column(header: [Text], name: Str) -> Size {
  keys = header.map(cell => column_key(cell))
  at = keys.find(column_key(name)) else fail Problem.no_such_column(name, header)
  if keys[at + 1..].has(keys[at]) { fail Problem.repeated_column(name) }
  at
}

// Where the two categories are in each row of the file.
data Header { row_at: Size, column_at: Size, width: Size }

// A proof's texts can be of any length, though no real one is longer than this.
spec fn cell_at(cells: [Text], at: Int) -> Text? {
  if cells.get(at) is some(cell) and cell.size <= Size.max_items() { cell } else { none }
}

spec fn is_column_called(cells: [Text], at: Int, name: Str) -> Bool {
  cell_at(cells, at) is some(cell)
    and name.size <= Size.max_items()
    and column_key(cell) == column_key(name)
}

spec fn Header.finds(self, cells: [Text], row_field: Str, column_field: Str) -> Bool {
  is_column_called(cells, @row_at, row_field) and is_column_called(cells, @column_at, column_field)
}

fn Header.read(cells: [Text], row_field: Str, column_field: Str) -> Header {
  claim if succeeds { result.finds(cells, row_field, column_field) }

  (row_at, column_at) = (find_column(cells, row_field), find_column(cells, column_field))
  if row_at == column_at { fail Problem.same_column }
  Header { row_at, column_at, width: cells.size }
}

spec fn is_record_of(pair: (Text, Text), cells: [Text], header: Header) -> Bool {
  cell_at(cells, header.row_at) is some(row)
    and cell_at(cells, header.column_at) is some(column)
    and names.category(row) == pair.0
    and names.category(column) == pair.1
}

spec fn is_filled(cells: [Text]) -> Bool {
  any at in 0..cells.size {
    cell_at(cells, at) is some(cell) and unicode.trim(cell).size > 0
  }
}

// Counts a file a row at a time. Only proofs keep the rows themselves, and not the empty ones.
type Counter {
  row_field: Text,
  column_field: Text,
  header: Header? = none,
  counts: Map<(Text, Text), Size> = Map(),
  row_number: Int = 0,
  rows: ProofOnly<List<List<Text>>> = proof_only([]),
}
  claim if @header is none { @rows.size == 0 and @counts.size == 0 }
  claim if @header is some(header) {
    @rows.size > 0 and header.finds(@rows[0], @row_field, @column_field)
  }
  claim if @header is some(header) {
    @rows.size > 0 and every pair: (Text, Text) {
      (@counts.get(pair) else 0) == @rows[1..].count(cells => is_record_of(pair, cells, header))
    }
  }

fn Counter.add(edit self, cells: List<Text>) {
  claim @row_field == old @row_field and @column_field == old @column_field
  claim if succeeds {
    @rows == if is_filled(cells) { old @rows + [cells] } else { old @rows }
  }

  @row_number += 1
  if cells.all(cell => unicode.trim(cell).is_empty()) { return }

  if @header is some(header) {
    if cells.size != header.width { fail Problem.wrong_cell_count(@row_number) }
    pair: (Text, Text) =
      (names.category(cells[header.row_at]), names.category(cells[header.column_at]))
    @counts.get_or_insert(pair, 0) += 1
  } else {
    @header = Header.read(cells, @row_field, @column_field)
  }

  @rows = proof_only(@rows + [cells])
}

// Returns the row that ends with this line, if one does. A blank line is a row of no cells, since a
// spreadsheet gives it a number. `line` is none at the end of the file.
fn parse_line(edit reader: csv.LineReader, line: [u8]?) -> List<Text>? {
  step = if line is some(bytes) { reader.add_line(bytes) } else { reader.end() }
  match step {
    :row => reader.row
    :need_input => if line is none or reader.is_mid_row() { none } else { some([]) }
    :invalid(kind) => fail csv.ParseError { line: reader.line, kind }
  }
}

spec fn filled_rows() -> [List<Text>] {
  parse_line.calls.filter_map(call => call.result else none).filter(cells => is_filled(cells))
}

spec fn Tally.counts_file(
  self,
  file: [List<Text>],
  header: Header,
  row_field: Str,
  column_field: Str,
) -> Bool {
  file.size > 0 and header.finds(file[0], row_field, column_field) and every pair: (Text, Text) {
    @count_of(pair) == file[1..].count(cells => is_record_of(pair, cells, header))
  }
}

// `next_chunk` gives the file a piece at a time, and none at its end. A damaged row fails the whole
// file, since skipping it would leave a record out of the table.
pub fn read<E>(row_field: Str, column_field: Str, next_chunk: fn() -> List<u8>? fails E) -> Tally {
  // The file is read to its end, and of the rows that have anything in them, each after the first
  // is counted once, under its own two categories. No other row is counted.
  claim if succeeds {
    last parse_line(_, final_line) returned _ and final_line is none
  }

  claim if succeeds {
    any header: Header {
      result.counts_file(filled_rows(), header, row_field, column_field)
    }
  }

  var lines = streams.LineReader.new(system.no_limit), reader = csv.line_reader(',')
  reader.max_row_bytes = system.no_limit
  var counter = Counter { row_field, column_field }
  loop {
    invariant counter.rows == filled_rows()
    invariant counter.row_field == row_field and counter.column_field == column_field

    line = if lines.next(() => next_chunk()) { some(lines.line_with_ending()) } else { none }
    if parse_line(edit reader, line) is some(cells) { counter.add(cells) }
    if line is none { break }
  }

  if counter.counts.is_empty() { fail Problem.no_records }
  tally = Tally.of(counter.counts)
  prove counter.header is some(header)
    and tally.counts_file(filled_rows(), header, row_field, column_field)
  tally
}
