import random

fn read_in_chunks(bytes: [u8], chunk_size: Size = 1000, column_field: Str = "type") -> Tally {
  var at = 0
  read("area", column_field, () => {
    if at == bytes.size { return none }
    chunk = copy bytes[at..].first_items(chunk_size)
    at += chunk.size
    chunk
  })
}

test "records are counted by their categories, wherever the file is cut into chunks" {
  text = "\u{feff}Type,id, AREA \r\nRats,1,Élm\r\n\"Noise, loud\",\"2\n\",Ash\r\n\r\nRats ,3,Élm"
  tally = read_in_chunks(text, each(1, 2, 7, 1000))
  expect tally.rows == ["Ash", "Élm"] and tally.columns == ["Noise, loud", "Rats"]
  expect tally.entries
    == [Entry { row: 1, column: 1, count: 2 }, Entry { row: 0, column: 0, count: 1 }]
}

test "a record with no categories is still counted" {
  tally = read_in_chunks("id,area,type\n1,,\n")
  expect tally.rows == ["(blank)"] and tally.entries == [Entry { row: 0, column: 0, count: 1 }]
}

test "a file that can't be counted in full is refused" {
  expect read_in_chunks(each("", "area,type\n")) fails Problem.no_records
  expect read_in_chunks("area,kind\na,b\n") fails Problem.no_such_column("type", ["area", "kind"])
  expect read_in_chunks("area,type,Type\na,b,c\n") fails Problem.repeated_column("type")
  expect read_in_chunks("area,type\na,b\n", column_field: "Area") fails Problem.same_column
  expect read_in_chunks("area,type\na,b\n{each("a", "a,b,c")}\n") fails Problem.wrong_cell_count(3)
  expect read_in_chunks("area,type\na,\"b\n") fails csv.ParseError { kind: :unclosed_quote, .. }
  expect read_in_chunks(concat(["area,type\na,", [0xff]])) fails csv.ParseError {
    kind: :invalid_utf8,
    ..,
  }
}

test "an empty row isn't a record, but one with anything in any column is" {
  tally = read_in_chunks(
    "id,area,type\n" + "1,Ash,Noise\n".repeat(6) + "2,,\n".repeat(5) + ",,\n".repeat(3)
  )
  expect tally.rows == ["(blank)", "Ash"] and tally.columns == ["(blank)", "Noise"]
  expect tally.entries
    == [Entry { row: 1, column: 1, count: 6 }, Entry { row: 0, column: 0, count: 5 }]
  expect read_in_chunks("area,type\n,\n,\n") fails Problem.no_records
}

test "an error's row number counts blank lines and empty rows" {
  expect read_in_chunks("area,type\nAsh,Noise\n\n,\nBay\n") fails Problem.wrong_cell_count(5)
}

type Spelling = Int where 0 <= it < 6
type ChunkSize = Int where 1 <= it <= 40

test "every row of a file is counted once, whatever is in its cells" (
  records: List<(Spelling, Spelling)>,
  chunk_size: ChunkSize,
) {
  written: List<Text> = ["a", " a ", "A", "", "\"b,\r\n\"\"c\"", "area"]
  meant: List<Text> = ["a", "a", "A", "(blank)", "b,\r\n\"c", "area"]
  text = "type,area\n" + records.map(((area, kind)) => "{written[kind]},{written[area]}").join("\n")
  filled = records.filter(((area, kind)) => written[area] != "" or written[kind] != "")
  if filled.is_empty() {
    expect read_in_chunks(text, chunk_size) fails Problem.no_records
    return
  }

  tally = read_in_chunks(text, chunk_size)
  counted = tally.entries.flat_map(entry => {
    List.filled(entry.count, "{tally.rows[entry.row]}|{tally.columns[entry.column]}")
  })

  expect counted.sorted() == filled.map(((area, kind)) => "{meant[area]}|{meant[kind]}").sorted()
}

test "just the rows with something in them are counted, but all of them are numbered" (
  seed: u64,
  chunk_size: ChunkSize,
) {
  var rng = random.new(seed), rows = List<Text>()
  blanks: List<Text> = ["", " ", "\t\u{a0}", `""`, "\" \r\n\n\""]
  fillings: List<Text> = ["a", " 0 ", `","`, "\"\n\nb\"", "(blank)"]
  record_count = 1 + rng.below(6)
  for at in 0..record_count + 2 {
    for _ in 0..rng.below(3) {
      rows.push(List.filled_by(rng.below(6), _ => blanks[rng.below(blanks.size)]).join(","))
    }

    var cells = List.filled_by(3, _ => blanks[rng.below(blanks.size)])
    cells[rng.below(3)] = fillings[rng.below(fillings.size)]
    if at <= record_count {
      rows.push(if at == 0 { "id,area,type" } else { cells.join(",") })
    }
  }

  text = each("", "\u{feff}") + rows.map(row => row + ["\n", "\r\n"][rng.below(2)]).join("")
  expect read_in_chunks(text, chunk_size).entries.sum(entry => entry.count) == record_count
  expect read_in_chunks("{text}a,b", chunk_size) fails Problem.wrong_cell_count(row)
    and row == rows.size + 1
}
