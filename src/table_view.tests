import ./draft { Plan }
import ./helpers { town }

fn drawn(
  size: (Int, Int),
  row: Size = 0,
  column: Size = 0,
  is_peeking: Bool = false,
) -> List<Text> {
  var frame = Frame.new(size)
  selected = PerAxis<List<Size>> { rows: [row], columns: [column] }
  draw(edit frame, Sheet.new(Frozen.of(town()), Plan {}), selected, is_peeking)
  frame.text().lines()[1..].map(line => "{line.trim_end()}")
}

test "small cells and the cells that cover them look different" {
  expect drawn((30, 8)) == [
    "      Litter Noise  Rats Total",
    "──────────────────────────────",
    "Ash        ×    30    <5    42",
    "Bay        ×    40    <5    63",
    "Cove      50    60    70   180",
    "Dell      80     0    90   170",
    "Total    160   130   165   455",
  ]
  expect drawn((30, 8), is_peeking: true)[2] == "Ash     [10]    30   (2)    42"
}

test "a table that doesn't fit shows the selection's page, and the totals" {
  expect drawn((29, 6), row: 3, column: 2)[2..]
    == ["Cove     70   180", "Dell     90   170", "Total   165   455"]
  expect drawn((30, 6), row: 3)[1].ends_with(" rows 3-4 of 4")
  expect drawn((29, 8))[1].ends_with(" columns 1-2 of 3")
}

test "a number is drawn whole or not at all, however narrow the screen is" {
  line = drawn((each(1..32), 8), column: each(0..3)).get(6) else ""
  for word in line.words() {
    expect not word.bytes.any(byte => byte.is_digit()) or word is "160" | "130" | "165" | "455"
  }
}

test "a heading is broken where it's narrowest" {
  expect split_heading("Rats and mice", 11) == ["Rats", "and mice"]
  expect split_heading("Streetlights", 6) == ["", "Stree…"]
}
