// How the names of categories and groups are tidied and ordered.
import unicode

// Longer numbers still get a place in the order, though not always by their value.
const number_width = 20

// A record with nothing in a column still has to be counted somewhere.
pub fn category(cell: Str) -> Str {
  name = unicode.trim(cell)
  if name.is_empty() { "(blank)" } else { name }
}

// Ignores case, and puts "Ward 2" before "Ward 10".
pub fn sort_key(name: Str) -> (Text, Text) {
  var key = "", digits = ""
  for char in unicode.lower("{name} ").chars {
    if char.is_digit() {
      digits.push_char(char)
      continue
    }

    if not digits.is_empty() { key.add(digits.pad_start(number_width, '0')) }
    digits.clear()
    key.push_char(char)
  }

  (key, name)
}

expect category(" Old Town\u{a0}") == "Old Town" and category("  ") == "(blank)"

test "names are ordered as a person would order them" {
  names: List<Text> = ["Ward 10", "birch", "Ward 2", "Cedar", "Ward", "Birch"]
  expect names.sorted_by(name => sort_key(name))
    == ["Birch", "birch", "Cedar", "Ward", "Ward 2", "Ward 10"]
}
