import ./helpers { districts, noise_and_potholes, records_of, sketch, south, town }

test "a merge brings hidden records back" {
  var plan = Plan {}
  before = Draft.of(town(), plan)
  expect sketch(before.public.cells[..2]) == "x 30 x 42 / x 40 x 63"
  expect before.detail
    == Detail { shown_records: 420, shown_cells: 7, small_cells: 2, covering_cells: 2 }

  _ = plan.trees.rows.add_group([:category("Ash"), :category("Bay")], "West")
  after = Draft.of(town(), plan)
  expect sketch(after.public.cells[..1]) == "30 70 5 105"
  expect after.detail == Detail { shown_records: 455, shown_cells: 8 }
}

test "nothing at all is published of a single record" {
  expect Draft.of(records_of([[1]]), Plan {}).detail == Detail { small_cells: 1, hidden_totals: 3 }
}

test "no two headings are alike" {
  var groups = Tree {}
  _ = groups.add_group([:category("Bees")], "Noise")
  _ = groups.add_group([:category("Rats")], "Total")
  expect headings(Layout.of(groups, ["Bees", "Noise", "Rats", "Total"]))
    == ["Noise (group)", "Total (group)", "Noise", "Total (category)", "Total"]
}

test "a subtotal's counts aren't among those shown, and its hidden ones are hidden totals" {
  records = noise_and_potholes([("Ash", 3, 20)] + south)
  expect Draft.of(records, districts()).detail == Detail {
    shown_records: 110,
    shown_cells: 2,
    small_cells: 1,
    covering_cells: 3,
    hidden_totals: 4,
  }
}
