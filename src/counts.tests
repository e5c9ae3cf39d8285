import ./tally { Tally }
import ./tree { Tree }

test "merged categories are added together, and the totals come last" {
  var pairs = Map<(Text, Text), Size>()
  pairs[("Ash", "Noise")] = 1
  pairs[("Bay", "Rats")] = 20
  pairs[("Cove", "Noise")] = 300
  records = Tally.of(pairs)
  var places = Tree {}
  _ = places.add_group([:category("Ash"), :category("Cove")], "North")

  counts =
    Counts.of(records.entries, Layout.of(places, records.rows), Layout.of(Tree {}, records.columns))
  expect counts.cells == [[301, 0, 301], [0, 20, 20], [301, 20, 321]]
  expect counts.grand_total() == 321
}
