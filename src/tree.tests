const places: List<Text> = ["Ash", "Bay", "Cove", "Dell"]

// North holds Dell and Shore, and Shore holds Bay and Cove.
fn nested(merged: [Branch] = []) -> Tree {
  var tree = Tree { merged: Set.of(merged) }
  tree.branches["Bay"] = ["North", "Shore"]
  tree.branches["Cove"] = ["North", "Shore"]
  tree.branches["Dell"] = ["North"]
  tree
}

fn line_names(tree: Tree) -> Text {
  tree.layout(places).lines.map(line => "{line.name()}").join(" ")
}

test "the outermost merged group takes in all that's below it" {
  expect line_names(Tree {}) == "Ash Bay Cove Dell"
  expect line_names(nested()) == "Bay Cove Dell Ash"
  expect line_names(nested([["North", "Shore"]])) == "Shore Dell Ash"
  expect line_names(nested([["North", "Shore"], ["North"]])) == "North Ash"
  expect nested([["North", "Shore"]]).layout(places).line_of == [2, 0, 0, 1]
}

test "categories with no records are in the outline, but have no line" {
  tree = nested([["North", "Shore"]])
  expect tree.layout(["Ash"]).lines == [:category("Ash")]
  expect tree.outline(["Ash"]).map(node => "{node.name()}").join(" ")
    == "North Shore Bay Cove Dell Ash"
}
