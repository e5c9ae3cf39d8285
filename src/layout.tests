import ./helpers { nested, place_names }

fn line_names(tree: Tree) -> Text {
  Layout.of(tree, place_names).lines.map(line => "{line.name()}").join(" ")
}

test "the outermost merged group takes in all that's below it" {
  expect line_names(Tree {}) == "Ash Bay Cove Dell"
  expect line_names(nested()) == "Bay Cove Dell Ash"
  expect line_names(nested([["North", "Shore"]])) == "Shore Dell Ash"
  expect line_names(nested([["North", "Shore"], ["North"]])) == "North Ash"
  expect Layout.of(nested([["North", "Shore"]]), place_names).line_of == [2, 0, 0, 1]
}

test "categories with no records are in the outline, but have no line" {
  tree = nested([["North", "Shore"]])
  expect Layout.of(tree, ["Ash"]).lines == [:category("Ash")]
  expect tree.outline(["Ash"]).map(node => "{node.name()}").join(" ")
    == "North Shore Bay Cove Dell Ash"
}
