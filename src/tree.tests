const places: List<Text> = ["Ash", "Bay", "Cove", "Dell"]

// North holds Dell and Shore, and Shore holds Bay and Cove.
fn nested(merged: [Branch] = []) -> Tree {
  var tree = Tree { merged: Set.of(merged) }
  tree.branches["Bay"] = ["North", "Shore"]
  tree.branches["Cove"] = ["North", "Shore"]
  tree.branches["Dell"] = ["North"]
  tree
}

fn line_names(tree: Tree) -> Text {
  tree.layout(places).lines.map(line => "{line.name()}").join(" ")
}

test "the outermost merged group takes in all that's below it" {
  expect line_names(Tree {}) == "Ash Bay Cove Dell"
  expect line_names(nested()) == "Bay Cove Dell Ash"
  expect line_names(nested([["North", "Shore"]])) == "Shore Dell Ash"
  expect line_names(nested([["North", "Shore"], ["North"]])) == "North Ash"
  expect nested([["North", "Shore"]]).layout(places).line_of == [2, 0, 0, 1]
}

test "categories with no records are in the outline, but have no line" {
  tree = nested([["North", "Shore"]])
  expect tree.layout(["Ash"]).lines == [:category("Ash")]
  expect tree.outline(["Ash"]).map(node => "{node.name()}").join(" ")
    == "North Shore Bay Cove Dell Ash"
}

// Writes a merged group as [Name], an open one as <Name>, and a dot for each level of depth.
fn sketch(tree: Tree) -> Text {
  tree.outline(places)
    .map(
      node => ".".repeat(tree.parent(node).size) + match node {
        :category(name) => name
        :group(branch) => if tree.merged.has(branch) {
          "[{node.name()}]"
        } else {
          "<{node.name()}>"
        }
      }
    )
    .join(" ")
}

test "a new group is merged, and goes in the innermost group that its members share" {
  var tree = nested()
  expect tree.add_group([:category("Bay"), :category("Dell")], " Low ") == ["North", "Low"]
  expect sketch(tree) == "<North> .[Low] ..Bay ..Dell .<Shore> ..Cove Ash"
}

test "a group keeps its members and stays merged when it's moved, renamed or uncovered" {
  var tree = nested([["North", "Shore"], ["North"]])
  _ = tree.add_group([:category("Bay"), :group(["North"]), :category("Ash")], "City")
  expect sketch(tree) == "[City] .[North] ..[Shore] ...Bay ...Cove ..Dell .Ash"
  tree.dissolve(["City"])
  expect tree.rename(["North"], "Hills") == ["Hills"]
  tree.toggle_merged(["Hills"])
  expect sketch(tree) == "<Hills> .[Shore] ..Bay ..Cove .Dell Ash"
  tree.dissolve(["Hills", "Shore"])
  expect sketch(tree) == "<Hills> .Bay .Cove .Dell Ash"
}

test "a group ends when its last member leaves" {
  var tree = nested([["North", "Shore"]])
  tree.move(places.map(name => Node.category(name)), [])
  expect tree == Tree {}
}

test "a refused edit changes nothing" {
  var tree = nested()
  expect tree.add_group([:category("Ash")], " ") fails :blank_name
  expect tree.add_group([:category("Ash")], "Shore") fails :name_taken
  expect tree.rename(["North"], "Shore") fails :name_taken
  expect tree.move([:category("Ash"), :group(["North"])], ["North", "Shore"]) fails :into_itself
  expect tree.rename(["North"], "North") == ["North"]
  expect tree == nested()
}
