import random
import ./flaws
import ./helpers { nested, place_names }

// Writes a merged group as [Name], an open one as <Name>, and a dot for each level of depth.
fn outline_text(tree: Tree) -> Text {
  tree.outline(place_names)
    .map(
      node => ".".repeat(tree.parent(node).size) + match node {
        :category(name) => name
        :group(branch) => if tree.merged.has(branch) {
          "[{node.name()}]"
        } else {
          "<{node.name()}>"
        }
      }
    )
    .join(" ")
}

test "a new group is merged, and goes in the innermost group that its members share" {
  var tree = nested()
  expect tree.add_group([:category("Bay"), :category("Dell")], " Low ") == ["North", "Low"]
  expect outline_text(tree) == "<North> .[Low] ..Bay ..Dell .<Shore> ..Cove Ash"
}

test "a group keeps its members and stays merged when it's moved, renamed or uncovered" {
  var tree = nested([["North", "Shore"], ["North"]])
  _ = tree.add_group([:category("Bay"), :group(["North"]), :category("Ash")], "City")
  expect outline_text(tree) == "[City] .[North] ..[Shore] ...Bay ...Cove ..Dell .Ash"
  tree.dissolve(["City"])
  expect tree.rename(["North"], "Hills") == ["Hills"]
  tree.toggle_merged(["Hills"])
  expect outline_text(tree) == "<Hills> .[Shore] ..Bay ..Cove .Dell Ash"
  tree.dissolve(["Hills", "Shore"])
  expect outline_text(tree) == "<Hills> .Bay .Cove .Dell Ash"
}

test "a group ends when its last member leaves" {
  var tree = nested([["North", "Shore"]])
  tree.move(place_names.map(name => Node.category(name)), [])
  expect tree == Tree {}
}

test "a refused edit changes nothing" {
  var tree = nested()
  expect tree.add_group([:category("Ash")], " ") fails :blank_name
  expect tree.add_group([:category("Ash")], "Shore") fails :name_taken
  expect tree.rename(["North"], "Shore") fails :name_taken
  expect tree.move([:category("Ash"), :group(["North"])], ["North", "Shore"]) fails :into_itself
  expect tree.rename(["North"], "North") == ["North"]
  expect tree == nested()
}

// A plain model of the edits, in which each item points to the name of its group.
type Item = category(Text) | group(Text)

type Model { parents: Map<Item, Text> = Map(), merged: Set<Text> = Set() }

fn item_of(node: Node) -> Item {
  if node is :group(_) { :group(node.name()) } else { :category(node.name()) }
}

fn Model.groups_around(self, item: Item) -> List<Text> {
  parent = @parents.get(item) else return []
  @groups_around(:group(parent)) + [parent]
}

fn Model.put(edit self, item: Item, group: Text?) {
  if group is some(name) { @parents[item] = name } else { _ = @parents.swap_remove(item) }
}

fn Model.move(edit self, items: [Item], group: Text?) {
  outermost = items.filter(item => not @groups_around(item).any(name => items.has(:group(name))))
  for item in outermost { @put(item, group) }
}

// Hands a group's members to another, and removes it.
fn Model.empty_into(edit self, name: Text, group: Text?) {
  for item in @parents.keys() {
    if @parents.get(item) == name { @put(item, group) }
  }

  @put(:group(name), none)
}

fn Model.to_tree(self, categories: [Text]) -> Tree {
  var tree = Tree {}
  for category in categories {
    branch = @groups_around(:category(category))
    if not branch.is_empty() { tree.branches[category] = branch }
    for at, name in branch {
      if @merged.has(name) { tree.merged.add(branch[..at + 1]) }
    }
  }

  tree
}

fn edit_both(
  edit tree: Tree,
  edit model: Model,
  nodes: [Node],
  target: Node,
  name: Text,
  kind: Int,
) {
  items = nodes.map(node => item_of(node))
  group: Branch = if target is :group(branch) { branch } else { tree.parent(target) }
  match (kind, group.last()) {
    (0, some(last)) => {
      tree.dissolve(group)
      model.empty_into(last, model.groups_around(:group(last)).last())
    }
    (1, some(last)) => {
      _ = tree.rename(group, name)
      model.put(:group(name), model.groups_around(:group(last)).last())
      model.empty_into(last, name)
      if model.merged.has(last) { model.merged.add(name) }
    }
    (2, some(last)) => {
      tree.toggle_merged(group)
      if not model.merged.swap_remove(last) { model.merged.add(last) }
    }
    (3 | 4, _) => if group.any(outer => items.has(:group(outer))) {
      expect tree.move(nodes, group) fails :into_itself
    } else {
      tree.move(nodes, group)
      model.move(items, group.last())
    }
    else => {
      _ = tree.add_group(nodes, name)
      common = model.groups_around(items[0])
        .filter(outer => items.all(item => model.groups_around(item).has(outer)))
      model.put(:group(name), common.last())
      model.move(items, name)
      model.merged.add(name)
    }
  }
}

test "edits agree with the model, at any depth, and leave no flaw" (seed: u64) {
  categories: List<Text> = ["a", "b", "c", "d", "e", "f", "g", "h"]
  var rng = random.new(seed), tree = Tree {}, model = Model {}
  for step in 0..40 {
    outline = tree.outline(categories)
    nodes = List.filled_by(1 + rng.below(3), _ => outline[rng.below(outline.size)])
    edit_both(
      edit tree,
      edit model,
      nodes,
      outline[rng.below(outline.size)],
      "{step}",
      rng.below(8),
    )
    expect tree == model.to_tree(categories)
    expect flaws.check(tree) succeeds
  }
}

test "a category goes all the way into a deep group" {
  var tree = Tree {}
  tree.branches["Bay"] = ["City", "North", "Shore", "Pier"]
  tree.move([:category("Ash")], ["City", "North", "Shore", "Pier"])
  expect outline_text(tree) == "<City> .<North> ..<Shore> ...<Pier> ....Ash ....Bay Cove Dell"
}
