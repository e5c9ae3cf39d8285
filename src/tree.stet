// The groups that the categories of one axis are nested in, and the edits that can be made to them.
//
// Each category has a branch, which names the groups around it, and a group is whatever has its
// branch as a prefix. So no value of a Tree can have a cycle, or a category that's in two places.
import json { Json }
import unicode
import ./names

// Names of groups, from the outermost inward. The empty branch is the top level.
pub type Branch = List<Text>

pub type Node = category(Text) | group(Branch)

// The kinds of line, in the order that they have within a group.
pub type Kind = group | category | subtotal

pub data Tree {
  // A category that isn't here is at the top level, so a tree fits any file of records.
  branches: Map<Text, Branch> = Map(),
  // The groups that are published as one line. The members of any other are published separately.
  merged: Set<Branch> = Set(),
  // Whether open groups get subtotals when this tree gives the table's rows.
  subtotals: Bool = false,
}

pub Tree is Json

pub fn Node.name(self) -> Str {
  match self {
    :category(name) => name
    :group(branch) => branch.last() else "(top level)"
  }
}

pub fn Node.kind(self) -> Kind {
  if self is :category(_) { :category } else { :group }
}

pub fn Tree.branch_of(self, category: Str) -> [Text] {
  if @branches.get(category) is some(branch) { branch } else { [] }
}

// Returns whether `node` is this category, or a group that has it at any depth.
pub fn Tree.holds(self, node: Node, category: Str) -> Bool {
  match node {
    :category(name) => name == category
    :group(branch) => @branch_of(category).starts_with(branch)
  }
}

// The branch of the group that `node` is directly in.
pub fn Tree.parent(self, node: Node) -> Branch {
  match node {
    :category(name) => @branch_of(name)
    :group(branch) => branch[..branch.size - 1]
  }
}

pub fn Tree.sort_key(self, node: Node) -> List<(Int, (Text, Text))> {
  var key = @parent(node).map(group => (Int(Kind.group), names.sort_key(group)))
  key.push((Int(node.kind()), names.sort_key(node.name())))
  key
}

// Every group and category, each group followed by its members. That includes categories which are
// in a group but not in `categories`, so that they can be taken out of it.
pub fn Tree.outline(self, categories: [Text]) -> List<Node> {
  var nodes = Set.of(categories.map(name => Node.category(name)))
  for name, _ in @branches { nodes.add(:category(name)) }
  for group in @groups() { nodes.add(:group(group)) }
  nodes.keys().sorted_by(node => @sort_key(node))
}

pub fn Tree.groups(self) -> Set<Branch> {
  var groups = Set<Branch>()
  for _, branch in @branches {
    for depth in 1..=branch.size { groups.add(branch[..depth]) }
  }

  groups
}

// Why an edit was refused. A refused edit changes nothing.
pub table Refusal | message: Str {
  blank_name      | "A group needs a name."
  name_taken      | "Another group already has that name."
  into_itself     | "A group can't go inside itself."
}

// Names are unique among the groups, so that no move can turn two groups into one.
pub fn Tree.has_group_named(self, name: Str) -> Bool {
  @branches.any((_, branch) => branch.has(name))
}

fn Tree.free_name(self, typed: Str) -> Text {
  name = unicode.trim(typed)
  if name.is_empty() { fail Refusal.blank_name }
  if @has_group_named(name) { fail Refusal.name_taken }
  name
}

// Puts the nodes in a new, merged group, inside the innermost group that they all share.
pub fn Tree.add_group(edit self, nodes: [Node], name: Str) -> Branch {
  require nodes.size > 0

  var branch = @parent(nodes[0])
  for node in nodes { branch.truncate(branch.common_prefix(@parent(node)).size) }
  branch.push(@free_name(name))
  @move(nodes, branch)
  @merged.add(branch)
  branch
}

// Whether the group at this depth of `branch` is one of the nodes, and no group around it is.
spec fn is_outermost_of(nodes: [Node], branch: [Text], depth: Int) -> Bool {
  (any node in nodes { node is :group(group) and group == branch[..depth] })
    and is_outside(nodes, branch, depth - 1)
}

// Whether none of the nodes is a group of `branch`, as far as this depth.
spec fn is_outside(nodes: [Node], branch: [Text], depth: Int) -> Bool {
  every outer in 1..=depth {
    every node in nodes { not (node is :group(group) and group == branch[..outer]) }
  }
}

// A node that's inside another of the nodes stays inside it.
pub fn Tree.move(edit self, nodes: [Node], destination: Branch) {
  claim fails == any node in nodes { node is :group(group) and destination.starts_with(group) }
  claim if fails { identical(self, old self) }

  // A group takes all that's in it along.
  claim every category: Text {
    was = (old self).branch_of(category)
    every depth in 1..=was.size {
      if succeeds and is_outermost_of(nodes, was, depth) {
        @branch_of(category) == destination + was[depth - 1..]
      }
    }
  }

  // Any other category goes to the destination if it's one of the nodes, and otherwise stays put.
  claim every category: Text {
    was = (old self).branch_of(category)
    if succeeds and is_outside(nodes, was, was.size) {
      @branch_of(category) == if nodes.has(:category(category)) { destination } else { was }
    }
  }

  if is_within_any(destination, nodes) { fail Refusal.into_itself }

  before = copy self
  @carry_groups(nodes, destination)
  spec carried_tree = self
  for done, node in nodes {
    invariant every category: Text {
      was = before.branch_of(category)
      @branch_of(category)
        == if nodes[..done].has(:category(category)) and is_outside(nodes, was, was.size) {
          destination
        } else {
          carried_tree.branch_of(category)
        }
    }

    if node is :category(name) and carried(before.branch_of(name), nodes, destination) is none {
      @branches[name] = copy destination
    }
  }

  @tidy()
}

fn Tree.carry_groups(edit self, nodes: [Node], destination: Branch) {
  claim every category: Text {
    was = (old self).branch_of(category)
    if is_outside(nodes, was, was.size) { @branch_of(category) == was }
  }

  claim every category: Text {
    was = (old self).branch_of(category)
    every depth in 1..=was.size {
      if is_outermost_of(nodes, was, depth) {
        @branch_of(category) == destination + was[depth - 1..]
      }
    }
  }

  for _, edit branch in @branches { branch = carried(branch, nodes, destination) else branch }
  @merged = Set.of(@merged.map(group => carried(group, nodes, destination) else group))
}

// Where a branch ends up when the outermost of the nodes on it moves, or none if none is on it.
fn carried(branch: [Text], nodes: [Node], destination: Branch) -> Branch? {
  claim (result is none) == is_outside(nodes, branch, branch.size)
  claim every depth in 1..=branch.size {
    if is_outermost_of(nodes, branch, depth) {
      result is some(now) and now == destination + branch[depth - 1..]
    }
  }

  for depth in 0..branch.size {
    if nodes.any(node => node is :group(group) and group == branch[..depth + 1]) {
      return destination + branch[depth..]
    }
  }

  none
}

fn is_within_any(branch: [Text], nodes: [Node]) -> Bool {
  nodes.any(node => node is :group(group) and branch.starts_with(group))
}

// Removes a group, and leaves its members where it was.
pub fn Tree.dissolve(edit self, group: Branch) {
  claim every category: Text {
    was = (old self).branch_of(category)
    @branch_of(category)
      == if was.starts_with(group) { was[..group.size - 1] + was[group.size..] } else { was }
  }

  @merged.swap_remove(group)
  @replace_prefix(group, @parent(:group(group)))
  @tidy()
}

pub fn Tree.rename(edit self, group: Branch, name: Str) -> Branch {
  claim if fails { identical(self, old self) }
  claim if succeeds { result == group[..group.size - 1] + [unicode.trim(name)] }

  claim if succeeds {
    every category: Text {
      was = (old self).branch_of(category)
      @branch_of(category) == if was.starts_with(group) { result + was[group.size..] } else { was }
    }
  }

  if group.last() == unicode.trim(name) { return group }

  var renamed = @parent(:group(group))
  renamed.push(@free_name(name))
  @replace_prefix(group, renamed)
  renamed
}

pub fn Tree.toggle_merged(edit self, group: Branch) {
  if not @merged.swap_remove(group) { @merged.add(group) }
}

fn Tree.replace_prefix(edit self, from: Branch, to: Branch) {
  require from.size > 0

  claim every category: Text {
    was = (old self).branch_of(category)
    @branch_of(category) == if was.starts_with(from) { to + was[from.size..] } else { was }
  }

  for _, edit branch in @branches { branch = with_prefix_replaced(branch, from, to) }
  @merged = Set.of(@merged.map(branch => with_prefix_replaced(branch, from, to)))
}

fn with_prefix_replaced(branch: Branch, from: Branch, to: Branch) -> Branch {
  if branch.strip_prefix(from) is some(rest) { to + rest } else { branch }
}

// A group ends when its last member leaves.
fn Tree.tidy(edit self) {
  claim every category: Text { @branch_of(category) == (old self).branch_of(category) }

  @branches.retain((_, branch) => not branch.is_empty())
  @merged.retain_all(@groups())
}
