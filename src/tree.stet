// The groups that the categories of one axis are nested in.
//
// Each category has a branch, which names the groups around it, and a group is whatever has its
// branch as a prefix. So no value of a Tree can have a cycle, or a category that's in two places.
import ./names

// Names of groups, from the outermost inward. The empty branch is the top level.
pub type Branch = List<Text>

pub type Node = category(Text) | group(Branch)

pub data Tree {
  // A category that isn't here is at the top level, so a tree fits any file of records.
  branches: Map<Text, Branch> = Map(),
  // The groups that are published as one line. The members of any other are published separately.
  merged: Set<Branch> = Set(),
}

pub fn Node.name(self) -> Str {
  match self {
    :category(name) => name
    :group(branch) => branch.last() else "(top level)"
  }
}

pub fn Tree.branch_of(self, category: Str) -> [Text] {
  if @branches.get(category) is some(branch) { branch } else { [] }
}

// Returns whether `node` is this category, or a group that has it at any depth.
pub fn Tree.holds(self, node: Node, category: Str) -> Bool {
  match node {
    :category(name) => name == category
    :group(branch) => @branch_of(category).starts_with(branch)
  }
}

spec fn Tree.is_open_to(self, branch: [Text], depth: Int) -> Bool {
  every outer in 1..=depth { not @merged.has(branch[..outer]) }
}

// A line is a merged group or a category, and has no merged group around it.
spec fn Tree.is_line(self, node: Node) -> Bool {
  match node {
    :category(name) => @is_open_to(@branch_of(name), @branch_of(name).size)
    :group(branch) =>
      branch.size > 0 and @merged.has(branch) and @is_open_to(branch, branch.size - 1)
  }
}

proof fn lines_never_overlap(tree: Tree, a: Node, b: Node, category: Str) {
  require tree.is_line(a), tree.is_line(b)
  claim if tree.holds(a, category) and tree.holds(b, category) { a == b }

  // If they differed, the shorter branch would be a merged group around the other line.
  if tree.holds(a, category) and tree.holds(b, category) {
    branch = tree.branch_of(category)
    if a is :group(first) { prove branch[..first.size] == first }
    if b is :group(second) { prove branch[..second.size] == second }
    if a is :group(first) and b is :group(second) {
      if first.size <= second.size {
        prove second[..first.size] == first
      } else {
        prove first[..second.size] == second
      }
    }
  }
}

// The row or column that a category is counted in: its outermost merged group, or else itself.
pub fn Tree.line_for(self, category: Str) -> Node {
  claim @is_line(result) and @holds(result, category)

  branch = @branch_of(category)
  for depth in 0..branch.size {
    if @merged.has(branch[..depth + 1]) { return :group(branch[..depth + 1]) }
  }

  :category(category)
}

// The rows, or the columns, of a table. `line_of` has a position in `lines` for each category.
pub data Layout { lines: List<Node>, line_of: List<Size> }

// Lines come in the order of the tree: at each level, groups by name and then loose categories.
pub fn Tree.layout(self, categories: [Text]) -> Layout {
  // Each category is counted in the line that holds it, and no other line holds it.
  claim result.line_of.size == categories.size
  claim every at in result.line_of { at < result.lines.size }
  claim every index, category in categories {
    every at, line in result.lines { @holds(line, category) == (at == result.line_of[index]) }
  }

  wanted = categories.map(category => @line_for(category))
  lines = Set.of(wanted.sorted_by(line => @sort_key(line)))
  line_of: List<Size> =
    wanted.map(line => lines.position(line) else panic("each line is in the set"))

  prove every line in lines.keys() { @is_line(line) }
  prove every index, category in categories {
    every line in lines.keys() {
      if @holds(line, category) { line == wanted[index] }
    }
  } by {
    lines_never_overlap(self, line, wanted[index], category)
  }

  Layout { lines: lines.keys(), line_of }
}

// The branch of the group that `node` is directly in.
pub fn Tree.parent(self, node: Node) -> Branch {
  match node {
    :category(name) => @branch_of(name)
    :group(branch) => branch[..branch.size - 1]
  }
}

fn Tree.sort_key(self, node: Node) -> List<(Bool, (Text, Text))> {
  var key = @parent(node).map(group => (false, names.sort_key(group)))
  key.push((node is :category(_), names.sort_key(node.name())))
  key
}

// Every group and category, each group followed by its members. That includes categories which are
// in a group but not in `categories`, so that they can be taken out of it.
pub fn Tree.outline(self, categories: [Text]) -> List<Node> {
  var nodes = Set.of(categories.map(name => Node.category(name)))
  for name, _ in @branches { nodes.add(:category(name)) }
  for group in @groups() { nodes.add(:group(group)) }
  nodes.keys().sorted_by(node => @sort_key(node))
}

pub fn Tree.groups(self) -> Set<Branch> {
  var groups = Set<Branch>()
  for _, branch in @branches {
    for depth in 1..=branch.size { groups.add(branch[..depth]) }
  }

  groups
}
