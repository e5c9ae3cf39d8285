// Lays a tree's categories and groups out as the lines of a table.
part proofs/layout

import ./sums { Sums }
import ./tree { Kind, Node, Tree }

// The rows, or the columns, of a table. An open group among the `lines` is a subtotal. For each
// category, `line_of` has the position of its ordinary line, and `subtotals_of` those of the
// subtotals that count it too.
pub data Layout {
  lines: List<Node>,
  line_of: List<Size>,
  subtotals_of: List<Set<Size>>,
  sums: Sums,
}

pub fn Layout.kind(self, at: Int) -> Kind {
  if @sums.is_subtotal(at) { :subtotal } else { @lines[at].kind() }
}

pub fn Layout.ordinary_lines(self) -> List<Size> {
  List.filled_by(@lines.size, at => Size(at)).filter(at => not @sums.is_subtotal(at))
}

// Whether none of the groups of `branch` is merged, as far as this depth.
spec fn has_no_merged_group(tree: Tree, branch: [Text], depth: Int) -> Bool {
  every outer in 1..=depth { not tree.merged.has(branch[..outer]) }
}

// A line is a merged group or a category, and has no merged group around it.
spec fn is_line(tree: Tree, node: Node) -> Bool {
  match node {
    :category(name) => has_no_merged_group(tree, tree.branch_of(name), tree.branch_of(name).size)
    :group(branch) => branch.size > 0
      and tree.merged.has(branch)
      and has_no_merged_group(tree, branch, branch.size - 1)
  }
}

// An open group that has no merged group around it.
spec fn can_have_subtotal(tree: Tree, node: Node) -> Bool {
  node is :group(branch) and branch.size > 0 and has_no_merged_group(tree, branch, branch.size)
}

spec fn is_part_of(tree: Tree, line: Node, lines: [Node], sum: Int, with_subtotals: Bool) -> Bool {
  parent = match line {
    :category(name) => tree.branch_of(name)
    :group(branch) => branch[..max(branch.size - 1, 0)]
  }

  if with_subtotals and parent.size > 0 {
    lines.get(sum) is some(:group(group)) and group == parent
  } else {
    sum == lines.size
  }
}

pub fn Layout.of(tree: Tree, categories: [Text], with_subtotals: Bool = false) -> Layout {
  // Each category is counted in the lines that hold it, and just one of those isn't a subtotal.
  claim result.line_of.size == categories.size and result.subtotals_of.size == categories.size
  claim every at in result.line_of { at < result.lines.size and not result.sums.is_subtotal(at) }
  claim every subtotals in result.subtotals_of {
    every at in subtotals { result.sums.is_subtotal(at) }
  }

  claim every index, category in categories {
    every at, line in result.lines {
      tree.holds(line, category)
        == (at == result.line_of[index] or result.subtotals_of[index].has(at))
    }
  }

  // Each line is part of the subtotal of the group that it's directly in, or else of the total.
  claim result.sums.height() == result.lines.size + 1
  claim every at, line in result.lines {
    is_part_of(tree, line, result.lines, result.sums.part_of[at], with_subtotals)
  }

  ordinary = categories.map(category => line_for(tree, category))
  around =
    categories.map(category => if with_subtotals { open_groups_around(tree, category) } else { [] })
  lines = in_table_order(tree, ordinary, around)
  proof only_its_own_lines_hold_a_category(tree, categories, ordinary, around, lines.keys())
  Layout {
    lines: lines.keys(),
    line_of: ordinary.map(line => position(lines, line)),
    subtotals_of: around.map(groups => positions(lines, groups)),
    sums: sums_of(tree, lines, with_subtotals),
  }
}

// The row or column that a category is counted in: its outermost merged group, or else itself.
pub fn line_for(tree: Tree, category: Str) -> Node {
  claim is_line(tree, result) and tree.holds(result, category)

  branch = tree.branch_of(category)
  for depth in 0..branch.size {
    if tree.merged.has(branch[..depth + 1]) { return :group(branch[..depth + 1]) }
  }

  :category(category)
}

// The groups that would count a category in their subtotals.
fn open_groups_around(tree: Tree, category: Str) -> List<Node> {
  claim every node: Node {
    result.has(node) == (can_have_subtotal(tree, node) and tree.holds(node, category))
  }

  branch = tree.branch_of(category)
  var found = List<Node>()
  for depth in 0..branch.size {
    invariant has_no_merged_group(tree, branch, depth)
    invariant every node: Node {
      found.has(node)
        == (node is :group(group) and 0 < group.size <= depth and branch.starts_with(group))
    }

    if tree.merged.has(branch[..depth + 1]) { break }
    found.push(:group(branch[..depth + 1]))
  }

  found
}

// Among a table's lines, a group that isn't merged can only be there for its subtotal.
fn is_subtotal_line(tree: Tree, line: Node) -> Bool {
  line is :group(branch) and not tree.merged.has(branch)
}

// At each level, groups come by name, then loose categories, and then the subtotal.
fn in_table_order(tree: Tree, ordinary: [Node], around: [List<Node>]) -> Set<Node> {
  proved require every line in ordinary { is_line(tree, line) }
  proved require every groups in around {
    every group in groups { can_have_subtotal(tree, group) }
  }

  claim every line in result.keys() { is_line(tree, line) or can_have_subtotal(tree, line) }
  claim if around.all(groups => groups.is_empty()) {
    every line in result.keys() { is_line(tree, line) }
  }

  subtotals = Set.of(around.flat_map(groups => groups)).keys()
  prove every line in subtotals { can_have_subtotal(tree, line) }
  Set.of((ordinary + subtotals).sorted_by(line => {
    var key = tree.sort_key(line)
    if is_subtotal_line(tree, line) { key.push((Int(Kind.subtotal), ("", ""))) }
    key
  }))
}

fn sums_of(tree: Tree, lines: Set<Node>, with_subtotals: Bool) -> Sums {
  claim every at, line in lines.keys() {
    if can_have_subtotal(tree, line) { result.is_subtotal(at) }
  }

  Sums {
    part_of: lines.keys().map(line => sum_for(tree, line, lines, with_subtotals)),
    subtotal_flags: lines.keys().map(line => is_subtotal_line(tree, line)),
  }
}

fn sum_for(tree: Tree, line: Node, lines: Set<Node>, with_subtotals: Bool) -> Size {
  claim is_part_of(tree, line, lines.keys(), result, with_subtotals)

  if not with_subtotals { return lines.size }
  parent = tree.parent(line)
  if parent.is_empty() { lines.size } else { position(lines, :group(parent)) }
}

fn position(lines: Set<Node>, line: Node) -> Size {
  lines.position(line) else panic("each line is in the set")
}

fn positions(lines: Set<Node>, wanted: [Node]) -> Set<Size> {
  claim every at: Size {
    result.has(at) == (at < lines.size and wanted.has(lines.keys()[at]))
  }

  Set.of(wanted.map(line => position(lines, line)))
}
