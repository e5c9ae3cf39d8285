// Why each category is counted in just the lines that hold it.
part of layout

proof fn lines_never_overlap(tree: Tree, a: Node, b: Node, category: Str) {
  require is_line(tree, a), is_line(tree, b)
  claim if tree.holds(a, category) and tree.holds(b, category) { a == b }

  // If they differed, the shorter branch would be a merged group around the other line.
  if tree.holds(a, category) and tree.holds(b, category) {
    branch = tree.branch_of(category)
    if a is :group(first) { prove branch[..first.size] == first }
    if b is :group(second) { prove branch[..second.size] == second }
    if a is :group(first) and b is :group(second) {
      if first.size <= second.size {
        prove second[..first.size] == first
      } else {
        prove first[..second.size] == second
      }
    }
  }
}

// `ordinary` has each category's line, and `around` has the groups whose subtotals count it.
proof fn only_its_own_lines_hold_a_category(
  tree: Tree,
  categories: [Text],
  ordinary: [Node],
  around: [List<Node>],
  lines: [Node],
) {
  require ordinary.size == categories.size, around.size == categories.size
  require every line in lines { is_line(tree, line) or can_have_subtotal(tree, line) }
  require every index, category in categories {
    is_line(tree, ordinary[index]) and tree.holds(ordinary[index], category)
  }

  require every index, category in categories {
    every line in lines {
      around[index].has(line) == (can_have_subtotal(tree, line) and tree.holds(line, category))
    }
  }

  claim every index, category in categories {
    every line in lines {
      tree.holds(line, category) == (line == ordinary[index] or around[index].has(line))
    }
  }

  prove every index, category in categories {
    every line in lines {
      if is_line(tree, line) and tree.holds(line, category) { line == ordinary[index] }
    }
  } by {
    lines_never_overlap(tree, line, ordinary[index], category)
  }
}
