// Checks a tree that was read from a groups file.
import unicode
import ./tree { Node, Tree }

// What no edit leaves behind, though a file that was written by hand could have it.
pub type Flaw = nameless | repeated_name(Text) | merged_but_empty(Text)

pub Flaw is Shown {
  fn text(self) -> LogLine {
    match self {
      :nameless => "a group has no name"
      :repeated_name(name) => "more than one group is called {name}"
      :merged_but_empty(name) => "the merged group {name} has no members"
    }
  }
}

// With a flaw, a line could have no heading, or an edit could join two groups or merge an open one.
pub fn check(tree: Tree) {
  groups = tree.groups()
  var taken = Set<Text>()
  for group in groups {
    name: Text = Node.group(group).name()
    if unicode.trim(name).is_empty() { fail Flaw.nameless }
    if not taken.add(name) { fail Flaw.repeated_name(name) }
  }

  for group in tree.merged {
    if not groups.has(group) { fail Flaw.merged_but_empty(Node.group(group).name()) }
  }
}
