import token_trees { Group }
import ./helpers { outline, tree_of }

test "the roots skip what's inside a group" {
  group = Group { open: 1, end: 7, ending: :closed }
  expect tree_of("a(b[]c))").roots().list() == [:leaf(0), :group(group), :leaf(7)]
}

test "children leave out their group's brackets" {
  tree = tree_of("(a[b])")
  inner = Group { open: 2, end: 5, ending: :closed }
  expect tree.children(try tree.group_at(0)).list() == [:leaf(1), :group(inner)]
  expect tree.children(inner).list() == [:leaf(3)]
}

expect outline(tree_of("")) == ""
expect outline(tree_of("a(b[]c)<>")) == `a{(b{[]}c)}{<>}`
expect outline(tree_of(")a(b[")) == `)a{(b{[?}?}`
