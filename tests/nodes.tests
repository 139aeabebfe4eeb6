import runtime
import sim
import tasks
import token_trees { Ending, Group, Tree }
import ./helpers { outline, tree_of }

test "the roots skip what's inside a group" {
  group = Group { open: 1, end: 7, ending: :closed }
  expect tree_of("a(b[]c))").roots().list() == [:leaf(0), :group(group), :leaf(7)]
}

test "children leave out their group's brackets" {
  tree = tree_of("(a[b])")
  inner = Group { open: 2, end: 5, ending: :closed }
  expect tree.children(try tree.group_at(0)).list() == [:leaf(1), :group(inner)]
  expect tree.children(inner).list() == [:leaf(3)]
}

test "a level that has ended stays ended" {
  tree = tree_of("a(b")
  var nodes = if each(true, false) { tree.roots() } else { tree.children(try tree.group_at(1)) }
  while nodes.next() is not none {}
  expect nodes.next() is none
}

fn is_refused(tree: Tree<Char>, group: Group) -> Bool {
  sim.allow_panics(1)
  _ = tasks.isolated(() => tree.children(group).count()) catch _ {
    // It has to be the `require` that stops the call, and not some later accident.
    expect runtime.last_stop()?.kind == "Requires"
    return true
  }

  false
}

test "children refuses a group of another tree" {
  expect is_refused(tree_of("(a)b"), try tree_of("(ab)").group_at(0))
}

test "children accepts the tree's own groups, and refuses every other" {
  // This has a group with each ending, a stray closer and an ordinary token.
  tree = tree_of("()<])(a")
  group = Group { open: each(0..=8), end: each(0..=8), ending: each(Ending.all) }
  expect is_refused(tree, group) == not tree.groups().has(group)
}

expect outline(tree_of("")) == ""
expect outline(tree_of("a(b[]c)<>")) == `a{(b{[]}c)}{<>}`
expect outline(tree_of(")a(b[")) == `)a{(b{[?}?}`
