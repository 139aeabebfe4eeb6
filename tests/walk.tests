import token_trees { Group }
import ./helpers { Symbol, indented_tree_of, outline, pieces_of, text_of, tree_of, walked_outline }

test "a walk leaves every group, even one with no closer" {
  outer = Group { open: 0, end: 4, ending: :unclosed }
  inner = Group { open: 1, end: 4, ending: :closed }
  expect tree_of("([a]").walk().list()
    == [:enter(outer), :enter(inner), :leaf(2), :leave(inner), :leave(outer)]
}

test "a walk leaves an empty group that a line has ended, before it goes on" {
  tree = indented_tree_of(pieces_of("0: ( / 0: [ / 0: a"))
  first = Group { open: 0, end: 1, ending: :unclosed }
  second = Group { open: 1, end: 2, ending: :unclosed }
  expect tree.walk().list()
    == [:enter(first), :leave(first), :enter(second), :leave(second), :leaf(2)]
  expect tree.children(first).count() == 0 and tree.children(second).count() == 0
}

test "a walk sees the same tree as going through the children" (symbols: List<Symbol>) {
  tree = tree_of(text_of(symbols))
  expect walked_outline(tree) == outline(tree)
}

test "a walk meets every token once, in order" (symbols: List<Symbol>) {
  text = text_of(symbols)
  expect walked_outline(tree_of(text)).replace(`{`, "").replace(`}`, "").replace("?", "") == text
}

test "a walk that has ended stays ended" {
  tree = tree_of(each("", "a()", "a(b"))
  var walk = tree.walk()
  while walk.next() is not none {}
  expect walk.next() is none
}
