import ./helpers { outline, tree_of }

test "a closer that an outer group needs ends the groups inside it" {
  tree = tree_of("[(<a]b")
  expect outline(tree) == `{[{({<a?}?}]}b`
  expect tree.diagnostics == [:unclosed(1), :unclosed(2)]
}

test "an extra closer doesn't break the groups around it" {
  tree = tree_of("([a)b])")
  expect outline(tree) == `{({[a)b]})}`
  expect tree.diagnostics == [:stray(3)]
}

test "a closer that belongs to a later group isn't counted on" {
  expect outline(tree_of("[(][]")) == `{[{(?}]}{[]}`
}

test "input that's cut off later doesn't change a repair" {
  expect outline(tree_of("([)])((")) == `{({[)]})}{({(?}?}`
}

test "in input that's cut off, an extra closer is taken for a mistyped one" {
  expect outline(tree_of("([a>b])")) == `{({[a>b]})}`
  expect outline(tree_of("([a>b")) == `{({[a>?}b?}`
}

test "of two groups that cross, the outer one is kept" {
  tree = tree_of("([)]")
  expect outline(tree) == `{({[?})}]`
  expect tree.diagnostics == [:unclosed(1), :stray(3)]
}

test "a mistyped closer ends its group, and stays in it as a leaf" {
  tree = tree_of("<(a]b>")
  expect outline(tree) == `{<{(a]?}b>}`
  expect tree.diagnostics == [:mismatched(1, 3)]
  expect tree.group_at(3) is none
}

test "a mistyped closer doesn't end an outer group of its own kind" {
  expect outline(tree_of("[(a]b]")) == `{[{(a]?}b]}`
}

test "a mistyped closer is a mismatch however many right ones follow it" {
  expect tree_of("(((((]))))").diagnostics == [:mismatched(4, 5)]
}
