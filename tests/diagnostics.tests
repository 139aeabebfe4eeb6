import ./helpers { tree_of }

test "balanced input has no diagnostics" {
  expect tree_of(each("", "a", "()", "a(b[]c)<>")).diagnostics.is_empty()
}

test "input that's cut off at both ends has strays and then unclosed openers, in order" {
  tree = tree_of("a])()<b(")
  expect tree.diagnostics == [:stray(1), :stray(2), :unclosed(5), :unclosed(7)]
  expect tree.diagnostics.map(diagnostic => diagnostic.position()) == [1, 2, 5, 7]
}

test "a mismatch is listed by its opener" {
  tree = tree_of("(<>]>")
  expect tree.diagnostics == [:mismatched(0, 3), :stray(4)]
  expect tree.diagnostics[0].position() == 0
}

test "a diagnostic can be printed" {
  expect tree_of(")<](").diagnostics.map(diagnostic => "{diagnostic}") == [
    "the closer at token 0 closes nothing",
    "the opener at token 1 doesn't match the closer at token 2",
    "the opener at token 3 is never closed",
  ]
}
