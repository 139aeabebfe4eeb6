import token_trees { Tree }
import ./helpers { Symbol, flat_tree_of, outline, spans, text_of, tree_of }

fn frames(text: Str) -> Tree<Char> { flat_tree_of(text, `{`) }

test "a frame that lost its end is over when the next begins" {
  tree = frames(`{a{b}{c}`)
  expect spans(tree) == "0..2 unclosed, 2..5 closed, 5..8 closed"
  expect tree.roots().count() == 3
  expect tree.diagnostics == [:unclosed(0)]

  none_flat = flat_tree_of(`{a{b}{c}`, "")
  expect none_flat.roots().list() == [:group(try none_flat.group_at(0))]
  expect spans(none_flat) == "0..8 unclosed, 2..5 closed, 5..8 closed"
}

test "the groups that are open inside a frame end with it" {
  tree = frames(`{([a{b}`)
  expect spans(tree) == "0..4 unclosed, 1..4 unclosed, 2..4 unclosed, 4..7 closed"
  expect tree.roots().has(:group(try tree.group_at(4)))
  expect tree.diagnostics == [:unclosed(0), :unclosed(1), :unclosed(2)]
}

test "the new frame is the earlier one's next sibling" {
  tree = frames(`({a{b}c)`)
  expect spans(tree) == "0..8 closed, 1..3 unclosed, 3..6 closed"
  expect tree.children(try tree.group_at(0)).list()
    == [:group(try tree.group_at(1)), :group(try tree.group_at(3)), :leaf(6)]
  expect tree.diagnostics == [:unclosed(1)]
}

test "every frame may lose its end" {
  tree = frames(`{a{b{c`)
  expect spans(tree) == "0..2 unclosed, 2..4 unclosed, 4..6 unclosed"
  expect tree.roots().count() == 3
  expect tree.diagnostics == [:unclosed(0), :unclosed(2), :unclosed(4)]
}

test "other kinds nest in themselves, unless they're flat too" {
  tree = frames(`{(a(b)}`)
  expect spans(tree) == "0..7 closed, 1..6 unclosed, 3..6 closed"
  expect tree.diagnostics == [:unclosed(1)]

  all_flat = flat_tree_of(`{(a(b)}`, `{([`)
  expect spans(all_flat) == "0..7 closed, 1..3 unclosed, 3..6 closed"
  expect all_flat.diagnostics == [:unclosed(1)]
}

test "other closers go by the recovery table" {
  tree = frames(`}{(]a{}`)
  expect spans(tree) == "1..5 unclosed, 2..4 mismatched, 5..7 closed"
  expect tree.diagnostics == [:stray(0), :unclosed(1), :mismatched(2, 3)]
}

test "a closer can't close a group that a new frame has ended" {
  tree = frames(`{({a)}`)
  expect spans(tree) == "0..2 unclosed, 1..2 unclosed, 2..6 closed"
  expect tree.diagnostics == [:unclosed(0), :unclosed(1), :stray(4)]
}

test "a frame keeps its end marker, though a later frame lost its beginning" {
  tree = frames(`{(}{}}`)
  expect spans(tree) == "0..3 closed, 1..2 unclosed, 3..5 closed"
  expect tree.diagnostics == [:unclosed(1), :stray(5)]
}

test "the first of two end markers ends a frame, if its kind is flat" {
  tree = frames(`{(})}`)
  expect spans(tree) == "0..3 closed, 1..2 unclosed"
  expect tree.diagnostics == [:unclosed(1), :stray(3), :stray(4)]

  none_flat = flat_tree_of(`{(})}`, "")
  expect spans(none_flat) == "0..5 closed, 1..4 closed"
  expect none_flat.diagnostics == [:stray(2)]
}

test "the closer of a group around a frame can end the frame" {
  tree = frames(`({a)}`)
  expect spans(tree) == "0..4 closed, 1..3 unclosed"
  expect tree.diagnostics == [:unclosed(1), :stray(4)]
}

test "a frame's end marker keeps the mistakes inside the frame" {
  tree = frames(`{(][}a`)
  expect spans(tree) == "0..5 closed, 1..3 mismatched, 3..4 unclosed"
  expect tree.diagnostics == [:mismatched(1, 2), :unclosed(3)]
  expect tree.roots().list() == [:group(try tree.group_at(0)), :leaf(5)]
}

test "a closer that the table would call stray ends a frame, if its own kind is flat too" {
  tree = flat_tree_of(`[{]}]`, `{[`)
  expect spans(tree) == "0..3 closed, 1..2 unclosed"
  expect tree.diagnostics == [:unclosed(1), :stray(3), :stray(4)]

  by_table = frames(`[{]}]`)
  expect spans(by_table) == "0..5 closed, 1..4 closed"
  expect by_table.diagnostics == [:stray(2)]
}

test "an end marker goes by the table if no frame is open" {
  tree = frames(`(}a{}`)
  expect spans(tree) == "0..2 mismatched, 3..5 closed"
  expect tree.diagnostics == [:mismatched(0, 1)]
}

test "a thousand frames are a thousand roots, though the tenth lost its end" {
  tree = frames(`{(a)}`.repeat(9) + `{(a)` + `{(a)}`.repeat(990))
  expect tree.roots().count() == 1_000
  expect tree.diagnostics == [:unclosed(45)]
}

test "balanced input gets the simple stack's tree, even where a flat kind is inside itself" {
  tree = frames(`{a{b}c}`)
  expect spans(tree) == "0..7 closed, 2..5 closed"
  expect tree.diagnostics.is_empty()
}

test "a balanced stretch is kept, and the next opener outside it ends the frame" {
  expect spans(frames(`{{{}}`)) == "0..1 unclosed, 1..5 closed, 2..4 closed"
  expect spans(frames(`{({})a{}`)) == "0..6 unclosed, 1..5 closed, 2..4 closed, 6..8 closed"
}

test "a frame with a mistake in it is ended, even if a later closer could have closed it" {
  tree = frames(`{{}]}`)
  expect spans(tree) == "0..1 unclosed, 1..3 closed"
  expect tree.diagnostics == [:unclosed(0), :stray(3), :stray(4)]
}

test "in a frame that lost its end, a call that lost its beginning ends the frame" {
  tree = frames(`{)[][]{}`)
  expect spans(tree) == "0..2 mismatched, 2..4 closed, 4..6 closed, 6..8 closed"
  expect tree.diagnostics == [:mismatched(0, 1)]
}

test "a kind may be listed twice, or never turn up" {
  expect outline(flat_tree_of("(a(b", "<(x(")) == `{(a?}{(b?}`
}

test "if no kind that turns up is flat, the tree is the one that nest gives" (
  symbols: List<Symbol>,
) {
  text = text_of(symbols)
  tree = flat_tree_of(text, each("", `{`))
  expected = tree_of(text)
  expect tree.walk().list() == expected.walk().list() and tree.diagnostics == expected.diagnostics
}
