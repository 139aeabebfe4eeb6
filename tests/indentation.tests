import token_trees { Tree, nest_by_indentation }
import ./helpers { Symbol, char_role, indented_tree_of, pieces_of, spans, text_of, tree_of }

fn nested(source: Str) -> Tree<Char> { indented_tree_of(pieces_of(source)) }

test "a closer closes the outer group that it lines up with" {
  tree = nested(`0: { / 2: { / 4: a / 2: b / 0: }`)
  expect spans(tree) == "0..5 closed, 1..3 unclosed"
  expect tree.children(try tree.group_at(0)).has(:leaf(3))
  expect tree.diagnostics == [:unclosed(1)]
  expect tree_of(`{{ab}`).diagnostics == [:unclosed(0)]
}

test "of two outer groups that a closer lines up with, it closes the nearer" {
  expect spans(nested(`0: { / 0: { / 2: { / 0: }`)) == "0..1 unclosed, 1..4 closed, 2..3 unclosed"
}

test "a closer that's too deep is stray" {
  tree = nested(`0: { / 2: a / 2: } / 2: b / 0: }`)
  expect spans(tree) == "0..5 closed"
  expect tree.diagnostics == [:stray(2)]
}

test "a deep closer that its group needs still closes it" {
  expect nested(`0: { / 2: a / 2: } / 0: { / 0: }`).diagnostics.is_empty()
}

const block = `0: { / 2: f ( / 6: a / 6: ) / 0: } / `

test "an extra closer doesn't spoil the finished blocks above it" {
  tree = nested(block + `0: c )`)
  expect spans(tree) == "0..6 closed, 2..5 closed"
  expect tree.diagnostics == [:stray(7)]

  long = nested(block.repeat(1_000) + `0: c )`)
  expect long.groups().count(group => group.ending == :closed) == 2_000
  expect long.diagnostics == [:stray(6_001)]
}

test "no closer is too deep at any depth in a balanced block of another kind" {
  tree = nested(`0: { / 2: f ( / 6: g ( / 10: a / 10: ) / 6: ) / 0: } / 2: )`)
  expect spans(tree) == "0..9 closed, 2..8 closed, 4..7 closed"
  expect tree.diagnostics == [:stray(9)]
}

test "an earlier mistake takes no shelter from a closer" {
  tree = nested(`0: ) / 0: [ / 2: ( / 6: ) / 0: ] / 0: ( / 4: ) / 0: )`)
  expect spans(tree) == "1..5 closed, 2..4 closed, 5..8 closed"
  expect tree.diagnostics == [:stray(0), :stray(6)]
}

test "a sheltered closer still closes the outer group that it lines up with" {
  tree = nested(`0: ( / 2: { ( / 0: ) }`)
  expect spans(tree) == "0..4 closed, 1..3 unclosed, 2..3 unclosed"
  expect tree.diagnostics == [:unclosed(1), :unclosed(2), :stray(4)]
}

test "a closer can be too deep in a block that isn't balanced" {
  tree = nested(`0: { / 2: f ( / 6: a / 6: ) / 2: ) / 0: }`)
  expect spans(tree) == "0..7 closed, 2..6 closed"
  expect tree.diagnostics == [:stray(4)]
}

test "a closer can be too deep in a balanced block of its own kind" {
  tree = nested(`0: { / 2: { / 4: a / 4: } / 2: } / 0: }`)
  expect spans(tree) == "0..6 closed, 1..5 closed"
  expect tree.diagnostics == [:stray(3)]
}

test "balanced input is paired as on a simple stack, however it's indented" {
  tree = nested(`0: { / 4: { / 0: } / 8: }`)
  expect spans(tree) == "0..4 closed, 1..3 closed"
  expect tree.diagnostics.is_empty()
}

test "a closer doesn't take an outer group that a later closer needs" {
  tree = nested(`0: { / 2: { / 4: { / 0: } / 0: }`)
  expect spans(tree) == "0..5 closed, 1..4 unclosed, 2..4 closed"
  expect tree.diagnostics == [:unclosed(1)]
}

test "a closer that lines up with nothing goes by the table" {
  tree = nested(`0: { / 4: { / 2: }`)
  expect spans(tree) == "0..3 unclosed, 1..3 closed"
  expect tree.diagnostics == [:unclosed(0)]
}

test "a closer that doesn't start a line goes by the table" {
  expect nested(`0: { / 2: { / 0: a }`).diagnostics == [:unclosed(0)]
  expect nested(`0: { / 2: a } / 0: }`).diagnostics == [:stray(3)]
}

test "an indentation may be as large as any Int" {
  most = Int.max_value()
  expect spans(nested("{most - 1}: ( / {most}: ( / {most}: a / {most - 1}: )"))
    == "0..4 closed, 1..2 unclosed"
}

test "an unclosed group doesn't swallow the function below it" {
  tree = nested(`0: f { / 2: a / 0: g { / 2: b / 0: }`)
  expect tree.roots().list()
    == [:leaf(0), :group(try tree.group_at(1)), :leaf(3), :group(try tree.group_at(4))]
  expect spans(tree) == "1..3 unclosed, 4..7 closed"
  expect tree.diagnostics == [:unclosed(1)]
}

test "what follows unclosed groups belongs to the group around them" {
  tree = nested(`0: { / 2: f ( [ a / 2: b / 0: }`)
  expect spans(tree) == "0..7 closed, 2..5 unclosed, 3..5 unclosed"
  expect tree.children(try tree.group_at(0)).has(:leaf(5))
  expect tree.diagnostics == [:unclosed(2), :unclosed(3)]
}

test "an unclosed block with a mismatch in it still ends by its indentation" {
  tree = nested(`0: { / 2: { / 4: f ( a ] / 2: b / 0: }`)
  expect spans(tree) == "0..8 closed, 1..6 unclosed, 3..6 mismatched"
  expect tree.diagnostics == [:unclosed(1), :mismatched(3, 5)]
  expect tree.children(try tree.group_at(0)).list() == [:group(try tree.group_at(1)), :leaf(6)]
}

test "an unclosed group's end doesn't cut through a closed or mismatched group" {
  expect spans(nested(`2: ( [ / 0: a / 0: ] b / 2: c`)) == "0..5 unclosed, 1..4 closed"
  expect spans(nested(`2: ( [ / 0: a / 0: > b / 2: c`)) == "0..5 unclosed, 1..4 mismatched"
}

test "an unclosed group ends with the one around it, even if it's indented less" {
  expect spans(nested(`4: ( [ / 0: ] < / 2: a`)) == "0..4 unclosed, 1..3 closed, 3..4 unclosed"
}

test "an unclosed group inside a closed one goes by its own indentation" {
  expect spans(nested(`4: ( [ / 0: < / 2: a / 0: b ] / 4: c`))
    == "0..6 unclosed, 1..6 closed, 2..4 unclosed"
}

test "with no such line, an unclosed group ends at an outer closer or the end of the input" {
  expect spans(nested(`0: [ ( / 2: a ] b / 0: c`)) == "0..4 closed, 1..3 unclosed"
  expect spans(nested(`0: ( / 2: a / 1: b`)) == "0..3 unclosed"
}

test "a closer that's indented with its arguments can take the blame for a later mistake" {
  tree = nested(`0: f ( / 4: a / 4: ) / 0: { / 2: b ) / 0: }`)
  expect spans(tree) == "1..7 closed, 4..6 unclosed"
  expect tree.diagnostics == [:stray(3), :unclosed(4), :stray(7)]
}

test "an unclosed block that opens on a continuation line gets none of its body" {
  expect spans(nested(`0: f ( a / 7: b ) { / 2: c / 2: d / 0: e`)) == "1..5 closed, 5..6 unclosed"
}

test "an unclosed block that starts with an unindented line gets none of its body" {
  expect spans(nested(`0: class { / 0: public / 2: a / 2: b / 0: c`)) == "1..2 unclosed"
}

test "tokens before the first line's start are indented 0" {
  expect spans(nested(`( / 1: a / 0: b`)) == "0..2 unclosed"
}

test "if no token starts a line, the tree is the one that nest gives" (symbols: List<Symbol>) {
  text = text_of(symbols)
  tree = nest_by_indentation(text.char_list(), char_role, _ => none)
  expected = tree_of(text)
  expect tree.walk().list() == expected.walk().list() and tree.diagnostics == expected.diagnostics
}
