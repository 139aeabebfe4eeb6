// How the three calls ask the caller's functions about the tokens.

import token_trees { Role, nest, nest_by_indentation, nest_with_flat_kinds }
import ./helpers { Symbol, char_role, flat_tree_of, outline, text_of, tree_of }

test "nest asks about each token once, in order" (symbols: List<Symbol>) {
  var asked = List<Int>()
  positions = List.filled_by(symbols.size, at => at)
  _ = nest(positions, at => {
    asked.push(at)
    char_role(symbols[at].char)
  })

  expect asked == positions
}

test "nest_by_indentation asks each function about each token once, in order" (
  symbols: List<Symbol>,
) {
  var roles_asked = List<Int>(), starts_asked = List<Int>()
  positions = List.filled_by(symbols.size, at => at)
  _ = nest_by_indentation(
    positions,
    at => {
      roles_asked.push(at)
      char_role(symbols[at].char)
    },
    at => {
      starts_asked.push(at)
      if at % 2 == 0 { at % 3 } else { none }
    },
  )

  expect roles_asked == positions and starts_asked == positions
}

test "nest_with_flat_kinds asks about each token once, in order, and role_of may keep state" (
  symbols: List<Symbol>,
) {
  var asked = List<Int>()
  positions = List.filled_by(symbols.size, at => at)
  tree = nest_with_flat_kinds(
    positions,
    at => {
      asked.push(at)
      char_role(symbols[asked.size - 1].char)
    },
    ['('],
  )

  expect asked == positions
  expect tree.groups() == flat_tree_of(text_of(symbols), "(").groups()
}

// Two closures can't both change one variable, so they share their log through a port.
port Questions {
  record(question: Str)
}

type QuestionLog { asked: List<Text> = [] }

QuestionLog is Questions {
  fn record(edit self, question: Str) { @asked.push(question) }
}

test "every role is asked for before any indentation" with Questions = QuestionLog {} {
  chars = "(a)".char_list()
  _ = nest_by_indentation(
    [0, 1, 2],
    at => {
      Questions.record("role {at}")
      char_role(chars[at])
    },
    at => {
      Questions.record("indentation {at}")
      if at == 0 { 0 } else { none }
    },
  )

  expect Questions.asked
    == ["role 0", "role 1", "role 2", "indentation 0", "indentation 1", "indentation 2"]
}

test "role_of may keep state, to choose whether a bar opens or closes" {
  var is_inside = false
  tree = nest("|a|(|b)|c|".char_list(), token => {
    if token != '|' { return char_role(token) }
    is_inside = not is_inside
    if is_inside { :opens('|') } else { :closes('|') }
  })

  expect outline(tree) == `{|a|}{({|b?})}|c{|?}`
  expect tree.diagnostics == [:unclosed(4), :stray(7), :unclosed(9)]
}

test "the tree depends only on role_of's answers, even if the tokens are all alike" (
  symbols: List<Symbol>,
) {
  var answers = symbols.map(symbol => char_role(symbol.char)).reversed()
  tree = nest(List.filled(symbols.size, '|'), _ => answers.pop() else panic("asked too often"))
  expected = tree_of(text_of(symbols))
  expect tree.groups() == expected.groups() and tree.diagnostics == expected.diagnostics
}
