// Compares `nest` with a slow model of README.md's recovery table, which shares no code with the
// package. The model counts the stack and reads ahead afresh for each question.

import token_trees { Diagnostic, Ending, Group, Role, nest }
import ./helpers { Symbol, all_texts, char_role, text_of }

type Model {
  roles: [Role<Char>],
  stack: List<Size> = [],  // The positions of the open groups' openers.
  groups: List<Group> = [],
  diagnostics: List<Diagnostic> = [],
}

fn Model.new(roles: [Role<Char>]) -> Model {
  var model = Model { roles }
  for at, role in roles {
    match role {
      :opens(_) => model.stack.push(at)
      :closes(kind) => model.add_closer(at, kind)
      :ordinary => {}
    }
  }

  while not model.stack.is_empty() { model.end_group(roles.size, :unclosed) }
  model.groups.sort_by(group => group.open)
  model.diagnostics.sort_by(diagnostic => diagnostic.position())
  model
}

fn Model.add_closer(edit self, at: Size, kind: Char) {
  if @innermost_kind() == kind or @is_short(kind, at) {
    while @innermost_kind() != kind { @end_group(at, :unclosed) }
    @end_group(at + 1, :closed)
  } else if @innermost_kind() is some(innermost) and @is_short(innermost, at) {
    @end_group(at + 1, :mismatched)
  } else {
    @diagnostics.push(:stray(at))
  }
}

fn Model.innermost_kind(self) -> Char? {
  if @roles[try @stack.last()] is :opens(kind) { kind } else { none }
}

fn Model.is_short(self, kind: Char, closer: Size) -> Bool {
  var waiting = @stack.count(open => @roles[open] == :opens(kind)), opened_later = 0
  for role in @roles[closer + 1..] {
    if role == :opens(kind) { opened_later += 1 }
    if role == :closes(kind) {
      if opened_later > 0 { opened_later -= 1 } else { waiting -= 1 }
    }
  }

  waiting > 0
}

fn Model.end_group(edit self, end: Size, ending: Ending) {
  open = @stack.pop() else panic("a group is open")
  @groups.push(Group { open, end, ending })
  match ending {
    :closed => {}
    :unclosed => @diagnostics.push(:unclosed(open))
    :mismatched => @diagnostics.push(:mismatched(open, end - 1))
  }
}

fn check_against_model(text: Str) {
  roles = text.char_list().map(char_role)
  tree = nest(text.char_list(), char_role)
  model = Model(roles)

  // The text is on both sides so that a failure shows it.
  expect (text, tree.groups(), tree.diagnostics) == (text, model.groups, model.diagnostics)
}

test "every short input is repaired as the table says" {
  for text in all_texts("()[]<>a", 5) + all_texts("()[]", 7) { check_against_model(text) }
}

test "generated input is repaired as the table says" (symbols: List<Symbol>) {
  check_against_model(text_of(symbols))
}

type RunLength = Int where 1 <= it <= 20
type Runs = List<(Symbol, RunLength)> where it.size <= 12

test "runs of one bracket are repaired as the table says" (runs: Runs) {
  check_against_model(runs.map(((symbol, length)) => "{symbol.char}".repeat(length)).join(""))
}

// One closer more or less tips a kind from short to not short. Random input seldom gets near that
// point once the counts are large.
test "a deep kind with just too few closers, or just enough, is repaired as the table says" {
  for depth in [1, 2, 3, 4, 5, 8, 17, 64, 300] {
    for closers in depth - 1..=depth + 1 {
      for wrong in ["]", "[)", "[)]", "[>", "<[)", "]()"] {
        check_against_model("(".repeat(depth) + wrong + ")".repeat(closers))
      }
    }
  }
}
