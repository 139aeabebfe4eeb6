// Compares the package with a slow model of README.md's recovery table and its rules for
// indentation and flat kinds, which shares no code with it. The model counts the stack and reads
// ahead afresh for each question.

import token_trees { Diagnostic, Ending, Group, Indentation, Role, nest }
import ./helpers {
  Piece, Symbol, all_texts, char_role, flat_inputs, flat_tree_of, indentation_at, indented_inputs,
  indented_tree_of, source_of, text_of,
}

type Model {
  pieces: [Piece],
  roles: List<Role<Char>>,
  stack: List<Size> = [],  // The positions of the open groups' openers.
  groups: List<Group> = [],
  diagnostics: List<Diagnostic> = [],
}

fn Model.new(pieces: [Piece], flat_kinds: Str = "") -> Model {
  roles = pieces.map(piece => char_role(piece.char))
  var model = Model { pieces, roles }
  for at, role in roles {
    match role {
      :opens(kind) => {
        if flat_kinds.char_list().has(kind) { model.end_earlier_group(at, kind) }
        model.stack.push(at)
      }
      :closes(kind) => model.add_closer(at, kind, is_flat: flat_kinds.char_list().has(kind))
      :ordinary => {}
    }
  }

  while not model.stack.is_empty() { model.end_group(roles.size, :unclosed) }
  model.groups.sort_by(group => group.open)
  model.end_at_dedents()
  model.diagnostics.sort_by(diagnostic => diagnostic.position())
  model
}

fn Model.end_earlier_group(edit self, at: Size, kind: Char) {
  earlier = @stack.last_where(open => @roles[open] == :opens(kind)) else return
  if @stack.any(open => open >= earlier and @balanced_end(open) is not none) { return }
  while @stack.has(earlier) { @end_group(at, :unclosed) }
}

// Returns where an opener's span ends, if it's balanced.
fn Model.balanced_end(self, open: Size) -> Int? {
  var due = List<Char>()
  for offset, role in @roles[open..] {
    if role is :opens(kind) { due.push(kind) }
    if role is :closes(kind) and due.pop() != kind { return none }
    if due.is_empty() { return open + offset + 1 }
  }

  none
}

fn Model.add_closer(edit self, at: Size, kind: Char, is_flat: Bool) {
  flat_opener = @stack.last_where(open => is_flat and @roles[open] == :opens(kind))
  if (flat_opener else @lined_up_opener(at, kind)) is some(open) {
    while @stack.last() != open { @end_group(at, :unclosed) }
    @end_group(at + 1, :closed)
  } else if @is_too_deep(at, kind) {
    @diagnostics.push(:stray(at))
  } else if @innermost_kind() == kind or @is_short(kind, at) {
    while @innermost_kind() != kind { @end_group(at, :unclosed) }
    @end_group(at + 1, :closed)
  } else if @innermost_kind() is some(innermost) and @is_short(innermost, at) {
    @end_group(at + 1, :mismatched)
  } else {
    @diagnostics.push(:stray(at))
  }
}

fn Model.innermost_kind(self) -> Char? {
  if @roles[try @stack.last()] is :opens(kind) { kind } else { none }
}

fn Model.lined_up_opener(self, at: Size, kind: Char) -> Size? {
  indentation = try @pieces[at].start
  of_kind = @stack.filter(open => @roles[open] == :opens(kind))
  if indentation_at(@pieces, try of_kind.last()) <= indentation { return none }
  target = try of_kind.last_where(open => indentation_at(@pieces, open) == indentation)
  if of_kind.count(open => open < target) >= @untaken_closers(kind, at) { target } else { none }
}

fn Model.is_too_deep(self, at: Size, kind: Char) -> Bool {
  @pieces[at].start is some(indentation)
    and @stack.last() is some(open)
    and @roles[open] == :opens(kind)
    and indentation_at(@pieces, open) < indentation
    and not @is_short(kind, at)
    and not @is_in_balanced_pair_of_other_kind(at, kind)
}

fn Model.is_in_balanced_pair_of_other_kind(self, at: Size, kind: Char) -> Bool {
  any open in 0..at {
    @roles[open] is :opens(other)
      and other != kind
      and @balanced_end(open) is some(end)
      and at < end
  }
}

fn Model.is_short(self, kind: Char, closer: Size) -> Bool {
  @stack.count(open => @roles[open] == :opens(kind)) > @untaken_closers(kind, closer)
}

// Counts the closers of a kind after this one that no later opener takes.
fn Model.untaken_closers(self, kind: Char, closer: Size) -> Int {
  var untaken = 0, opened_later = 0
  for role in @roles[closer + 1..] {
    if role == :opens(kind) { opened_later += 1 }
    if role == :closes(kind) {
      if opened_later > 0 { opened_later -= 1 } else { untaken += 1 }
    }
  }

  untaken
}

// The groups are in order, so each one comes after those around it.
fn Model.end_at_dedents(edit self) {
  for index in 0..@groups.size {
    group = @groups[index]
    if group.ending != :unclosed { continue }
    end = @first_dedent(group) else continue
    for edit inner in @groups {
      if group.open <= inner.open < end < inner.end { inner.end = end }
    }
  }
}

fn Model.first_dedent(self, group: Group) -> Size? {
  for at in group.open + 1..group.end {
    if @pieces[at].start is some(indentation)
        and indentation <= indentation_at(@pieces, group.open)
        and not @groups.any(
          inner => inner.ending != :unclosed and group.open < inner.open < at < inner.end
        ) {
      return at
    }
  }

  none
}

fn Model.end_group(edit self, end: Size, ending: Ending) {
  open = @stack.pop() else panic("a group is open")
  @groups.push(Group { open, end, ending })
  match ending {
    :closed => {}
    :unclosed => @diagnostics.push(:unclosed(open))
    :mismatched => @diagnostics.push(:mismatched(open, end - 1))
  }
}

fn check_against_model(text: Str) {
  pieces = text.char_list().map(char => Piece { char, start: none })
  tree = nest(text.char_list(), char_role)
  model = Model(pieces)

  // The text is on both sides so that a failure shows it.
  expect (text, tree.groups(), tree.diagnostics) == (text, model.groups, model.diagnostics)
}

test "every short input is repaired as the table says" {
  for text in all_texts("()[]<>a", 5) + all_texts("()[]", 7) { check_against_model(text) }
}

test "generated input is repaired as the table says" (symbols: List<Symbol>) {
  check_against_model(text_of(symbols))
}

type RunLength = Int where 1 <= it <= 20
type Runs = List<(Symbol, RunLength)> where it.size <= 12

test "runs of one bracket are repaired as the table says" (runs: Runs) {
  check_against_model(runs.map(((symbol, length)) => "{symbol.char}".repeat(length)).join(""))
}

// One closer more or less tips a kind from short to not short. Random input seldom gets near that
// point once the counts are large.
test "a deep kind with just too few closers, or just enough, is repaired as the table says" {
  for depth in [1, 2, 3, 4, 5, 8, 17, 64, 300] {
    for closers in depth - 1..=depth + 1 {
      for wrong in ["]", "[)", "[)]", "[>", "<[)", "]()"] {
        check_against_model("(".repeat(depth) + wrong + ")".repeat(closers))
      }
    }
  }
}

fn check_indented_against_model(pieces: [Piece]) {
  tree = indented_tree_of(pieces)
  model = Model(pieces)
  source = source_of(pieces)
  expect (source, tree.groups(), tree.diagnostics) == (source, model.groups, model.diagnostics)
}

test "short and random indented input is repaired as the rules say" {
  for pieces in indented_inputs() { check_indented_against_model(pieces) }
}

test "input with any indentation is repaired as the rules say" (
  tokens: List<(Symbol, Indentation?)>,
) {
  check_indented_against_model(tokens.map(((symbol, start)) => Piece { char: symbol.char, start }))
}

fn check_flat_against_model(text: Str, flat_kinds: Str) {
  tree = flat_tree_of(text, flat_kinds)
  model = Model(text.char_list().map(char => Piece { char, start: none }), flat_kinds)
  expect (text, flat_kinds, tree.groups(), tree.diagnostics)
    == (text, flat_kinds, model.groups, model.diagnostics)
}

test "short and random input with flat kinds is repaired as the rules say" {
  for (text, flat_kinds) in flat_inputs() { check_flat_against_model(text, flat_kinds) }
}

test "generated input with flat kinds is repaired as the rules say" (symbols: List<Symbol>) {
  check_flat_against_model(text_of(symbols), each("(", "[<", "([<"))
}
