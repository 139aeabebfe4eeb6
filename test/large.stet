// Nests large inputs of the shapes that would make a naive recovery quadratic, or overflow the call
// stack of a recursive tree, and then reads each tree by every call. Quadratic work on any of them
// would take many minutes.

import tasks
import token_trees { Group, Nodes, Role, Tree, nest }

const n = 1_000_000

// A positive number opens a kind, and its negative closes that kind.
fn role_of(token: Int) -> Role<Int> {
  if token > 0 { :opens(-token) } else if token < 0 { :closes(token) } else { :ordinary }
}

fn repeated(token: Int) -> List<Int> { List.filled(n, token) }

// What going through a whole tree met.
type Visit { tokens: List<Int> = [], groups: List<Group> = [], depth: Int = 0 }

fn Visit.enter(edit self, tree: Tree<Int>, group: Group, depth: Int) {
  @tokens.push(tree.tokens[group.open])
  @groups.push(group)
  @depth = max(@depth, depth)
}

fn Visit.leave(edit self, tree: Tree<Int>, group: Group) {
  if group.close() is some(at) { @tokens.push(tree.tokens[at]) }
}

fn by_walking(tree: Tree<Int>) -> Visit {
  var visit = Visit {}, depth = 0
  for step in tree.walk() {
    match step {
      :enter(group) => {
        depth += 1
        visit.enter(tree, group, depth)
      }
      :leaf(at) => visit.tokens.push(tree.tokens[at])
      :leave(group) => {
        visit.leave(tree, group)
        depth -= 1
      }
    }
  }

  visit
}

// Goes down through `roots` and `children`, and keeps a live iterator for every level.
fn by_descending(tree: Tree<Int>) -> Visit {
  var visit = Visit {}, levels: List<Nodes> = [tree.roots()], inside = List<Group>()
  while not levels.is_empty() {
    node = levels[levels.size - 1].next()
    match node {
      some(:group(group)) => {
        levels.push(tree.children(group))
        inside.push(group)
        visit.enter(tree, group, inside.size)
      }
      some(:leaf(at)) => visit.tokens.push(tree.tokens[at])
      none => {
        _ = levels.pop()
        if inside.pop() is some(group) { visit.leave(tree, group) }
      }
    }
  }

  visit
}

// Whether `group_at` finds each group by its brackets, and nothing at any other position.
fn is_each_found(tree: Tree<Int>, groups: [Group]) -> Bool {
  var expected = List<Group?>.filled(tree.tokens.size, none)
  for group in groups {
    expected[group.open] = group
    if group.close() is some(at) { expected[at] = group }
  }

  every at, group in expected { tree.group_at(at) == group }
}

// An editor may ask for the first root at every keystroke, so that mustn't read the whole tree.
fn is_first_root_steady(tree: Tree<Int>) -> Bool {
  first = tree.roots().first()
  every _ in 0..n { tree.roots().first() == first }
}

fn check_calls(tokens: List<Int>, diagnostics: Int, depth: Int) {
  tree = nest(tokens, role_of)
  if tree.diagnostics.size != diagnostics { panic("there are {tree.diagnostics.size} diagnostics") }

  walked = by_walking(tree)
  if walked.tokens != tokens { panic("the walk didn't give back the input") }
  if walked.depth != depth { panic("the depth is {walked.depth}") }

  if by_descending(tree) != walked { panic("roots and children don't agree with the walk") }
  if tree.groups() != walked.groups { panic("groups doesn't agree with the walk") }
  if not is_each_found(tree, walked.groups) { panic("group_at doesn't agree with the walk") }
  if not is_first_root_steady(tree) { panic("the first root changed") }
  if tree.flatten() != tokens { panic("flatten didn't give back the input") }
}

// The limit stops quadratic work, which would otherwise hold up the tests for hours.
fn check(name: Str, tokens: List<Int>, diagnostics: Int, depth: Int) {
  start = Clock.monotonic()
  limits = tasks.Limits { cpu: :total(20s) }
  tasks.isolated(limits, () => check_calls(tokens, diagnostics, depth)) catch stop {
    panic("{name}: {stop}")
  }

  Console.print("{name}: {tokens.size} tokens in {Clock.monotonic() - start}")
}

fn main() {
  kinds = List.filled_by(n, at => at + 1)
  closers = kinds.map(kind => -kind)
  check("flat", List.filled_by(3 * n, at => [1, 0, -1][at % 3]), diagnostics: 0, depth: 1)
  check("deep", repeated(1) + repeated(-1), diagnostics: 0, depth: n)
  check("one wide group", [1] + repeated(0) + [-1], diagnostics: 0, depth: 1)
  check("never closed", repeated(1), diagnostics: n, depth: n)
  check("never opened", repeated(-1), diagnostics: n, depth: 0)
  check("deep strays", repeated(1) + repeated(-2) + repeated(-1), diagnostics: n, depth: n)
  check("all mismatched", repeated(1) + repeated(-2), diagnostics: n, depth: n)
  check("one long unwinding", [2] + repeated(1) + [-2], diagnostics: n, depth: n + 1)
  check(
    "strays of a kind that's open far out",
    [2] + repeated(1) + repeated(-2) + repeated(-1) + [-2],
    diagnostics: n,
    depth: n + 1,
  )
  check("a kind for each group", kinds + closers.reversed(), diagnostics: 0, depth: n)
  check("every pair crosses", kinds + closers, diagnostics: 2 * (n - 1), depth: n)
}
