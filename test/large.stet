// Nests large inputs of the shapes that would make a naive recovery quadratic, or overflow the call
// stack of a recursive tree, and then reads each tree by every call. Quadratic work on any of them
// would take many minutes.

import tasks
import token_trees {
  Diagnostic, Group, Indentation, Nodes, Role, Tree, nest, nest_by_indentation,
  nest_with_flat_kinds,
}

const n = 1_000_000

// A positive number opens a kind, and its negative closes that kind.
fn role_of(token: Int) -> Role<Int> {
  if token > 0 { :opens(-token) } else if token < 0 { :closes(token) } else { :ordinary }
}

fn repeated(token: Int) -> List<Int> { List.filled(n, token) }

// What going through a whole tree met.
type Visit { tokens: List<Int> = [], groups: List<Group> = [], depth: Int = 0 }

fn Visit.enter(edit self, tree: Tree<Int>, group: Group, depth: Int) {
  @tokens.push(tree.tokens[group.open])
  @groups.push(group)
  @depth = max(@depth, depth)
}

fn Visit.leave(edit self, tree: Tree<Int>, group: Group) {
  if group.close() is some(at) { @tokens.push(tree.tokens[at]) }
}

fn by_walking(tree: Tree<Int>) -> Visit {
  var visit = Visit {}, depth = 0
  for step in tree.walk() {
    match step {
      :enter(group) => {
        depth += 1
        visit.enter(tree, group, depth)
      }
      :leaf(at) => visit.tokens.push(tree.tokens[at])
      :leave(group) => {
        visit.leave(tree, group)
        depth -= 1
      }
    }
  }

  visit
}

// Goes down through `roots` and `children`, and keeps a live iterator for every level.
fn by_descending(tree: Tree<Int>) -> Visit {
  var visit = Visit {}, levels: List<Nodes> = [tree.roots()], inside = List<Group>()
  while not levels.is_empty() {
    node = levels[levels.size - 1].next()
    match node {
      some(:group(group)) => {
        levels.push(tree.children(group))
        inside.push(group)
        visit.enter(tree, group, inside.size)
      }
      some(:leaf(at)) => visit.tokens.push(tree.tokens[at])
      none => {
        _ = levels.pop()
        if inside.pop() is some(group) { visit.leave(tree, group) }
      }
    }
  }

  visit
}

// Whether `group_at` finds each group by its brackets, and nothing at any other position.
fn is_each_found(tree: Tree<Int>, groups: [Group]) -> Bool {
  var expected = List<Group?>.filled(tree.tokens.size, none)
  for group in groups {
    expected[group.open] = group
    if group.close() is some(at) { expected[at] = group }
  }

  every at, group in expected { tree.group_at(at) == group }
}

// An editor may ask for the first root at every keystroke, so that mustn't read the whole tree.
fn is_first_root_steady(tree: Tree<Int>) -> Bool {
  first = tree.roots().first()
  every _ in 0..n { tree.roots().first() == first }
}

fn check_calls(take tree: Tree<Int>, tokens: List<Int>, diagnostics: Int, depth: Int) {
  if tree.diagnostics.size != diagnostics { panic("there are {tree.diagnostics.size} diagnostics") }

  walked = by_walking(tree)
  if walked.tokens != tokens { panic("the walk didn't give back the input") }
  if walked.depth != depth { panic("the depth is {walked.depth}") }

  if by_descending(tree) != walked { panic("roots and children don't agree with the walk") }
  if tree.groups() != walked.groups { panic("groups doesn't agree with the walk") }
  if not is_each_found(tree, walked.groups) { panic("group_at doesn't agree with the walk") }
  if not is_first_root_steady(tree) { panic("the first root changed") }
  if tree.flatten() != tokens { panic("flatten didn't give back the input") }
}

// The limit stops quadratic work, which would otherwise hold up the tests for hours.
fn timed(name: Str, limit: Duration, work: fn()) {
  start = Clock.monotonic()
  tasks.isolated(tasks.Limits { cpu: :total(limit) }, () => work()) catch stop {
    panic("{name}: {stop}")
  }

  Console.print("{name}: {Clock.monotonic() - start}")
}

fn check(name: Str, tokens: List<Int>, diagnostics: Int, depth: Int) {
  timed(name, 20s, () => check_calls(nest(tokens, role_of), tokens, diagnostics, depth))
}

// Nests source that has one token on each line.
fn nest_lines(tokens: List<Int>, indentations: [Indentation]) -> Tree<Int> {
  var left = indentations.reversed()
  nest_by_indentation(tokens, role_of, _ => left.pop())
}

fn check_lines(
  name: Str,
  tokens: List<Int>,
  indentations: List<Indentation>,
  diagnostics: Int,
  depth: Int,
) {
  timed(name, 20s, () => check_calls(nest_lines(tokens, indentations), tokens, diagnostics, depth))
}

// Each closer lines up with nothing, and each line could end half a million unclosed groups.
fn check_half_closed_staircase() {
  half = n / 2
  tree = nest_lines(repeated(1) + List.filled(half, -1), List.filled_by(n + half, at => if at < n {
    at + 1
  } else {
    0
  }))

  expected = List.filled_by(n, open => {
    if open < half {
      Group { open, end: n + half, ending: :unclosed }
    } else {
      Group { open, end: 2 * n - open, ending: :closed }
    }
  })

  if tree.groups() != expected { panic("the groups are wrong") }
  if tree.diagnostics != List.filled_by(half, open => Diagnostic.unclosed(open)) {
    panic("the diagnostics are wrong")
  }
}

// Each deep closer is sheltered by a block that's up to a million groups further out.
fn check_sheltered_closers() {
  var tokens: List<(Int, Indentation?)> = [(2, 0)]
  tokens.grow_by(n, (1, none))
  tokens.grow_by(n, (-1, 4))
  tokens.extend([(-2, 0), (-1, 0)])
  tree = nest_by_indentation(tokens, token => role_of(token.0), token => token.1)
  expected = List.filled_by(n + 1, open => Group { open, end: 2 * n + 2 - open, ending: :closed })

  if tree.groups() != expected { panic("the groups are wrong") }
  if tree.diagnostics != [:stray(2 * n + 2)] { panic("the diagnostics are wrong") }
}

fn check_indented_shapes() {
  timed("half-closed staircase", 10s, () => check_half_closed_staircase())
  timed("sheltered closers", 10s, () => check_sheltered_closers())

  rising = List<Indentation>.filled_by(n, at => at)
  level = List<Indentation>.filled(n, 0)
  kinds = List.filled_by(n, at => at + 1)
  check_lines("tidy staircase", repeated(1) + repeated(-1), rising + rising.reversed(), 0, depth: n)
  check_lines(
    "every closer lines up far out",
    repeated(1) + repeated(-1),
    rising + level,
    0,
    depth: n,
  )
  check_lines(
    "every closer is too deep",
    [1] + repeated(-1),
    [0] + rising.map(at => at + 1),
    n - 1,
    depth: 1,
  )
  check_lines("one closer ends a staircase", repeated(1) + [-1], rising + [0], n - 1, depth: n)
  check_lines("each line ends a group", repeated(1), level, n, depth: 1)
  check_lines(
    "each line ends a step",
    repeated(1) + repeated(0),
    rising + rising.reversed(),
    n,
    depth: n,
  )
  check_lines(
    "strays of a kind that's indented far out",
    [2] + repeated(1) + repeated(-2) + repeated(-1) + [-2],
    [1] + rising + level + level + [1],
    n,
    depth: n + 1,
  )
  check_lines(
    "a kind for each step",
    kinds + kinds.reversed().map(kind => -kind),
    rising + level,
    0,
    depth: n,
  )
}

fn check_flat(name: Str, tokens: List<Int>, flat_kinds: [Int], diagnostics: Int, depth: Int) {
  timed(name, 20s, () => {
    check_calls(nest_with_flat_kinds(tokens, role_of, flat_kinds), tokens, diagnostics, depth)
  })
}

// Each frame ends the one before it, under a million groups that stay open.
fn check_deep_frames() {
  tree = nest_with_flat_kinds(repeated(1) + repeated(2), role_of, [-2])
  expected = List.filled_by(2 * n, open => {
    Group { open, end: if open < n { 2 * n } else { open + 1 }, ending: :unclosed }
  })

  if tree.groups() != expected { panic("the groups are wrong") }
  if tree.children(expected[n - 1]).count() != n { panic("the frames aren't siblings") }
  if tree.diagnostics != List.filled_by(2 * n, open => Diagnostic.unclosed(open)) {
    panic("the diagnostics are wrong")
  }
}

fn check_flat_shapes() {
  timed("deep frames", 10s, () => check_deep_frames())

  openers = List.filled_by(n, at => at + 1)
  kinds = openers.map(opener => -opener)
  check_flat("one frame ends a deep one", [2] + repeated(1) + [2], [-2], n + 2, depth: n + 1)
  check_flat("balanced frames", repeated(1) + repeated(-1), [-1], 0, depth: n)
  check_flat("frames with a mistake", repeated(1) + [-2] + repeated(-1), [-1], 2 * n - 1, depth: 1)
  check_flat(
    "a doubled end marker closes a deep frame",
    [2] + repeated(1) + [-2, -2],
    [-2],
    n + 1,
    depth: n + 1,
  )
  check_flat(
    "deep end markers with no frame",
    repeated(1) + repeated(-2) + repeated(-1),
    [-2],
    n,
    depth: n,
  )
  check_flat(
    "deep frames with open calls",
    repeated(1) + List.filled_by(3 * n / 2, at => [2, 3, -2][at % 3]),
    [-2],
    n + n / 2,
    depth: n + 2,
  )
  check_flat("every kind is flat", openers + openers, kinds, 2 * n, depth: n)
  check_flat("flat kinds that never turn up", repeated(n + 1), kinds, n, depth: n)
}

fn main() {
  kinds = List.filled_by(n, at => at + 1)
  closers = kinds.map(kind => -kind)
  check("flat", List.filled_by(3 * n, at => [1, 0, -1][at % 3]), diagnostics: 0, depth: 1)
  check("deep", repeated(1) + repeated(-1), diagnostics: 0, depth: n)
  check("one wide group", [1] + repeated(0) + [-1], diagnostics: 0, depth: 1)
  check("never closed", repeated(1), diagnostics: n, depth: n)
  check("never opened", repeated(-1), diagnostics: n, depth: 0)
  check("deep strays", repeated(1) + repeated(-2) + repeated(-1), diagnostics: n, depth: n)
  check("all mismatched", repeated(1) + repeated(-2), diagnostics: n, depth: n)
  check("one long unwinding", [2] + repeated(1) + [-2], diagnostics: n, depth: n + 1)
  check(
    "strays of a kind that's open far out",
    [2] + repeated(1) + repeated(-2) + repeated(-1) + [-2],
    diagnostics: n,
    depth: n + 1,
  )
  check("a kind for each group", kinds + closers.reversed(), diagnostics: 0, depth: n)
  check("every pair crosses", kinds + closers, diagnostics: 2 * (n - 1), depth: n)
  check_indented_shapes()
  check_flat_shapes()
}
