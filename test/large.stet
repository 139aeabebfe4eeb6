// Nests large inputs of the shapes that would make a naive recovery quadratic, or overflow the call
// stack of a recursive tree, and then reads each tree by every call. Quadratic work on any of them
// would take many minutes.

import tasks
import token_trees {
  Diagnostic, Group, Indentation, Nodes, Role, Tree, nest, nest_by_indentation,
  nest_with_flat_kinds,
}

const n = 1_000_000

// Any Int is a kind. Most of the inputs need only these.
const round = 0
const square = 1
const curly = 2

data Token { role: Role<Int>, start: Indentation? = none }

fn openers(kind: Int, count: Size) -> List<Token> {
  List.filled(count, Token { role: :opens(kind) })
}

fn closers(kind: Int, count: Size) -> List<Token> {
  List.filled(count, Token { role: :closes(kind) })
}

fn words(count: Size) -> List<Token> { List.filled(count, Token { role: :ordinary }) }

fn opener_of_each(kinds: [Int]) -> List<Token> { kinds.map(kind => Token { role: :opens(kind) }) }

fn closer_of_each(kinds: [Int]) -> List<Token> { kinds.map(kind => Token { role: :closes(kind) }) }

fn repeated(tokens: [Token], times: Size) -> List<Token> {
  List.filled_by(tokens.size * times, at => tokens[at % tokens.size])
}

// Puts each token on a line of its own, which is indented `step` more than the one before.
fn lines(tokens: [Token], indentation: Indentation, step: Int = 0) -> List<Token> {
  List.filled_by(tokens.size, at => Token { ..tokens[at], start: indentation + step * at })
}

type Way = plain | by_indentation | with_flat_kinds(List<Int>)

fn Way.nest(self, take tokens: List<Token>) -> Tree<Token> {
  match self {
    :plain => nest(tokens, token => token.role)
    :by_indentation => nest_by_indentation(tokens, token => token.role, token => token.start)
    :with_flat_kinds(kinds) => nest_with_flat_kinds(tokens, token => token.role, kinds)
  }
}

data Summary { depth: Int, unclosed: Int, stray: Int, mismatched: Int }

fn summary_of(tree: Tree<Token>, depth: Int) -> Summary {
  Summary {
    depth,
    unclosed: tree.diagnostics.count(diagnostic => diagnostic is :unclosed(_)),
    stray: tree.diagnostics.count(diagnostic => diagnostic is :stray(_)),
    mismatched: tree.diagnostics.count(diagnostic => diagnostic is :mismatched(_, _)),
  }
}

// What going through a whole tree met.
type Visit { tokens: List<Token> = [], groups: List<Group> = [], depth: Int = 0 }

fn Visit.enter(edit self, tree: Tree<Token>, group: Group, depth: Int) {
  @tokens.push(tree.tokens[group.open])
  @groups.push(group)
  @depth = max(@depth, depth)
}

fn Visit.leave(edit self, tree: Tree<Token>, group: Group) {
  if group.close() is some(at) { @tokens.push(tree.tokens[at]) }
}

fn by_walking(tree: Tree<Token>) -> Visit {
  var visit = Visit {}, depth = 0
  for step in tree.walk() {
    match step {
      :enter(group) => {
        depth += 1
        visit.enter(tree, group, depth)
      }
      :leaf(at) => visit.tokens.push(tree.tokens[at])
      :leave(group) => {
        visit.leave(tree, group)
        depth -= 1
      }
    }
  }

  visit
}

// Goes down through `roots` and `children`, and keeps a live iterator for every level.
fn by_descending(tree: Tree<Token>) -> Visit {
  var visit = Visit {}, levels: List<Nodes> = [tree.roots()], inside = List<Group>()
  while not levels.is_empty() {
    node = levels[levels.size - 1].next()
    match node {
      some(:group(group)) => {
        levels.push(tree.children(group))
        inside.push(group)
        visit.enter(tree, group, inside.size)
      }
      some(:leaf(at)) => visit.tokens.push(tree.tokens[at])
      none => {
        _ = levels.pop()
        if inside.pop() is some(group) { visit.leave(tree, group) }
      }
    }
  }

  visit
}

// Whether `group_at` finds each group by its brackets, and nothing at any other position.
fn is_each_found(tree: Tree<Token>, groups: [Group]) -> Bool {
  var expected = List<Group?>.filled(tree.tokens.size, none)
  for group in groups {
    expected[group.open] = group
    if group.close() is some(at) { expected[at] = group }
  }

  every at, group in expected { tree.group_at(at) == group }
}

// An editor may ask for the first root at every keystroke, so that mustn't read the whole tree.
fn is_first_root_steady(tree: Tree<Token>) -> Bool {
  first = tree.roots().first()
  every _ in 0..n { tree.roots().first() == first }
}

fn check_calls(take tree: Tree<Token>, tokens: List<Token>, expected: Summary) {
  walked = by_walking(tree)
  if walked.tokens != tokens { panic("the walk didn't give back the input") }
  summary = summary_of(tree, walked.depth)
  if summary != expected { panic("the tree has {summary}") }

  if by_descending(tree) != walked { panic("roots and children don't agree with the walk") }
  if tree.groups() != walked.groups { panic("groups doesn't agree with the walk") }
  if not is_each_found(tree, walked.groups) { panic("group_at doesn't agree with the walk") }
  if not is_first_root_steady(tree) { panic("the first root changed") }
  if tree.flatten() != tokens { panic("flatten didn't give back the input") }
}

// The limit stops quadratic work, which would otherwise hold up the tests for hours.
fn timed(name: Str, limit: Duration, work: fn()) {
  start = Clock.monotonic()
  tasks.isolated(tasks.Limits { cpu: :total(limit) }, () => work()) catch stop {
    panic("{name}: {stop}")
  }

  Console.print("{name}: {Clock.monotonic() - start}")
}

// Nests the tokens, and reads the tree by every call. The numbers are its depth, and how many
// diagnostics of each sort it has.
fn Way.check(
  self,
  name: Str,
  tokens: List<Token>,
  depth: Int,
  unclosed: Int = 0,
  stray: Int = 0,
  mismatched: Int = 0,
) {
  expected = Summary { depth, unclosed, stray, mismatched }
  timed(name, 20s, () => check_calls(@nest(tokens), tokens, expected))
}

fn check_exactly(tree: Tree<Token>, groups: [Group], diagnostics: [Diagnostic]) {
  if tree.groups() != groups { panic("the groups are wrong") }
  if tree.diagnostics != diagnostics { panic("the diagnostics are wrong") }
}

fn check_plain_shapes() {
  way = Way.plain
  kinds = List.filled_by(n, kind => kind)
  deep = openers(round, n)
  way.check("shallow", repeated(openers(round, 1) + words(1) + closers(round, 1), n), depth: 1)
  way.check("deep", deep + closers(round, n), depth: n)
  way.check("one wide group", openers(round, 1) + words(n) + closers(round, 1), depth: 1)
  way.check("never closed", deep, depth: n, unclosed: n)
  way.check("never opened", closers(round, n), depth: 0, stray: n)
  way.check("deep strays", deep + closers(square, n) + closers(round, n), depth: n, stray: n)
  way.check("all mismatched", deep + closers(square, n), depth: n, mismatched: n)
  way.check(
    "one long unwinding",
    openers(square, 1) + deep + closers(square, 1),
    depth: n + 1,
    unclosed: n,
  )
  way.check(
    "strays of a kind that's open far out",
    openers(square, 1) + deep + closers(square, n) + closers(round, n) + closers(square, 1),
    depth: n + 1,
    stray: n,
  )
  way.check(
    "a kind for each group",
    opener_of_each(kinds) + closer_of_each(kinds.reversed()),
    depth: n,
  )
  way.check(
    "every pair crosses",
    opener_of_each(kinds) + closer_of_each(kinds),
    depth: n,
    unclosed: n - 1,
    stray: n - 1,
  )
}

// Each closer lines up with nothing, and each line could end half a million unclosed groups.
fn check_half_closed_staircase() {
  half = n / 2
  tokens = lines(openers(round, n), 1, step: 1) + lines(closers(round, half), 0)
  groups = List.filled_by(n, open => {
    if open < half {
      Group { open, end: n + half, ending: :unclosed }
    } else {
      Group { open, end: 2 * n - open, ending: :closed }
    }
  })

  check_exactly(
    Way.by_indentation.nest(tokens),
    groups,
    List.filled_by(half, open => Diagnostic.unclosed(open)),
  )
}

// Each deep closer is sheltered by a block that's up to a million groups further out.
fn check_sheltered_closers() {
  tokens = lines(openers(curly, 1), 0)
    + openers(round, n)
    + lines(closers(round, n), 4)
    + lines(closer_of_each([curly, round]), 0)
  groups = List.filled_by(n + 1, open => Group { open, end: 2 * n + 2 - open, ending: :closed })
  check_exactly(Way.by_indentation.nest(tokens), groups, [:stray(2 * n + 2)])
}

fn check_indented_shapes() {
  timed("half-closed staircase", 10s, () => check_half_closed_staircase())
  timed("sheltered closers", 10s, () => check_sheltered_closers())

  way = Way.by_indentation
  kinds = List.filled_by(n, kind => kind)
  staircase = lines(openers(round, n), 0, step: 1)
  way.check("tidy staircase", staircase + lines(closers(round, n), n - 1, step: -1), depth: n)
  way.check("every closer lines up far out", staircase + lines(closers(round, n), 0), depth: n)
  way.check(
    "every closer is too deep",
    lines(openers(round, 1) + closers(round, n), 0, step: 1),
    depth: 1,
    stray: n - 1,
  )
  way.check(
    "one closer ends a staircase",
    staircase + lines(closers(round, 1), 0),
    depth: n,
    unclosed: n - 1,
  )
  way.check("each line ends a group", lines(openers(round, n), 0), depth: 1, unclosed: n)
  way.check(
    "each line ends a step",
    staircase + lines(words(n), n - 1, step: -1),
    depth: n,
    unclosed: n,
  )
  way.check(
    "strays of a kind that's indented far out",
    lines(openers(square, 1), 1)
      + staircase
      + lines(closers(square, n) + closers(round, n), 0)
      + lines(closers(square, 1), 1),
    depth: n + 1,
    stray: n,
  )
  way.check(
    "a kind for each step",
    lines(opener_of_each(kinds), 0, step: 1) + lines(closer_of_each(kinds.reversed()), 0),
    depth: n,
  )
}

// Each frame ends the one before it, under a million groups that stay open.
fn check_deep_frames(frames: Way) {
  tree = frames.nest(openers(round, n) + openers(curly, n))
  groups = List.filled_by(2 * n, open => {
    Group { open, end: if open < n { 2 * n } else { open + 1 }, ending: :unclosed }
  })

  check_exactly(tree, groups, List.filled_by(2 * n, open => Diagnostic.unclosed(open)))
  if tree.children(groups[n - 1]).count() != n { panic("the frames aren't siblings") }
}

fn check_flat_shapes() {
  frames = Way.with_flat_kinds([curly])
  timed("deep frames", 10s, () => check_deep_frames(frames))

  deep = openers(round, n)
  frames.check(
    "one frame ends a deep one",
    openers(curly, 1) + deep + openers(curly, 1),
    depth: n + 1,
    unclosed: n + 2,
  )
  frames.check("balanced frames", openers(curly, n) + closers(curly, n), depth: n)
  frames.check(
    "frames with a mistake",
    openers(curly, n) + closers(round, 1) + closers(curly, n),
    depth: 1,
    unclosed: n - 1,
    stray: n,
  )
  frames.check(
    "a doubled end marker closes a deep frame",
    openers(curly, 1) + deep + closers(curly, 2),
    depth: n + 1,
    unclosed: n,
    stray: 1,
  )
  frames.check(
    "deep end markers with no frame",
    deep + closers(curly, n) + closers(round, n),
    depth: n,
    stray: n,
  )
  frames.check(
    "deep frames with open calls",
    deep + repeated(opener_of_each([curly, square]) + closers(curly, 1), n / 2),
    depth: n + 2,
    unclosed: n + n / 2,
  )

  kinds = List.filled_by(n, kind => kind)
  all_flat = Way.with_flat_kinds(kinds)
  all_flat.check("every kind is flat", opener_of_each(kinds + kinds), depth: n, unclosed: 2 * n)
  all_flat.check("flat kinds that never turn up", openers(kind: n, count: n), depth: n, unclosed: n)
}

fn main() {
  check_plain_shapes()
  check_indented_shapes()
  check_flat_shapes()
}
