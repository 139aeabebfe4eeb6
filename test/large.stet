// Nests large inputs of the shapes that would make a naive recovery quadratic, or overflow the call
// stack of a recursive tree. Quadratic work on any of them would take many minutes.

import token_trees { Role, nest }

const n = 1_000_000

// A positive number opens a kind, and its negative closes that kind.
fn role_of(token: Int) -> Role<Int> {
  if token > 0 { :opens(token) } else if token < 0 { :closes(-token) } else { :ordinary }
}

fn repeated(token: Int) -> List<Int> { List.filled(n, token) }

fn check(name: Str, tokens: List<Int>, diagnostics: Int, depth: Int) {
  start = Clock.monotonic()
  tree = nest(tokens, role_of)
  elapsed = Clock.monotonic() - start
  Console.print("{name}: {tokens.size} tokens in {elapsed}")

  var current = 0, deepest = 0, walked = List<Int>()
  for step in tree.walk() {
    match step {
      :enter(group) => {
        walked.push(tree.tokens[group.open])
        current += 1
        deepest = max(deepest, current)
      }
      :leaf(at) => walked.push(tree.tokens[at])
      :leave(group) => {
        if group.close() is some(at) { walked.push(tree.tokens[at]) }
        current -= 1
      }
    }
  }

  if walked != tokens { panic("the walk didn't give back the input") }
  if deepest != depth { panic("the depth is {deepest}") }
  if tree.diagnostics.size != diagnostics { panic("there are {tree.diagnostics.size} diagnostics") }
  if elapsed > 20s { panic("that's too slow to be linear") }
}

fn main() {
  kinds = List.filled_by(n, at => at + 1)
  closers = kinds.map(kind => -kind)
  check("flat", List.filled_by(3 * n, at => [1, 0, -1][at % 3]), diagnostics: 0, depth: 1)
  check("deep", repeated(1) + repeated(-1), diagnostics: 0, depth: n)
  check("never closed", repeated(1), diagnostics: n, depth: n)
  check("never opened", repeated(-1), diagnostics: n, depth: 0)
  check("deep strays", repeated(1) + repeated(-2) + repeated(-1), diagnostics: n, depth: n)
  check("all mismatched", repeated(1) + repeated(-2), diagnostics: n, depth: n)
  check("one long unwinding", [2] + repeated(1) + [-2], diagnostics: n, depth: n + 1)
  check(
    "strays of a kind that's open far out",
    [2] + repeated(1) + repeated(-2) + repeated(-1) + [-2],
    diagnostics: n,
    depth: n + 1,
  )
  check("a kind for each group", kinds + closers.reversed(), diagnostics: 0, depth: n)
  check("every pair crosses", kinds + closers, diagnostics: 2 * (n - 1), depth: n)
}
