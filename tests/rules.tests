// Checks the rules in NOTES.md against a simple stack, which shares no code with the package.

import random
import token_trees { Nodes, Tree }
import ./helpers {
  Piece, Symbol, all_texts, flat_inputs, flat_tree_of, indentation_at, indented_inputs,
  indented_tree_of, outline, random_start, source_of, text_of, tree_of, walked_outline,
}

const openers = "([<"
const closers = ")]>"

// Returns the positions of each pair of brackets, or none if the text isn't balanced.
fn simple_pairs(text: Str) -> List<(Int, Int)>? {
  var stack = List<Int>(), pairs = List<(Int, Int)>()
  for at, byte in text.bytes {
    if openers.has(byte) { stack.push(at) }
    if closers.has(byte) {
      open = try stack.pop()
      if not fits(text[open], byte) { return none }
      pairs.push((open, at))
    }
  }

  if stack.is_empty() { pairs.sorted() } else { none }
}

// Returns the pairs of each balanced stretch, with positions that count from the start of the text.
fn balanced_stretches(text: Str) -> List<List<(Int, Int)>> {
  var stretches = List<List<(Int, Int)>>()
  for start in 0..text.size {
    for end in start + 2..=text.size {
      pairs = simple_pairs(text[start..end]) else continue
      stretches.push(pairs.map(((open, close)) => (start + open, start + close)))
    }
  }

  stretches
}

fn has_pairs(tree: Tree<Char>, pairs: [(Int, Int)]) -> Bool {
  pairs.all(((open, close)) => tree.group_at(open)?.close() == close)
}

fn fits(opener: u8, closer: u8) -> Bool {
  openers.has(opener) and openers.find(opener) == closers.find(closer)
}

// Flattens a tree by going down through each group's children.
fn positions_under(tree: Tree<Char>, nodes: Nodes) -> List<Int> {
  var positions = List<Int>()
  for node in copy nodes {
    match node {
      :leaf(at) => positions.push(at)
      :group(group) => {
        positions.push(group.open)
        positions.append(positions_under(tree, tree.children(group)))
        if group.close() is some(at) { positions.push(at) }
      }
    }
  }

  positions
}

fn check_rules(text: Str) { check_tree(text, tree_of(text)) }

fn check_tree(text: Str, tree: Tree<Char>) {
  expect positions_under(tree, tree.roots()) == List.filled_by(text.size, at => at)

  var pairs = List<(Int, Int)>(), accounted = List<Int>()
  for group in tree.groups() {
    close = group.close() else continue
    expect fits(text[group.open], text[close])
    pairs.push((group.open, close))
    accounted.extend([group.open, close])
  }

  expected = simple_pairs(text)
  expect tree.diagnostics.is_empty() == (expected is not none)
  if expected is not none { expect expected == pairs }

  for diagnostic in tree.diagnostics {
    accounted.push(diagnostic.position())
    match diagnostic {
      :unclosed(at) => { expect openers.has(text[at]) }
      :stray(at) => { expect closers.has(text[at]) }
      :mismatched(open, close) => {
        expect open < close and openers.has(text[open]) and closers.has(text[close])
        expect not fits(text[open], text[close])
        accounted.push(close)
      }
    }
  }

  // Each bracket is in exactly one pair or one diagnostic.
  expect accounted.sorted() == List.filled_by(text.size, at => at).filter(at => text[at] != 'a')
  expect tree.diagnostics.map(diagnostic => diagnostic.position()).is_sorted()
}

test "the rules hold for generated input" (symbols: List<Symbol>) { check_rules(text_of(symbols)) }

test "the rules hold for every short input" {
  for text in all_texts("()[]<>a", 5) + all_texts("()[]", 7) { check_rules(text) }
}

fn chars_of(pieces: [Piece]) -> Text { pieces.map(piece => "{piece.char}").join("") }

test "the rules hold however wrong the indentation is" {
  for pieces in indented_inputs() {
    tree = indented_tree_of(pieces)
    check_tree(chars_of(pieces), tree)
    expect walked_outline(tree) == outline(tree)
  }
}

test "a balanced stretch is kept if its closers that start a line are indented as their groups" {
  for pieces in indented_inputs() {
    tree = indented_tree_of(pieces)
    for pairs in balanced_stretches(chars_of(pieces)) {
      is_lined_up = pairs.all(((open, close)) => {
        pieces[close].start is none or pieces[close].start == indentation_at(pieces, open)
      })

      if is_lined_up { expect has_pairs(tree, pairs) }
    }
  }
}

test "the rules hold whichever kinds are flat" {
  for (text, flat_kinds) in flat_inputs() {
    tree = flat_tree_of(text, flat_kinds)
    check_tree(text, tree)
    expect walked_outline(tree) == outline(tree)
  }
}

test "a balanced stretch is kept whichever kinds are flat" {
  for (text, flat_kinds) in flat_inputs() {
    tree = flat_tree_of(text, flat_kinds)
    for pairs in balanced_stretches(text) { expect has_pairs(tree, pairs) }
  }
}

test "only a closed group of a flat kind has a child of its own kind" {
  for (text, flat_kinds) in flat_inputs() {
    tree = flat_tree_of(text, flat_kinds)
    for group in tree.groups() {
      opener = text[group.open]
      if group.ending == :closed or not flat_kinds.has(opener) { continue }
      expect not tree.children(group)
        .any(node => node is :group(child) and text[child.open] == opener)
    }
  }
}

test "a closer of a flat kind is never stray or a mismatch while a group of its kind is open" {
  for (text, flat_kinds) in flat_inputs() {
    tree = flat_tree_of(text, flat_kinds)
    for group in tree.groups() {
      opener = text[group.open]
      if not flat_kinds.has(opener) { continue }
      for at in group.open..min(group.end + 1, text.size) {
        is_open = at < group.end or group.ending == :unclosed
        if is_open and fits(opener, text[at]) {
          expect (text, flat_kinds, tree.group_at(at)?.close()) == (text, flat_kinds, at)
        }
      }
    }
  }
}

fn balanced_texts() -> List<Text> {
  (all_texts("()[]<>", 6) + all_texts("()[]", 8)).filter(text => simple_pairs(text) is not none)
}

// Makes balanced text from any symbols: every closer stands for the one that's due.
fn balanced_text_of(symbols: [Symbol]) -> Text {
  var text = "", due = List<Char>()
  for byte in text_of(symbols).bytes {
    if openers.find(byte) is some(kind) { due.push(Char(closers[kind])) }
    text.push_char(if closers.has(byte) { due.pop() else 'a' } else { Char(byte) })
  }

  while due.pop() is some(closer) { text.push_char(closer) }
  text
}

fn check_single_mistakes(text: Str) {
  for at in 0..=text.size {
    for added in "()[]<>".chars {
      expect tree_of("{text[..at]}{added}{text[at..]}").diagnostics.size == 1
    }
  }

  for at, byte in text.bytes {
    if byte == 'a' { continue }
    expect tree_of("{text[..at]}{text[at + 1..]}").diagnostics.size == 1
    for other in (if openers.has(byte) { openers } else { closers }).bytes {
      if other == byte { continue }
      diagnostics = tree_of("{text[..at]}{Char(other)}{text[at + 1..]}").diagnostics
      expect diagnostics is [:mismatched(open, close)] and (open == at or close == at)
    }
  }
}

test "one bracket that's added, removed or of the wrong kind gives one diagnostic" {
  for text in balanced_texts() { check_single_mistakes(text) }
}

type Symbols = List<Symbol> where it.size <= 80

test "one mistake in longer input gives one diagnostic too" (symbols: Symbols) {
  check_single_mistakes(balanced_text_of(symbols))
}

type Shallow = Int where 0 <= it <= 3

test "balanced input gets the simple stack's tree, however it's indented" (
  tokens: List<(Symbol, Shallow?)>,
) {
  text = balanced_text_of(tokens.map(token => token.0))
  pieces = List.filled_by(text.size, at => Piece {
    char: Char(text[at]),
    start: tokens[at % tokens.size].1,
  })

  check_tree(text, indented_tree_of(pieces))
}

test "one extra closer outside every group gives one diagnostic, however the source is indented" (
  before: Symbols,
  after: Symbols,
  seed: u32,
) {
  text = balanced_text_of(before) + each(")", "]", ">") + balanced_text_of(after)
  var rng = random.new(seed)
  pieces = text.char_list().map(char => Piece { char, start: random_start(edit rng) })
  source = source_of(pieces)
  expect (source, indented_tree_of(pieces).diagnostics.size) == (source, 1)
}

test "cutting off either end of balanced input keeps every pair that's left" {
  for text in balanced_texts() {
    pairs = try simple_pairs(text)
    for start in 0..text.size {
      for end in start..=text.size {
        kept = pairs.filter(((open, close)) => start <= open and close < end)
        groups = tree_of(text[start..end]).groups()
        expect groups.filter_map(group => (start + group.open, start + try group.close())) == kept
      }
    }
  }
}
