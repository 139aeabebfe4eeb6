// The tests write their input as text, in which each character is a token.

import random
import token_trees {
  Group, Indentation, Nodes, Role, Tree, nest, nest_by_indentation, nest_with_flat_kinds,
}

pub fn char_role(token: Char) -> Role<Char> {
  match token {
    '(' | '[' | '<' | '{' => :opens(token)
    ')' => :closes('(')
    ']' => :closes('[')
    '>' => :closes('<')
    '}' => :closes('{')
    else => :ordinary
  }
}

pub fn tree_of(text: Str) -> Tree<Char> { nest(text.char_list(), char_role) }

// Each kind is named by its opener.
pub fn flat_tree_of(text: Str, flat_kinds: Str) -> Tree<Char> {
  nest_with_flat_kinds(text.char_list(), char_role, flat_kinds.char_list())
}

// A token, with the indentation of the line that it starts.
pub data Piece { char: Char, start: Indentation? }

// Reads source such as `0: f ( / 2: a / 0: )`, where each line begins with its indentation.
pub fn pieces_of(source: Str) -> List<Piece> {
  var pieces = List<Piece>(), start: Indentation? = none
  for word in source.words() {
    if word.strip_suffix(":") is some(number) {
      start = number.to_int()
    } else if word != "/" {
      pieces.push(Piece { char: word.char_list()[0], start: start.take() })
    }
  }

  pieces
}

// Writes pieces as `pieces_of` reads them, so that a failure can show its input.
pub fn source_of(pieces: [Piece]) -> Text {
  words = pieces.map(piece => {
    if piece.start is some(start) { "/ {start}: {piece.char}" } else { "{piece.char}" }
  })

  words.join(" ")
}

// The tree's tokens are plain Chars, so that the other helpers can read it. A Char doesn't have its
// indentation, but each is asked about once, in order, so the answers are popped off a reversed
// list. That also tests an `indentation_of` which keeps state.
pub fn indented_tree_of(pieces: [Piece]) -> Tree<Char> {
  var starts = pieces.map(piece => piece.start).reversed()
  nest_by_indentation(pieces.map(piece => piece.char), char_role, _ => {
    starts.pop() else panic("asked too often")
  })
}

pub fn spans(tree: Tree<Char>) -> Text {
  tree.groups().map(group => "{group.open}..{group.end} {group.ending}").join(", ")
}

// Writes out a tree with braces around each group, and a ? for each missing closer.
pub fn outline(tree: Tree<Char>) -> Text { outline_of(tree, tree.roots()) }

fn outline_of(tree: Tree<Char>, nodes: Nodes) -> Text {
  var text = ""
  for node in copy nodes {
    match node {
      :leaf(at) => text.push_char(tree.tokens[at])
      :group(group) => {
        contents = outline_of(tree, tree.children(group))
        text.add("\{{tree.tokens[group.open]}{contents}{closer_of(tree, group)}}")
      }
    }
  }

  text
}

// The same as `outline`, but from a walk.
pub fn walked_outline(tree: Tree<Char>) -> Text {
  var text = ""
  for step in tree.walk() {
    match step {
      :enter(group) => text.add("\{{tree.tokens[group.open]}")
      :leaf(at) => text.push_char(tree.tokens[at])
      :leave(group) => text.add("{closer_of(tree, group)}}")
    }
  }

  text
}

fn closer_of(tree: Tree<Char>, group: Group) -> Char {
  if group.close() is some(at) { tree.tokens[at] } else { '?' }
}

// There are few tokens, so that generated brackets often meet their own kind.
pub table Symbol | char: Char {
  open_round     | '('
  close_round    | ')'
  open_square    | '['
  close_square   | ']'
  open_angle     | '<'
  close_angle    | '>'
  letter         | 'a'
}

pub fn text_of(symbols: [Symbol]) -> Text { symbols.map(symbol => "{symbol.char}").join("") }

// Returns every text of up to `size` characters from an alphabet.
pub fn all_texts(alphabet: Str, size: Int) -> List<Text> {
  if size == 0 { return [""] }
  var texts: List<Text> = [""]
  for rest in all_texts(alphabet, size - 1) {
    for first in alphabet.chars { texts.push("{first}{rest}") }
  }

  texts
}

// Returns every run of `size` pieces that can be made from an alphabet and some starts.
fn all_pieces(alphabet: Str, starts: [Indentation?], size: Int) -> List<List<Piece>> {
  if size == 0 { return [[]] }
  var runs = List<List<Piece>>()
  for rest in all_pieces(alphabet, starts, size - 1) {
    for char in alphabet.chars {
      for start in starts { runs.push(rest + [Piece { char, start }]) }
    }
  }

  runs
}

// There are few indentations, so that lines often line up.
pub fn random_start(edit rng: random.Rng) -> Indentation? {
  if rng.below(3) == 0 { none } else { rng.below(4) }
}

// All short inputs, and longer random ones.
pub fn indented_inputs() -> List<List<Piece>> {
  var inputs = all_pieces("()", [none, 0, 1], 5) + all_pieces("()[]", [none, 0, 1], 4)
  var rng = random.new(1)
  for alphabet in ["()", "(()a", "()[]", "(([[<)]>a", "()[]<>a"] {
    for _ in 0..4_000 {
      inputs.push(List.filled_by(rng.below(30), _ => Piece {
        char: Char(alphabet[rng.below(alphabet.size)]),
        start: random_start(edit rng),
      }))
    }
  }

  inputs
}

// All short texts and longer random ones, each with the kinds that it names as flat.
pub fn flat_inputs() -> List<(Text, Text)> {
  var texts = all_texts("()[]", 7), rng = random.new(1)
  for alphabet in ["(()a", "(()[]", "(([[<)]>a", "()[]<>a"] {
    for _ in 0..2_000 {
      chars = List.filled_by(rng.below(30), _ => "{Char(alphabet[rng.below(alphabet.size)])}")
      texts.push(chars.join(""))
    }
  }

  var inputs = List<(Text, Text)>()
  for text in texts {
    for flat_kinds in ["(", "(["] { inputs.push((text, flat_kinds)) }
  }

  inputs
}

// The indentation of the line that a piece is on.
pub fn indentation_at(pieces: [Piece], at: Int) -> Int {
  pieces[..at + 1].filter_map(piece => piece.start).last() else 0
}
