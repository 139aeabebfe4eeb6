// The tests write their input as text, in which each character is a token.

import token_trees { Group, Nodes, Role, Tree, nest }

pub fn char_role(token: Char) -> Role<Char> {
  match token {
    '(' | '[' | '<' => :opens(token)
    ')' => :closes('(')
    ']' => :closes('[')
    '>' => :closes('<')
    else => :ordinary
  }
}

pub fn tree_of(text: Str) -> Tree<Char> { nest(text.char_list(), char_role) }

// Writes out a tree with braces around each group, and a ? for each missing closer.
pub fn outline(tree: Tree<Char>) -> Text { outline_of(tree, tree.roots()) }

fn outline_of(tree: Tree<Char>, nodes: Nodes) -> Text {
  var text = ""
  for node in copy nodes {
    match node {
      :leaf(at) => text.push_char(tree.tokens[at])
      :group(group) => {
        contents = outline_of(tree, tree.children(group))
        text.add("\{{tree.tokens[group.open]}{contents}{closer_of(tree, group)}}")
      }
    }
  }

  text
}

// The same as `outline`, but from a walk.
pub fn walked_outline(tree: Tree<Char>) -> Text {
  var text = ""
  for step in tree.walk() {
    match step {
      :enter(group) => text.add("\{{tree.tokens[group.open]}")
      :leaf(at) => text.push_char(tree.tokens[at])
      :leave(group) => text.add("{closer_of(tree, group)}}")
    }
  }

  text
}

fn closer_of(tree: Tree<Char>, group: Group) -> Char {
  if group.close() is some(at) { tree.tokens[at] } else { '?' }
}

// There are few tokens, so that generated brackets often meet their own kind.
pub table Symbol | char: Char {
  open_round     | '('
  close_round    | ')'
  open_square    | '['
  close_square   | ']'
  open_angle     | '<'
  close_angle    | '>'
  letter         | 'a'
}

pub fn text_of(symbols: [Symbol]) -> Text { symbols.map(symbol => "{symbol.char}").join("") }

// Returns every text of up to `size` characters from an alphabet.
pub fn all_texts(alphabet: Str, size: Int) -> List<Text> {
  if size == 0 { return [""] }
  var texts: List<Text> = [""]
  for rest in all_texts(alphabet, size - 1) {
    for first in alphabet.chars { texts.push("{first}{rest}") }
  }

  texts
}
