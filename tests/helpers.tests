// The tests write their input as text, in which each character is a token.

import token_trees { Nodes, Role, Tree, nest }

pub fn char_role(token: Char) -> Role<Char> {
  match token {
    '(' | '[' | '<' => :opens(token)
    ')' => :closes('(')
    ']' => :closes('[')
    '>' => :closes('<')
    else => :ordinary
  }
}

pub fn tree_of(text: Str) -> Tree<Char> { nest(text.char_list(), char_role) }

// Writes out a tree with braces around each group, and a ? for each missing closer.
pub fn outline(tree: Tree<Char>) -> Text { outline_of(tree, tree.roots()) }

fn outline_of(tree: Tree<Char>, nodes: Nodes) -> Text {
  var text = ""
  for node in copy nodes {
    match node {
      :leaf(at) => text.push_char(tree.tokens[at])
      :group(group) => {
        closer = if group.close() is some(at) { tree.tokens[at] } else { '?' }
        text.add("\{{tree.tokens[group.open]}{outline_of(tree, tree.children(group))}{closer}}")
      }
    }
  }

  text
}
