// The tests write their input as text, in which each character is a token.

import token_trees { Role, Tree, nest }

pub fn char_role(token: Char) -> Role<Char> {
  match token {
    '(' | '[' | '<' => :opens(token)
    ')' => :closes('(')
    ']' => :closes('[')
    '>' => :closes('<')
    else => :ordinary
  }
}

pub fn tree_of(text: Str) -> Tree<Char> { nest(text.char_list(), char_role) }
