// This file is only here for its proofs, and the package's users can't import it.

import ./token_trees { Group, Node, Role, Tree, nest }

// A generic function is proved for the types that it's given. Here each token is its own role, so
// the proofs cover every run of roles.
pub fn nest_numbers(take tokens: List<Role<Int>>) -> Tree<Role<Int>> {
  claim never panics
  claim terminates

  nest(tokens, token => token)
}

pub fn nest_names(take tokens: List<Role<Text>>) -> Tree<Role<Text>> {
  claim never panics
  claim terminates

  nest(tokens, token => token)
}

// `children` accepts every group that `groups` returns.
pub fn first_child(tree: Tree<Role<Int>>, index: Size) -> Node? {
  claim never panics

  group = try tree.groups().get(index)
  var children = tree.children(group)
  children.next()
}

// Flattening a tree by walking it meets every position once, in order, and leaves each group that
// it enters, innermost first.
pub fn walked_positions(tree: Tree<Role<Int>>) -> List<Int> {
  claim result == range_list(0, tree.tokens.size)
  claim never panics
  claim terminates

  var positions = List<Int>(), entered = List<Group>(), walk = tree.walk()
  loop {
    invariant positions == range_list(0, walk.position()) and entered == walk.entered()
    decreases 2 * walk.tokens_left() + entered.size

    step = walk.next() else break
    match step {
      :enter(group) => {
        entered.push(group)
        positions.push(group.open)
      }
      :leaf(at) => positions.push(at)
      :leave(group) => {
        if entered.pop() != group { panic("a group was left out of turn") }
        if group.close() is some(at) { positions.push(at) }
      }
    }
  }

  if not entered.is_empty() { panic("a group was never left") }
  positions
}
