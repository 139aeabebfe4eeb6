// This file is only here for its proofs, and the package's users can't import it.

import ./token_trees {
  Group, Indentation, Node, Role, Tree, nest, nest_by_indentation, nest_with_flat_kinds,
}
import ./specs/recovery_rules { table_decides_the_tree }
import ./specs/tidy { deletion_keeps_partners, is_deletion, is_tidy, keeps_partners }

// A generic function is proved for the types that it's given. Here each token is its own role, so
// the proofs cover every run of roles.
pub fn nest_numbers(take tokens: List<Role<Int>>) -> Tree<Role<Int>> {
  claim never panics
  claim terminates

  nest(tokens, token => token)
}

pub fn nest_names(take tokens: List<Role<Text>>) -> Tree<Role<Text>> {
  claim never panics
  claim terminates

  nest(tokens, token => token)
}

// Here each token is its own role and its own start of a line.
pub type Marked<Kind: Any> { role: Role<Kind>, start: Indentation? }

pub fn nest_indented_numbers(take tokens: List<Marked<Int>>) -> Tree<Marked<Int>> {
  claim never panics
  claim terminates

  nest_by_indentation(tokens, token => token.role, token => token.start)
}

pub fn nest_indented_names(take tokens: List<Marked<Text>>) -> Tree<Marked<Text>> {
  claim never panics
  claim terminates

  nest_by_indentation(tokens, token => token.role, token => token.start)
}

pub fn nest_flat_numbers(take tokens: List<Role<Int>>, flat_kinds: [Int]) -> Tree<Role<Int>> {
  claim never panics
  claim terminates

  nest_with_flat_kinds(tokens, token => token, flat_kinds)
}

pub fn nest_flat_names(take tokens: List<Role<Text>>, flat_kinds: [Text]) -> Tree<Role<Text>> {
  claim never panics
  claim terminates

  nest_with_flat_kinds(tokens, token => token, flat_kinds)
}

// If no token starts a line, the tree is `nest`'s.
pub fn nest_with_and_without_indentation(
  tokens: List<Role<Int>>,
) -> (Tree<Role<Int>>, Tree<Role<Int>>) {
  claim identical(result.0, result.1)

  plain = nest(tokens, token => token)
  indented = nest_by_indentation(tokens, token => token, _ => none)
  proof table_decides_the_tree(plain.shape(), indented.shape(), tokens.map(token => token))
  (plain, indented)
}

// If no kind is flat, or none that any token opens, the tree is `nest`'s.
pub fn nest_with_and_without_flat_kinds(
  tokens: List<Role<Int>>,
  flat_kinds: [Int],
) -> (Tree<Role<Int>>, Tree<Role<Int>>) {
  spec is_unused = every token in tokens { not (token is :opens(kind) and flat_kinds.has(kind)) }

  claim if is_unused { identical(result.0, result.1) }

  plain = nest(tokens, token => token)
  flat = nest_with_flat_kinds(tokens, token => token, flat_kinds)
  proof if is_unused {
    table_decides_the_tree(plain.shape(), flat.shape(), tokens.map(token => token))
  }

  (plain, flat)
}

// However many line-starting closers are deleted from tidy source, every other bracket keeps the
// partner that `nest` gave it in the source, and just the openers that lost theirs are unclosed.
pub fn nest_after_deleting(
  source: List<Marked<Int>>,
  kept: List<Int>,
  left: List<Marked<Int>>,
) -> (Tree<Marked<Int>>, Tree<Marked<Int>>) {
  spec source_roles = source.map(token => token.role)
  spec source_starts = source.map(token => token.start)
  spec roles = left.map(token => token.role)
  spec starts = left.map(token => token.start)

  claim if is_tidy(result.0.shape(), source_starts)
      and is_deletion(source_roles, source_starts, kept, roles, starts) {
    keeps_partners(result.0.shape(), kept, result.1.shape())
  }

  before = nest(source, token => token.role)
  after = nest_by_indentation(left, token => token.role, token => token.start)
  proof if is_tidy(before.shape(), source_starts)
      and is_deletion(source_roles, source_starts, kept, roles, starts) {
    deletion_keeps_partners(
      before.shape(),
      source_roles,
      source_starts,
      kept,
      after.shape(),
      roles,
      starts,
    )
  }

  (before, after)
}

// `children` accepts every group that `groups` returns.
pub fn first_child(tree: Tree<Role<Int>>, index: Size) -> Node? {
  claim never panics
  claim terminates

  group = try tree.groups().get(index)
  var children = tree.children(group)
  children.next()
}

// Going through the roots, or a group's children, ends without a panic, and agrees with `group_at`
// on what's a group and what's a leaf.
pub fn read_level(tree: Tree<Role<Int>>, position: Int) {
  claim never panics
  claim terminates

  var nodes = if tree.group_at(position) is some(parent) {
    tree.children(parent)
  } else {
    tree.roots()
  }

  loop {
    decreases nodes.tokens_left()

    node = nodes.next() else break
    match node {
      :group(group) => if tree.group_at(group.open) != group { panic("a group is made up") }
      :leaf(at) => if tree.group_at(at) is not none { panic("a group's bracket is a leaf") }
    }
  }
}

// Flattening a tree by walking it meets every position once, in order, and leaves each group that
// it enters, innermost first and just after its last token. The walk agrees with `group_at` on
// what's a group and what's a leaf.
pub fn walked_positions(tree: Tree<Role<Int>>) -> List<Int> {
  claim result == range_list(0, tree.tokens.size)
  claim never panics
  claim terminates

  var positions = List<Int>(), entered = List<Group>(), walk = tree.walk()
  loop {
    invariant positions == range_list(0, walk.position()) and entered == walk.entered()
    decreases 2 * walk.tokens_left() + entered.size

    step = walk.next() else break
    match step {
      :enter(group) => {
        if tree.group_at(group.open) != group { panic("a group is made up") }
        entered.push(group)
        positions.push(group.open)
      }
      :leaf(at) => {
        if tree.group_at(at) is not none { panic("a group's bracket is a leaf") }
        positions.push(at)
      }
      :leave(group) => {
        if entered.pop() != group { panic("a group was left out of turn") }
        if group.close() is some(at) { positions.push(at) }
        if positions.size != group.end { panic("a group was left too early or too late") }
      }
    }
  }

  if not entered.is_empty() { panic("a group was never left") }
  positions
}

// `nest` asks about each token once, in order. This `role_of` keeps state, so `nest`'s own claims
// don't cover it.
pub fn asked_tokens(tokens: List<Role<Int>>) -> List<Role<Int>> {
  claim result == tokens
  claim never panics
  claim terminates

  var asked = List<Role<Int>>()
  _ = nest(tokens, token => {
    asked.push(token)
    token
  })

  asked
}

// So does `nest_by_indentation`, of both functions.
pub fn asked_indented_tokens(tokens: List<Marked<Int>>) -> (List<Marked<Int>>, List<Marked<Int>>) {
  claim result.0 == tokens and result.1 == tokens
  claim never panics
  claim terminates

  var roles_asked = List<Marked<Int>>(), starts_asked = List<Marked<Int>>()
  _ = nest_by_indentation(
    tokens,
    token => {
      roles_asked.push(token)
      token.role
    },
    token => {
      starts_asked.push(token)
      token.start
    },
  )

  (roles_asked, starts_asked)
}

// So does `nest_with_flat_kinds`.
pub fn asked_flat_tokens(tokens: List<Role<Int>>, flat_kinds: [Int]) -> List<Role<Int>> {
  claim result == tokens
  claim never panics
  claim terminates

  var asked = List<Role<Int>>()
  _ = nest_with_flat_kinds(tokens, token => {
    asked.push(token)
    token
  }, flat_kinds)

  asked
}
