// What README.md's rules for flat kinds mean in the package's claims. None of this is compiled.
//
// A list called `is_flat` is one that `flat_brackets` gives.

part proofs/flat_closers, proofs/flat_renaming, proofs/flat_siblings, proofs/flat_stretches
part proofs/no_flat_kinds

import ../roles { Role, fits, is_renaming, is_same_kind }
import ../shape { Link, is_fault, is_well_nested, suits_roles }
import ./balance {
  intact_groups_balance, is_balanced, is_balanced_from, is_intact, is_simple_pair,
  open_groups_balance, simple_stack, stack_from, stacks_agree,
}
import ./recovery_rules {
  after_closer, follows_table, is_paired_within, is_table_link, keeps_balanced_stretches,
  open_groups, step_ignores_names,
}

// For each token, whether it's a bracket of a flat kind.
pub spec fn flat_brackets<Kind: Key>(roles: [Role<Kind>], flat_kinds: [Kind]) -> [Bool] {
  roles.map(role => role is :opens(kind) | :closes(kind) and flat_kinds.has(kind))
}

pub spec fn has_flat_opener<Kind: Key>(roles: [Role<Kind>], is_flat: [Bool]) -> Bool {
  any at, role in roles { role is :opens(_) and is_flat.get(at) == true }
}

// The rule for openers. These are the groups that stay open around the opener at a position.
pub spec fn around_opener<Kind: Key>(
  roles: [Role<Kind>],
  is_flat: [Bool],
  stack: [Int],
  at: Int,
) -> [Int] {
  require 0 <= at < roles.size, every open in stack { 0 <= open < roles.size }

  claim result.size <= stack.size and result == stack[..result.size]

  innermost = stack.last() else return stack
  if is_flat.get(at) != true or is_intact(roles, innermost) { return stack }
  depth = stack.find_where(open => is_same_kind(roles[open], roles[at])) else return stack
  stack[..depth]
}

// The rule for closers. This is the depth in the stack of the group that a closer of a flat kind
// closes, if a group of its kind is open.
pub spec fn flat_partner<Kind: Key>(
  roles: [Role<Kind>],
  is_flat: [Bool],
  stack: [Int],
  at: Int,
) -> Int? {
  require 0 <= at < roles.size, every open in stack { 0 <= open < roles.size }

  if is_flat.get(at) != true { return none }
  stack.find_last_where(open => fits(roles[open], roles[at]))
}

// The groups that are still open after a closer. That rule comes before the table.
pub spec fn after_flat_closer<Kind: Key>(
  roles: [Role<Kind>],
  is_flat: [Bool],
  stack: [Int],
  at: Int,
) -> [Int] {
  require 0 <= at < roles.size, every open in stack { 0 <= open < roles.size }

  claim result.size <= stack.size and result == stack[..result.size]

  depth = flat_partner(roles, is_flat, stack, at) else return after_closer(roles, stack, at)
  stack[..depth]
}

// Whether a closer's link is the one that the rule for closers, or else the table, gives it.
pub spec fn is_flat_link<Kind: Key>(
  roles: [Role<Kind>],
  is_flat: [Bool],
  stack: [Int],
  at: Int,
  link: Link,
) -> Bool {
  require 0 <= at < roles.size, every open in stack { 0 <= open < roles.size }

  if link is :ordinary | :opener(_, _) { return true }
  depth = flat_partner(roles, is_flat, stack, at) else return is_table_link(roles, stack, at, link)
  link is :closer(open) and open == stack[depth]
}

// The openers of the groups that are open after the first `count` tokens, with the innermost last.
pub spec fn flat_groups<Kind: Key>(roles: [Role<Kind>], is_flat: [Bool], count: Int) -> [Int] {
  claim every open in result { 0 <= open < count and open < roles.size }

  if count <= 0 or count > roles.size { return [] }
  at = count - 1
  stack = flat_groups(roles, is_flat, at)
  match roles[at] {
    :ordinary => stack
    :opens(_) => around_opener(roles, is_flat, stack, at) + [at]
    :closes(_) => after_flat_closer(roles, is_flat, stack, at)
  }
}

// Whether each closer goes by that rule or else the table, among the groups that are still open.
pub spec fn closes_by_flat_rule<Kind: Key>(
  links: [Link],
  roles: [Role<Kind>],
  is_flat: [Bool],
) -> Bool {
  links.size <= roles.size and every at, link in links {
    is_flat_link(roles, is_flat, flat_groups(roles, is_flat, at), at, link)
  }
}

// Whether each group stays open in the tree for just as long as the rules and the table say.
pub spec fn ends_by_flat_rule<Kind: Key>(
  links: [Link],
  roles: [Role<Kind>],
  is_flat: [Bool],
) -> Bool {
  every count in 0..=links.size {
    every open in 0..count {
      is_open_after(links[open], count) == flat_groups(roles, is_flat, count).has(open)
    }
  }
}

// Whether this opens a group that none of the first `count` tokens has ended. An unclosed group is
// ended by the token after its last, and any other by its last.
pub spec fn is_open_after(link: Link, count: Int) -> Bool {
  link is :opener(ending, end) and if ending == :unclosed { count <= end } else { count < end }
}

// The harm that the rule for openers prevents. If a group of a flat kind has no closer, a group of
// its kind that opens inside it is never its child, since a third group stands between them.
pub spec fn adopts_no_sibling<Kind: Key>(
  links: [Link],
  roles: [Role<Kind>],
  flat_kinds: [Kind],
) -> Bool {
  links.size == roles.size and every outer, link in links {
    if link is :opener(:unclosed | :mismatched, end)
        and roles[outer] is :opens(kind)
        and flat_kinds.has(kind) {
      every inner in outer + 1..min(end, roles.size) {
        if roles[inner] is :opens(other) and other == kind {
          any between in outer + 1..inner {
            links[between] is :opener(_, its_end) and inner < its_end
          }
        }
      }
    }
  }
}

// The harm that looking ahead mustn't do: a closer of a flat kind is never stray or a mismatch
// while a group of its kind is open. It closes that group, or a nearer one.
pub spec fn wastes_no_flat_closer<Kind: Key>(
  links: [Link],
  roles: [Role<Kind>],
  flat_kinds: [Kind],
) -> Bool {
  links.size == roles.size and every at, role in roles {
    if role is :closes(kind) and flat_kinds.has(kind) {
      every open in 0..at {
        if fits(roles[open], role) and is_open_after(links[open], at) {
          links[at] is :closer(partner) and open <= partner
        }
      }
    }
  }
}
