// What README.md's recovery table means in the package's claims. None of this is compiled.

part proofs/table_renaming, proofs/table_stretches, proofs/table_uniqueness

import ../roles { Role, fits, is_renaming }
import ../shape { Link, is_fault, is_never_cut_early, is_well_nested, suits_roles }
import ./balance { has_one_extra_closer, is_balanced, is_simple_pair, simple_stack }

// What becomes of a closer.
pub type Verdict = closes | mismatched | stray

// The table itself, for the closer at a position. `stack` has the openers of the open groups.
pub spec fn verdict<Kind: Key>(roles: [Role<Kind>], stack: [Int], at: Int) -> Verdict {
  require 0 <= at < roles.size, every open in stack { 0 <= open < roles.size }

  innermost = stack.last() else return :stray
  if fits(roles[innermost], roles[at]) or is_short(roles, stack, roles[at], at) {
    :closes
  } else if is_short(roles, stack, roles[innermost], at) {
    :mismatched
  } else {
    :stray
  }
}

// Whether more groups of a bracket's kind are open than the closers after a position can close.
pub spec fn is_short<Kind: Key>(
  roles: [Role<Kind>],
  stack: [Int],
  bracket: Role<Kind>,
  at: Int,
) -> Bool {
  bracket is :opens(kind) | :closes(kind)
    and open_count(roles, stack, kind) > spare_closers(roles, kind, at + 1)
}

pub spec fn open_count<Kind: Key>(roles: [Role<Kind>], stack: [Int], kind: Kind) -> Int {
  stack.count(open => roles.get(open) is some(:opens(other)) and other == kind)
}

// The stack without the groups that are inside the nearest one that a closer fits.
pub spec fn unwound<Kind: Key>(roles: [Role<Kind>], stack: [Int], at: Int) -> [Int] {
  require 0 <= at < roles.size, every open in stack { 0 <= open < roles.size }
  decreases stack.size

  claim result.size <= stack.size and result == stack[..result.size]

  innermost = stack.last() else return []
  if fits(roles[innermost], roles[at]) { stack } else { unwound(roles, popped(stack), at) }
}

pub spec fn popped(stack: [Int]) -> [Int] { stack[..max(stack.size - 1, 0)] }

// The openers of the groups that are open after the first `count` tokens, with the innermost last.
pub spec fn open_groups<Kind: Key>(roles: [Role<Kind>], count: Int) -> [Int] {
  claim every open in result { 0 <= open < count and open < roles.size }

  if count <= 0 or count > roles.size { return [] }
  at = count - 1
  stack = open_groups(roles, at)
  match roles[at] {
    :ordinary => stack
    :opens(_) => stack + [at]
    :closes(_) => after_closer(roles, stack, at)
  }
}

// The groups that the table leaves open after a closer.
pub spec fn after_closer<Kind: Key>(roles: [Role<Kind>], stack: [Int], at: Int) -> [Int] {
  require 0 <= at < roles.size, every open in stack { 0 <= open < roles.size }

  claim result.size <= stack.size and result == stack[..result.size]

  match verdict(roles, stack, at) {
    :closes => popped(unwound(roles, stack, at))
    :mismatched => popped(stack)
    :stray => stack
  }
}

// Whether a closer's link is the one that the table gives it.
pub spec fn is_by_table<Kind: Key>(roles: [Role<Kind>], at: Int, link: Link) -> Bool {
  require 0 <= at < roles.size

  is_table_link(roles, open_groups(roles, at), at, link)
}

// The same, when the open groups are given.
pub spec fn is_table_link<Kind: Key>(
  roles: [Role<Kind>],
  stack: [Int],
  at: Int,
  link: Link,
) -> Bool {
  require 0 <= at < roles.size, every open in stack { 0 <= open < roles.size }

  match link {
    :closer(open) =>
      verdict(roles, stack, at) == :closes and unwound(roles, stack, at).last() == open
    :misfit(open) => verdict(roles, stack, at) == :mismatched and stack.last() == open
    :stray => verdict(roles, stack, at) == :stray
    :ordinary | :opener(_, _) => true
  }
}

pub spec fn follows_table<Kind: Key>(links: [Link], roles: [Role<Kind>]) -> Bool {
  links.size <= roles.size and every at, link in links { is_by_table(roles, at, link) }
}

// How many more closers than openers of a kind there are in `start..end`.
spec fn surplus<Kind: Key>(roles: [Role<Kind>], kind: Kind, start: Int, end: Int) -> Int {
  require 0 <= start <= end <= roles.size

  roles[start..end].count(role => role is :closes(other) and other == kind)
    - roles[start..end].count(role => role is :opens(other) and other == kind)
}

// The number of a kind's closers, from a position on, that no opener from there on will take.
pub spec fn spare_closers<Kind: Key>(roles: [Role<Kind>], kind: Kind, start: Int) -> Int {
  decreases roles.size - start

  claim 0 <= result <= max(roles.size - start, 0)

  if start < 0 or start >= roles.size { return 0 }
  later = spare_closers(roles, kind, start + 1)
  match roles[start] {
    :closes(other) if other == kind => later + 1
    :opens(other) if other == kind => max(later - 1, 0)
    else => later
  }
}

// That counts backward, as the code does. Reading forward gives the same number: it's the furthest
// that the kind's closers ever get ahead of its openers.
pub proof fn spare_is_greatest_surplus(roles: [Role<Int>], kind: Int, start: Int) {
  require 0 <= start <= roles.size
  decreases roles.size - start

  claim every end in start..=roles.size {
    surplus(roles, kind, start, end) <= spare_closers(roles, kind, start)
  }

  claim any end in start..=roles.size {
    surplus(roles, kind, start, end) == spare_closers(roles, kind, start)
  }

  if start < roles.size { spare_is_greatest_surplus(roles, kind, start + 1) }
}

// The harm that no recovery rule should do: whatever is wrong before or after it, a balanced
// stretch of the input is paired up as if it stood alone.
pub spec fn keeps_balanced_stretches<Kind: Key>(links: [Link], roles: [Role<Kind>]) -> Bool {
  links.size == roles.size and every end in 0..=roles.size {
    every start in 0..end {
      if is_balanced(roles[start..end]) {
        every at in start..end { is_paired_within(links, roles, start, end, at) }
      }
    }
  }
}

// Whether a token is ordinary, or has the partner that a simple stack gives it in `start..end`.
pub spec fn is_paired_within<Kind: Key>(
  links: [Link],
  roles: [Role<Kind>],
  start: Int,
  end: Int,
  at: Int,
) -> Bool {
  require 0 <= start <= at < end <= roles.size, links.size == roles.size

  match links[at] {
    :ordinary => true
    :opener(ending, group_end) => ending == :closed and group_end <= end
    :closer(open) => is_simple_pair(roles[start..end], open - start, at - start)
    :misfit(_) | :stray => false
  }
}
