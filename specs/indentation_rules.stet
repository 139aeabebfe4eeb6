// What README.md's rules for indentation mean in the package's claims. None of this is compiled.

part proofs/indentation_balance, proofs/indentation_renaming, proofs/indentation_stretches
part proofs/no_lines, proofs/extra_closer

import ../lines { Indentation, indentation_at }
import ../roles { Role, fits, is_renaming }
import ../shape { Link, is_fault, is_never_cut_early, is_well_nested, suits_roles }
import ./balance {
  has_one_extra_closer, intact_groups_shelter, is_balanced, is_balanced_from, is_sheltered,
  is_simple_pair, open_groups_are_intact, shelter_ignores_names, simple_stack, stack_from,
  stacks_agree,
}
import ./recovery_rules {
  after_closer, follows_table, is_paired_within, is_short, is_table_link, open_count, open_groups,
  spare_closers, step_ignores_names, unwound, verdict,
}

// The first rule. This is the depth in the stack of the outer group that a closer lines up with, if
// it may close that group.
pub spec fn lined_up<Kind: Key>(
  roles: [Role<Kind>],
  starts: [Indentation?],
  stack: [Int],
  at: Int,
) -> Int? {
  require 0 <= at < roles.size, every open in stack { 0 <= open < roles.size }

  claim if result is some(depth) {
    0 <= depth < stack.size and fits(roles[stack[depth]], roles[at])
  }

  :closes(kind) = roles[at] else return none
  indentation = try try starts.get(at)
  nearest = try stack.find_last_where(open => fits(roles[open], roles[at]))
  depth = try stack.find_last_where(
    open => fits(roles[open], roles[at]) and indentation_at(starts, open) == indentation
  )
  if indentation_at(starts, stack[nearest]) > indentation
      and open_count(roles, stack[..depth], kind) >= spare_closers(roles, kind, at + 1) {
    depth
  } else {
    none
  }
}

// The second rule, which makes a closer stray.
pub spec fn is_too_deep<Kind: Key>(
  roles: [Role<Kind>],
  starts: [Indentation?],
  stack: [Int],
  at: Int,
) -> Bool {
  require 0 <= at < roles.size, every open in stack { 0 <= open < roles.size }

  starts.get(at) is some(some(indentation))
    and stack.last() is some(innermost)
    and fits(roles[innermost], roles[at])
    and indentation_at(starts, innermost) < indentation
    and not is_short(roles, stack, roles[at], at)
    and not is_sheltered(roles, at)
}

// The groups that are still open after a closer. The two rules come before the table.
pub spec fn after_indentation_closer<Kind: Key>(
  roles: [Role<Kind>],
  starts: [Indentation?],
  stack: [Int],
  at: Int,
) -> [Int] {
  require 0 <= at < roles.size, every open in stack { 0 <= open < roles.size }

  claim result.size <= stack.size and result == stack[..result.size]

  if lined_up(roles, starts, stack, at) is some(depth) { return stack[..depth] }
  if is_too_deep(roles, starts, stack, at) { stack } else { after_closer(roles, stack, at) }
}

// Whether a closer's link is the one that the two rules, or else the table, give it.
pub spec fn is_indentation_link<Kind: Key>(
  roles: [Role<Kind>],
  starts: [Indentation?],
  stack: [Int],
  at: Int,
  link: Link,
) -> Bool {
  require 0 <= at < roles.size, every open in stack { 0 <= open < roles.size }

  if link is :ordinary | :opener(_, _) { return true }
  if lined_up(roles, starts, stack, at) is some(depth) {
    return link is :closer(open) and open == stack[depth]
  }

  if is_too_deep(roles, starts, stack, at) {
    link is :stray
  } else {
    is_table_link(roles, stack, at, link)
  }
}

// The openers of the groups that are open after the first `count` tokens, with the innermost last.
pub spec fn indentation_groups<Kind: Key>(
  roles: [Role<Kind>],
  starts: [Indentation?],
  count: Int,
) -> [Int] {
  claim every open in result { 0 <= open < count and open < roles.size }

  if count <= 0 or count > roles.size { return [] }
  at = count - 1
  stack = indentation_groups(roles, starts, at)
  match roles[at] {
    :ordinary => stack
    :opens(_) => stack + [at]
    :closes(_) => after_indentation_closer(roles, starts, stack, at)
  }
}

pub spec fn follows_indentation<Kind: Key>(
  links: [Link],
  roles: [Role<Kind>],
  starts: [Indentation?],
) -> Bool {
  links.size <= roles.size and every at, link in links {
    is_indentation_link(roles, starts, indentation_groups(roles, starts, at), at, link)
  }
}

// The harm that the rules mustn't do: whatever is wrong before or after it, a balanced stretch
// whose closers line up with their groups is paired up as if it stood alone.
pub spec fn keeps_lined_up_stretches<Kind: Key>(
  links: [Link],
  roles: [Role<Kind>],
  starts: [Indentation?],
) -> Bool {
  links.size == roles.size and every end in 0..=roles.size {
    every start in 0..end {
      if is_balanced(roles[start..end]) and do_closers_line_up(roles, starts, start, end) {
        every at in start..end { is_paired_within(links, roles, start, end, at) }
      }
    }
  }
}

spec fn do_closers_line_up<Kind: Key>(
  roles: [Role<Kind>],
  starts: [Indentation?],
  start: Int,
  end: Int,
) -> Bool {
  require 0 <= start <= end <= roles.size

  every close in start..end {
    every open in start..close {
      if roles[close] is :closes(_)
          and is_simple_pair(roles[start..end], open - start, close - start) {
        lines_up(starts, open, close)
      }
    }
  }
}

// Whether a closer starts no line, or is indented as an opener's line is.
pub spec fn lines_up(starts: [Indentation?], open: Int, close: Int) -> Bool {
  if starts.get(close) is some(some(indentation)) {
    indentation == indentation_at(starts, open)
  } else {
    true
  }
}

// Whether a token after an opener starts a line that's indented no more than the opener's, and
// isn't inside a closed or mismatched group that opens between them.
pub spec fn is_dedent(links: [Link], starts: [Indentation?], open: Int, at: Int) -> Bool {
  0 <= open < at < links.size
    and starts.get(at) is some(some(indentation))
    and indentation <= indentation_at(starts, open)
    and every inner in open + 1..at { not is_solid_at(links[inner], at) }
}

// Whether this opens a closed or mismatched group that hasn't ended by a position.
pub spec fn is_solid_at(link: Link, at: Int) -> Bool {
  link is :opener(:closed | :mismatched, end) and at < end
}

// Whether no unclosed group has a dedent of its own inside it, among the first `count` tokens.
pub spec fn swallows_no_dedent(links: [Link], starts: [Indentation?], count: Int) -> Bool {
  every open, link in links {
    if link is :opener(:unclosed, end) {
      every at in open + 1..min(end, count) { not is_dedent(links, starts, open, at) }
    }
  }
}

// Whether each unclosed group runs to the end of the input, up to the closer of a group around it,
// or up to a dedent of its own or of an unclosed group around it.
pub spec fn is_cut_only_at_dedents(links: [Link], starts: [Indentation?]) -> Bool {
  every open, link in links {
    if link is :opener(:unclosed, end) {
      end == links.size
        or (links.get(end) is some(:closer(outer)) and outer < open)
        or ends_at_dedent(links, starts, open, end)
    }
  }
}

pub spec fn ends_at_dedent(links: [Link], starts: [Indentation?], open: Int, end: Int) -> Bool {
  open < links.size and any outer in 0..=open {
    links[outer] is :opener(:unclosed, outer_end)
      and end <= outer_end
      and is_dedent(links, starts, outer, end)
  }
}
