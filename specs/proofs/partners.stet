// Why the rules find a pairing that the indentation shows, however many closers it lacks.

part of tidy

// Whether each closer has a partner that it lines up with, no two pairs cross, and an opener with
// no partner is indented more than each pair around it, whose closer starts a line.
spec fn is_shown(roles: [Role<Int>], starts: [Indentation?], partners: [Int?]) -> Bool {
  partners.size == roles.size
    and starts.size == roles.size
    and (every at, role in roles {
      match role {
        :ordinary => partners[at] is none
        :opens(_) => if partners[at] is some(close) {
          at < close < roles.size and fits(role, roles[close]) and partners[close] == at
        } else {
          true
        }
        :closes(_) => partners[at] is some(open)
          and 0 <= open < at
          and fits(roles[open], role)
          and partners[open] == at
          and lines_up(starts, open, at)
      }
    })
    and every close in 0..roles.size {
      every inner in 0..close { is_shown_inside(roles, starts, partners, inner, close) }
    }
}

spec fn is_shown_inside(
  roles: [Role<Int>],
  starts: [Indentation?],
  partners: [Int?],
  inner: Int,
  close: Int,
) -> Bool {
  require 0 <= inner < close < roles.size, partners.size == roles.size, starts.size == roles.size

  if partners[close] is some(open) and open < inner and roles[inner] is :opens(_) {
    match partners[inner] {
      some(inner_close) => inner_close < close
      none =>
        starts[close] is not none and indentation_at(starts, inner) > indentation_at(starts, open)
    }
  } else {
    true
  }
}

// Whether a stack has every opener before a position whose partner is still to come.
spec fn has_waiting(partners: [Int?], stack: [Int], count: Int) -> Bool {
  0 <= count <= partners.size and every open in 0..count {
    if partners[open] is some(close) and close >= count { stack.has(open) }
  }
}

// Whether a stack has those in order, and otherwise only openers that have no partner.
spec fn is_right_stack(roles: [Role<Int>], partners: [Int?], stack: [Int], count: Int) -> Bool {
  partners.size == roles.size
    and has_waiting(partners, stack, count)
    and (every open in stack {
      0 <= open < count and roles[open] is :opens(_) and (partners[open] else count) >= count
    })
    and every j in 0..stack.size {
      every i in 0..j { stack[i] < stack[j] }
    }
}

proof fn indentation_finds_partners(
  links: [Link],
  roles: [Role<Int>],
  starts: [Indentation?],
  partners: [Int?],
  count: Int,
) {
  require is_shown(roles, starts, partners), 0 <= count <= roles.size
  require links.size == roles.size,
    suits_roles(links, roles),
    follows_indentation(links, roles, starts)
  decreases count

  claim is_right_stack(roles, partners, indentation_groups(roles, starts, count), count)
  claim every at in 0..count {
    if roles[at] is :closes(_) { links[at] is :closer(open) and partners[at] == open }
  }

  if count > 0 {
    at = count - 1
    indentation_finds_partners(links, roles, starts, partners, at)
    stack = indentation_groups(roles, starts, at)
    if roles[at] is :closes(_) and partners[at] is some(open) {
      if stack.find(open) is some(depth) {
        closer_finds_partner(roles, starts, partners, stack, at, depth, links[at])
      }
    }
  }
}

proof fn closer_finds_partner(
  roles: [Role<Int>],
  starts: [Indentation?],
  partners: [Int?],
  stack: [Int],
  at: Int,
  depth: Int,
  link: Link,
) {
  require is_shown(roles, starts, partners), every open in stack { 0 <= open < roles.size }
  require 0 <= at < roles.size,
    0 <= depth < stack.size,
    has_waiting(partners, stack[..depth], at + 1)
  require fits(roles[stack[depth]], roles[at]), lines_up(starts, stack[depth], at)
  require every inner in depth + 1..stack.size {
    starts[at] is not none
      and indentation_at(starts, stack[inner]) > indentation_at(starts, stack[depth])
  }

  require link is :closer(_) | :misfit(_) | :stray,
    is_indentation_link(roles, starts, stack, at, link)

  claim after_indentation_closer(roles, starts, stack, at) == stack[..depth]
  claim link is :closer(open) and open == stack[depth]

  if depth < stack.size - 1 and roles[at] is :closes(kind) {
    spare_closers_are_awaited(roles, starts, partners, stack[..depth], kind, at + 1)
    if any inner in depth + 1..stack.size { fits(roles[stack[inner]], roles[at]) } {
      // A group of the closer's kind is in the way, which is what the first rule is for.
      prove lined_up(roles, starts, stack, at) == depth
    } else {
      // Only other kinds are in the way, and the closer's is short, so the table closes it.
      prove lined_up(roles, starts, stack, at) is none
      unwinds_to(roles, stack, at, depth)
    }
  }
}

proof fn unwinds_to(roles: [Role<Int>], stack: [Int], at: Int, depth: Int) {
  require 0 <= at < roles.size, every open in stack { 0 <= open < roles.size }
  require 0 <= depth < stack.size, fits(roles[stack[depth]], roles[at])
  require every inner in depth + 1..stack.size { not fits(roles[stack[inner]], roles[at]) }
  decreases stack.size

  claim unwound(roles, stack, at) == stack[..depth + 1]

  if depth < stack.size - 1 { unwinds_to(roles, stack[..stack.size - 1], at, depth) }
}

// Each closer that no later opener takes has a partner on the stack.
proof fn spare_closers_are_awaited(
  roles: [Role<Int>],
  starts: [Indentation?],
  partners: [Int?],
  stack: [Int],
  kind: Int,
  at: Int,
) {
  require is_shown(roles, starts, partners), has_waiting(partners, stack, at)
  decreases roles.size - at

  claim spare_closers(roles, kind, at) <= open_count(roles, stack, kind)

  if at < roles.size {
    if roles[at] is :closes(_) and partners[at] is some(open) and stack.find(open) is some(depth) {
      spare_closers_are_awaited(roles, starts, partners, stack.without(depth), kind, at + 1)
    } else if roles[at] is :opens(_) {
      spare_closers_are_awaited(roles, starts, partners, stack + [at], kind, at + 1)
    } else {
      spare_closers_are_awaited(roles, starts, partners, stack, kind, at + 1)
    }
  }
}
