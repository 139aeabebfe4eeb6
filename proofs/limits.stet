// Why the innermost group's limit is all that a line has to be compared with.

part of dedents

// Whether the stack has every group that goes on past a position, and none that ended before it.
spec fn is_stack_at(stack: [Enclosing], links: [Link], at: Int) -> Bool {
  0 <= at <= links.size
    and (every group in stack {
      group.open < at <= group.end
        and links[group.open] is :opener(ending, end)
        and end == group.end
        and (ending == :unclosed) == (group.limit is not none)
    })
    and (every j in 0..stack.size {
      every i in 0..j { stack[i].open < stack[j].open }
    })
    and every open in 0..at {
      if links[open] is :opener(_, end) and end > at {
        any group in stack { group.open == open }
      }
    }
}

spec fn has_limits(stack: [Enclosing], starts: [Indentation?]) -> Bool {
  every depth, group in stack {
    if group.limit is some(limit) {
      limit == max(
        indentation_at(starts, group.open),
        if depth > 0 { stack[depth - 1].limit else 0 } else { 0 },
      )
    }
  }
}

// A line that doesn't end the innermost group is no dedent for any group.
proof fn no_dedent_is_missed(stack: [Enclosing], links: [Link], starts: [Indentation?], at: Int) {
  require 0 <= at < links.size, starts.size == links.size, is_well_nested(links, links.size)
  require is_stack_at(stack, links, at), has_limits(stack, starts)
  require if stack.last() is some(group) { group.end != at and not group.is_ended_by(starts[at]) }
  require swallows_no_dedent(links, starts, at)

  claim swallows_no_dedent(links, starts, at + 1)

  prove every depth, group in stack {
    if group.limit is not none { not is_dedent(links, starts, group.open, at) }
  } by {
    limit_covers(stack, starts, depth, stack.size - 1)
  }
}

proof fn limit_covers(stack: [Enclosing], starts: [Indentation?], outer: Int, inner: Int) {
  require has_limits(stack, starts), 0 <= outer <= inner < stack.size
  decreases inner

  claim (any depth in outer..=inner { stack[depth].limit is none })
    or (stack[inner].limit is some(limit) and indentation_at(starts, stack[outer].open) <= limit)

  if outer < inner { limit_covers(stack, starts, outer, inner - 1) }
}

// A line that ends the innermost group is a dedent for it, or for an unclosed group around it.
proof fn cut_is_at_dedent(
  stack: [Enclosing],
  links: [Link],
  starts: [Indentation?],
  at: Int,
  depth: Int,
) {
  require 0 <= at < links.size, starts.size == links.size, 0 <= depth < stack.size
  require is_stack_at(stack, links, at), has_limits(stack, starts)
  require stack[depth].is_ended_by(starts[at])
  require every inner in depth..stack.size { stack[inner].limit is not none }
  decreases depth

  claim ends_at_dedent(links, starts, stack[depth].open, at)

  if (starts[at] else 0) > indentation_at(starts, stack[depth].open) {
    cut_is_at_dedent(stack, links, starts, at, depth - 1)
  }
}

// Whether each group that has been cut short so far ends at a dedent.
spec fn are_cuts_at_dedents(
  before: [Link],
  links: [Link],
  starts: [Indentation?],
  at: Int,
) -> Bool {
  before.size == links.size and every open, link in links {
    link == before[open]
      or (link is :opener(:unclosed, end)
        and end <= at
        and ends_at_dedent(links, starts, open, end))
  }
}
