// Ends each unclosed group where the indentation says that it's over. This runs after the brackets
// have been paired, so it can't change a pairing or a diagnostic.

part proofs/limits

import ./lines { Indentation, indentation_at }
import ./shape { Link, has_same_pairs, is_never_cut_early, is_well_nested }
import ./specs/indentation_rules {
  ends_at_dedent, is_cut_only_at_dedents, is_dedent, swallows_no_dedent,
}

// A group around the token that's being read.
data Enclosing {
  open: Size,
  end: Size,
  // A line that's indented no more than this ends the group. It's none for a closed or mismatched
  // group, which no line may cut through.
  limit: Indentation?,
}

pub fn end_unclosed_groups(edit links: List<Link>, starts: [Indentation?]) {
  proved require starts.size == links.size
  proved require is_well_nested(links, links.size) and is_never_cut_early(links, links.size)

  claim is_well_nested(links, links.size) and has_same_pairs(old links, links)
  claim swallows_no_dedent(links, starts, links.size) and is_cut_only_at_dedents(links, starts)

  var stack = List<Enclosing>(), indentation: Indentation = 0
  for at, start in starts {
    invariant indentation == indentation_at(starts, at - 1)
    invariant is_stack_at(stack, links, at) and has_limits(stack, starts)

    // So far no dedent has been missed, and no group has been cut anywhere else.
    invariant swallows_no_dedent(links, starts, at)
      and are_cuts_at_dedents(old links, links, starts, at)

    while stack.last() is some(group) and (group.end == at or group.is_ended_by(start)) {
      invariant has_same_pairs(old links, links) and is_well_nested(links, links.size)
      invariant is_stack_at(stack, links, at) and has_limits(stack, starts)
      invariant swallows_no_dedent(links, starts, at)
        and are_cuts_at_dedents(old links, links, starts, at)
      decreases stack.size

      proof if group.end != at { cut_is_at_dedent(stack, links, starts, at, stack.size - 1) }
      if group.limit is not none { links[group.open] = :opener(:unclosed, at) }
      _ = stack.pop()
    }

    proof no_dedent_is_missed(stack, links, starts, at)
    indentation = start else indentation
    if links[at] is :opener(ending, end) {
      // Whatever ends an unclosed group also ends the unclosed groups that are directly inside it.
      outer_limit = stack.last()?.limit else 0
      limit = if ending == :unclosed { max(indentation, outer_limit) } else { none }
      stack.push(Enclosing { open: at, end, limit })
    }
  }
}

fn Enclosing.is_ended_by(self, start: Indentation?) -> Bool {
  start is some(indentation) and @limit is some(limit) and indentation <= limit
}
