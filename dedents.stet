// Ends each unclosed group where the indentation says that it's over. This runs after the brackets
// have been paired, so it can't change a pairing or a diagnostic.

import ./lines { Indentation }
import ./shape { Link }

// A group around the token that's being read.
data Enclosing {
  open: Size,
  end: Size,
  // A line that's indented no more than this ends the group. It's none for a closed or mismatched
  // group, which no line may cut through.
  limit: Indentation?,
}

pub fn end_unclosed_groups(edit links: List<Link>, starts: [Indentation?]) {
  require starts.size == links.size

  var stack = List<Enclosing>(), indentation: Indentation = 0
  for at, start in starts {
    while stack.last() is some(group) and (group.end == at or group.is_ended_by(start)) {
      if group.limit is not none { links[group.open] = :opener(:unclosed, at) }
      _ = stack.pop()
    }

    indentation = start else indentation
    if links[at] is :opener(ending, end) {
      // Whatever ends an unclosed group also ends the unclosed groups that are directly inside it.
      outer_limit = stack.last()?.limit else 0
      limit = if ending == :unclosed { max(indentation, outer_limit) } else { none }
      stack.push(Enclosing { open: at, end, limit })
    }
  }
}

fn Enclosing.is_ended_by(self, start: Indentation?) -> Bool {
  start is some(indentation) and @limit is some(limit) and indentation <= limit
}
