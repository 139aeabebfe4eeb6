// What README.md's recovery table means in the package's claims. None of this is compiled.

import ./roles { Role }

// How many more closers than openers of a kind there are in `start..end`.
spec fn surplus<Kind: Key>(roles: [Role<Kind>], kind: Kind, start: Int, end: Int) -> Int {
  require 0 <= start <= end <= roles.size

  roles[start..end].count(role => role is :closes(other) and other == kind)
    - roles[start..end].count(role => role is :opens(other) and other == kind)
}

// The number of a kind's closers, from a position on, that no opener from there on will take.
pub spec fn spare_closers<Kind: Key>(roles: [Role<Kind>], kind: Kind, start: Int) -> Int {
  decreases roles.size - start

  claim 0 <= result <= max(roles.size - start, 0)

  if start < 0 or start >= roles.size { return 0 }
  later = spare_closers(roles, kind, start + 1)
  match roles[start] {
    :closes(other) if other == kind => later + 1
    :opens(other) if other == kind => max(later - 1, 0)
    else => later
  }
}

// That counts backward, as the code does. Reading forward gives the same number: it's the furthest
// that the kind's closers ever get ahead of its openers.
pub proof fn spare_is_greatest_surplus(roles: [Role<Int>], kind: Int, start: Int) {
  require 0 <= start <= roles.size
  decreases roles.size - start

  claim every end in start..=roles.size {
    surplus(roles, kind, start, end) <= spare_closers(roles, kind, start)
  }

  claim any end in start..=roles.size {
    surplus(roles, kind, start, end) == spare_closers(roles, kind, start)
  }

  prove surplus(roles, kind, start, start) == 0

  if start < roles.size {
    spare_is_greatest_surplus(roles, kind, start + 1)
    prove every end in start + 1..=roles.size {
      surplus(roles, kind, start, end)
        == surplus(roles, kind, start, start + 1) + surplus(roles, kind, start + 1, end)
    }
  }
}
