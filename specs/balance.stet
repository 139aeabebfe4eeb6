// What "balanced" and "a simple stack" mean in the package's claims. None of this is compiled.

part proofs/balance_renaming, proofs/intact_groups, proofs/shelter

import ../roles { Role, fits, is_renaming }

// The positions of the openers on a simple stack after the first `count` tokens. It has no
// recovery, so this is none once it has met a closer that doesn't fit its top.
pub spec fn simple_stack<Kind: Key>(roles: [Role<Kind>], count: Int) -> [Int]? {
  claim if result is some(stack) {
    every open in stack { 0 <= open < count and open < roles.size }
  }

  if count <= 0 or count > roles.size { return [] }
  stack = try simple_stack(roles, count - 1)
  match roles[count - 1] {
    :ordinary => stack
    :opens(_) => stack + [count - 1]
    :closes(_) => if stack.size > 0 and fits(roles[stack[stack.size - 1]], roles[count - 1]) {
      stack[..stack.size - 1]
    } else {
      none
    }
  }
}

pub spec fn is_balanced<Kind: Key>(roles: [Role<Kind>]) -> Bool {
  simple_stack(roles, roles.size) is some(stack) and stack.size == 0
}

// Whether the tokens are balanced but for one closer, which is outside every group.
pub spec fn has_one_extra_closer<Kind: Key>(roles: [Role<Kind>]) -> Bool {
  any extra in 0..roles.size {
    roles[extra] is :closes(_) and is_balanced(roles[..extra]) and is_balanced(roles[extra + 1..])
  }
}

// Whether the simple stack has this opener on top when it comes to this closer.
pub spec fn is_simple_pair<Kind: Key>(roles: [Role<Kind>], open: Int, close: Int) -> Bool {
  simple_stack(roles, close) is some(stack) and stack.size > 0 and stack[stack.size - 1] == open
}

// Whether a token opens a group whose span is balanced.
pub spec fn is_intact<Kind: Key>(roles: [Role<Kind>], open: Int) -> Bool {
  roles.get(open) is some(:opens(_))
    and any end in open + 1..=roles.size { is_balanced(roles[open..end]) }
}

// Whether a token is a closer that lies, at any depth, between a pair of brackets of another kind
// whose span is balanced.
pub spec fn is_sheltered<Kind: Key>(roles: [Role<Kind>], at: Int) -> Bool {
  roles.get(at) is some(:closes(_)) and any open in 0..at {
    any close in at + 1..roles.size {
      is_balanced_pair(roles, open, close) and not fits(roles[open], roles[at])
    }
  }
}

spec fn is_balanced_pair<Kind: Key>(roles: [Role<Kind>], open: Int, close: Int) -> Bool {
  require 0 <= open < close < roles.size

  fits(roles[open], roles[close]) and is_balanced(roles[open + 1..close])
}
