// How to tell that a group is intact, without taking the input apart.

part of balance

// The simple stack of `start..end`, with positions that count from the start of the whole input.
pub spec fn stack_from<Kind: Key>(roles: [Role<Kind>], start: Int, end: Int) -> [Int]? {
  decreases end - start

  claim if result is some(stack) {
    every open in stack { 0 <= start <= open < end and open < roles.size }
  }

  if start < 0 or end <= start or end > roles.size { return [] }
  stack = try stack_from(roles, start, end - 1)
  match roles[end - 1] {
    :ordinary => stack
    :opens(_) => stack + [end - 1]
    :closes(_) => if stack.size > 0 and fits(roles[stack[stack.size - 1]], roles[end - 1]) {
      stack[..stack.size - 1]
    } else {
      none
    }
  }
}

pub spec fn is_balanced_from<Kind: Key>(roles: [Role<Kind>], start: Int, end: Int) -> Bool {
  stack_from(roles, start, end) is some(stack) and stack.size == 0
}

// Whether an opener starts a balanced stretch among the first `count` tokens.
pub spec fn balances_by<Kind: Key>(roles: [Role<Kind>], open: Int, count: Int) -> Bool {
  roles.get(open) is some(:opens(_))
    and any end in open + 1..=count { is_balanced_from(roles, open, end) }
}

pub proof fn stacks_agree<Kind: Key>(roles: [Role<Kind>], start: Int, end: Int, count: Int) {
  require 0 <= start <= end <= roles.size, 0 <= count <= end - start
  decreases count

  claim match simple_stack(roles[start..end], count) {
    some(stack) => stack_from(roles, start, start + count) == stack.map(open => start + open)
    none => stack_from(roles, start, start + count) is none
  }

  if count > 0 { stacks_agree(roles, start, end, count - 1) }
}

pub proof fn intact_groups_balance<Kind: Key>(roles: [Role<Kind>]) {
  claim every open in 0..roles.size {
    is_intact(roles, open) == balances_by(roles, open, roles.size)
  }

  prove every open in 0..roles.size {
    every end in open + 1..=roles.size {
      is_balanced(roles[open..end]) == is_balanced_from(roles, open, end)
    }
  } by {
    stacks_agree(roles, open, end, end - open)
  }
}

// Each group that's open inside a balanced stretch has a balanced span.
pub proof fn open_groups_balance<Kind: Key>(roles: [Role<Kind>], start: Int, end: Int, at: Int) {
  require 0 <= start <= at <= end <= roles.size, is_balanced_from(roles, start, end)
  decreases end - at

  claim stack_from(roles, start, at) is some(stack)
    and every open in stack { balances_by(roles, open, roles.size) }

  if at < end {
    open_groups_balance(roles, start, end, at + 1)
    inner_stacks_agree(roles, start, at)
  }
}

proof fn inner_stacks_agree<Kind: Key>(roles: [Role<Kind>], start: Int, at: Int) {
  require 0 <= start <= at <= roles.size
  decreases at

  claim if stack_from(roles, start, at) is some(stack) {
    every depth, open in stack {
      roles[open] is :opens(_) and stack_from(roles, open, at) == stack[depth..]
    }
  }

  if at > start { inner_stacks_agree(roles, start, at - 1) }
}
