// Why a stack of the intact groups is enough to tell which closers are sheltered.

part of balance

// Whether an opener is among the first `count` tokens, and its span is balanced but goes past them.
pub spec fn is_intact_around<Kind: Key>(roles: [Role<Kind>], open: Int, count: Int) -> Bool {
  open < count and balances_by(roles, open, roles.size) and not balances_by(roles, open, count)
}

// Whether a stack has just those openers, with the innermost last.
pub spec fn is_intact_stack<Kind: Key>(roles: [Role<Kind>], stack: [Int], count: Int) -> Bool {
  (every depth, open in stack {
    is_intact_around(roles, open, count) and stack_from(roles, open, count) == stack[depth..]
  })
    and every open in 0..count {
      if is_intact_around(roles, open, count) { stack.has(open) }
    }
}

// An intact group's opener joins that stack, and any closer takes the innermost off it.
pub proof fn intact_stack_steps<Kind: Key>(roles: [Role<Kind>], stack: [Int], at: Int) {
  require 0 <= at < roles.size, is_intact_stack(roles, stack, at)

  claim if roles[at] is :closes(_) and stack.last() is some(innermost) {
    fits(roles[innermost], roles[at]) and is_intact_stack(roles, stack[..stack.size - 1], at + 1)
  } else if balances_by(roles, at, roles.size) {
    is_intact_stack(roles, stack + [at], at + 1)
  } else {
    is_intact_stack(roles, stack, at + 1)
  }

  if stack.last() is some(innermost) {
    prove every end in at + 1..=roles.size {
      if is_balanced_from(roles, innermost, end) {
        stack_from(roles, innermost, at + 1) is some(inner)
          and every open in inner { balances_by(roles, open, roles.size) }
      }
    } by {
      open_groups_balance(roles, innermost, end, at + 1)
    }
  }
}

// In a balanced start of the input, each open group is one of those.
pub proof fn open_groups_are_intact<Kind: Key>(roles: [Role<Kind>], end: Int, count: Int) {
  require 0 <= count <= end <= roles.size, is_balanced_from(roles, 0, end)
  decreases count

  claim stack_from(roles, 0, count) is some(stack) and is_intact_stack(roles, stack, count)

  open_groups_balance(roles, 0, end, count)
  if count > 0 { open_groups_are_intact(roles, end, count - 1) }
}

pub proof fn intact_groups_shelter<Kind: Key>(roles: [Role<Kind>], at: Int) {
  require roles.get(at) is some(:closes(_))

  claim is_sheltered(roles, at) == any open in 0..at {
    is_intact_around(roles, open, at + 1) and not fits(roles[open], roles[at])
  }

  prove every open in 0..at {
    is_intact_around(roles, open, at + 1)
      == any close in at + 1..roles.size { is_balanced_pair(roles, open, close) }
  } by {
    intact_group_has_closer(roles, open, at + 1, roles.size)
    prove every close in at + 1..roles.size {
      if is_balanced_pair(roles, open, close) { is_intact_around(roles, open, at + 1) }
    } by {
      pair_balances_first(roles, open, close)
    }
  }
}

proof fn intact_group_has_closer<Kind: Key>(roles: [Role<Kind>], open: Int, start: Int, end: Int) {
  require 0 <= open < start <= end <= roles.size
  decreases end

  claim if balances_by(roles, open, end) and not balances_by(roles, open, start) {
    any close in start..end { is_balanced_pair(roles, open, close) }
  }

  if start < end {
    intact_group_has_closer(roles, open, start, end - 1)
    pair_balances_first(roles, open, end - 1)
  }
}

// A pair's closer is where the tokens from its opener are first balanced.
proof fn pair_balances_first<Kind: Key>(roles: [Role<Kind>], open: Int, close: Int) {
  require 0 <= open < close < roles.size

  claim is_balanced_pair(roles, open, close)
    == (balances_by(roles, open, close + 1) and not balances_by(roles, open, close))

  stacks_agree(roles, open + 1, close, close - open - 1)
  if roles[open] is :opens(_) { opener_stays_outermost(roles, open, close) }
}

proof fn opener_stays_outermost<Kind: Key>(roles: [Role<Kind>], open: Int, end: Int) {
  require 0 <= open < end <= roles.size, roles[open] is :opens(_)
  decreases end

  claim match stack_from(roles, open + 1, end) {
    some(inner) =>
      stack_from(roles, open, end) == [open] + inner and not balances_by(roles, open, end)
    none => stack_from(roles, open, end) is none or balances_by(roles, open, end)
  }

  if end > open + 1 { opener_stays_outermost(roles, open, end - 1) }
}

pub proof fn shelter_ignores_names<A: Key, B: Key>(before: [Role<A>], after: [Role<B>], at: Int) {
  require is_renaming(before, after), 0 <= at < before.size

  claim is_sheltered(before, at) == is_sheltered(after, at)

  if before[at] is :closes(_) {
    intact_groups_shelter(before, at)
    intact_groups_shelter(after, at)
    prove every open in 0..at {
      is_intact_around(before, open, at + 1) == is_intact_around(after, open, at + 1)
        and fits(before[open], before[at]) == fits(after[open], after[at])
    } by {
      prove every end in open..=before.size {
        stack_from(before, open, end) == stack_from(after, open, end)
      }
    }
  }
}
