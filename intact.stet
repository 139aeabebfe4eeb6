// Finds the groups that have no mistake in them, and the closers that those groups shelter.

import ./roles { Role }
import ./specs/balance {
  balances_by, intact_groups_balance, intact_groups_shelter, intact_stack_steps, is_intact,
  is_intact_stack, is_sheltered, stack_from,
}

// Returns, for each token, whether it opens a group whose span is balanced.
pub fn find_intact_groups(roles: [Role<Size>]) -> List<Bool> {
  claim result.size == roles.size
  claim every open, is_found in result { is_found == is_intact(roles, open) }

  var intact_flags = List.filled(roles.size, false), stack = List<Size>()
  for at, role in roles {
    invariant every depth, open in stack { stack_from(roles, open, at) == stack[depth..] }
    invariant every open, is_found in intact_flags { is_found == balances_by(roles, open, at) }
    invariant every open in 0..at {
      if roles[open] is :opens(_) {
        intact_flags[open] or stack.has(open) or stack_from(roles, open, at) is none
      }
    }

    match role {
      :ordinary => {}
      :opens(_) => stack.push(at)
      :closes(kind) => if stack.pop() is some(open) and roles[open] == :opens(kind) {
        intact_flags[open] = true
      } else {
        // This closer is a mistake, and it's inside every group that's open.
        stack.clear()
      }
    }
  }

  proof intact_groups_balance(roles)
  intact_flags
}

// Returns, for each token, whether it's a closer that lies, at any depth, inside an intact group of
// another kind.
pub fn find_sheltered_closers(roles: [Role<Size>]) -> List<Bool> {
  claim result.size == roles.size
  claim every at, is_found in result { is_found == is_sheltered(roles, at) }

  intact_flags = find_intact_groups(roles)
  var sheltered_flags = List.filled(roles.size, false), stack = List<Intact>()
  for at, role in roles {
    invariant is_intact_stack(roles, stack.map(group => group.open), at)
    invariant every depth, group in stack {
      group.is_in_other_kind
        == any outer in 0..depth { roles[stack[outer].open] != roles[group.open] }
    }

    invariant every close, is_found in sheltered_flags {
      is_found == (close < at and is_sheltered(roles, close))
    }

    proof intact_groups_balance(roles)
    proof intact_stack_steps(roles, stack.map(group => group.open), at)
    proof if role is :closes(_) { intact_groups_shelter(roles, at) }
    match role {
      :opens(_) if intact_flags[at] => {
        is_in_other_kind =
          stack.last() is some(outer) and (roles[outer.open] != role or outer.is_in_other_kind)
        stack.push(Intact { open: at, is_in_other_kind })
      }
      // Inside an intact group, each closer closes the innermost group.
      :closes(_) => if stack.pop() is some(group) { sheltered_flags[at] = group.is_in_other_kind }
      else => {}
    }
  }

  sheltered_flags
}

// An intact group that's open, and whether an intact group of another kind is around it.
data Intact { open: Size, is_in_other_kind: Bool }
