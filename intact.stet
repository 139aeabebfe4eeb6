// Finds the groups that have no mistake in them, which no repair may break up.

import ./balance { balances_by, intact_groups_balance, stack_from }
import ./roles { Role }

// Returns, for each token, whether it opens a group whose span is balanced.
pub fn find_intact_groups(roles: [Role<Size>]) -> List<Bool> {
  claim result.size == roles.size
  claim every open, is_found in result { is_found == balance.is_intact(roles, open) }

  var is_intact = List.filled(roles.size, false), stack = List<Size>()
  for at, role in roles {
    invariant every depth, open in stack { stack_from(roles, open, at) == stack[depth..] }
    invariant every open, is_found in is_intact { is_found == balances_by(roles, open, at) }
    invariant every open in 0..at {
      if roles[open] is :opens(_) {
        is_intact[open] or stack.has(open) or stack_from(roles, open, at) is none
      }
    }

    match role {
      :ordinary => {}
      :opens(_) => stack.push(at)
      :closes(kind) => if stack.pop() is some(open) and roles[open] == :opens(kind) {
        is_intact[open] = true
      } else {
        // This closer is a mistake, and it's inside every group that's open.
        stack.clear()
      }
    }
  }

  proof intact_groups_balance(roles)
  is_intact
}
