// Finds the groups that have no mistake in them, which no repair may break up.

import ./roles { Role, fits }

// Returns, for each token, whether it opens a group whose span is balanced.
pub fn find_intact_groups(roles: [Role<Size>]) -> List<Bool> {
  var is_intact = List.filled(roles.size, false), stack = List<Size>()
  for at, role in roles {
    match role {
      :ordinary => {}
      :opens(_) => stack.push(at)
      :closes(kind) => if stack.pop() is some(open) and roles[open] == :opens(kind) {
        is_intact[open] = true
      } else {
        // This closer is a mistake, and it's inside every group that's open.
        stack.clear()
      }
    }
  }

  is_intact
}
