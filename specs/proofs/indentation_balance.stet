// Why no indentation can spoil balanced input.

part of indentation_rules

// In balanced input each open group needs one of the later closers, so neither rule applies.
pub proof fn indentation_spares_balanced_input<Kind: Key>(
  roles: [Role<Kind>],
  starts: [Indentation?],
  stack: [Int],
  at: Int,
) {
  require 0 <= at < roles.size, roles[at] is :closes(_)
  require is_balanced(roles), simple_stack(roles, at) == stack

  claim lined_up(roles, starts, stack, at) is none and not is_too_deep(roles, starts, stack, at)

  if roles[at] is :closes(kind) {
    closers_are_all_needed(roles, kind, at)
    prove open_count(roles, stack, kind) == spare_closers(roles, kind, at + 1) + 1
  }
}

proof fn closers_are_all_needed<Kind: Key>(roles: [Role<Kind>], kind: Kind, count: Int) {
  require is_balanced(roles), 0 <= count <= roles.size
  decreases roles.size - count

  claim simple_stack(roles, count) is some(stack)
    and open_count(roles, stack, kind) == spare_closers(roles, kind, count)

  if count < roles.size { closers_are_all_needed(roles, kind, count + 1) }
}
