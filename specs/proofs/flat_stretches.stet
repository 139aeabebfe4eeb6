// Why flat kinds leave a balanced stretch alone.

part of flat_rules

pub proof fn flat_rule_keeps_stretches<Kind: Key>(
  links: [Link],
  roles: [Role<Kind>],
  is_flat: [Bool],
) {
  require links.size == roles.size and is_well_nested(links, links.size)
  require suits_roles(links, roles), closes_by_flat_rule(links, roles, is_flat)

  claim keeps_balanced_stretches(links, roles)

  prove every end in 0..=roles.size {
    every start in 0..end {
      if is_balanced(roles[start..end]) {
        every at in start..end { is_paired_within(links, roles, start, end, at) }
      }
    }
  } by {
    flat_stretch_so_far(links, roles, is_flat, start, end, end - start)
  }
}

// Inside the stretch, the simple stack's groups are the innermost open ones. They're all intact, so
// no opener ends them.
proof fn flat_stretch_so_far<Kind: Key>(
  links: [Link],
  roles: [Role<Kind>],
  is_flat: [Bool],
  start: Int,
  end: Int,
  count: Int,
) {
  require links.size == roles.size and is_well_nested(links, links.size)
  require suits_roles(links, roles), closes_by_flat_rule(links, roles, is_flat)
  require 0 <= start <= end <= roles.size, 0 <= count <= end - start
  require is_balanced(roles[start..end])
  decreases count

  claim if simple_stack(roles[start..end], count) is some(stack) {
    every at in start..start + count {
      is_paired_within(links, roles, start, end, at) or stack.has(at - start)
    }
  }

  if count > 0 {
    flat_stretch_so_far(links, roles, is_flat, start, end, count - 1)
    stacks_agree(roles, start, end, end - start)
    stacks_agree(roles, start, end, count - 1)
    stretch_is_innermost(roles, is_flat, start, end, start + count - 1)
  }
}

proof fn stretch_is_innermost<Kind: Key>(
  roles: [Role<Kind>],
  is_flat: [Bool],
  start: Int,
  end: Int,
  at: Int,
) {
  require 0 <= start <= at <= end <= roles.size, is_balanced_from(roles, start, end)
  decreases at

  spec groups = flat_groups(roles, is_flat, at)

  claim if stack_from(roles, start, at) is some(stack) {
    stack.size <= groups.size and groups[groups.size - stack.size..] == stack
  }

  if at > start {
    stretch_is_innermost(roles, is_flat, start, end, at - 1)
    if stack_from(roles, start, at - 1) is some(stack) and stack.last() is some(innermost) {
      open_groups_balance(roles, start, end, at - 1)
      intact_groups_balance(roles)

      // So an opener here ends nothing.
      prove is_intact(roles, innermost)
    }
  }
}

// Balanced input is one such stretch.
pub proof fn balanced_input_is_kept<Kind: Key>(links: [Link], roles: [Role<Kind>]) {
  require keeps_balanced_stretches(links, roles), is_balanced(roles)

  claim every at, link in links {
    not is_fault(link)
      and if link is :closer(open) { is_simple_pair(roles, open, at) } else { true }
  }
}
