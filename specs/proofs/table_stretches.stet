// Why the table leaves a balanced stretch alone.

part of recovery_rules

pub proof fn table_keeps_stretches<Kind: Key>(links: [Link], roles: [Role<Kind>]) {
  require links.size == roles.size and is_well_nested(links, links.size)
  require suits_roles(links, roles), follows_table(links, roles)

  claim keeps_balanced_stretches(links, roles)

  prove every end in 0..=roles.size {
    every start in 0..end {
      if is_balanced(roles[start..end]) {
        every at in start..end { is_paired_within(links, roles, start, end, at) }
      }
    }
  } by {
    stretch_so_far(links, roles, start, end, end - start)
  }
}

// Inside the stretch, the open groups are those from before it, with the simple stack's on top. So
// each closer fits the innermost group, and recovery never gets a turn.
proof fn stretch_so_far<Kind: Key>(
  links: [Link],
  roles: [Role<Kind>],
  start: Int,
  end: Int,
  count: Int,
) {
  require links.size == roles.size and is_well_nested(links, links.size)
  require suits_roles(links, roles), follows_table(links, roles)
  require 0 <= start <= end <= roles.size, 0 <= count <= end - start
  decreases count

  claim if simple_stack(roles[start..end], count) is some(stack) {
    open_groups(roles, start + count) == open_groups(roles, start) + stack.map(open => start + open)
      and every at in start..start + count {
        is_paired_within(links, roles, start, end, at) or stack.has(at - start)
      }
  }

  if count > 0 { stretch_so_far(links, roles, start, end, count - 1) }
}

// An extra closer that's outside every group has a balanced stretch on each side.
pub proof fn stretches_leave_one_fault<Kind: Key>(links: [Link], roles: [Role<Kind>]) {
  require is_well_nested(links, links.size), suits_roles(links, roles)
  require keeps_balanced_stretches(links, roles), has_one_extra_closer(roles)

  claim links.count(link => is_fault(link)) == 1
}
