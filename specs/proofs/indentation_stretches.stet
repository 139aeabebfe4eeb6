// Why the rules for indentation leave a balanced stretch alone, if its closers line up.

part of indentation_rules

pub proof fn indentation_keeps_stretches<Kind: Key>(
  links: [Link],
  roles: [Role<Kind>],
  starts: [Indentation?],
) {
  require links.size == roles.size and is_well_nested(links, links.size)
  require suits_roles(links, roles), follows_indentation(links, roles, starts)

  claim keeps_lined_up_stretches(links, roles, starts)

  prove every end in 0..=roles.size {
    every start in 0..end {
      if is_balanced(roles[start..end]) and do_closers_line_up(roles, starts, start, end) {
        every at in start..end { is_paired_within(links, roles, start, end, at) }
      }
    }
  } by {
    indentation_stretch_so_far(links, roles, starts, start, end, end - start)
  }
}

// Inside the stretch, the open groups are those from before it, with the simple stack's on top.
proof fn indentation_stretch_so_far<Kind: Key>(
  links: [Link],
  roles: [Role<Kind>],
  starts: [Indentation?],
  start: Int,
  end: Int,
  count: Int,
) {
  require links.size == roles.size and is_well_nested(links, links.size)
  require suits_roles(links, roles), follows_indentation(links, roles, starts)
  require 0 <= start <= end <= roles.size, 0 <= count <= end - start
  require do_closers_line_up(roles, starts, start, end)
  decreases count

  claim if simple_stack(roles[start..end], count) is some(stack) {
    indentation_groups(roles, starts, start + count)
        == indentation_groups(roles, starts, start) + stack.map(open => start + open)
      and every at in start..start + count {
        is_paired_within(links, roles, start, end, at) or stack.has(at - start)
      }
  }

  if count > 0 {
    indentation_stretch_so_far(links, roles, starts, start, end, count - 1)
  }
}
