// Why a group of a flat kind that has no closer has no child of its own kind.

part of flat_rules

pub proof fn flat_rule_makes_siblings<Kind: Key>(
  links: [Link],
  roles: [Role<Kind>],
  flat_kinds: [Kind],
  is_flat: [Bool],
) {
  require is_flat == flat_brackets(roles, flat_kinds)
  require keeps_balanced_stretches(links, roles), ends_by_flat_rule(links, roles, is_flat)
  require is_well_nested(links, links.size)

  claim adopts_no_sibling(links, roles, flat_kinds)

  prove every inner in 0..roles.size {
    every outer in 0..inner {
      if is_flat[inner]
          and roles[inner] is :opens(_)
          and is_same_kind(roles[outer], roles[inner])
          and links[outer] is :opener(:unclosed | :mismatched, end)
          and inner < end {
        any between in outer + 1..inner {
          links[between] is :opener(_, its_end) and inner < its_end
        }
      }
    }
  } by {
    intact_group_is_between(links, roles, is_flat, outer, inner)
  }
}

// The opener left the outer group open, so the innermost group is intact. That one is closed, so it
// isn't the outer group.
proof fn intact_group_is_between<Kind: Key>(
  links: [Link],
  roles: [Role<Kind>],
  is_flat: [Bool],
  outer: Int,
  inner: Int,
) {
  require keeps_balanced_stretches(links, roles), ends_by_flat_rule(links, roles, is_flat)
  require is_well_nested(links, links.size)
  require 0 <= outer < inner < roles.size, is_flat.get(inner) == true
  require roles[inner] is :opens(_), is_same_kind(roles[outer], roles[inner])
  require links[outer] is :opener(:unclosed | :mismatched, end) and inner < end

  claim any between in outer + 1..inner {
    links[between] is :opener(_, its_end) and inner < its_end
  }

  stack = flat_groups(roles, is_flat, inner)
  if stack.last() is some(innermost) { prove is_open_after(links[innermost], inner) }
}
