// Why the tree is `nest`'s if no opener is of a flat kind.

part of flat_rules

pub proof fn no_flat_kinds_leave_the_table<Kind: Key>(
  links: [Link],
  roles: [Role<Kind>],
  flat_kinds: [Kind],
  is_flat: [Bool],
) {
  require is_flat == flat_brackets(roles, flat_kinds)
  require not has_flat_opener(roles, is_flat), closes_by_flat_rule(links, roles, is_flat)

  claim follows_table(links, roles)

  // A closer of a flat kind has no group to close.
  prove every at in 0..roles.size {
    flat_partner(roles, is_flat, flat_groups(roles, is_flat, at), at) is none
  }

  prove every count in 0..=roles.size {
    flat_groups(roles, is_flat, count) == open_groups(roles, count)
  }
}
