// Why the tree is `nest`'s if no opener is of a flat kind.

part of flat_rules

pub proof fn no_flat_kinds_leave_the_table<Kind: Key>(
  links: [Link],
  roles: [Role<Kind>],
  is_flat: [Bool],
) {
  require not is_flat.has(true), closes_by_flat_rule(links, roles, is_flat)

  claim follows_table(links, roles)

  prove every count in 0..=roles.size {
    flat_groups(roles, is_flat, count) == open_groups(roles, count)
  }
}
