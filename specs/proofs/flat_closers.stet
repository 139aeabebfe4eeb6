// Why a closer of a flat kind is never wasted while the tree has an open group of its kind.

part of flat_rules

pub proof fn flat_rule_wastes_no_closer<Kind: Key>(
  links: [Link],
  roles: [Role<Kind>],
  flat_kinds: [Kind],
  is_flat: [Bool],
) {
  require is_flat == flat_brackets(roles, flat_kinds)
  require links.size == roles.size, is_well_nested(links, links.size), suits_roles(links, roles)
  require closes_by_flat_rule(links, roles, is_flat), ends_by_flat_rule(links, roles, is_flat)

  claim wastes_no_flat_closer(links, roles, flat_kinds)

  prove every at in 0..roles.size {
    every open in 0..at {
      if is_flat[at] and fits(roles[open], roles[at]) and is_open_after(links[open], at) {
        links[at] is :closer(_)
      }
    }
  }
}
