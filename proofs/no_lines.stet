// Why the tree is `nest`'s if no token starts a line.

part of indent_rules

pub proof fn no_lines_leave_the_table<Kind: Key>(
  links: [Link],
  roles: [Role<Kind>],
  starts: [Indentation?],
) {
  require every start in starts { start is none }
  require follows_indentation(links, roles, starts), is_cut_only_at_dedents(links, starts)

  claim follows_table(links, roles) and is_never_cut_early(links, links.size)

  prove every count in 0..=roles.size {
    guided_groups(roles, starts, count) == open_groups(roles, count)
  }
}

// The table leaves no choice, so two trees that follow it are the same.
pub proof fn table_decides_the_tree<Kind: Key>(a: [Link], b: [Link], roles: [Role<Kind>]) {
  require a.size == roles.size, b.size == roles.size
  require is_well_nested(a, a.size),
    suits_roles(a, roles),
    follows_table(a, roles),
    is_never_cut_early(a, a.size)
  require is_well_nested(b, b.size),
    suits_roles(b, roles),
    follows_table(b, roles),
    is_never_cut_early(b, b.size)

  claim a == b
}
