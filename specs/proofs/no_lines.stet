// Why the tree is `nest`'s if no token starts a line.

part of indentation_rules

pub proof fn no_lines_leave_the_table<Kind: Key>(
  links: [Link],
  roles: [Role<Kind>],
  starts: [Indentation?],
) {
  require every start in starts { start is none }
  require follows_indentation(links, roles, starts), is_cut_only_at_dedents(links, starts)

  claim follows_table(links, roles) and is_never_cut_early(links, links.size)

  prove every count in 0..=roles.size {
    indentation_groups(roles, starts, count) == open_groups(roles, count)
  }
}
