// Why two trees that follow the table are the same: it leaves no choice.

part of recovery_rules

pub proof fn table_decides_the_tree<Kind: Key>(a: [Link], b: [Link], roles: [Role<Kind>]) {
  require a.size == roles.size, b.size == roles.size
  require is_well_nested(a, a.size),
    suits_roles(a, roles),
    follows_table(a, roles),
    is_never_cut_early(a, a.size)
  require is_well_nested(b, b.size),
    suits_roles(b, roles),
    follows_table(b, roles),
    is_never_cut_early(b, b.size)

  claim a == b
}
