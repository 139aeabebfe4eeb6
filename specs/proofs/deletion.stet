// Why what's left of tidy source still shows its pairing.

part of tidy

pub proof fn deletion_keeps_partners(
  source_links: [Link],
  source_roles: [Role<Int>],
  source_starts: [Indentation?],
  kept: [Int],
  links: [Link],
  roles: [Role<Int>],
  starts: [Indentation?],
) {
  require is_well_nested(source_links, source_links.size), suits_roles(source_links, source_roles)
  require is_tidy(source_links, source_starts),
    is_deletion(source_roles, source_starts, kept, roles, starts)
  require links.size == roles.size, is_well_nested(links, links.size)
  require suits_roles(links, roles), follows_indentation(links, roles, starts)

  claim keeps_partners(source_links, kept, links)

  partners = kept.map(from => kept_partner(source_links, kept, from))
  deletion_is_shown(source_links, source_roles, source_starts, kept, roles, starts, partners)
  indentation_finds_partners(links, roles, starts, partners, roles.size)
}

// Where a source token's partner is now, if it was kept.
spec fn kept_partner(source_links: [Link], kept: [Int], from: Int) -> Int? {
  match try source_links.get(from) {
    :opener(_, end) => kept.find(end - 1)
    :closer(open) => kept.find(open)
    :ordinary | :misfit(_) | :stray => none
  }
}

proof fn deletion_is_shown(
  source_links: [Link],
  source_roles: [Role<Int>],
  source_starts: [Indentation?],
  kept: [Int],
  roles: [Role<Int>],
  starts: [Indentation?],
  partners: [Int?],
) {
  require is_well_nested(source_links, source_links.size), suits_roles(source_links, source_roles)
  require is_tidy(source_links, source_starts),
    is_deletion(source_roles, source_starts, kept, roles, starts)
  require partners == kept.map(from => kept_partner(source_links, kept, from))

  claim is_shown(roles, starts, partners)

  // A deletion changes no token's indentation.
  prove every at, from in kept {
    indentation_at(starts, at) == indentation_at(source_starts, from)
  }

  // An opener still has its closer, unless that started a line.
  prove every at, from in kept {
    if roles[at] is :opens(_) {
      source_links[from] is :opener(:closed, end)
        and if partners[at] is some(close) {
          at < close < kept.size
            and kept[close] == end - 1
            and partners[close] == at
            and fits(roles[at], roles[close])
        } else {
          source_starts[end - 1] is not none
        }
    }
  }
}
