// The shape of a tree, which is one link for each token.
//
// Nothing in it is recursive, so building, copying, comparing or dropping a tree takes no call
// stack, however deep the tree is.

import ./roles { Role, fits }

// How a group came to its end.
pub type Ending = closed | unclosed | mismatched

pub type Link =
  | ordinary
  | opener(Ending, Size)  // This has the position just after the group's last token.
  | closer(Size)          // This has the position of the group's opener.
  | misfit(Size)          // A leaf that's a closer of the wrong kind for this opener.
  | stray                 // Any other leaf that's a closer.

// Whether the links are a well-nested tree of `total` tokens, or the start of one.
pub spec fn is_well_nested(links: [Link], total: Int) -> Bool {
  links.size <= total
    and (every at in 0..links.size { is_linked_back(links, total, at) })
    and every inner in 0..links.size {
      every outer in 0..inner { is_inside_or_after(links[outer], inner, links[inner]) }
    }
}

// The two ends of a group point at each other.
spec fn is_linked_back(links: [Link], total: Int, at: Int) -> Bool {
  match links[at] {
    :opener(:unclosed, end) => at < end <= total
    :opener(:closed, end) =>
      at + 1 < end <= links.size and links[end - 1] is :closer(open) and open == at
    :opener(:mismatched, end) =>
      at + 1 < end <= links.size and links[end - 1] is :misfit(open) and open == at
    :closer(open) => open < at and links[open] is :opener(:closed, end) and end == at + 1
    :misfit(open) => open < at and links[open] is :opener(:mismatched, end) and end == at + 1
    :ordinary | :stray => true
  }
}

// A group that starts inside another one ends there too, before the other's closer or misfit.
spec fn is_inside_or_after(outer: Link, at: Int, inner: Link) -> Bool {
  if outer is :opener(ending, outer_end) and inner is :opener(_, end) and at < outer_end {
    if ending == :unclosed { end <= outer_end } else { end < outer_end }
  } else {
    true
  }
}

// Whether each link suits its token's role.
pub spec fn suits_roles<Kind: Key>(links: [Link], roles: [Role<Kind>]) -> Bool {
  links.size <= roles.size and every at, link in links {
    match link {
      :ordinary => roles[at] is :ordinary
      :opener(_, _) => roles[at] is :opens(_)
      :closer(open) => open < at and fits(roles[open], roles[at])
      :misfit(open) => open < at and roles[at] is :closes(_) and not fits(roles[open], roles[at])
      :stray => roles[at] is :closes(_)
    }
  }
}

// Whether each unclosed group runs as far as it can: to the end of the input, or up to the closer
// of a group around it.
pub spec fn is_never_cut_early(links: [Link], total: Int) -> Bool {
  every at, link in links {
    if link is :opener(:unclosed, end) {
      end == total or (links.get(end) is some(:closer(outer)) and outer < at)
    }
  }
}

// Whether the link gets a diagnostic.
pub spec fn is_fault(link: Link) -> Bool { link is :stray | :opener(:unclosed | :mismatched, _) }

// Whether two trees differ only in where their unclosed groups end.
pub spec fn has_same_pairs(before: [Link], after: [Link]) -> Bool {
  before.size == after.size and every at in 0..after.size {
    after[at] == before[at]
      or (before[at] is :opener(:unclosed, _) and after[at] is :opener(:unclosed, _))
  }
}
