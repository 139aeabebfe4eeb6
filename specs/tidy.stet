// What tidy source is, and what deleting closers from it means. None of this is compiled.

part proofs/partners, proofs/deletion

import ../lines { Indentation, indentation_at }
import ../roles { Role, fits }
import ../shape { Link, is_fault, is_well_nested, suits_roles }
import ./indentation_rules {
  after_indentation_closer, follows_indentation, indentation_groups, is_indentation_link, lined_up,
  lines_up,
}
import ./recovery_rules { open_count, spare_closers, unwound }

// Whether a tree has no faults, and every group that spans lines has a closer that starts a line,
// indented as the group is, with each line between indented more.
pub spec fn is_tidy(links: [Link], starts: [Indentation?]) -> Bool {
  links.size == starts.size
    and (every link in links { not is_fault(link) })
    and every close, link in links {
      if link is :closer(open) and any at in open + 1..=close { starts[at] is not none } {
        starts[close] is some(indentation)
          and indentation == indentation_at(starts, open)
          and every at in open + 1..close {
            if starts[at] is some(between) { between > indentation }
          }
      }
    }
}

// Whether `roles` and `starts` are what's left of a source once some of its line-starting closers
// are deleted. `kept` has each remaining token's position in the source.
pub spec fn is_deletion(
  source_roles: [Role<Int>],
  source_starts: [Indentation?],
  kept: [Int],
  roles: [Role<Int>],
  starts: [Indentation?],
) -> Bool {
  source_starts.size == source_roles.size
    and roles.size == kept.size
    and starts.size == kept.size
    and (every from in kept { 0 <= from < source_roles.size })
    and (every j in 0..kept.size {
      every i in 0..j { kept[i] < kept[j] }
    })
    and (every from, role in source_roles {
      kept.has(from) or (role is :closes(_) and source_starts[from] is not none)
    })
    and every at, from in kept {
      // What's left of a deleted closer's line keeps its indentation.
      inherited = if from == 0 or kept.has(from - 1) { none } else { source_starts[from - 1] }
      roles[at] == source_roles[from] and starts[at] == (source_starts[from] else inherited)
    }
}

// Whether every bracket has the partner that it had in the source, apart from the openers whose
// closers were deleted, which are unclosed.
pub spec fn keeps_partners(source_links: [Link], kept: [Int], links: [Link]) -> Bool {
  links.size == kept.size and every at, from in kept {
    match links[at] {
      :ordinary => source_links.get(from) is some(:ordinary)
      :closer(open) =>
        source_links.get(from) is some(:closer(partner)) and kept.get(open) == partner
      :opener(:closed, end) => source_links.get(from) is some(:opener(_, source_end))
        and kept.get(end - 1) == source_end - 1
      :opener(:unclosed, _) =>
        source_links.get(from) is some(:opener(_, source_end)) and not kept.has(source_end - 1)
      :opener(:mismatched, _) | :misfit(_) | :stray => false
    }
  }
}

// These definitions can be met: this deletes the first closer of `0: { / 2: { / 2: } a / 0: }`.
pub proof fn deletion_example(roles: [Role<Int>], starts: [Indentation?], links: [Link]) {
  require roles == [:opens(0), :opens(0), :closes(0), :ordinary, :closes(0)]
  require starts == [0, 2, 2, none, 0]
  require links == [:opener(:closed, 5), :opener(:closed, 3), :closer(1), :ordinary, :closer(0)]

  claim is_tidy(links, starts)
  claim is_deletion(
    roles,
    starts,
    [0, 1, 3, 4],
    [:opens(0), :opens(0), :ordinary, :closes(0)],
    [0, 2, 2, 0],
  )
}
