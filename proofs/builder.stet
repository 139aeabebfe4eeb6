// Why the builder's stack, counts and indexes give the answers that README.md's rules ask for.

part of nesting

proof fn counts_agree(roles: [Role<Size>], stack: [Open], kind: Size) {
  require every open in stack { open.at < roles.size and roles[open.at] == :opens(open.kind) }

  claim open_count(roles, stack.map(open => open.at), kind)
    == stack.count(open => open.kind == kind)
}

// The table unwinds the stack as far as the nearest group that a closer fits.
proof fn table_unwinds_to_nearest(roles: [Role<Size>], stack: [Int], at: Int, depth: Int) {
  require 0 <= at < roles.size, every open in stack { 0 <= open < roles.size }
  require 0 <= depth < stack.size, fits(roles[stack[depth]], roles[at])
  require every inner in depth + 1..stack.size { not fits(roles[stack[inner]], roles[at]) }
  decreases stack.size

  claim unwound(roles, stack, at) == stack[..depth + 1]

  if depth + 1 < stack.size { table_unwinds_to_nearest(roles, popped(stack), at, depth) }
}

// The indexes give the answers that README.md's first rule asks for.
proof fn margins_agree(
  builder: Builder,
  closer: Margin,
  supply: Supply,
  margins: Margins,
  starts: [Indentation?],
) {
  require builder.roles.get(builder.links.size) == :closes(closer.kind)
    and closer.kind < builder.open_counts.size
  require starts.size == builder.roles.size and starts[builder.links.size] == closer.indentation
  require supply.is_at(builder.roles, builder.links.size + 1)
    and builder.has_margins(margins, starts)

  claim lined_up_depth(closer, supply, margins)
    == lined_up(builder.roles, starts, builder.openers(), builder.links.size)

  roles = builder.roles
  stack = builder.openers()
  at = builder.links.size
  prove every depth, open in stack {
    fits(roles[open], roles[at]) == (margins.groups[depth].margin.kind == closer.kind)
  }

  prove every depth in 0..=stack.size {
    open_count(roles, stack[..depth], closer.kind)
      == margins.groups[..depth].count(outer => outer.margin.kind == closer.kind)
  }
}

// The nearest group of a flat closer's kind is the one that README.md's rule asks for.
proof fn partners_agree(builder: Builder, kind: Size, is_flat: [Bool]) {
  require builder.roles.get(builder.links.size) == :closes(kind),
    is_flat.get(builder.links.size) == true

  claim builder.stack.find_last_where(open => open.kind == kind)
    == flat_partner(builder.roles, is_flat, builder.openers(), builder.links.size)
}

// The groups that a token took off the stack end at that token, and no others do.
proof fn ends_stay_right(before: [Link], builder: Builder, is_flat: [Bool]) {
  require builder.links.size == before.size + 1, is_well_nested(before, builder.roles.size)
  require ends_by_flat_rule(before, builder.roles, is_flat)
  require has_settled_ends(before, builder.roles.size)
  require ends_only_here(before, builder.links, builder.roles.size)
  require builder.openers() == flat_groups(builder.roles, is_flat, builder.links.size)

  claim ends_by_flat_rule(builder.links, builder.roles, is_flat)
}
