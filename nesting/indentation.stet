// Nesting by indentation. This pairs the brackets, and then dedents.stet ends the unclosed groups.

part of nesting

// Pairs the brackets as `link` does, apart from the closers that start a line. It's a loop of its
// own so that nesting without indentation doesn't pay for the margins.
pub fn link_by_indentation(input: Numbered, starts: [Indentation?]) -> List<Link> {
  proved require starts.size == input.roles.size

  claim result.size == input.roles.size and is_well_nested(result, result.size)
  claim suits_roles(result, input.roles) and follows_indentation(result, input.roles, starts)
  claim is_never_cut_early(result, result.size)
  claim result.any(link => is_fault(link)) == not is_balanced(input.roles)
  claim if is_balanced(input.roles) {
    every at, link in result {
      if link is :closer(open) { is_simple_pair(input.roles, open, at) }
    }
  }

  sheltered_flags = find_sheltered_closers(input.roles)
  var supply = Supply(input), margins = Margins(input.kind_count), indentation: Indentation = 0
  var builder = Builder { roles: input.roles, open_counts: List.filled(input.kind_count, 0) }
  for at, role in input.roles {
    invariant builder.roles == input.roles and builder.links.size == at
    invariant builder.open_counts.size == input.kind_count
    invariant builder.follows_simple_stack_if_balanced()
    invariant is_never_cut_early(builder.links, input.roles.size)
    invariant supply.is_at(input.roles, at)
    invariant indentation == indentation_at(starts, at - 1) and builder.has_margins(margins, starts)
    invariant builder.openers() == indentation_groups(input.roles, starts, at)
    invariant follows_indentation(builder.links, input.roles, starts)

    indentation = starts[at] else indentation
    match role {
      :ordinary => builder.links.push(:ordinary)
      :opens(kind) => {
        supply.pass(at, kind)
        builder.open_group(kind)
        margins.push(Margin { kind, indentation })
      }
      :closes(kind) => {
        supply.pass(at, kind)
        if starts[at] is none {
          builder.add_closer(kind, supply)
        } else {
          builder.add_leading_closer(
            Margin { kind, indentation },
            sheltered_flags[at],
            supply,
            margins,
            proof_only(starts),
          )
        }

        margins.truncate(builder.stack.size)
      }
    }
  }

  builder.links
}

// For a closer that starts a line, two rules come before the recovery table.
fn Builder.add_leading_closer(
  edit self,
  closer: Margin,
  has_shelter: Bool,
  supply: Supply,
  margins: Margins,
  starts: ProofOnly<[Indentation?]>,
) {
  proved require @roles.get(@links.size) == :closes(closer.kind) and closer.kind < @open_counts.size
  proved require starts.size == @roles.size and starts[@links.size] == closer.indentation
  proved require supply.is_at(@roles, @links.size + 1) and @has_margins(margins, starts)
  proved require has_shelter == is_sheltered(@roles, @links.size)

  spec at = old @links.size
  spec before = (old self).openers()

  claim @roles == old @roles and @links.size == at + 1 and keeps_closers(old @links, @links)
  claim @open_counts.size == old @open_counts.size
  claim @stack.size <= old @stack.size and @stack == (old @stack)[..@stack.size]
  claim @openers() == after_indentation_closer(@roles, starts, before, at)
  claim is_indentation_link(@roles, starts, before, at, @links[at])
  claim if (old self).follows_simple_stack_if_balanced() { @follows_simple_stack_if_balanced() }
  claim if is_never_cut_early(old @links, @roles.size) { is_never_cut_early(@links, @roles.size) }

  proof if is_balanced(@roles)
      and @follows_simple_stack()
      and simple_stack(@roles, at) is not none {
    indentation_spares_balanced_input(@roles, starts, before, at)
  }

  proof margins_agree(self, closer, supply, margins, starts)
  if lined_up_depth(closer, supply, margins) is some(depth) {
    @close_group_at(depth)
  } else if is_deeper_than_its_group(closer, margins)
      and not has_shelter
      and not @is_short_of_closers(closer.kind, supply) {
    @links.push(:stray)
  } else {
    @add_closer(closer.kind, supply)
  }
}

// Returns the depth of the outer group that a closer lines up with, if it may close that group.
fn lined_up_depth(closer: Margin, supply: Supply, margins: Margins) -> Size? {
  proved require closer.kind < margins.kind_count() and closer.kind < supply.kind_count()

  nearest = try margins.nearest_of(closer.kind)
  if margins.groups[nearest].margin.indentation <= closer.indentation { return none }
  depth = try margins.nearest_at(closer)

  // Each later closer must still have a group to close. This is what keeps balanced input right,
  // however it's indented.
  if margins.groups[depth].rank >= supply.closers_left(closer.kind) { depth } else { none }
}

// Whether the innermost group is of a closer's kind, but is indented less. The closer is only too
// deep if it also has no shelter, and its kind isn't short.
fn is_deeper_than_its_group(closer: Margin, margins: Margins) -> Bool {
  margins.groups.last() is some(innermost)
    and innermost.margin.kind == closer.kind
    and innermost.margin.indentation < closer.indentation
}

// Indentation may call for a repair before a simple stack would give up, but never in balanced
// input.
spec fn Builder.follows_simple_stack_if_balanced(self) -> Bool {
  @follows_simple_stack() or (@repairs() > 0 and not is_balanced(@roles))
}

// Whether the margins are those of the open groups.
spec fn Builder.has_margins(self, margins: Margins, starts: [Indentation?]) -> Bool {
  margins.kind_count() == @open_counts.size
    and margins.groups.size == @stack.size
    and every depth, open in @stack {
      margins.groups[depth].margin.kind == open.kind
        and margins.groups[depth].margin.indentation == indentation_at(starts, open.at)
    }
}
