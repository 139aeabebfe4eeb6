// Nesting with flat kinds, which are those that don't nest in themselves.

part of nesting

// Returns, for each token, whether it's a bracket of a flat kind. It's inline because the lookups
// are slower otherwise.
pub inline fn find_flat_brackets<Kind: Key + Copy>(
  roles: [Role<Kind>],
  flat_kinds: [Kind],
) -> List<Bool> {
  claim result == flat_brackets(roles, flat_kinds)

  flat = Set.of(flat_kinds)
  roles.map(role => role is :opens(kind) | :closes(kind) and flat.has(kind))
}

// Pairs the brackets as `link` does, but an opener of a flat kind ends the open group of its kind,
// and such a closer closes the nearest one. It's a loop of its own so that `link` doesn't pay for
// that.
pub fn link_with_flat_kinds(input: Numbered, is_flat: [Bool]) -> List<Link> {
  proved require is_flat.size == input.roles.size

  claim result.size == input.roles.size and is_well_nested(result, result.size)
  claim suits_roles(result, input.roles) and closes_by_flat_rule(result, input.roles, is_flat)
  claim ends_by_flat_rule(result, input.roles, is_flat)
  claim has_flat_opener(input.roles, is_flat) or is_never_cut_early(result, result.size)
  claim result.any(link => is_fault(link)) or is_balanced(input.roles)

  intact_flags = find_intact_groups(input.roles)
  var supply = Supply(input)
  var builder = Builder { roles: input.roles, open_counts: List.filled(input.kind_count, 0) }
  for at, role in input.roles {
    invariant builder.roles == input.roles and builder.links.size == at
    invariant builder.open_counts.size == input.kind_count and supply.is_at(input.roles, at)
    invariant builder.follows_simple_stack() or builder.repairs() > 0
    invariant builder.openers() == flat_groups(input.roles, is_flat, at)
    invariant closes_by_flat_rule(builder.links, input.roles, is_flat)
    invariant ends_by_flat_rule(builder.links, input.roles, is_flat)
    invariant has_settled_ends(builder.links, input.roles.size)
    invariant has_flat_opener(input.roles, is_flat)
      or is_never_cut_early(builder.links, input.roles.size)

    spec before = builder
    match role {
      :ordinary => builder.links.push(:ordinary)
      :opens(kind) => {
        supply.pass(at, kind)

        // The groups inside an intact one are intact too, so only the innermost has to be asked.
        if is_flat[at]
            and builder.stack.last() is some(innermost)
            and not intact_flags[innermost.at] {
          builder.end_groups_of(kind)
        }

        prove builder.openers() == around_opener(input.roles, is_flat, before.openers(), at)
        builder.open_group(kind)
      }
      :closes(kind) => {
        supply.pass(at, kind)
        proof if is_flat[at] { partners_agree(builder, kind, is_flat) }
        if is_flat[at] and builder.nearest_of(kind) is some(depth) {
          builder.close_group_at(depth)
        } else {
          builder.add_closer(kind, supply)
        }
      }
    }

    proof ends_stay_right(before.links, builder, is_flat)
  }

  builder.links
}

// Leaves any open group of a kind unclosed, along with the groups inside it.
fn Builder.end_groups_of(edit self, kind: Size) {
  proved require @roles.get(@links.size) == :opens(kind) and kind < @open_counts.size

  spec depth = (old @stack).find_where(open => open.kind == kind) else old @stack.size

  claim @roles == old @roles and @links.size == old @links.size
  claim @open_counts.size == old @open_counts.size and @stack == (old @stack)[..depth]
  claim ends_only_here(old @links, @links, @roles.size)
  claim @repairs() == (old self).repairs() + old @stack.size - @stack.size
  claim @stack.size < old @stack.size or @links == old @links

  @unwind(:past_every(kind))
}

// Returns the depth of the nearest open group of a kind. It searches only the groups that closing
// that one will end, so all of these searches together take linear time.
fn Builder.nearest_of(self, kind: Size) -> Size? {
  proved require kind < @open_counts.size

  claim result == @stack.find_last_where(open => open.kind == kind)

  if @open_counts[kind] == 0 { return none }
  @stack.find_last_where(open => open.kind == kind)
}

// Whether each unclosed group may still grow, or was ended by a token that has its link.
spec fn has_settled_ends(links: [Link], total: Int) -> Bool {
  every link in links {
    if link is :opener(:unclosed, end) { end == total or end < links.size }
  }
}
