// Nesting by README.md's recovery table alone. The other two ways of nesting fall back on its
// `add_closer`.

part of nesting

pub fn link(input: Numbered) -> List<Link> {
  claim result.size == input.roles.size and is_well_nested(result, result.size)
  claim suits_roles(result, input.roles) and follows_table(result, input.roles)
  claim is_never_cut_early(result, result.size)
  claim result.any(link => is_fault(link)) == not is_balanced(input.roles)
  claim if is_balanced(input.roles) {
    every at, link in result {
      if link is :closer(open) { is_simple_pair(input.roles, open, at) }
    }
  }

  var supply = Supply(input)
  var builder = Builder { roles: input.roles, open_counts: List.filled(input.kind_count, 0) }
  for at, role in input.roles {
    invariant builder.roles == input.roles and builder.links.size == at
    invariant builder.follows_simple_stack()
    invariant is_never_cut_early(builder.links, input.roles.size)
    invariant builder.follows_recovery() and supply.is_at(input.roles, at)

    match role {
      :ordinary => builder.links.push(:ordinary)
      :opens(kind) => {
        supply.pass(at, kind)
        builder.open_group(kind)
      }
      :closes(kind) => {
        supply.pass(at, kind)
        builder.add_closer(kind, supply)
      }
    }
  }

  builder.links
}

// This is the recovery table. A closer that doesn't fit the innermost group may cut it short only
// if no later closer could do the job instead. It's inline so that its other callers don't slow
// `link` down.
inline fn Builder.add_closer(edit self, kind: Size, supply: Supply) {
  proved require @roles.get(@links.size) == :closes(kind) and kind < @open_counts.size
  proved require supply.is_at(@roles, @links.size + 1)

  spec at = old @links.size
  spec before = (old self).openers()

  claim @roles == old @roles and @links.size == at + 1 and keeps_closers(old @links, @links)
  claim @open_counts.size == old @open_counts.size
  claim @stack.size <= old @stack.size and @stack == (old @stack)[..@stack.size]
  claim @openers() == after_closer(@roles, before, at)
    and is_table_link(@roles, before, at, @links[at])
  claim ends_only_here(old @links, @links, @roles.size)
  claim @repairs() >= (old self).repairs()
  claim if (old self).follows_simple_stack() { @follows_simple_stack() }
  claim if is_never_cut_early(old @links, @roles.size) { is_never_cut_early(@links, @roles.size) }

  innermost = @stack.last() else return @links.push(:stray)
  prove before.last() == innermost.at
  if innermost.kind == kind {
    @end_group(:closed)
  } else if @is_short_of_closers(kind, supply) {
    proof table_unwinds_to_nearest(@roles, before, at, @groups_kept(:to_nearest(kind)) - 1)
    @unwind(:to_nearest(kind))
    prove @openers() == unwound(@roles, before, at)
    @end_group(:closed)
  } else if @is_short_of_closers(innermost.kind, supply) {
    // One closer too many has met one too few, so this one was probably mistyped.
    @end_group(:mismatched)
  } else {
    @links.push(:stray)
  }
}

// Whether more groups of a kind are open than the rest of the input can close.
fn Builder.is_short_of_closers(self, kind: Size, supply: Supply) -> Bool {
  proved require kind < @open_counts.size and supply.is_at(@roles, @links.size + 1)

  // The supply is only known to have the kinds that are in the input.
  proved require any role in @roles { role == :opens(kind) or role == :closes(kind) }

  claim result
    == (open_count(@roles, @openers(), kind) > spare_closers(@roles, kind, @links.size + 1))

  proof counts_agree(@roles, @stack, kind)
  @open_counts[kind] > supply.closers_left(kind)
}

// Whether it has done just what the recovery table says.
spec fn Builder.follows_recovery(self) -> Bool {
  @openers() == open_groups(@roles, @links.size) and follows_table(@links, @roles)
}
