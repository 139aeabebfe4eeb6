// Works out the shape of the tree from the tokens' roles.

import ./balance { is_balanced, is_simple_pair, simple_stack }
import ./flat_rules {
  around_opener, closes_by_flat_rule, ends_by_flat_rule, flat_groups, flat_partner, has_flat_opener,
}
import ./indent_rules {
  after_guided_closer, follows_indentation, guided_groups, is_guided_link, lined_up,
  rules_spare_balanced_input,
}
import ./intact { find_intact_groups, find_sheltered_closers }
import ./lines { Indentation, indentation_at }
import ./margins { Margin, Margins }
import ./recovery {
  after_closer, follows_table, is_table_link, open_count, open_groups, popped, spare_closers,
  unwound,
}
import ./roles { Numbered, Role, fits, is_same_kind }
import ./shape { Ending, Link, is_fault, is_never_cut_early, is_well_nested, suits_roles }
import ./supply { Supply }

// A group that hasn't ended yet.
data Open { at: Size, kind: Size }

type Builder {
  roles: [Role<Size>],      // The whole input.
  links: List<Link> = [],   // One for each token so far.
  stack: List<Open> = [],   // The innermost group is last.
  open_counts: List<Size>,  // How many groups of each kind are on the stack.
}
  claim is_well_nested(@links, @roles.size) and suits_roles(@links, @roles)
  // The stack has the groups that may still grow, in order.
  claim every open in @stack {
    open.at < @links.size and @links[open.at] is :opener(:unclosed, end) and end == @roles.size
  }
  claim every j in 0..@stack.size {
    every i in 0..j { @stack[i].at < @stack[j].at }
  }
  claim every at, link in @links {
    if link is :opener(ending, end)
        and (end > @links.size or (ending == :unclosed and end == @roles.size)) {
      any open in @stack { open.at == at }
    }
  }
  claim every open in @stack {
    open.kind < @open_counts.size and @roles[open.at] == :opens(open.kind)
  }
  claim every kind, count in @open_counts { count == @stack.count(open => open.kind == kind) }
  claim @repairs() >= 0

// The number of faults so far, apart from groups that may yet be closed.
spec fn Builder.repairs(self) -> Int { @links.count(link => is_fault(link)) - @stack.size }

// Whether it has done just what a simple stack would, or else has made a repair where that gave up.
spec fn Builder.follows_simple_stack(self) -> Bool {
  stack = simple_stack(@roles, @links.size) else return @repairs() > 0
  @repairs() == 0
    and stack.size == @stack.size
    and (every i, open in @stack { stack[i] == open.at })
    and every at, link in @links {
      if link is :closer(open) { is_simple_pair(@roles, open, at) }
    }
}

spec fn Builder.openers(self) -> [Int] { @stack.map(open => open.at) }

// Whether it has done just what the recovery table says.
spec fn Builder.follows_recovery(self) -> Bool {
  @openers() == open_groups(@roles, @links.size) and follows_table(@links, @roles)
}

// Indentation may call for a repair before a simple stack would give up, but never in balanced
// input.
spec fn Builder.follows_simple_stack_if_balanced(self) -> Bool {
  @follows_simple_stack() or (@repairs() > 0 and not is_balanced(@roles))
}

// Whether the margins are those of the open groups.
spec fn Builder.has_margins(self, margins: Margins, starts: [Indentation?]) -> Bool {
  margins.kind_count() == @open_counts.size
    and margins.groups.size == @stack.size
    and every depth, open in @stack {
      margins.groups[depth].margin.kind == open.kind
        and margins.groups[depth].margin.indentation == indentation_at(starts, open.at)
    }
}

// Whether the links have only grown, apart from the openers'.
spec fn keeps_closers(before: [Link], after: [Link]) -> Bool {
  before.size <= after.size
    and every at, link in before { after[at] == link or after[at] is :opener(_, _) }
}

// Whether the only groups to have changed are ones that were open, and that the next token ended.
spec fn ends_only_here(before: [Link], after: [Link], total: Int) -> Bool {
  before.size <= after.size and every at, link in before {
    after[at] == link
      or (link is :opener(:unclosed, old_end)
        and old_end == total
        and after[at] is :opener(ending, end)
        and end == before.size + if ending == :unclosed { 0 } else { 1 })
  }
}

// Whether each unclosed group may still grow, or was ended by a token that has its link.
spec fn has_settled_ends(links: [Link], total: Int) -> Bool {
  every link in links {
    if link is :opener(:unclosed, end) { end == total or end < links.size }
  }
}

pub fn link(input: Numbered) -> List<Link> {
  claim result.size == input.roles.size and is_well_nested(result, result.size)
  claim suits_roles(result, input.roles) and follows_table(result, input.roles)
  claim is_never_cut_early(result, result.size)
  claim result.any(link => is_fault(link)) == not is_balanced(input.roles)
  claim if is_balanced(input.roles) {
    every at, link in result {
      if link is :closer(open) { is_simple_pair(input.roles, open, at) }
    }
  }

  var supply = Supply(input)
  var builder = Builder { roles: input.roles, open_counts: List.filled(input.kind_count, 0) }
  for at, role in input.roles {
    invariant builder.roles == input.roles and builder.links.size == at
    invariant builder.follows_simple_stack()
    invariant is_never_cut_early(builder.links, input.roles.size)
    invariant builder.follows_recovery() and supply.is_at(input.roles, at)

    match role {
      :ordinary => builder.links.push(:ordinary)
      :opens(kind) => {
        supply.pass(at, kind)
        builder.open_group(kind)
      }
      :closes(kind) => {
        supply.pass(at, kind)
        builder.add_closer(kind, supply)
      }
    }
  }

  builder.links
}

// Pairs the brackets as `link` does, apart from the closers that start a line. It's a loop of its
// own so that nesting without indentation doesn't pay for the margins.
pub fn link_by_indentation(input: Numbered, starts: [Indentation?]) -> List<Link> {
  proved require starts.size == input.roles.size

  claim result.size == input.roles.size and is_well_nested(result, result.size)
  claim suits_roles(result, input.roles) and follows_indentation(result, input.roles, starts)
  claim is_never_cut_early(result, result.size)
  claim result.any(link => is_fault(link)) == not is_balanced(input.roles)
  claim if is_balanced(input.roles) {
    every at, link in result {
      if link is :closer(open) { is_simple_pair(input.roles, open, at) }
    }
  }

  is_sheltered = find_sheltered_closers(input.roles)
  var supply = Supply(input), margins = Margins(input.kind_count), indentation: Indentation = 0
  var builder = Builder { roles: input.roles, open_counts: List.filled(input.kind_count, 0) }
  for at, role in input.roles {
    invariant builder.roles == input.roles and builder.links.size == at
    invariant builder.open_counts.size == input.kind_count
    invariant builder.follows_simple_stack_if_balanced()
    invariant is_never_cut_early(builder.links, input.roles.size)
    invariant supply.is_at(input.roles, at)
    invariant indentation == indentation_at(starts, at - 1) and builder.has_margins(margins, starts)
    invariant builder.openers() == guided_groups(input.roles, starts, at)
    invariant follows_indentation(builder.links, input.roles, starts)

    indentation = starts[at] else indentation
    match role {
      :ordinary => builder.links.push(:ordinary)
      :opens(kind) => {
        supply.pass(at, kind)
        builder.open_group(kind)
        margins.push(Margin { kind, indentation })
      }
      :closes(kind) => {
        supply.pass(at, kind)
        if starts[at] is none {
          builder.add_closer(kind, supply)
        } else {
          builder.add_leading_closer(
            Margin { kind, indentation },
            is_sheltered[at],
            supply,
            margins,
            proof_only(starts),
          )
        }

        margins.truncate(builder.stack.size)
      }
    }
  }

  builder.links
}

// Pairs the brackets as `link` does, but an opener for which `is_flat` is set ends the open group
// of its kind, and such a closer closes the nearest one. It's a loop of its own so that `link`
// doesn't pay for that.
pub fn link_with_flat_kinds(input: Numbered, is_flat: [Bool]) -> List<Link> {
  proved require is_flat.size == input.roles.size

  claim result.size == input.roles.size and is_well_nested(result, result.size)
  claim suits_roles(result, input.roles) and closes_by_flat_rule(result, input.roles, is_flat)
  claim ends_by_flat_rule(result, input.roles, is_flat)
  claim has_flat_opener(input.roles, is_flat) or is_never_cut_early(result, result.size)
  claim result.any(link => is_fault(link)) or is_balanced(input.roles)

  is_intact = find_intact_groups(input.roles)
  var supply = Supply(input)
  var builder = Builder { roles: input.roles, open_counts: List.filled(input.kind_count, 0) }
  for at, role in input.roles {
    invariant builder.roles == input.roles and builder.links.size == at
    invariant builder.open_counts.size == input.kind_count and supply.is_at(input.roles, at)
    invariant builder.follows_simple_stack() or builder.repairs() > 0
    invariant builder.openers() == flat_groups(input.roles, is_flat, at)
    invariant closes_by_flat_rule(builder.links, input.roles, is_flat)
    invariant ends_by_flat_rule(builder.links, input.roles, is_flat)
    invariant has_settled_ends(builder.links, input.roles.size)
    invariant has_flat_opener(input.roles, is_flat)
      or is_never_cut_early(builder.links, input.roles.size)

    spec before = builder
    match role {
      :ordinary => builder.links.push(:ordinary)
      :opens(kind) => {
        supply.pass(at, kind)

        // The groups inside an intact one are intact too, so only the innermost has to be asked.
        if is_flat[at] and builder.stack.last() is some(innermost) and not is_intact[innermost.at] {
          builder.end_groups_of(kind)
        }

        prove builder.openers() == around_opener(input.roles, is_flat, before.openers(), at)
        builder.open_group(kind)
      }
      :closes(kind) => {
        supply.pass(at, kind)
        proof if is_flat[at] { partners_agree(builder, kind, is_flat) }
        if is_flat[at] and builder.nearest_of(kind) is some(depth) {
          builder.close_group_at(depth)
        } else {
          builder.add_closer(kind, supply)
        }
      }
    }

    proof ends_stay_right(before.links, builder, is_flat)
  }

  builder.links
}

// Leaves any open group of a kind unclosed, along with the groups inside it.
fn Builder.end_groups_of(edit self, kind: Size) {
  proved require @roles.get(@links.size) == :opens(kind) and kind < @open_counts.size

  spec depth = (old @stack).find_where(open => open.kind == kind) else old @stack.size

  claim @roles == old @roles and @links.size == old @links.size
  claim @open_counts.size == old @open_counts.size and @stack == (old @stack)[..depth]
  claim ends_only_here(old @links, @links, @roles.size)
  claim @repairs() == (old self).repairs() + old @stack.size - @stack.size
  claim @stack.size < old @stack.size or @links == old @links

  @unwind(:past_every(kind))
}

// Returns the depth of the nearest open group of a kind. It searches only the groups that closing
// that one will end, so all of these searches together take linear time.
fn Builder.nearest_of(self, kind: Size) -> Size? {
  proved require kind < @open_counts.size

  claim result == @stack.find_last_where(open => open.kind == kind)

  if @open_counts[kind] == 0 { return none }
  @stack.find_last_where(open => open.kind == kind)
}

// For a closer that starts a line, two rules come before the recovery table.
fn Builder.add_leading_closer(
  edit self,
  closer: Margin,
  is_sheltered: Bool,
  supply: Supply,
  margins: Margins,
  starts: ProofOnly<[Indentation?]>,
) {
  proved require @roles.get(@links.size) == :closes(closer.kind) and closer.kind < @open_counts.size
  proved require starts.size == @roles.size and starts[@links.size] == closer.indentation
  proved require supply.is_at(@roles, @links.size + 1) and @has_margins(margins, starts)
  proved require is_sheltered == balance.is_sheltered(@roles, @links.size)

  spec at = old @links.size
  spec before = (old self).openers()

  claim @roles == old @roles and @links.size == at + 1 and keeps_closers(old @links, @links)
  claim @open_counts.size == old @open_counts.size
  claim @stack.size <= old @stack.size and @stack == (old @stack)[..@stack.size]
  claim @openers() == after_guided_closer(@roles, starts, before, at)
  claim is_guided_link(@roles, starts, before, at, @links[at])
  claim if (old self).follows_simple_stack_if_balanced() { @follows_simple_stack_if_balanced() }
  claim if is_never_cut_early(old @links, @roles.size) { is_never_cut_early(@links, @roles.size) }

  proof if is_balanced(@roles)
      and @follows_simple_stack()
      and simple_stack(@roles, at) is not none {
    rules_spare_balanced_input(@roles, starts, before, at)
  }

  proof margins_agree(self, closer, supply, margins, starts)
  if lined_up_depth(closer, supply, margins) is some(depth) {
    @close_group_at(depth)
  } else if is_too_deep(closer, margins)
      and not is_sheltered
      and not @is_short_of_closers(closer.kind, supply) {
    @links.push(:stray)
  } else {
    @add_closer(closer.kind, supply)
  }
}

// Returns the depth of the outer group that a closer lines up with, if it may close that group.
fn lined_up_depth(closer: Margin, supply: Supply, margins: Margins) -> Size? {
  proved require closer.kind < margins.kind_count() and closer.kind < supply.kind_count()

  nearest = try margins.nearest_of(closer.kind)
  if margins.groups[nearest].margin.indentation <= closer.indentation { return none }
  depth = try margins.nearest_at(closer)

  // Each later closer must still have a group to close. This is what keeps balanced input right,
  // however it's indented.
  if margins.groups[depth].rank >= supply.closers_left(closer.kind) { depth } else { none }
}

// Whether the innermost group is of a closer's kind, but is indented less.
fn is_too_deep(closer: Margin, margins: Margins) -> Bool {
  margins.groups.last() is some(innermost)
    and innermost.margin.kind == closer.kind
    and innermost.margin.indentation < closer.indentation
}

// Closes the group at a depth with the next token, and leaves the groups inside it unclosed.
fn Builder.close_group_at(edit self, depth: Size) {
  proved require @stack.get(depth) is some(open) and @roles.get(@links.size) == :closes(open.kind)

  spec at = old @links.size

  claim @roles == old @roles and @links.size == at + 1 and keeps_closers(old @links, @links)
  claim @open_counts.size == old @open_counts.size and @stack == (old @stack)[..depth]
  claim @links[at] == :closer((old @stack)[depth].at)
  claim ends_only_here(old @links, @links, @roles.size)
  claim @repairs() == (old self).repairs() + old @stack.size - depth - 1
  claim if is_never_cut_early(old @links, @roles.size) { is_never_cut_early(@links, @roles.size) }

  @unwind(:to_depth(depth))
  @end_group(:closed)
}

// How far to unwind the stack. The last two aren't given as a depth, since searching for one first
// is slower.
type Goal =
  | to_depth(Size)    // The group at this depth becomes the innermost.
  | to_nearest(Size)  // The nearest group of this kind becomes the innermost.
  | past_every(Size)  // No group of this kind stays open.

// Ends the innermost groups just before the next token, unclosed, until it has reached a goal. A
// group leaves the stack only once, so all of these loops together take linear time. It's inline so
// that each caller's loop tests just its own goal.
inline fn Builder.unwind(edit self, goal: Goal) {
  proved require @links.size < @roles.size and @can_reach(goal)

  spec kept = (old self).groups_kept(goal)

  claim @stack.size == kept and @is_unwound_from(old self)

  while not @has_reached(goal) {
    invariant kept <= @stack.size and @is_unwound_from(old self)
    decreases @stack.size

    @end_group(:unclosed)
  }
}

inline fn Builder.has_reached(self, goal: Goal) -> Bool {
  match goal {
    :to_depth(depth) => @stack.size <= depth + 1
    :to_nearest(kind) => @stack.last()?.kind == kind
    :past_every(kind) => @open_counts[kind] == 0
  }
}

spec fn Builder.can_reach(self, goal: Goal) -> Bool {
  match goal {
    :to_depth(depth) => depth < @stack.size
    :to_nearest(kind) => @stack.any(open => open.kind == kind)
    :past_every(kind) => kind < @open_counts.size
  }
}

// How many groups are still open once a goal is reached.
spec fn Builder.groups_kept(self, goal: Goal) -> Int {
  match goal {
    :to_depth(depth) => depth + 1
    :to_nearest(kind) => (@stack.find_last_where(open => open.kind == kind) else 0) + 1
    :past_every(kind) => @stack.find_where(open => open.kind == kind) else @stack.size
  }
}

// Whether all that has changed is that some of the innermost groups now end before the next token.
spec fn Builder.is_unwound_from(self, before: Builder) -> Bool {
  @roles == before.roles
    and @links.size == before.links.size
    and @open_counts.size == before.open_counts.size
    and @stack.size <= before.stack.size
    and @stack == before.stack[..@stack.size]
    and @repairs() == before.repairs() + before.stack.size - @stack.size
    and ends_only_here(before.links, @links, @roles.size)
    and every open, link in @links {
      link == before.links[open]
        or (link is :opener(:unclosed, end)
          and end == @links.size
          and before.links[open] is :opener(_, _)
          and every outer in @stack { outer.at < open })
    }
}

// This is the recovery rule. A closer that doesn't fit the innermost group may cut it short only if
// no later closer could do the job instead. It's inline so that having a second caller doesn't slow
// `link` down.
inline fn Builder.add_closer(edit self, kind: Size, supply: Supply) {
  proved require @roles.get(@links.size) == :closes(kind) and kind < @open_counts.size
  proved require supply.is_at(@roles, @links.size + 1)

  spec at = old @links.size
  spec before = (old self).openers()

  claim @roles == old @roles and @links.size == at + 1 and keeps_closers(old @links, @links)
  claim @open_counts.size == old @open_counts.size
  claim @stack.size <= old @stack.size and @stack == (old @stack)[..@stack.size]
  claim @openers() == after_closer(@roles, before, at)
    and is_table_link(@roles, before, at, @links[at])
  claim ends_only_here(old @links, @links, @roles.size)
  claim @repairs() >= (old self).repairs()
  claim if (old self).follows_simple_stack() { @follows_simple_stack() }
  claim if is_never_cut_early(old @links, @roles.size) { is_never_cut_early(@links, @roles.size) }

  innermost = @stack.last() else return @links.push(:stray)
  prove before.last() == innermost.at
  if innermost.kind == kind {
    @end_group(:closed)
  } else if @is_short_of_closers(kind, supply) {
    proof table_unwinds_to_nearest(@roles, before, at, @groups_kept(:to_nearest(kind)) - 1)
    @unwind(:to_nearest(kind))
    prove @openers() == unwound(@roles, before, at)
    @end_group(:closed)
  } else if @is_short_of_closers(innermost.kind, supply) {
    // One closer too many has met one too few, so this one was probably mistyped.
    @end_group(:mismatched)
  } else {
    @links.push(:stray)
  }
}

// Whether more groups of a kind are open than the rest of the input can close.
fn Builder.is_short_of_closers(self, kind: Size, supply: Supply) -> Bool {
  proved require kind < @open_counts.size and supply.is_at(@roles, @links.size + 1)

  // The supply is only known to have the kinds that are in the input.
  proved require any role in @roles { role == :opens(kind) or role == :closes(kind) }

  claim result
    == (open_count(@roles, @openers(), kind) > spare_closers(@roles, kind, @links.size + 1))

  proof counts_agree(@roles, @stack, kind)
  @open_counts[kind] > supply.closers_left(kind)
}

// Until something ends it, a group is unclosed and runs to the end of the input.
fn Builder.open_group(edit self, kind: Size) {
  require kind < @open_counts.size
  proved require @roles.get(@links.size) == :opens(kind)

  @stack.push(Open { at: @links.size, kind })
  @open_counts[kind] += 1
  @links.push(:opener(:unclosed, @roles.size))
}

// Ends the innermost group. Unless it's left unclosed, the next token is its last.
fn Builder.end_group(edit self, ending: Ending) {
  proved require @links.size < @roles.size
    and @stack.last() is some(open)
    and (ending == :unclosed
      or (@roles[@links.size] is :closes(kind) and (ending == :closed) == (open.kind == kind)))

  claim @openers() == popped((old self).openers())
  claim @stack.size == old @stack.size - 1
  claim @roles == old @roles and @open_counts.size == old @open_counts.size
  claim @links.size == old @links.size + if ending == :unclosed { 0 } else { 1 }
  claim keeps_closers(old @links, @links)

  innermost = @stack.pop() else panic("a group is open")
  @open_counts[innermost.kind] -= 1
  match ending {
    :closed => @links.push(:closer(innermost.at))
    :mismatched => @links.push(:misfit(innermost.at))
    :unclosed => {}
  }

  @links[innermost.at] = :opener(ending, @links.size)
}

proof fn counts_agree(roles: [Role<Size>], stack: [Open], kind: Size) {
  require every open in stack { open.at < roles.size and roles[open.at] == :opens(open.kind) }

  claim open_count(roles, stack.map(open => open.at), kind)
    == stack.count(open => open.kind == kind)
}

// The groups that a token took off the stack end at that token, and no others do.
proof fn ends_stay_right(before: [Link], builder: Builder, is_flat: [Bool]) {
  require builder.links.size == before.size + 1, is_well_nested(before, builder.roles.size)
  require ends_by_flat_rule(before, builder.roles, is_flat)
  require has_settled_ends(before, builder.roles.size)
  require ends_only_here(before, builder.links, builder.roles.size)
  require builder.openers() == flat_groups(builder.roles, is_flat, builder.links.size)

  claim ends_by_flat_rule(builder.links, builder.roles, is_flat)
}

// The nearest group of a flat closer's kind is the one that README.md's rule asks for.
proof fn partners_agree(builder: Builder, kind: Size, is_flat: [Bool]) {
  require builder.roles.get(builder.links.size) == :closes(kind),
    is_flat.get(builder.links.size) == true

  claim builder.stack.find_last_where(open => open.kind == kind)
    == flat_partner(builder.roles, is_flat, builder.openers(), builder.links.size)
}

// The indexes give the answers that README.md's first rule asks for.
proof fn margins_agree(
  builder: Builder,
  closer: Margin,
  supply: Supply,
  margins: Margins,
  starts: [Indentation?],
) {
  require builder.roles.get(builder.links.size) == :closes(closer.kind)
    and closer.kind < builder.open_counts.size
  require starts.size == builder.roles.size and starts[builder.links.size] == closer.indentation
  require supply.is_at(builder.roles, builder.links.size + 1)
    and builder.has_margins(margins, starts)

  claim lined_up_depth(closer, supply, margins)
    == lined_up(builder.roles, starts, builder.openers(), builder.links.size)

  roles = builder.roles
  stack = builder.openers()
  at = builder.links.size
  prove every depth, open in stack {
    fits(roles[open], roles[at]) == (margins.groups[depth].margin.kind == closer.kind)
  }

  prove every depth in 0..=stack.size {
    open_count(roles, stack[..depth], closer.kind)
      == margins.groups[..depth].count(outer => outer.margin.kind == closer.kind)
  }
}

// The table unwinds the stack as far as the nearest group that a closer fits.
proof fn table_unwinds_to_nearest(roles: [Role<Size>], stack: [Int], at: Int, depth: Int) {
  require 0 <= at < roles.size, every open in stack { 0 <= open < roles.size }
  require 0 <= depth < stack.size, fits(roles[stack[depth]], roles[at])
  require every inner in depth + 1..stack.size { not fits(roles[stack[inner]], roles[at]) }
  decreases stack.size

  claim unwound(roles, stack, at) == stack[..depth + 1]

  if depth + 1 < stack.size { table_unwinds_to_nearest(roles, popped(stack), at, depth) }
}
