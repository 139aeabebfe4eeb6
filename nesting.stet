// Works out the shape of the tree from the tokens' roles. This file has the builder, which keeps
// the open groups, and each of the three ways of nesting is a part in nesting/.

part nesting/recovery, nesting/indentation, nesting/flat_kinds
part proofs/builder

import ./intact { find_intact_groups, find_sheltered_closers }
import ./lines { Indentation, indentation_at }
import ./margins { Margin, Margins }
import ./roles { Numbered, Role, fits }
import ./shape { Ending, Link, is_fault, is_never_cut_early, is_well_nested, suits_roles }
import ./supply { Supply }
import ./specs/balance { is_balanced, is_sheltered, is_simple_pair, simple_stack }
import ./specs/flat_rules {
  around_opener, closes_by_flat_rule, ends_by_flat_rule, flat_brackets, flat_groups, flat_partner,
  has_flat_opener,
}
import ./specs/indentation_rules {
  after_indentation_closer, follows_indentation, indentation_groups,
  indentation_spares_balanced_input, is_indentation_link, lined_up,
}
import ./specs/recovery_rules {
  after_closer, follows_table, is_table_link, open_count, open_groups, popped, spare_closers,
  unwound,
}

// A group that hasn't ended yet.
data Open { at: Size, kind: Size }

type Builder {
  roles: [Role<Size>],      // The whole input.
  links: List<Link> = [],   // One for each token so far.
  stack: List<Open> = [],   // The innermost group is last.
  open_counts: List<Size>,  // How many groups of each kind are on the stack.
}
  claim is_well_nested(@links, @roles.size) and suits_roles(@links, @roles)
  // The stack has the groups that may still grow, in order.
  claim every open in @stack {
    open.at < @links.size and @links[open.at] is :opener(:unclosed, end) and end == @roles.size
  }
  claim every j in 0..@stack.size {
    every i in 0..j { @stack[i].at < @stack[j].at }
  }
  claim every at, link in @links {
    if link is :opener(ending, end)
        and (end > @links.size or (ending == :unclosed and end == @roles.size)) {
      any open in @stack { open.at == at }
    }
  }
  claim every open in @stack {
    open.kind < @open_counts.size and @roles[open.at] == :opens(open.kind)
  }
  claim every kind, count in @open_counts { count == @stack.count(open => open.kind == kind) }
  claim @repairs() >= 0

// Until something ends it, a group is unclosed and runs to the end of the input.
fn Builder.open_group(edit self, kind: Size) {
  require kind < @open_counts.size
  proved require @roles.get(@links.size) == :opens(kind)

  @stack.push(Open { at: @links.size, kind })
  @open_counts[kind] += 1
  @links.push(:opener(:unclosed, @roles.size))
}

// Ends the innermost group. Unless it's left unclosed, the next token is its last.
fn Builder.end_group(edit self, ending: Ending) {
  proved require @links.size < @roles.size
    and @stack.last() is some(open)
    and (ending == :unclosed
      or (@roles[@links.size] is :closes(kind) and (ending == :closed) == (open.kind == kind)))

  claim @openers() == popped((old self).openers())
  claim @stack.size == old @stack.size - 1
  claim @roles == old @roles and @open_counts.size == old @open_counts.size
  claim @links.size == old @links.size + if ending == :unclosed { 0 } else { 1 }
  claim keeps_closers(old @links, @links)

  innermost = @stack.pop() else panic("a group is open")
  @open_counts[innermost.kind] -= 1
  match ending {
    :closed => @links.push(:closer(innermost.at))
    :mismatched => @links.push(:misfit(innermost.at))
    :unclosed => {}
  }

  @links[innermost.at] = :opener(ending, @links.size)
}

// Closes the group at a depth with the next token, and leaves the groups inside it unclosed.
fn Builder.close_group_at(edit self, depth: Size) {
  proved require @stack.get(depth) is some(open) and @roles.get(@links.size) == :closes(open.kind)

  spec at = old @links.size

  claim @roles == old @roles and @links.size == at + 1 and keeps_closers(old @links, @links)
  claim @open_counts.size == old @open_counts.size and @stack == (old @stack)[..depth]
  claim @links[at] == :closer((old @stack)[depth].at)
  claim ends_only_here(old @links, @links, @roles.size)
  claim @repairs() == (old self).repairs() + old @stack.size - depth - 1
  claim if is_never_cut_early(old @links, @roles.size) { is_never_cut_early(@links, @roles.size) }

  @unwind(:to_depth(depth))
  @end_group(:closed)
}

// How far to unwind the stack. The last two aren't given as a depth, since searching for one first
// is slower.
type Goal =
  | to_depth(Size)    // The group at this depth becomes the innermost.
  | to_nearest(Size)  // The nearest group of this kind becomes the innermost.
  | past_every(Size)  // No group of this kind stays open.

// Ends the innermost groups just before the next token, unclosed, until it has reached a goal. A
// group leaves the stack only once, so all of these loops together take linear time. It's inline so
// that each caller's loop tests just its own goal.
inline fn Builder.unwind(edit self, goal: Goal) {
  proved require @links.size < @roles.size and @can_reach(goal)

  spec kept = (old self).groups_kept(goal)

  claim @stack.size == kept and @is_unwound_from(old self)

  while not @has_reached(goal) {
    invariant kept <= @stack.size and @is_unwound_from(old self)
    decreases @stack.size

    @end_group(:unclosed)
  }
}

inline fn Builder.has_reached(self, goal: Goal) -> Bool {
  match goal {
    :to_depth(depth) => @stack.size <= depth + 1
    :to_nearest(kind) => @stack.last()?.kind == kind
    :past_every(kind) => @open_counts[kind] == 0
  }
}

spec fn Builder.can_reach(self, goal: Goal) -> Bool {
  match goal {
    :to_depth(depth) => depth < @stack.size
    :to_nearest(kind) => @stack.any(open => open.kind == kind)
    :past_every(kind) => kind < @open_counts.size
  }
}

// How many groups are still open once a goal is reached.
spec fn Builder.groups_kept(self, goal: Goal) -> Int {
  match goal {
    :to_depth(depth) => depth + 1
    :to_nearest(kind) => (@stack.find_last_where(open => open.kind == kind) else 0) + 1
    :past_every(kind) => @stack.find_where(open => open.kind == kind) else @stack.size
  }
}

// Whether all that has changed is that some of the innermost groups now end before the next token.
spec fn Builder.is_unwound_from(self, before: Builder) -> Bool {
  @roles == before.roles
    and @links.size == before.links.size
    and @open_counts.size == before.open_counts.size
    and @stack.size <= before.stack.size
    and @stack == before.stack[..@stack.size]
    and @repairs() == before.repairs() + before.stack.size - @stack.size
    and ends_only_here(before.links, @links, @roles.size)
    and every open, link in @links {
      link == before.links[open]
        or (link is :opener(:unclosed, end)
          and end == @links.size
          and before.links[open] is :opener(_, _)
          and every outer in @stack { outer.at < open })
    }
}

spec fn Builder.openers(self) -> [Int] { @stack.map(open => open.at) }

// The number of faults so far, apart from groups that may yet be closed.
spec fn Builder.repairs(self) -> Int { @links.count(link => is_fault(link)) - @stack.size }

// Whether it has done just what a simple stack would, or else has made a repair where that gave up.
spec fn Builder.follows_simple_stack(self) -> Bool {
  stack = simple_stack(@roles, @links.size) else return @repairs() > 0
  @repairs() == 0
    and stack.size == @stack.size
    and (every i, open in @stack { stack[i] == open.at })
    and every at, link in @links {
      if link is :closer(open) { is_simple_pair(@roles, open, at) }
    }
}

// Whether the links have only grown, apart from the openers'.
spec fn keeps_closers(before: [Link], after: [Link]) -> Bool {
  before.size <= after.size
    and every at, link in before { after[at] == link or after[at] is :opener(_, _) }
}

// Whether the only groups to have changed are ones that were open, and that the next token ended.
spec fn ends_only_here(before: [Link], after: [Link], total: Int) -> Bool {
  before.size <= after.size and every at, link in before {
    after[at] == link
      or (link is :opener(:unclosed, old_end)
        and old_end == total
        and after[at] is :opener(ending, end)
        and end == before.size + if ending == :unclosed { 0 } else { 1 })
  }
}
