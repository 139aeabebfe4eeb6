// Works out the shape of the tree from the tokens' roles.

import ./balance { is_balanced, is_simple_pair, simple_stack }
import ./lines { Indentation }
import ./margins { Margin, Margins }
import ./recovery {
  follows_table, is_by_table, open_count, open_groups, popped, spare_closers, unwound,
}
import ./roles { Numbered, Role }
import ./shape { Ending, Link, is_fault, is_never_cut_early, is_well_nested, suits_roles }
import ./supply { Supply }

// A group that hasn't ended yet.
data Open { at: Size, kind: Size }

type Builder {
  roles: [Role<Size>],      // The whole input.
  links: List<Link> = [],   // One for each token so far.
  stack: List<Open> = [],   // The innermost group is last.
  open_counts: List<Size>,  // How many groups of each kind are on the stack.
}
  claim is_well_nested(@links, @roles.size) and suits_roles(@links, @roles)
  // The stack has the groups that may still grow, in order.
  claim every open in @stack {
    open.at < @links.size and @links[open.at] is :opener(:unclosed, end) and end == @roles.size
  }
  claim every j in 0..@stack.size {
    every i in 0..j { @stack[i].at < @stack[j].at }
  }
  claim every at, link in @links {
    if link is :opener(_, end) and end > @links.size {
      any open in @stack { open.at == at }
    }
  }
  claim every open in @stack {
    open.kind < @open_counts.size and @roles[open.at] == :opens(open.kind)
  }
  claim every kind, count in @open_counts { count == @stack.count(open => open.kind == kind) }
  claim @repairs() >= 0

// The number of faults so far, apart from groups that may yet be closed.
spec fn Builder.repairs(self) -> Int { @links.count(link => is_fault(link)) - @stack.size }

// Whether it has done just what a simple stack would, or else has made a repair where that gave up.
spec fn Builder.follows_simple_stack(self) -> Bool {
  stack = simple_stack(@roles, @links.size) else return @repairs() > 0
  @repairs() == 0
    and stack.size == @stack.size
    and (every i, open in @stack { stack[i] == open.at })
    and every at, link in @links {
      if link is :closer(open) { is_simple_pair(@roles, open, at) }
    }
}

spec fn Builder.openers(self) -> [Int] { @stack.map(open => open.at) }

// Whether it has done just what the recovery table says.
spec fn Builder.follows_recovery(self) -> Bool {
  @openers() == open_groups(@roles, @links.size) and follows_table(@links, @roles)
}

pub fn link(input: Numbered) -> List<Link> {
  claim result.size == input.roles.size and is_well_nested(result, result.size)
  claim suits_roles(result, input.roles) and follows_table(result, input.roles)
  claim is_never_cut_early(result, result.size)
  claim result.any(link => is_fault(link)) == not is_balanced(input.roles)
  claim if is_balanced(input.roles) {
    every at, link in result {
      if link is :closer(open) { is_simple_pair(input.roles, open, at) }
    }
  }

  var supply = Supply(input)
  var builder = Builder { roles: input.roles, open_counts: List.filled(input.kind_count, 0) }
  for at, role in input.roles {
    invariant builder.roles == input.roles and builder.links.size == at
    invariant builder.follows_simple_stack()
    invariant is_never_cut_early(builder.links, input.roles.size)
    invariant builder.follows_recovery() and supply.is_at(input.roles, at)

    match role {
      :ordinary => builder.links.push(:ordinary)
      :opens(kind) => {
        supply.pass(at, kind)
        builder.open_group(kind)
      }
      :closes(kind) => {
        supply.pass(at, kind)
        builder.add_closer(kind, supply)
      }
    }
  }

  builder.links
}

// Pairs the brackets as `link` does, apart from the closers that start a line. It's a loop of its
// own so that nesting without indentation doesn't pay for the margins.
pub fn link_by_indentation(input: Numbered, starts: [Indentation?]) -> List<Link> {
  require starts.size == input.roles.size

  var supply = Supply(input), margins = Margins(input.kind_count), indentation: Indentation = 0
  var builder = Builder { roles: input.roles, open_counts: List.filled(input.kind_count, 0) }
  for at, role in input.roles {
    indentation = starts[at] else indentation
    match role {
      :ordinary => builder.links.push(:ordinary)
      :opens(kind) => {
        supply.pass(at, kind)
        builder.open_group(kind)
        margins.push(Margin { kind, indentation })
      }
      :closes(kind) => {
        supply.pass(at, kind)
        if starts[at] is none {
          builder.add_closer(kind, supply)
        } else {
          builder.add_leading_closer(Margin { kind, indentation }, supply, margins)
        }

        margins.truncate(builder.stack.size)
      }
    }
  }

  builder.links
}

// For a closer that starts a line, two rules come before the recovery table.
fn Builder.add_leading_closer(edit self, closer: Margin, supply: Supply, margins: Margins) {
  if lined_up_depth(closer, supply, margins) is some(depth) {
    @close_group_at(depth)
  } else if is_too_deep(closer, margins) and not @is_short_of_closers(closer.kind, supply) {
    @links.push(:stray)
  } else {
    @add_closer(closer.kind, supply)
  }
}

// Returns the depth of the outer group that a closer lines up with, if it may close that group.
fn lined_up_depth(closer: Margin, supply: Supply, margins: Margins) -> Size? {
  nearest = try margins.nearest_of(closer.kind)
  if margins.groups[nearest].margin.indentation <= closer.indentation { return none }
  depth = try margins.nearest_at(closer)

  // Each later closer must still have a group to close. This is what keeps balanced input right,
  // however it's indented.
  if margins.groups[depth].rank >= supply.closers_left(closer.kind) { depth } else { none }
}

// Whether the innermost group is of a closer's kind, but is indented less.
fn is_too_deep(closer: Margin, margins: Margins) -> Bool {
  margins.groups.last() is some(innermost)
    and innermost.margin.kind == closer.kind
    and innermost.margin.indentation < closer.indentation
}

// Closes the group at a depth with the next token, and leaves the groups inside it unclosed.
fn Builder.close_group_at(edit self, depth: Size) {
  while @stack.size > depth + 1 { @end_group(:unclosed) }
  @end_group(:closed)
}

// This is the recovery rule. A closer that doesn't fit the innermost group may cut it short only if
// no later closer could do the job instead. It's inline so that having a second caller doesn't slow
// `link` down.
inline fn Builder.add_closer(edit self, kind: Size, supply: Supply) {
  proved require @roles.get(@links.size) == :closes(kind) and kind < @open_counts.size
  proved require supply.is_at(@roles, @links.size + 1)

  claim @roles == old @roles and @links.size == old @links.size + 1
  claim @open_counts.size == old @open_counts.size
  claim if (old self).follows_simple_stack() { @follows_simple_stack() }
  claim if (old self).follows_recovery() { @follows_recovery() }
  claim if is_never_cut_early(old @links, @roles.size) { is_never_cut_early(@links, @roles.size) }

  spec at = @links.size
  spec before = @openers()

  innermost = @stack.last() else return @links.push(:stray)
  prove before.last() == innermost.at
  if innermost.kind == kind {
    @end_group(:closed)
  } else if @is_short_of_closers(kind, supply) {
    // A group leaves the stack only once, so all of these loops together take linear time.
    while @stack[@stack.size - 1].kind != kind {
      invariant @roles == old @roles and @links.size == old @links.size
      invariant @open_counts.size == old @open_counts.size and @open_counts[kind] > 0
      invariant @repairs() > 0 or identical(@stack, old @stack)
      invariant unwound(@roles, @openers(), at) == unwound(@roles, before, at)
      invariant if follows_table(old @links, @roles) { follows_table(@links, @roles) }
      invariant every open, link in @links {
        link == (old @links)[open]
          or (link is :opener(:unclosed, end)
            and end == at
            and (old @links)[open] is :opener(_, _)
            and every outer in @stack { outer.at < open })
      }

      decreases @stack.size

      @end_group(:unclosed)
    }

    prove @openers() == unwound(@roles, before, at)
    @end_group(:closed)
  } else if @is_short_of_closers(innermost.kind, supply) {
    // One closer too many has met one too few, so this one was probably mistyped.
    @end_group(:mismatched)
  } else {
    @links.push(:stray)
  }
}

// Whether more groups of a kind are open than the rest of the input can close.
fn Builder.is_short_of_closers(self, kind: Size, supply: Supply) -> Bool {
  proved require kind < @open_counts.size and supply.is_at(@roles, @links.size + 1)

  // The supply is only known to have the kinds that are in the input.
  proved require any role in @roles { role == :opens(kind) or role == :closes(kind) }

  claim result
    == (open_count(@roles, @openers(), kind) > spare_closers(@roles, kind, @links.size + 1))

  proof counts_agree(@roles, @stack, kind)
  @open_counts[kind] > supply.closers_left(kind)
}

// Until something ends it, a group is unclosed and runs to the end of the input.
fn Builder.open_group(edit self, kind: Size) {
  require kind < @open_counts.size
  proved require @roles.get(@links.size) == :opens(kind)

  @stack.push(Open { at: @links.size, kind })
  @open_counts[kind] += 1
  @links.push(:opener(:unclosed, @roles.size))
}

// Ends the innermost group. Unless it's left unclosed, the next token is its last.
fn Builder.end_group(edit self, ending: Ending) {
  proved require @roles.get(@links.size) is some(:closes(kind))
    and @stack.last() is some(open)
    and (ending == :closed) == (open.kind == kind)

  claim @openers() == popped((old self).openers())
  claim @stack.size == old @stack.size - 1
  claim @roles == old @roles and @open_counts.size == old @open_counts.size
  claim @links.size == old @links.size + if ending == :unclosed { 0 } else { 1 }
  claim if follows_table(old @links, @roles) {
    every at in 0..old @links.size { is_by_table(@roles, at, @links[at]) }
  }

  innermost = @stack.pop() else panic("a group is open")
  @open_counts[innermost.kind] -= 1
  match ending {
    :closed => @links.push(:closer(innermost.at))
    :mismatched => @links.push(:misfit(innermost.at))
    :unclosed => {}
  }

  @links[innermost.at] = :opener(ending, @links.size)
}

proof fn counts_agree(roles: [Role<Size>], stack: [Open], kind: Size) {
  require every open in stack { open.at < roles.size and roles[open.at] == :opens(open.kind) }

  claim open_count(roles, stack.map(open => open.at), kind)
    == stack.count(open => open.kind == kind)
}
