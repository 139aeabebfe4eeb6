// Why one extra closer, outside every group, is the only fault, or else makes just one other closer
// stray in its place. Only a closer whose open groups are all of the extra one's kind can be too
// deep. Each of those groups then takes the next closer out, and the outermost takes the extra one.

part of indentation_rules

pub proof fn indentation_blames_one_closer<Kind: Key>(
  links: [Link],
  roles: [Role<Kind>],
  starts: [Indentation?],
) {
  require is_indentation_tree(links, roles, starts), has_one_extra_closer(roles)

  claim links.count(link => is_fault(link)) == 1

  prove every extra in 0..roles.size {
    if roles[extra] is :closes(_)
        and is_balanced(roles[..extra])
        and is_balanced(roles[extra + 1..]) {
      links.count(link => is_fault(link)) == 1
    }
  } by {
    stacks_agree(roles, 0, extra, extra)
    stacks_agree(roles, extra + 1, roles.size, roles.size - extra - 1)
    balanced_stretch_closes_all(roles, extra + 1, roles.size, extra + 1)
    one_fault_is_left(links, roles, starts, extra, 0)
  }
}

pub spec fn is_indentation_tree<Kind: Key>(
  links: [Link],
  roles: [Role<Kind>],
  starts: [Indentation?],
) -> Bool {
  links.size == roles.size
    and is_well_nested(links, links.size)
    and suits_roles(links, roles)
    and follows_indentation(links, roles, starts)
}

// Whether the tokens in `at..end` close all of a stack's groups, and have no mistake in them.
spec fn closes_all<Kind: Key>(roles: [Role<Kind>], stack: [Int], at: Int, end: Int) -> Bool {
  require 0 <= at <= end <= roles.size, every open in stack { 0 <= open < roles.size }
  decreases end - at

  if at == end { return stack.size == 0 }
  match roles[at] {
    :ordinary => closes_all(roles, stack, at + 1, end)
    :opens(_) => closes_all(roles, stack + [at], at + 1, end)
    :closes(_) => stack.last() is some(innermost)
      and fits(roles[innermost], roles[at])
      and closes_all(roles, stack[..stack.size - 1], at + 1, end)
  }
}

// Until a closer is stray, the open groups are the simple stack's.
proof fn one_fault_is_left<Kind: Key>(
  links: [Link],
  roles: [Role<Kind>],
  starts: [Indentation?],
  extra: Int,
  at: Int,
) {
  require is_indentation_tree(links, roles, starts), 0 <= at <= extra < roles.size
  require is_balanced_from(roles, 0, extra), roles[extra] is :closes(_)
  require closes_all(roles, [], extra + 1, roles.size)
  require stack_from(roles, 0, at) == indentation_groups(roles, starts, at)
  decreases extra - at

  claim every open in indentation_groups(roles, starts, at) { not is_fault(links[open]) }
  claim links[at..].count(link => is_fault(link)) == 1

  stack = indentation_groups(roles, starts, at)
  balanced_stretch_closes_all(roles, 0, extra, at)
  if at == extra {
    no_fault_is_left(links, roles, starts, at + 1)
  } else {
    if roles[at] is :closes(_) {
      indentation_before_extra_closer(roles, starts, stack, extra, at)
    }

    if is_too_deep(roles, starts, stack, at) {
      no_fault_is_left(links, roles, starts, at + 1)
    } else {
      one_fault_is_left(links, roles, starts, extra, at + 1)
    }
  }
}

// After that, each open group needs one of the later closers, so neither rule applies.
proof fn no_fault_is_left<Kind: Key>(
  links: [Link],
  roles: [Role<Kind>],
  starts: [Indentation?],
  at: Int,
) {
  require is_indentation_tree(links, roles, starts), 0 <= at <= roles.size
  require closes_all(roles, indentation_groups(roles, starts, at), at, roles.size)
  decreases roles.size - at

  claim every open in indentation_groups(roles, starts, at) { not is_fault(links[open]) }
  claim links[at..].count(link => is_fault(link)) == 0

  if at < roles.size {
    stack = indentation_groups(roles, starts, at)
    if roles[at] is :closes(kind) {
      closers_are_spare(roles, stack, kind, at, roles.size)
      prove open_count(roles, stack, kind) == spare_closers(roles, kind, at + 1) + 1
      prove lined_up(roles, starts, stack, at) is none and not is_too_deep(roles, starts, stack, at)
    }

    no_fault_is_left(links, roles, starts, at + 1)
  }
}

proof fn indentation_before_extra_closer<Kind: Key>(
  roles: [Role<Kind>],
  starts: [Indentation?],
  stack: [Int],
  extra: Int,
  at: Int,
) {
  require 0 <= at < extra < roles.size, roles[at] is :closes(_), stack_from(roles, 0, at) == stack
  require is_balanced_from(roles, 0, extra), roles[extra] is :closes(_)
  require closes_all(roles, [], extra + 1, roles.size)

  claim lined_up(roles, starts, stack, at) is none
  claim if is_too_deep(roles, starts, stack, at) { closes_all(roles, stack, at + 1, roles.size) }

  balanced_stretch_closes_all(roles, 0, extra, at)
  if roles[at] is :closes(kind) {
    closers_are_spare(roles, stack, kind, at, extra)
    closers_are_spare(roles, [], kind, extra + 1, roles.size)
    prove open_count(roles, stack, kind) <= spare_closers(roles, kind, at + 1) + 1
  }

  if is_too_deep(roles, starts, stack, at) {
    open_groups_are_intact(roles, extra, at + 1)
    intact_groups_shelter(roles, at)

    // The closer isn't sheltered, and its kind isn't short, so every open group is of the extra
    // closer's kind.
    prove every open in stack {
      fits(roles[open], roles[at]) and fits(roles[open], roles[extra])
    }

    extra_closer_closes_outermost(roles, stack[..stack.size - 1], stack, extra, at + 1)
  }
}

// `longer` has groups of the same kinds as `stack`, inside one more that the extra closer fits.
proof fn extra_closer_closes_outermost<Kind: Key>(
  roles: [Role<Kind>],
  stack: [Int],
  longer: [Int],
  extra: Int,
  at: Int,
) {
  require 0 <= at <= extra < roles.size, longer.size == stack.size + 1
  require every open in stack { 0 <= open < roles.size }
  require every open in longer { 0 <= open < roles.size }
  require fits(roles[longer[0]], roles[extra])
  require every depth, open in stack { roles[open] == roles[longer[depth + 1]] }
  require closes_all(roles, stack, at, extra), closes_all(roles, [], extra + 1, roles.size)
  decreases extra - at

  claim closes_all(roles, longer, at, roles.size)

  if at < extra {
    match roles[at] {
      :ordinary => extra_closer_closes_outermost(roles, stack, longer, extra, at + 1)
      :opens(_) => extra_closer_closes_outermost(roles, stack + [at], longer + [at], extra, at + 1)
      :closes(_) => extra_closer_closes_outermost(
        roles,
        stack[..stack.size - 1],
        longer[..longer.size - 1],
        extra,
        at + 1,
      )
    }
  }
}

proof fn closers_are_spare<Kind: Key>(
  roles: [Role<Kind>],
  stack: [Int],
  kind: Kind,
  at: Int,
  end: Int,
) {
  require 0 <= at <= end <= roles.size, every open in stack { 0 <= open < roles.size }
  require closes_all(roles, stack, at, end)
  decreases end - at

  claim spare_closers(roles, kind, at)
    == open_count(roles, stack, kind) + spare_closers(roles, kind, end)

  if at < end {
    match roles[at] {
      :ordinary => closers_are_spare(roles, stack, kind, at + 1, end)
      :opens(_) => closers_are_spare(roles, stack + [at], kind, at + 1, end)
      :closes(_) => closers_are_spare(roles, stack[..stack.size - 1], kind, at + 1, end)
    }
  }
}

proof fn balanced_stretch_closes_all<Kind: Key>(
  roles: [Role<Kind>],
  start: Int,
  end: Int,
  at: Int,
) {
  require 0 <= start <= at <= end <= roles.size, is_balanced_from(roles, start, end)
  decreases end - at

  claim stack_from(roles, start, at) is some(stack) and closes_all(roles, stack, at, end)

  if at < end { balanced_stretch_closes_all(roles, start, end, at + 1) }
}
