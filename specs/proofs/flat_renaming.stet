// Why it's safe to number the caller's kinds before the rule for flat kinds looks at them.

part of flat_rules

pub proof fn flat_rule_ignores_names<A: Key, B: Key>(
  links: [Link],
  before: [Role<A>],
  after: [Role<B>],
  is_flat: [Bool],
) {
  require is_renaming(before, after)
  require closes_by_flat_rule(links, after, is_flat), ends_by_flat_rule(links, after, is_flat)

  claim closes_by_flat_rule(links, before, is_flat) and ends_by_flat_rule(links, before, is_flat)

  prove every count in 0..=before.size {
    flat_groups(before, is_flat, count) == flat_groups(after, is_flat, count)
  } by {
    flat_groups_ignore_names(before, after, is_flat, count)
  }

  prove every at, link in links {
    is_flat_link(before, is_flat, flat_groups(before, is_flat, at), at, link)
  } by {
    step_ignores_names(before, after, flat_groups(after, is_flat, at), at)
    partner_ignores_names(before, after, is_flat, flat_groups(after, is_flat, at), at)
  }
}

proof fn flat_groups_ignore_names<A: Key, B: Key>(
  before: [Role<A>],
  after: [Role<B>],
  is_flat: [Bool],
  count: Int,
) {
  require is_renaming(before, after), 0 <= count <= before.size
  decreases count

  claim flat_groups(before, is_flat, count) == flat_groups(after, is_flat, count)

  if count > 0 {
    stack = flat_groups(after, is_flat, count - 1)
    flat_groups_ignore_names(before, after, is_flat, count - 1)
    step_ignores_names(before, after, stack, count - 1)
    opener_ignores_names(before, after, is_flat, stack, count - 1)
    partner_ignores_names(before, after, is_flat, stack, count - 1)
  }
}

proof fn opener_ignores_names<A: Key, B: Key>(
  before: [Role<A>],
  after: [Role<B>],
  is_flat: [Bool],
  stack: [Int],
  at: Int,
) {
  require is_renaming(before, after), 0 <= at < before.size
  require every open in stack { 0 <= open < before.size }

  claim around_opener(before, is_flat, stack, at) == around_opener(after, is_flat, stack, at)

  if stack.last() is some(innermost) {
    intact_groups_balance(before)
    intact_groups_balance(after)
    prove every end in innermost..=before.size {
      stack_from(before, innermost, end) == stack_from(after, innermost, end)
    }
  }
}

proof fn partner_ignores_names<A: Key, B: Key>(
  before: [Role<A>],
  after: [Role<B>],
  is_flat: [Bool],
  stack: [Int],
  at: Int,
) {
  require is_renaming(before, after), 0 <= at < before.size
  require every open in stack { 0 <= open < before.size }

  claim flat_partner(before, is_flat, stack, at) == flat_partner(after, is_flat, stack, at)
}
