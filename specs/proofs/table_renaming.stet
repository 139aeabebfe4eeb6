// Why it's safe to number the caller's kinds before recovery looks at them.

part of recovery_rules

// The table does the same whatever the kinds are called.
pub proof fn table_ignores_names<A: Key, B: Key>(
  links: [Link],
  before: [Role<A>],
  after: [Role<B>],
) {
  require is_renaming(before, after), follows_table(links, after)

  claim follows_table(links, before)

  prove every at, link in links { is_by_table(before, at, link) } by {
    stacks_ignore_names(before, after, at)
    step_ignores_names(before, after, open_groups(after, at), at)
  }
}

proof fn stacks_ignore_names<A: Key, B: Key>(before: [Role<A>], after: [Role<B>], count: Int) {
  require is_renaming(before, after), 0 <= count <= before.size
  decreases count

  claim open_groups(before, count) == open_groups(after, count)

  if count > 0 {
    stacks_ignore_names(before, after, count - 1)
    step_ignores_names(before, after, open_groups(after, count - 1), count - 1)
  }
}

pub proof fn step_ignores_names<A: Key, B: Key>(
  before: [Role<A>],
  after: [Role<B>],
  stack: [Int],
  at: Int,
) {
  require is_renaming(before, after), 0 <= at < before.size
  require every open in stack { 0 <= open < before.size }
  decreases stack.size

  claim verdict(before, stack, at) == verdict(after, stack, at)
  claim unwound(before, stack, at) == unwound(after, stack, at)

  if stack.last() is some(innermost) {
    step_ignores_names(before, after, popped(stack), at)

    // The table asks whether the closer's kind is short.
    shortage_ignores_names(before, after, stack, at, at)

    // It also asks that of the innermost group's kind.
    shortage_ignores_names(before, after, stack, innermost, at)
  }
}

proof fn shortage_ignores_names<A: Key, B: Key>(
  before: [Role<A>],
  after: [Role<B>],
  stack: [Int],
  bracket: Int,
  at: Int,
) {
  require is_renaming(before, after), 0 <= bracket < before.size

  claim is_short(before, stack, before[bracket], at) == is_short(after, stack, after[bracket], at)

  if before[bracket] is :opens(a) | :closes(a) and after[bracket] is :opens(b) | :closes(b) {
    // A bracket is of this kind under one name exactly if it is under the other.
    prove every i in 0..before.size {
      (before[i] is :opens(kind) | :closes(kind) and kind == a)
        == (after[i] is :opens(other) | :closes(other) and other == b)
    }

    // So the two names count the same tokens.
    prove every start in 0..=before.size {
      spare_closers(before, a, start) == spare_closers(after, b, start)
    }
  }
}
