// Why it's safe to number the caller's kinds before the rules for indentation look at them.

part of indentation_rules

pub proof fn indentation_ignores_names<A: Key, B: Key>(
  links: [Link],
  before: [Role<A>],
  after: [Role<B>],
  starts: [Indentation?],
) {
  require is_renaming(before, after), follows_indentation(links, after, starts)

  claim follows_indentation(links, before, starts)

  prove every at, link in links {
    is_indentation_link(before, starts, indentation_groups(before, starts, at), at, link)
  } by {
    indentation_groups_ignore_names(before, after, starts, at)
    indentation_step_ignores_names(before, after, starts, indentation_groups(after, starts, at), at)
  }
}

proof fn indentation_groups_ignore_names<A: Key, B: Key>(
  before: [Role<A>],
  after: [Role<B>],
  starts: [Indentation?],
  count: Int,
) {
  require is_renaming(before, after), 0 <= count <= before.size
  decreases count

  claim indentation_groups(before, starts, count) == indentation_groups(after, starts, count)

  if count > 0 {
    indentation_groups_ignore_names(before, after, starts, count - 1)
    indentation_step_ignores_names(
      before,
      after,
      starts,
      indentation_groups(after, starts, count - 1),
      count - 1,
    )
  }
}

proof fn indentation_step_ignores_names<A: Key, B: Key>(
  before: [Role<A>],
  after: [Role<B>],
  starts: [Indentation?],
  stack: [Int],
  at: Int,
) {
  require is_renaming(before, after), 0 <= at < before.size
  require every open in stack { 0 <= open < before.size }

  claim lined_up(before, starts, stack, at) == lined_up(after, starts, stack, at)
  claim is_too_deep(before, starts, stack, at) == is_too_deep(after, starts, stack, at)
  claim verdict(before, stack, at) == verdict(after, stack, at)
  claim unwound(before, stack, at) == unwound(after, stack, at)

  step_ignores_names(before, after, stack, at)
  shelter_ignores_names(before, after, at)
  prove every open in stack {
    fits(before[open], before[at]) == fits(after[open], after[at])
  }

  if before[at] is :closes(a) and after[at] is :closes(b) {
    prove every i in 0..before.size {
      (before[i] is :opens(kind) | :closes(kind) and kind == a)
        == (after[i] is :opens(other) | :closes(other) and other == b)
    }

    prove every start in 0..=before.size {
      spare_closers(before, a, start) == spare_closers(after, b, start)
    }
  }
}
