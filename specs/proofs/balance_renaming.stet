// Why it's safe to number the caller's kinds before a simple stack looks at them.

part of balance

pub proof fn simple_stack_ignores_names<A: Key, B: Key>(before: [Role<A>], after: [Role<B>]) {
  require is_renaming(before, after)

  claim every count in 0..=before.size { simple_stack(before, count) == simple_stack(after, count) }
}
