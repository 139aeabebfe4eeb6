# Notes

## Rules that must always hold
For all three calls, however wrong the indentation is and whichever kinds are flat:

1. No token is lost, repeated or moved. Flattening the tree gives back exactly my input.
2. The tree is well nested, whatever my brackets are. Groups never overlap, and a group's closer is always of its opener's kind.
3. I get no diagnostics exactly when my input is balanced, and then I get the tree that a simple stack would build.
4. Every bracket that has no partner is in exactly one diagnostic, and no other token is in any.
5. One extra closer, outside every group of otherwise balanced input, gives exactly one diagnostic.
6. A closer goes by README.md's recovery table, among the groups that are still open, with two exceptions. For `nest_by_indentation`, README.md's two rules for a closer that starts a line come first. For `nest_with_flat_kinds`, a closer of a flat kind is never stray or a mismatch while a group of its kind is open: it closes the nearest one, whatever comes later.
7. A repair never spoils a balanced stretch of my input. For `nest_by_indentation`, this holds so long as each closer in the stretch that starts a line is indented as its group is.
8. I get exactly `nest`'s tree from `nest_by_indentation` if no token starts a line, and from `nest_with_flat_kinds` if no kind is flat.
9. Every way of reading the tree shows me the same groups and leaves.
10. No input hangs or crashes my program. Time is close to linear, and depth costs no call stack.
11. My program can be released with `must not panic` at its top, and can look up the token at any position that the tree gives it.

For `nest_by_indentation`:

12. An unclosed group ends just before the first line that's indented no more than it is, unless that would cut through a closed or mismatched group inside it. This changes no pairing and no diagnostic.
13. However many line-starting closers I delete from source that README.md calls tidy, every other bracket keeps its partner, and just the openers that lost theirs are reported.

For `nest_with_flat_kinds`:

14. When an opener of a flat kind comes while a group of that kind is open, that group and those open inside it end just before the opener, unclosed, and the new group is its next sibling. The one exception is an opener that's inside a group whose span is balanced, which ends nothing. So an unclosed group of a flat kind never has a child of its own kind.

## Other rules
These are about all three calls.

- Recovery looks ahead, so an edit late in the input can change how an earlier mistake is repaired.
- Two groups that cross, as in `( [ ) ]`, give an unclosed `[` and a stray `]`, and not a mismatch.
- A token can't both open and close. For a delimiter such as `|`, `role_of` has to choose, and it may keep state to do so.
