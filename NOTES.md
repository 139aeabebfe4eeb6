# Notes

## Open questions
- **What does a mismatched bracket do to the tree?** SPEC.md names the diagnostic, but gives only two repairs: a closer is noted as missing, or stays as a leaf. So in `( a ]` both are used. The group ends after the `]`, which is its last leaf, and it has no closer. There is one diagnostic, which points at both brackets.
- **In input that's cut off, should an extra closer end a group?** Today it does. In `( [ a > b`, the `>` is taken for a mistyped `]`, so `b` falls outside the `[`. That suits half-typed source. But in a truncated trace that has also lost a begin marker, it ends a call that's still running. SPEC.md leaves the rule to the builder. The alternative is an option that turns mismatches off, so that the `>` is stray.

## Rules that must always hold
1. No token is lost, repeated or moved. Flattening the tree gives back exactly my input.
2. The tree is well nested, whatever my brackets are. Groups never overlap, and a group's closer is always of its opener's kind.
3. I get no diagnostics exactly when my input is balanced.
4. If my input is balanced, I get the tree that a simple stack would build.
5. Every bracket that has no partner is pointed at by a diagnostic, and no other token is.
6. No input hangs or crashes my program. Time is close to linear, and depth costs no call stack.
7. A wrong bracket is repaired as README.md's recovery table says, and never spoils a balanced stretch of my input.
8. Every way of reading the tree shows me the same groups and leaves.
9. My program can be released with `must not panic` at its top, and can look up the token at any position that the tree gives it.

## Other rules
- Recovery looks ahead, so an edit late in the input can change how an earlier mistake is repaired.
- Each bracket with no partner is in exactly one diagnostic. So two groups that cross, as in `( [ ) ]`, give an unclosed `[` and a stray `]`, and not a mismatch.
- A token can't both open and close. For a delimiter such as `|`, `role_of` has to choose, and it may keep state to do so.
