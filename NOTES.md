# Notes

## Open questions
None.

## Rules that must always hold
Rules 1 to 9 hold with or without indentation, however wrong it is, and whichever kinds I name as flat, or not nesting in themselves.

1. No token is lost, repeated or moved. Flattening the tree gives back exactly my input.
2. The tree is well nested, whatever my brackets are. Groups never overlap, and a group's closer is always of its opener's kind.
3. I get no diagnostics exactly when my input is balanced.
4. If my input is balanced, I get the tree that a simple stack would build.
5. Every bracket that has no partner is pointed at by a diagnostic, and no other token is.
6. No input hangs or crashes my program. Time is close to linear, and depth costs no call stack.
7. A wrong bracket is repaired as README.md's recovery table says. With indentation, its two rules for a closer that starts a line come first, and with flat kinds, rule 17 does. A repair never spoils a balanced stretch of my input, so long as each closer in it that starts a line is indented as its group is.
8. Every way of reading the tree shows me the same groups and leaves.
9. My program can be released with `must not panic` at its top, and can look up the token at any position that the tree gives it.
10. However many line-starting closers I delete from tidy source, and nest by indentation, every other bracket keeps its partner, and just the openers that lost theirs are reported. Balanced source is tidy if every group that spans lines has a closer that starts a line, indented as the group is, with each line between indented more.
11. An unclosed group ends just before the first line that's indented no more than it is, unless that would cut through a closed or mismatched group inside it. This changes no pairing and no diagnostic.
12. If no token starts a line, I get exactly the tree that I get without indentation.
13. When an opener of a named kind comes while a group of that kind is open, that group and those open inside it end just before the opener, unclosed, and the new group is its next sibling. The one exception is an opener that's inside a group whose span is balanced, which ends nothing, so a named kind never breaks up balanced brackets.
14. An unclosed group of a named kind never has a group of its own kind as a child.
15. If I name no kind, I get exactly the tree that `nest` gives.
16. One extra closer, outside every group of otherwise balanced source, gives exactly one diagnostic, however the source is indented.
17. A closer of a named kind is never stray or a mismatch while a group of its kind is open. It closes the nearest one, whatever comes later. Every other closer goes by the recovery table, among the groups that are still open.

## Other rules
- Recovery looks ahead, so an edit late in the input can change how an earlier mistake is repaired.
- Each bracket with no partner is in exactly one diagnostic. So two groups that cross, as in `( [ ) ]`, give an unclosed `[` and a stray `]`, and not a mismatch.
- A token can't both open and close. For a delimiter such as `|`, `role_of` has to choose, and it may keep state to do so.
