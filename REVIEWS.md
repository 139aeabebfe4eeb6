# Reviews

## 2027-01-06, after flat kinds were added

**No bug found.**

What I tried, from a separate program that adds the package:
- All three ways of nesting, against a slow model of README.md's rules that I wrote afresh. On 197,257 inputs the groups, diagnostics and walks were the same. They were every run of up to six tokens of three kinds, and longer indented source that was cut off and damaged, with indentations up to the largest Int, and flat kinds that were repeated or unused.
- One added, lost or mistyped bracket in each of 100,000 tidy sources. `nest` and `nest_by_indentation` always gave one diagnostic.
- Time at 250,000 and a million tokens, with indentations that differ only in their high bits, a kind for each token, long kinds with one prefix, and one flat kind named a million times, and the ticket's case 7. It grew in step with the input. All three calls together, with reading and printing, took under 3 s.
- Twelve programs that say `must not panic`, which all released. They had borrowed, optional, variant and uncopyable tokens or kinds, functions that keep state or log, and lookups at the positions that each call gives.

### For the owner to decide
Each of these follows README.md's rules, but could hurt a user. The worst is first. `{` is a frame's marker.

1. **Two lost markers bring back the ticket's problem, with no diagnostic.** Take 1,000 frames of `{ ( ) }`, with `{` flat. Losing the tenth's end gives 1,000 roots and one diagnostic. Losing the 900th's beginning as well gives 110 roots and no diagnostic, and the tenth frame holds the 889 that follow it. The ticket's rule would give siblings and two diagnostics, but the input is balanced, and SPEC.md allows none then. This is NOTES.md's open question.
2. **A later frame's loss can take an earlier frame's end marker from it.** With `{` flat, `{ ( } { }` has its first frame closed and the `(` unclosed. Add the `}` of a third frame that lost its beginning, as in `{ ( } { } }`, and the first frame is unclosed, its `}` is a mismatch for the `(`, and the last `}` is stray. The table counts on that last `}` to close the first frame, though the second frame ends it sooner. A profiler loses that frame's time. The ticket does ask for today's table.
3. **In a cut-off trace, an extra end marker ends a call that's still running.** In `( [ a > b`, the `[` is mismatched and `b` falls outside it. README.md gives this limit.
4. **An unclosed block whose `{` is on a continuation line gets none of its body.** In `0: f ( a / 7: b ) { / 2: c / 2: d / 0: e`, the group is indented 7, so it's just the `{`. An editor has nothing to fold under a wrapped signature until the `}` is typed. README.md's rule implies this, but its limits don't mention it.
