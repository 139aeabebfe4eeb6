# Reviews

## 2027-01-06, after flat kinds were added

**No bug found.**

What I tried, from a separate program that adds the package:
- All three ways of nesting, against a slow model of README.md's rules that I wrote afresh. On 197,257 inputs the groups, diagnostics and walks were the same. They were every run of up to six tokens of three kinds, and longer indented source that was cut off and damaged, with indentations up to the largest Int, and flat kinds that were repeated or unused.
- One added, lost or mistyped bracket in each of 100,000 tidy sources. `nest` and `nest_by_indentation` always gave one diagnostic.
- Time at 250,000 and a million tokens, with indentations that differ only in their high bits, a kind for each token, long kinds with one prefix, and one flat kind named a million times, and the ticket's case 7. It grew in step with the input. All three calls together, with reading and printing, took under 3 s.
- Twelve programs that say `must not panic`, which all released. They had borrowed, optional, variant and uncopyable tokens or kinds, functions that keep state or log, and lookups at the positions that each call gives.

### For the owner to decide
Each of these follows README.md's rules, but could hurt a user. The worst is first. `{` is a frame's marker.

1. **Two lost markers bring back the ticket's problem, with no diagnostic.** Take 1,000 frames of `{ ( ) }`, with `{` flat. Losing the tenth's end gives 1,000 roots and one diagnostic. Losing the 900th's beginning as well gives 110 roots and no diagnostic, and the tenth frame holds the 889 that follow it. The ticket's rule would give siblings and two diagnostics, but the input is balanced, and SPEC.md allows none then. This is NOTES.md's open question.
2. **A later frame's loss can take an earlier frame's end marker from it.** With `{` flat, `{ ( } { }` has its first frame closed and the `(` unclosed. Add the `}` of a third frame that lost its beginning, as in `{ ( } { } }`, and the first frame is unclosed, its `}` is a mismatch for the `(`, and the last `}` is stray. The table counts on that last `}` to close the first frame, though the second frame ends it sooner. A profiler loses that frame's time. The ticket does ask for today's table.
3. **In a cut-off trace, an extra end marker ends a call that's still running.** In `( [ a > b`, the `[` is mismatched and `b` falls outside it. README.md gives this limit.
4. **An unclosed block whose `{` is on a continuation line gets none of its body.** In `0: f ( a / 7: b ) { / 2: c / 2: d / 0: e`, the group is indented 7, so it's just the `{`. An editor has nothing to fold under a wrapped signature until the `}` is typed. README.md's rule implies this, but its limits don't mention it.

## 2027-01-06, a second review of the same code

**No bug found.**

What I tried, from a separate program that adds the package:
- Real source, which often isn't tidy: 167 files of Python's standard library, and 575 C and C++ headers. Whole, each got the simple stack's tree in all three ways. With and without indentation, 5,763 cut-off copies kept every pair that was left. I also blanked out 11,526 brackets, one at a time, which led to case 1 below.
- 8,000 traces of 40 frames with recursive calls, damaged in eight ways and compared with the undamaged tree. Cutting off both ends and losing a fifth of the frames' ends kept every pair that was left. Losing only begin markers, only end markers or one burst of events kept every frame that still had both of its own.
- The package inside JavaScript and WebAssembly libraries. Both gave the native build's groups and diagnostics on 30,000 random inputs, and on a million tokens in each way of nesting.
- Using a tree afterwards: keeping an old one while its tokens are edited and nested again, copying a walk midway, reading one from four tasks, trees as tokens, `nest` inside `role_of`, and `group_at` at the smallest and largest Int.

### For the owner to decide
None of these breaks a written rule. The worst is first, and the last review's four are still open.

1. **By indentation, one extra closer can put diagnostics on correct code all through the file above it.** It takes closers that start a line and are indented with their arguments, which is a common style. `0: { / 2: f ( / 6: a / 6: ) / 0: }`, repeated 1,000 times, has no diagnostic. Add a last line `0: c )`, and it has 2,001: every `(` is unclosed and every `)` is stray. `nest` gives one, at the mistake.
   - In Python 3.11.7's tarfile.py, without the first `(` of line 1838, the only diagnostic is on line 877, and the group on lines 852 to 877 becomes a closed one that runs to line 1838. `nest` points at line 1838.
   - Of 1,622 lost openers in Python, indentation blamed a wrong bracket for 285, and `nest` for 180. In the headers it did better than `nest`, with 508 against 807, of 4,141.
   - This is the "too deep" rule, and README.md warns of misleading indentation. It doesn't say that this style is misleading, or that one mistake can cause any number of diagnostics.
2. **In a frame that has lost its end, a call that has lost its beginning ends the frame early.** With `{` flat, `{ ) [ ] [ ] { }` has the frame 0..2 mismatched, and both `[ ]` are roots that belong to no frame, though the next frame only begins at 6. That's the table's second row. README.md gives this limit only for input that's cut off, but it happens in the middle of a trace too.
3. **An unclosed block whose body starts with an unindented line gets none of it,** as in a C++ namespace, or a class that starts with `public:`. In `0: class { / 0: public / 2: a / 2: b / 0: c`, the group is just the `{`. README.md says that every line counts, but its examples are only blank lines, comments and preprocessor lines.
4. **`nest_by_indentation` asks for every role before it asks for any indentation.** README.md's "each function once for each token, in order" can be read as taking turns. I had `role_of` track quotes through a port, and `indentation_of` start a line at each capital outside them. In `(a'X'bY`, the group was 0..3, where taking turns would give 0..6. This should be rare, since the compiler refuses two closures that share a variable which one of them changes.
5. **A caller can't write diagnostics as JSON directly,** as an editor's server might want to. A record that holds a `List<Diagnostic>` is refused as `Json`, and so is the caller's own line `Diagnostic is Json`. They have to use a type of their own.
