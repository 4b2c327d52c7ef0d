# Notes

## Open questions
- SPEC.md doesn't say which pair twists, which rope goes over, or which way everyone rotates. Seen
  from above, the two on the right swap places, the one who starts at the bottom lifts their rope
  over, and a rotation is clockwise. The fractions are the same under any other choice.
- SPEC.md doesn't say whether the diagram has a crossing for every twist that was made. It shows the
  tangle with its needless crossings shaken out, so equal fractions have the same shape.
- Should names in a right-to-left script, such as Hebrew or Arabic, be supported? They're printed as
  typed, so a terminal that reorders such text may show neighbors in each other's columns. We could
  put direction marks around them, though not every terminal heeds those, or refuse them.

## Rules that must always hold
1. The fraction is exact, however long we play: a twist adds one, and a rotation takes the negative
   reciprocal.
2. The undoing moves bring our ropes to exactly zero, by twists and rotations alone.
3. The moves for a target fraction tie exactly that fraction.
4. Two tangles are called the same when their reduced fractions match, and only then.
5. Infinity is a tangle like any other, and never causes a failure.
6. Each of us is shown where the moves really leave us.
7. The diagram shows the tangle that we're holding, with each rope in the right hands.

## Other rules
- There's one infinity, so `1/0`, `-3/0`, `inf`, `-inf` and `∞` are all the same. `0/0` is refused.
- An empty sequence is the tangle 0.
- For a target fraction, people stand where its "To tie" moves leave them.
- Only the fraction decides whether tangles are the same, and not who stands where. Undoing a tangle
  needn't put people back where they started.
- A count comes straight after its move, and `(TRT)` is the only group that can have one.
- `show` joins its arguments with spaces. Each of `same`'s two tangles has to be one argument.
- `--steps` goes up to 1,000,000 and `--size` up to 500. Neither shortens the "To undo" line, which
  always has every move.
- The four names have to be visible, and to differ by more than invisible characters, the spaces
  between their words or how an accent was typed. A difference of case or alphabet is enough.
- Spaces around a name are dropped, and a control character in one is printed as `�`.
