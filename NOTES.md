# Notes

## Open questions
- SPEC.md doesn't say which pair twists, which rope goes over, or which way everyone rotates. Seen
  from above, the two on the right swap places, the one who starts at the bottom lifts their rope
  over, and a rotation is clockwise. The fractions are the same under any other choice.
- SPEC.md doesn't say whether the diagram has a crossing for every twist that was made. It shows the
  tangle with its needless crossings shaken out, so equal fractions have the same shape.

## Rules that must always hold
1. The fraction is exact, however long we play: a twist adds one, and a rotation takes the negative
   reciprocal.
2. The undoing moves bring our ropes to exactly zero, by twists and rotations alone.
3. The moves for a target fraction tie exactly that fraction.
4. Two tangles are called the same when their reduced fractions match, and only then.
5. Infinity is a tangle like any other, and never causes a failure.
6. Each of us is shown where the moves really leave us.
7. The diagram shows the tangle that we're holding, with each rope in the right hands.
