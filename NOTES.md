# Notes

## Rules that must always hold
1. The fraction is exact, however long we play: a twist adds one, and a rotation takes the negative
   reciprocal.
2. The undoing moves bring our ropes to exactly zero, by twists and rotations alone.
3. The moves for a target fraction tie exactly that fraction.
4. Two tangles are called the same when their reduced fractions match, and only then, whoever stands
   where.
5. Infinity is a tangle like any other, and never causes a failure.
6. Each of us is shown where the moves really leave us.
7. The diagram shows the tangle that we're holding, with each rope in the right hands.
8. From any tangle to any goal, infinity included, the plan arrives exactly, by twists and rotations
   alone, and no shorter sequence does. The hint and the status's count agree with it.
9. The fraction and places that a session shows are those of its start followed by the moves that
   still stand. A refused or forgotten line leaves no trace in them.
10. `--home` adds moves to the end of `show`'s undoing, and changes nothing else, such as a status, a
    hint or a plan. With it, the table ends with the ropes at zero and the first person at the top
    left, and no fewer extra moves would do both. Without it nothing is added, wherever people end.
11. The four names can always be seen and told apart, and where the terminal follows Unicode's rules
    for direction, none moves another name, a rope or a number out of its place. The limit is that
    names are accepted if they only look alike once they're laid out, or if they differ by a rare
    character that some fonts leave blank, such as U+1D159, U+13441 or U+FFF9. Each name goes through
    these steps in order:
    - Direction marks (U+061C, U+200E, U+200F, U+202A–202E and U+2066–2069) are dropped.
    - The spaces around it are dropped. Here and below, a blank braille cell (U+2800) is a space.
    - Any other control character becomes `�`.
    - It has to differ from the others by more than invisible characters, the spaces between its words
      or how an accent was typed. A difference of case or alphabet is enough, and `Jo Ann` differs from
      `JoAnn`.
    - If it has any character in U+0590–08FF, U+FB1D–FDFF, U+FE70–FEFC, U+10800–10FFF or U+1E800–1EFFF,
      it's printed between left-to-right marks. They take no columns, and padding goes outside them.
12. A session never acts on part of a line that Linux's terminal has cut short. Every byte before the
    LF counts toward the terminal's 4,095, even a byte order mark or a CR, and a line that long is
    refused even if it's blank or says `quit`. The limit is that a cut which Backspace hides is
    accepted, since that line arrives just as if it had been typed so.

## Other rules
- The diagram has the needless crossings shaken out, so equal fractions have the same shape.
- There's one infinity, so `1/0`, `-3/0`, `inf`, `-inf` and `∞` are all the same.
- An empty sequence is the tangle 0. In a session, `T0` or a lone comma is a line of moves like any
  other, which `back` can forget.
- For a target fraction, people stand where its "To tie" moves leave them.
- A count comes straight after its move, and `(TRT)` is the only group that can have one.
- `show` and `lead` join their arguments with spaces. Each of `same`'s two tangles has to be one
  argument.
- `--steps` goes up to 1,000,000 and `--size` up to 500. Neither shortens the "To undo" or the
  "To reach" line, which always has every move. At its limit, neither is advised: the shaded box's
  caption only gives its tangle, and the table says `(no more steps can be listed)`.
- In a session, `goal` needs a space before its tangle, and the other words stand alone on their
  lines. Nothing after `quit` is answered or refused.
- A session's output counts as lost when its reader has gone, too, so `lead | head -1` ends with 101.
  `show` and `same` end quietly there, with 141.
- Input that can't be read ends a session with a message and exit code 2.
