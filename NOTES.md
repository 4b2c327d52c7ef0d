# Notes

## Open questions
- Is it all right that erasing can hide a cut? If someone pastes 5,000 `T`s and presses Backspace before
  Enter, the line arrives with under 4,095 bytes, just as if it had been typed that way. So it's
  accepted, which is the one gap in rule 14. Closing it would mean taking line editing over from the
  terminal.
- Should more names be refused under rule 12? `דן 2` and `2 דן` differ as typed, but Unicode's rules lay
  them out alike. A few rare characters that some fonts leave blank, such as U+1D159, U+13441 and U+FFF9,
  can also set two names apart. These are still accepted, since the ticket keeps every other answer.

## Rules that must always hold
1. The fraction is exact, however long we play: a twist adds one, and a rotation takes the negative
   reciprocal.
2. The undoing moves bring our ropes to exactly zero, by twists and rotations alone. That includes
   the extra moves of `--home`.
3. The moves for a target fraction tie exactly that fraction.
4. Two tangles are called the same when their reduced fractions match, and only then.
5. Infinity is a tangle like any other, and never causes a failure.
6. Each of us is shown where the moves really leave us.
7. The diagram shows the tangle that we're holding, with each rope in the right hands.
8. From any tangle to any goal, infinity included, the plan arrives exactly, by twists and rotations
   alone, and no shorter sequence does. The hint and the status's count agree with it.
9. The fraction and places that a session shows are those of its start followed by the moves that
   still stand. A refused or forgotten line leaves no trace in them.
10. With `--home`, the last row of `show`'s table has the first person at the top left, and no fewer
    extra moves would put them there with the ropes at zero.
11. `--home` only adds to the end of `show`'s undoing moves. Without it nothing is added, and it never
    changes a status, a hint or a plan.
12. The four names can always be seen and told apart.
13. No name moves another name, a rope or a number out of its place, where the terminal follows
    Unicode's rules for direction.
14. A session never acts on part of a line that Linux's terminal has cut short.

## Other rules
- The diagram has the needless crossings shaken out, so equal fractions have the same shape.
- There's one infinity, so `1/0`, `-3/0`, `inf`, `-inf` and `∞` are all the same. `0/0` is refused.
- An empty sequence is the tangle 0. In a session, `T0` or a lone comma is a line of moves like any
  other, which `back` can forget.
- For a target fraction, people stand where its "To tie" moves leave them.
- Only the fraction decides whether tangles are the same, and not who stands where. Undoing a tangle
  needn't put people back where they started, and `--home` only brings back the first.
- From the top right, `R T R3` would be as short as `R2 TRT`. `--home` always gives `R2 TRT`.
- A count comes straight after its move, and `(TRT)` is the only group that can have one.
- `show` and `lead` join their arguments with spaces. Each of `same`'s two tangles has to be one
  argument.
- `--steps` goes up to 1,000,000 and `--size` up to 500. Neither shortens the "To undo" or the
  "To reach" line, which always has every move. At its limit, neither is advised: the shaded box's
  caption only gives its tangle, and the table says `(no more steps can be listed)`.
- Names have to differ by more than invisible characters, the spaces between their words or how an
  accent was typed. A difference of case or alphabet is enough.
- Direction marks (U+061C, U+200E, U+200F, U+202A–202E and U+2066–2069) are dropped from a name before
  anything else. Then the spaces around it are dropped, and any other control character is printed as
  `�`.
- In a name, a blank braille cell (U+2800) is a space. So with one between its words, `Jo Ann` is the
  same name as with a space, and still differs from `JoAnn`.
- A name is right-to-left if it still has any character in U+0590–08FF, U+FB1D–FDFF, U+FE70–FEFC,
  U+10800–10FFF or U+1E800–1EFFF. The marks around it take no columns, and padding goes outside them.
- In a session, `goal` needs a space before its tangle, and the other words stand alone on their
  lines. Nothing after `quit` is answered or refused.
- At a terminal, every byte before the LF counts toward a line's limit, even a byte order mark or a CR.
  A line that's too long is refused even if it's blank or says `quit`.
- A session's output counts as lost when its reader has gone, too, so `lead | head -1` ends with 101.
  `show` and `same` end quietly there, with 141.
- Input that can't be read ends a session with a message and exit code 2.
